// ^ stands for ESC.
fn redrawn(text: Str, colors: Colors) -> Text {
  draw(parse(text.replace("^", "\u{1b}")), colors).replace("\u{1b}", "^")
}

test redrawn {
  "a ^[31mred^[m door", :ansi16     => "a ^[0;31mred^[0m door"
  "a ^[31mred^[m door", :plain      => "a red door"
  "^[1mnever ^[32mreset", :ansi16   => "^[0;1mnever ^[0;1;32mreset^[0m"
  "^[31ma^[38;2;200;0;0mb", :ansi16 => "^[0;31mab^[0m"
}

test "codes that aren't styles are left out" {
  code = each("^[2J", "^[10;1H", "^[?25l", "^[>4;2m", "^c", "^(0", "^]0;title\u{7}", "^Pq^\\")
  expect redrawn("a{code}b", :true_color) == "ab"
}

test "a string that's meant for the terminal is left out, whichever kind it is" {
  expect redrawn("a^{each("]", "P", "X", "_")}text^\\b", :plain) == "ab"
  expect draw(parse("a\u{1b}^text\u{1b}\\b"), :plain) == "ab"
}

test "an unfinished code stops at the end of its line" {
  code = each("^", "^[", "^[31", "^]0;title")
  expect redrawn("a{code}\nb{code}", :ansi16) == "a\nb"
}

test "control characters are left out" { expect redrawn("a\0\u{8}\u{9b}", :plain) == "a" }

test "a CR beside an LF is left out, so that CR LF and LF CR are both one line break" {
  expect redrawn("a\r\nb\n\rc", :plain) == "a\nb\nc"
}

test "a tab goes to the next multiple of 8 columns" {
  expect redrawn("^[1m龍\tb\n\tc", :plain) == "龍      b\n        c"
  expect redrawn("ab\tc\td", :plain) == "ab      c       d"
  expect redrawn("^[44mabcdef\t", :ansi16) == "^[0;44mabcdef  ^[0m"
}

test "a byte that isn't UTF-8 is replaced, so that text can't negotiate" {
  expect draw(parse([255, 251, 'a']), :plain) == "\u{fffd}\u{fffd}a"
}

test "a plain client gets no control character but LF" (bytes: List<u8>) {
  expect draw(parse(bytes), :plain).bytes.all(byte => byte == '\n' or (byte >= 32 and byte != 127))
}
