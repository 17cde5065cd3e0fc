// Returns the parameters that a client is sent in place of the given ones.
fn sent(parameters: Str, colors: Colors) -> Text {
  var style = Style {}
  style.apply(parameters)
  style.adapted_to(colors).code().trim_prefix("\u{1b}[").trim_suffix("m")
}

test sent {
  "1;31;44", :ansi16            => "0;1;31;44"
  "1;31;44", :plain             => "0"
  "38;2;255;135;0", :true_color => "0;38;2;255;135;0"
  "38;2;255;135;0", :ansi256    => "0;38;5;208"
  "38;2;255;135;0", :ansi16     => "0;1;33"
  "38;2;0;0;80", :ansi16        => "0;34"
  "38;5;240", :ansi16           => "0;1;30"
  "48;5;22;4", :ansi16          => "0;4;42"
  "91;104", :ansi256            => "0;91;104"
  "91;104", :ansi16             => "0;1;31;44"
}

test "with 16 colors, dark text on a light background of its own hue can still be read" {
  expect sent("30;100", :ansi16) == "0;1;30;40"
  expect sent("34;104", :ansi16) == "0;1;34;44"
  expect sent("38;5;22;48;5;120", :ansi16) == "0;1;32;42"
  expect sent("38;2;128;0;0;48;2;255;160;160", :ansi16) == "0;1;31;41"

  // A game may hide text on purpose.
  expect sent("34;44", :ansi16) == "0;34;44"
}

test "a style is ended whole, or a part at a time" {
  expect sent(each("", "1;31;0", "1;31;", "1;2;3;4;5;6;7;8;9;22;23;24;25;27;28;29"), :ansi16) == "0"
  expect sent("1;4;31;42;24;39", :ansi16) == "0;1;42"
  expect sent("31;42;49", :ansi16) == "0;31"
}

test "a code that's unknown or malformed changes nothing" {
  expect sent(
    "31;{each("999", "4:3", "38", "38;5", "38;5;256", "38;2;1;4", "38;7;1", "48;7;1", "58;5;1", "58;7;1")}",
    :true_color,
  ) == "0;31"
  expect sent("999;31", :ansi16) == "0;31"
}

test "a style's code sets that style, after any other" (before: Style, drawn: Style) {
  style = Style { ..drawn, attributes: drawn.attributes & 0b11_1111_1110 }
  var after = copy before
  after.apply(style.code().trim_prefix("\u{1b}[").trim_suffix("m"))
  expect after == style
}

test "a client with 16 colors gets only the oldest color codes" (style: Style) {
  for code in style.adapted_to(:ansi16).code().trim_prefix("\u{1b}[").trim_suffix("m").split(';') {
    expect code.to_int() is some(0..=9 | 30..=37 | 40..=47)
  }
}

test "none of the 256 colors is nearer than the one that's chosen" (rgb: Rgb) {
  chosen = distance(rgb, rgb_of(nearest_of_256(rgb)))
  for index in 16..256 { expect chosen <= distance(rgb, rgb_of(u8(index))) }
}

test "the usual shades of the 16 colors are recognized" {
  palette = [
    "0;0;0", "205;0;0", "0;205;0", "205;205;0", "0;0;205", "205;0;205", "0;205;205", "192;192;192",
    "127;127;127", "255;0;0", "0;255;0", "255;255;0", "92;92;255", "255;0;255", "0;255;255",
    "255;255;255",
  ]

  index = each(0..16)
  expect sent("38;2;{palette[index]}", :ansi16)
    == if index < 8 { "0;3{index}" } else { "0;1;3{index - 8}" }
}

test rgb_of {
  16  => Rgb { red: 0, green: 0, blue: 0 }
  67  => Rgb { red: 95, green: 135, blue: 175 }
  220 => Rgb { red: 255, green: 215, blue: 0 }
  232 => Rgb { red: 8, green: 8, blue: 8 }
  255 => Rgb { red: 238, green: 238, blue: 238 }
}
