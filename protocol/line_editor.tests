fn lines(bytes: [u8], max_size: Size = 100) -> List<Input> {
  var editor = LineEditor.new(max_size), inputs = List<Input>()
  for byte in bytes {
    if editor.push(byte) is some(input) { inputs.push(input) }
  }

  inputs
}

test "each kind of line ending ends one line" {
  ending = each("\r\n", "\r\0", "\r", "\n")
  expect lines("n{ending}{ending} s {ending}e") == [:command("n"), :command(""), :command(" s ")]
}

test "backspace and delete erase a whole character" {
  expect lines("\u{8}loox\u{8}k 龍é\u{7f}\u{7f}up\n") == [:command("look up")]
  expect lines("a🐉\u{8}\n") == [:command("a")]
  expect lines(['a', 0xb5, 8, '\n']) == [:command("a")]
}

test "Ctrl-U erases the line" { expect lines("drop all\u{15}look\n") == [:command("look")] }

test "arrow keys and color codes are left out" {
  expect lines("\u{1b}[Asay \u{1b}[1;31mhi\u{1b}OP\n") == [:command("say hi")]
  expect lines("\u{1b}look\u{1b}[\n") == [:command("look")]
}

type Printable = u8 where ' ' <= it <= '~'
type Parameter = u8 where '0' <= it <= '?'
type Final = u8 where '@' <= it <= '~'
type LinuxFinal = u8 where 'A' <= it <= 'E'

// Each form of code that a key can send, apart from those in README.md's limits.
type Key = standard(List<Parameter>, Final) | keypad(Final) | rxvt(u32) | linux(LinuxFinal)

fn Key.code(self) -> List<u8> {
  match self {
    // With nothing before it, this final begins one of Linux's keys.
    :standard([], '[') => concat(["\u{1b}[1["])
    :standard(parameters, final) => concat(["\u{1b}[", parameters.map(byte => u8(byte)), [final]])
    :keypad(final) => [escape, 'O', final]
    :rxvt(number) => concat(["\u{1b}[{number}$"])
    :linux(final) => [escape, '[', '[', final]
  }
}

test "a line has just what was typed, whatever keys are pressed in between" (
  presses: List<(List<Key>, Printable)>,
) {
  var bytes = List<u8>(), typed = ""
  for (keys, character) in presses {
    for key in keys { bytes.extend(key.code()) }
    bytes.push(character)
    typed.push(character)
  }

  expect lines(bytes + ['\n'], typed.size) == [:command(typed)]
}

test "a code that only resembles a key of rxvt's or Linux's ends at its standard final" {
  code = each("[$y", "[1;2$y", "[?1$p", "[1 $p", "O8$p", "[[", "O[", "[1[")
  expect lines("\u{1b}{code}Flee\n") == [:command("Flee")]
  expect lines("\u{1b}{each("O[", "[1[")}Ask\n") == [:command("Ask")]
}

test "Enter and another key both end half of a key's code" {
  half = each("\u{1b}[", "\u{1b}[8", "\u{1b}[[")
  expect lines("a{half}\n$A{half}\u{1b}[8$b\n") == [:command("a"), :command("$Ab")]
}

test "a tab is a space, and other controls are left out" {
  expect lines("a\tb\u{7}\u{9b}\u{202e}c\n") == [:command("a bc")]
}

test "a byte that isn't UTF-8 is replaced" {
  expect lines(['a', 255, '\n']) == [:command("a\u{fffd}")]
}

test "a line that's too long is refused whole, and the next one is read" {
  expect lines("look\nlooks\nlooks\u{8}\nn\n", 4)
    == [:command("look"), :too_long, :too_long, :command("n")]
}

test "no command has a control character" (bytes: List<u8>) {
  for input in lines(concat([bytes, "\n"])) {
    if input is :command(text) {
      expect text.bytes.all(byte => byte >= 32 and byte is not 127 | 255)
    }
  }
}
