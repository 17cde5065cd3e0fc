fn lines(bytes: [u8], max_size: Size = 100) -> List<Input> {
  var editor = LineEditor.new(max_size), inputs = List<Input>()
  for byte in bytes {
    if editor.push(byte) is some(input) { inputs.push(input) }
  }

  inputs
}

test "each kind of line ending ends one line" {
  ending = each("\r\n", "\r\0", "\r", "\n")
  expect lines("n{ending}{ending} s {ending}e") == [:command("n"), :command(""), :command(" s ")]
}

test "backspace and delete erase a whole character" {
  expect lines("\u{8}loox\u{8}k 龍é\u{7f}\u{7f}up\n") == [:command("look up")]
  expect lines("a🐉\u{8}\n") == [:command("a")]
  expect lines(['a', 0xb5, 8, '\n']) == [:command("a")]
}

test "Ctrl-U erases the line" { expect lines("drop all\u{15}look\n") == [:command("look")] }

test "arrow keys and color codes are left out" {
  expect lines("\u{1b}[Asay \u{1b}[1;31mhi\u{1b}OP\n") == [:command("say hi")]
  expect lines("\u{1b}look\u{1b}[\n") == [:command("look")]
}

test "a tab is a space, and other controls are left out" {
  expect lines("a\tb\u{7}\u{9b}\u{202e}c\n") == [:command("a bc")]
}

test "a byte that isn't UTF-8 is replaced" {
  expect lines(['a', 255, '\n']) == [:command("a\u{fffd}")]
}

test "a line that's too long is refused whole, and the next one is read" {
  expect lines("look\nlooks\nlooks\u{8}\nn\n", 4)
    == [:command("look"), :too_long, :too_long, :command("n")]
}

test "no command has a control character" (bytes: List<u8>) {
  for input in lines(concat([bytes, "\n"])) {
    if input is :command(text) {
      expect text.bytes.all(byte => byte >= 32 and byte is not 127 | 255)
    }
  }
}
