// What the game gets for what a client sends.

import sim
import ../tests/client {
  subnegotiation, terminal_name, will_terminal_type, will_window_size, window_size,
}

// Telnet among the typing

test "options are agreed in the middle of a command" {
  var session = Session.new(100)
  bytes = concat([
    "lo",
    will_window_size,
    window_size(40, 13),
    "ok\r",
    will_terminal_type,
    "\nn",
    terminal_name("xterm"),
    "\r\n",
  ])

  cut = each(0..bytes.size)
  expect session.receive(bytes[..cut]) + session.receive(bytes[cut..])
    == [:command("look"), :command("n")]
  expect session.client() == Client { width: 40, height: 13, colors: :ansi16 }
  expect not session.is_negotiating()
}

type Letter = u8 where 'a' <= it <= 'z'

type Piece =
  | letter(Letter)
  | enter
  | request(VerbCode, u8)
  | subnegotiation(List<u8>)
  | no_operation

test "commands are exactly what was typed, however the stream is mixed and split" (
  pieces: List<Piece>,
) {
  var stream = List<u8>(), line = "", typed = List<Input>()
  for piece in pieces {
    match piece {
      :letter(letter) => {
        stream.push(letter)
        line.push(letter)
      }
      :enter => {
        stream.extend("\r\n")
        typed.push(:command(replace(edit line, "")))
      }
      :request(verb, option) => stream.extend([255, verb, option])
      :subnegotiation(payload) => stream.extend(subnegotiation(payload))
      :no_operation => stream.extend([255, 241])
    }
  }

  var session = Session.new(stream.size), inputs = List<Input>()
  for packet in stream.chunks(1 + Sim.below(8)) { inputs.append(session.receive(packet)) }
  expect inputs == typed
}

// Line endings and keys

test "LF CR is two line endings" {
  var session = playing()
  expect session.enter("n\n\rs") == [:command("n"), :command(""), :command("s")]
}

test "a line separator that a player types is left out" {
  var session = playing()
  expect session.enter("a\u{2028}b") == [:command("ab")]
}

test "Telnet's own erase commands edit the line" {
  var session = Session.new(100)
  expect session.receive(['x', 255, 248, 'n', 'y', 255, 247, '\n']) == [:command("n")]
}

test "erasing the line forgets half of a key's code" {
  var session = Session.new(100)
  expect session.receive(concat(["\u{1b}[", [255, 244], "look\n"])) == [:command("look")]
}

test "erasing a character forgets half of a key's code" {
  var session = Session.new(100)
  expect session.receive(concat(["x\u{1b}", [255, 247], "Open\n"])) == [:command("Open")]
}

test "a key is left out of a command, and the typing after it is kept" {
  key = each("[8$", "[23$", "[[A", "[[E", "[8~", "[1;2F")
  var session = connected(terminal: each("dumb", "rxvt", "linux")), inputs = List<Input>()
  for packet in "bid 1\u{1b}{key}00\r\n\u{1b}{key}ne\r\npay 5$\r\n".bytes.chunks(each(1, 100)) {
    inputs.append(session.receive(packet))
  }

  expect inputs == [:command("bid 100"), :command("ne"), :command("pay 5$")]
}

test "some keys can't be told from typing, and Ctrl-W doesn't erase" {
  var session = playing()
  expect session.enter("\u{1b}Alook") == [:command("Alook")]
  expect session.enter("\u{1b}Open door") == [:command("en door")]
  expect session.enter("kill rat\u{17}orc") == [:command("kill ratorc")]
}

// The limit on a command

test "a command may be just as long as the limit" {
  var session = Session.new(5)
  expect session.receive("north\nnorths\n") == [:command("north"), :too_long]
}

test "a line that was once too long is only rescued by erasing all of it at once" {
  var session = Session.new(12)
  too_many = "x".repeat(13)
  expect session.enter("{too_many}{"\u{7f}".repeat(13)}look") == [:too_long]
  erase_line = each<List<u8>>([0x15], [255, 244], [255, 248])
  expect session.enter(concat([too_many, erase_line, "look"])) == [:command("look")]
}

test "with a limit of 0, only an empty line reaches the game" {
  var session = Session.new(0)
  expect session.enter("") == [:command("")] and session.enter("x") == [:too_long]
}

test "bytes that aren't UTF-8 can't make a command longer than the limit" {
  var session = Session.new(6)
  expect session.receive([0xe9, 0xe9, '\n', 0xe9, 0xe9, 'x', '\n'])
    == [:command("\u{fffd}\u{fffd}"), :too_long]
}
