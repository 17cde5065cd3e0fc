import sim

const will_window_size: List<u8> = [255, 251, 31]
const will_terminal_type: List<u8> = [255, 251, 24]

fn window_size(width: u8, height: u8) -> List<u8> { [255, 250, 31, 0, width, 0, height, 255, 240] }
fn terminal_name(name: Str) -> List<u8> { concat([[255, 250, 24, 0], name, [255, 240]]) }

// Ends a turn, and returns all that's sent.
fn Session.flush(edit self) -> List<u8> {
  @show_prompt()
  bytes = copy @output()
  @mark_sent(bytes.size)
  bytes
}

test "options are agreed in the middle of a command" {
  var session = Session.new(100)
  bytes = concat([
    "lo",
    will_window_size,
    window_size(40, 13),
    "ok\r",
    will_terminal_type,
    "\nn",
    terminal_name("xterm"),
    "\r\n",
  ])

  cut = each(0..bytes.size)
  expect session.receive(bytes[..cut]) + session.receive(bytes[cut..])
    == [:command("look"), :command("n")]
  expect session.client() == Client { width: 40, height: 13, colors: :ansi16 }
  expect not session.is_negotiating()
}

test "Telnet's own erase commands edit the line" {
  var session = Session.new(100)
  expect session.receive(['x', 255, 248, 'n', 'y', 255, 247, '\n']) == [:command("n")]
}

test "output waits until the socket has taken it" {
  var session = Session.new(100)
  session.mark_sent(4)
  _ = session.receive([255, 253, 3])
  expect session.flush() == [253, 24, 255, 252, 3]
  expect session.flush() == []
}

type Letter = u8 where 'a' <= it <= 'z'
type Verb = u8 where 251 <= it <= 254
type Piece = letter(Letter) | enter | request(Verb, u8) | subnegotiation(List<u8>) | no_operation

test "commands are exactly what was typed, however the stream is mixed and split" (
  pieces: List<Piece>,
) {
  var stream = List<u8>(), line = "", typed = List<Input>()
  for piece in pieces {
    match piece {
      :letter(letter) => {
        stream.push(letter)
        line.push(letter)
      }
      :enter => {
        stream.extend("\r\n")
        typed.push(:command(replace(edit line, "")))
      }
      :request(verb, option) => stream.extend([255, verb, option])
      :subnegotiation(payload) =>
        stream.extend(concat([[255, 250], payload.replace([255], [255, 255]), [255, 240]]))
      :no_operation => stream.extend([255, 241])
    }
  }

  var session = Session.new(stream.size), inputs = List<Input>()
  for packet in stream.chunks(1 + Sim.below(8)) { inputs.append(session.receive(packet)) }
  expect inputs == typed
}

test "a connection that's looped back to itself falls silent" (noise: List<(Verb, u8)>) {
  var session = Session.new(100)
  for (verb, option) in noise { _ = session.receive([255, verb, option]) }
  for _ in 0..4 { expect session.receive(session.flush()) == [] }
  expect session.flush() == []
}

// Returns a session whose client has answered the opening questions.
fn connected(width: u8, height: u8, terminal: Str = "dumb") -> Session {
  var session = Session.new(100)
  _ = session.receive(concat([will_window_size, window_size(width, height)]))
  _ = session.receive(concat([will_terminal_type, terminal_name(terminal)]))
  _ = session.flush()
  session
}

// Ends a turn, and returns what's sent, with | for a new row, ^ for ESC and $ for "go ahead".
fn Session.shown(edit self) -> Text {
  @flush().replace([255, 249], "$").replace("\r\n", "|").replace("\u{1b}", "^").utf8_lossy()
}

test "a message is wrapped and colored for each client" {
  room = "An \u{1b}[38;5;208morange\u{1b}[0m glow fills the cave.\n"
  var narrow = connected(14, 24, "xterm-256color"), wide = connected(30, 24)
  narrow.write(room)
  wide.write(room)
  expect narrow.shown() == "An ^[0;38;5;208morange^[0m glow|fills the|cave.|"
  expect wide.shown() == "An orange glow fills the cave.|"
}

test "the prompt is drawn once after any number of messages" {
  var session = connected(40, 24)
  session.set_prompt("> ")
  expect session.shown() == "> $" and session.shown() == ""
  session.write("Ann arrives.")
  session.write("Ann waves.")
  expect session.shown() == "|Ann arrives.|Ann waves.|> $"
  _ = session.receive("wave\r\n")
  session.write("You wave.")
  expect session.shown() == "You wave.|> $"
}

test "a half-typed command is redrawn with the prompt" {
  var session = connected(40, 24)
  session.set_prompt("> ")
  _ = session.flush()
  _ = session.receive("loo")
  session.write("It rains.")
  expect session.shown() == "|It rains.|> loo$"
  expect session.receive("k\r\n") == [:command("look")]
}

test "the prompt is redrawn if it changes, and not for an empty message" {
  var session = connected(40, 24)
  session.set_prompt("9 hp> ")
  _ = session.flush()
  session.set_prompt("9 hp> ")
  session.write("")
  expect session.shown() == ""
  session.set_prompt("8 hp\nWhat now?\n")
  expect session.shown() == "|8 hp|What now?|$"
}

test "a raw connection gets no Telnet commands after the opening questions" {
  var session = Session.new(100)
  _ = session.flush()
  session.set_prompt("\u{1b}[1m> ")
  session.write("Hello.")
  expect session.shown() == "Hello.|> "
}
