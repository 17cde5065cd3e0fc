// The helpers for all of the session's tests, and the tests that are about its calls as a whole.
// The others are beside the part that they test:
//
//   session/input.tests     keys, line endings and the limit on a command
//   session/enter.tests     lines that are entered during a pause
//   session/prompt.tests    the prompt, and a half-typed command
//   session/output.tests    line breaks, indents, pages and layouts
//   laws/negotiation.tests  clients that could start a loop
//   laws/password.tests     hidden input
//   laws/repeat.tests       `!`
//
// Those in tests/ use only the library's calls, and compare long runs of them with plain models.

import ./tests/client { terminal_name, will_terminal_type, will_window_size, window_size }

type VerbCode = u8 where 251 <= it <= 254
type Few = Int where 0 <= it <= 3

// Each of the prompts takes one row of a window this wide.
type Wide = u8 where 23 <= it <= 40

const more = "[Enter: more, q: stop] $"

// Returns a session whose client has answered the opening questions. It has no prompt.
fn connected(width: u8 = 40, height: u8 = 5, terminal: Str = "dumb") -> Session {
  var session = Session.new(100)
  _ = session.receive(will_window_size + window_size(width, height))
  _ = session.receive(will_terminal_type + terminal_name(terminal))
  _ = session.flush()
  session
}

// Returns a connected session with the prompt "> ", whose player has just entered a command. If
// repeating is on, there's nothing to repeat yet.
fn playing(
  width: u8 = 40,
  height: u8 = 5,
  terminal: Str = "dumb",
  is_repeating: Bool = false,
) -> Session {
  var session = connected(width, height, terminal)
  session.set_prompt("> ")
  _ = session.flush()
  expect session.enter("look") == [:command("look")]
  session.set_repeating(is_repeating)
  session
}

// Returns a playing session that has shown L1 to L4 of so many lines, and paused the rest.
fn reading(line_count: Size) -> Session {
  var session = playing()
  session.write(numbered("L", line_count))
  expect session.shown() == "L1|L2|L3|L4|{more}"
  session
}

// Returns lines such as L1 to L20.
fn numbered(letter: Str, count: Size) -> Text {
  List.filled_by(count, at => "{letter}{at + 1}").join("\n")
}

fn Session.enter(edit self, line: [u8]) -> List<Input> { @receive(concat([line, "\r\n"])) }

// Ends a turn, and returns all that's sent.
fn Session.flush(edit self) -> List<u8> {
  @show_prompt()
  bytes = copy @output()
  @mark_sent(bytes.size)
  bytes
}

// Ends a turn, and returns what's sent, with | for a new row, ^ for ESC and $ for "go ahead".
fn Session.shown(edit self) -> Text {
  @flush().replace([255, 249], "$").replace("\r\n", "|").replace("\u{1b}", "^").utf8_lossy()
}

test "output waits until the socket has taken it" {
  var session = Session.new(100)
  session.mark_sent(4)
  _ = session.receive([255, 253, 3])
  expect session.flush() == [253, 24, 255, 252, 3]
  expect session.flush() == []
}

test "only receive and write change paused text" {
  var session = reading(20)
  size = session.paused_size()
  match each(0..10) {
    0 => session.interrupt("Ouch!")
    1 => session.set_prompt("? ")
    2 => session.hide_input(each(true, false))
    3 => session.show_prompt()
    4 => session.mark_sent(session.output().size)
    5 => _ = session.client()
    6 => _ = session.is_negotiating()
    7 => session.interrupt_as(each(Layout.all), "Ouch!")
    8 => session.set_repeating(each(true, false))
    else => _ = Session.new(100)
  }

  _ = session.flush()
  expect session.paused_size() == size
  expect session.enter("") == [] and session.shown() == "L5|L6|L7|L8|{more}"
}
