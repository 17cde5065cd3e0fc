import sim
import ./tests/client {
  do_echo, dont_echo, subnegotiation, terminal_name, will_terminal_type, will_window_size,
  window_size,
}

const more = "[Enter: more, q: stop] $"

// Returns a session whose client has answered the opening questions. It has no prompt.
fn connected(width: u8 = 40, height: u8 = 5, terminal: Str = "dumb") -> Session {
  var session = Session.new(100)
  _ = session.receive(will_window_size + window_size(width, height))
  _ = session.receive(will_terminal_type + terminal_name(terminal))
  _ = session.flush()
  session
}

// Returns a connected session with the prompt "> ", whose player has just entered a command. If
// repeating is on, there's nothing to repeat yet.
fn playing(
  width: u8 = 40,
  height: u8 = 5,
  terminal: Str = "dumb",
  is_repeating: Bool = false,
) -> Session {
  var session = connected(width, height, terminal)
  session.set_prompt("> ")
  _ = session.flush()
  expect session.enter("look") == [:command("look")]
  session.set_repeating(is_repeating)
  session
}

// Returns a playing session that has shown L1 to L4 of so many lines, and paused the rest.
fn reading(line_count: Size) -> Session {
  var session = playing()
  session.write(numbered("L", line_count))
  expect session.shown() == "L1|L2|L3|L4|{more}"
  session
}

// Returns lines such as L1 to L20.
fn numbered(letter: Str, count: Size) -> Text {
  List.filled_by(count, at => "{letter}{at + 1}").join("\n")
}

fn Session.enter(edit self, line: [u8]) -> List<Input> { @receive(concat([line, "\r\n"])) }

// Ends a turn, and returns all that's sent.
fn Session.flush(edit self) -> List<u8> {
  @show_prompt()
  bytes = copy @output()
  @mark_sent(bytes.size)
  bytes
}

// Ends a turn, and returns what's sent, with | for a new row, ^ for ESC and $ for "go ahead".
fn Session.shown(edit self) -> Text {
  @flush().replace([255, 249], "$").replace("\r\n", "|").replace("\u{1b}", "^").utf8_lossy()
}

test "options are agreed in the middle of a command" {
  var session = Session.new(100)
  bytes = concat([
    "lo",
    will_window_size,
    window_size(40, 13),
    "ok\r",
    will_terminal_type,
    "\nn",
    terminal_name("xterm"),
    "\r\n",
  ])

  cut = each(0..bytes.size)
  expect session.receive(bytes[..cut]) + session.receive(bytes[cut..])
    == [:command("look"), :command("n")]
  expect session.client() == Client { width: 40, height: 13, colors: :ansi16 }
  expect not session.is_negotiating()
}

test "Telnet's own erase commands edit the line" {
  var session = Session.new(100)
  expect session.receive(['x', 255, 248, 'n', 'y', 255, 247, '\n']) == [:command("n")]
}

test "erasing the line forgets half of a key's code" {
  var session = Session.new(100)
  expect session.receive(concat(["\u{1b}[", [255, 244], "look\n"])) == [:command("look")]
}

test "erasing a character forgets half of a key's code" {
  var session = Session.new(100)
  expect session.receive(concat(["x\u{1b}", [255, 247], "Open\n"])) == [:command("Open")]
}

test "a key is left out of a command, and the typing after it is kept" {
  key = each("[8$", "[23$", "[[A", "[[E", "[8~", "[1;2F")
  var session = connected(terminal: each("dumb", "rxvt", "linux")), inputs = List<Input>()
  for packet in "bid 1\u{1b}{key}00\r\n\u{1b}{key}ne\r\npay 5$\r\n".bytes.chunks(each(1, 100)) {
    inputs.append(session.receive(packet))
  }

  expect inputs == [:command("bid 100"), :command("ne"), :command("pay 5$")]
}

test "some keys can't be told from typing, and Ctrl-W doesn't erase" {
  var session = playing()
  expect session.enter("\u{1b}Alook") == [:command("Alook")]
  expect session.enter("\u{1b}Open door") == [:command("en door")]
  expect session.enter("kill rat\u{17}orc") == [:command("kill ratorc")]
}

test "LF CR is two line endings" {
  var session = playing()
  expect session.enter("n\n\rs") == [:command("n"), :command(""), :command("s")]
}

test "a key doesn't cut a password short" {
  var session = connected()
  session.hide_input(true)
  expect session.enter("ab\u{1b}[3$1234") == [:command("ab1234")]
}

test "a command may be just as long as the limit" {
  var session = Session.new(5)
  expect session.receive("north\nnorths\n") == [:command("north"), :too_long]
}

test "a line that was once too long is only rescued by erasing all of it at once" {
  var session = Session.new(12)
  too_many = "x".repeat(13)
  expect session.enter("{too_many}{"\u{7f}".repeat(13)}look") == [:too_long]
  erase_line = each<List<u8>>([0x15], [255, 244], [255, 248])
  expect session.enter(concat([too_many, erase_line, "look"])) == [:command("look")]
}

test "with a limit of 0, only an empty line reaches the game" {
  var session = Session.new(0)
  expect session.enter("") == [:command("")] and session.enter("x") == [:too_long]
}

test "bytes that aren't UTF-8 can't make a command longer than the limit" {
  var session = Session.new(6)
  expect session.receive([0xe9, 0xe9, '\n', 0xe9, 0xe9, 'x', '\n'])
    == [:command("\u{fffd}\u{fffd}"), :too_long]
}

test "output waits until the socket has taken it" {
  var session = Session.new(100)
  session.mark_sent(4)
  _ = session.receive([255, 253, 3])
  expect session.flush() == [253, 24, 255, 252, 3]
  expect session.flush() == []
}

type Letter = u8 where 'a' <= it <= 'z'
type VerbCode = u8 where 251 <= it <= 254

type Piece =
  | letter(Letter)
  | enter
  | request(VerbCode, u8)
  | subnegotiation(List<u8>)
  | no_operation

test "commands are exactly what was typed, however the stream is mixed and split" (
  pieces: List<Piece>,
) {
  var stream = List<u8>(), line = "", typed = List<Input>()
  for piece in pieces {
    match piece {
      :letter(letter) => {
        stream.push(letter)
        line.push(letter)
      }
      :enter => {
        stream.extend("\r\n")
        typed.push(:command(replace(edit line, "")))
      }
      :request(verb, option) => stream.extend([255, verb, option])
      :subnegotiation(payload) => stream.extend(subnegotiation(payload))
      :no_operation => stream.extend([255, 241])
    }
  }

  var session = Session.new(stream.size), inputs = List<Input>()
  for packet in stream.chunks(1 + Sim.below(8)) { inputs.append(session.receive(packet)) }
  expect inputs == typed
}

test "a connection that's looped back to itself falls silent" (noise: List<(VerbCode, u8)>) {
  var session = Session.new(100)
  for (verb, option) in noise { _ = session.receive([255, verb, option]) }
  for _ in 0..4 { expect session.receive(session.flush()) == [] }
  expect session.flush() == []
}

test "a message is wrapped and colored for each client" {
  room = "An \u{1b}[38;5;208morange\u{1b}[0m glow fills the cave.\n"
  var narrow = connected(14, 24, "xterm-256color"), wide = connected(30, 24)
  narrow.write(room)
  wide.write(room)
  expect narrow.shown() == "An ^[0;38;5;208morange^[0m glow|fills the|cave.|"
  expect wide.shown() == "An orange glow fills the cave.|"
}

test "the prompt is drawn once after any number of messages" {
  var session = playing(40, 24)
  expect session.shown() == "> $" and session.shown() == ""
  session.write("Ann arrives.")
  session.write("Ann waves.")
  expect session.shown() == "|Ann arrives.|Ann waves.|> $"
  _ = session.enter("wave")
  session.write("You wave.")
  expect session.shown() == "You wave.|> $"
}

test "a half-typed command is redrawn with the prompt" {
  var session = playing(40, 24)
  _ = session.flush()
  _ = session.receive("loo")
  session.write("It rains.")
  expect session.shown() == "|It rains.|> loo$"
  expect session.enter("k") == [:command("look")]
}

test "half of a character is redrawn as U+FFFD, but reaches the game whole" {
  var session = playing()
  _ = session.flush()
  _ = session.receive(concat(["say caf", [0xc3]]))
  session.interrupt("Hi")
  expect session.shown() == "|Hi|> say caf\u{fffd}$"
  expect session.receive([0xa9, '\r', '\n']) == [:command("say café")]
}

test "a message leaves the row of a redrawn command that has since been hidden or erased" {
  var session = connected(40, 24)
  _ = session.receive("loo")
  session.interrupt("Hello.")
  expect session.shown() == "|Hello.|loo$"
  if each(true, false) { session.hide_input(true) } else { _ = session.receive([255, 248]) }
  _ = session.flush()
  session.interrupt("It rains.")
  expect session.shown() == "|It rains.|"
}

test "a message or a prompt leaves the row of a command that was typed ahead" {
  var session = playing(40, 24)
  _ = session.flush()
  expect session.receive("look\r\nsay hel") == [:command("look")]
  session.write("A cave.")
  session.interrupt("It rains.")
  expect session.shown() == "|A cave.|It rains.|> say hel$"
  expect session.receive("lo\r\nloo") == [:command("say hello")]
  expect session.shown() == "|> loo$"
}

test "a message leaves the row of a command that was typed at an empty prompt, and then hidden" {
  var session = connected(40, 24)
  _ = session.receive("loo")
  session.hide_input(true)
  _ = session.flush()
  session.interrupt("It rains.")
  expect session.shown() == "|It rains.|"
}

test "a page counts every row of a command that was typed ahead" {
  var session = playing(40, 10)
  _ = session.flush()
  expect session.receive("look\r\n{"x".repeat(90)}") == [:command("look")]
  session.write(numbered("L", 20))
  forty = "x".repeat(40)
  expect session.shown() == "|L1|L2|L3|[Enter: more, q: stop]|{forty}|{forty}|xxxxxxxxxx$"
}

test "a reply to negotiation doesn't join a message to a command that was typed ahead" {
  var session = playing(40, 10)
  _ = session.flush()
  expect session.receive(concat(["look\r\n", [255, 251, 201], "say hel"])) == [:command("look")]
  session.write("A cave.")
  expect session.flush() == concat([[255, 254, 201], "\r\nA cave.\r\n> say hel", [255, 249]])
}

test "typing that arrives before a page has been sent doesn't make the page taller" {
  var session = reading(11)
  expect session.receive("\r\nloo") == []
  expect session.shown() == "L5|L6|L7|L8|[Enter: more, q: stop] loo$"
}

test "the prompt is redrawn if it changes, and not for an empty message" {
  var session = connected(40, 24)
  session.set_prompt("9 hp> ")
  _ = session.flush()
  session.set_prompt("9 hp> ")
  session.write("")
  session.interrupt("\u{1b}[1m")
  expect session.shown() == ""
  session.set_prompt("8 hp\nWhat now?\n")
  expect session.shown() == "|8 hp|What now?|$"
}

test "prompts and interruptions get only the colors that the client has" {
  (terminal, orange) = each(
    ("dumb", ">"),
    ("ansi", "^[0;1;33m>^[0m"),
    ("xterm-256color", "^[0;38;5;208m>^[0m"),
    ("xterm-direct", "^[0;38;2;255;135;0m>^[0m"),
  )
  var session = connected(40, 24, terminal)
  session.set_prompt("\u{1b}[38;2;255;135;0m>")
  session.interrupt("\u{1b}[38;2;255;135;0m>")
  expect session.shown() == "{orange}|{orange}$"
}

test "a raw connection gets a plain prompt, with no Telnet command after it" {
  var session = Session.new(100)
  _ = session.flush()
  session.set_prompt("\u{1b}[1m> ")
  session.write("Hello.")
  expect session.shown() == "Hello.|> "
}

test "long text pauses at each screenful, and Enter resumes it" {
  var session = reading(11)
  expect session.enter("") == [] and session.shown() == "L5|L6|L7|L8|{more}"
  expect session.enter(" ") == [] and session.shown() == "L9|L10|L11|> $"
  expect session.receive("\r\nq\r\n") == [:command(""), :command("q")]
}

test "text that just fits isn't paused" {
  var session = connected(40, 4)
  session.write("1\n2\n3\n")
  expect session.shown() == "1|2|3|" and session.paused_size() == 0
}

test "a page leaves room for a tall prompt, and counts an old one" {
  var session = connected(40, 6)
  session.set_prompt("9 hp\n> ")
  _ = session.flush()
  session.write("1\n2\n3")
  expect session.shown() == "|1|2|{more}"
}

test "an interruption's rows count toward the screenful" {
  var session = connected(24, 5)
  session.interrupt("A bell rings somewhere far below.")
  session.write("1\n2\n3")
  expect session.shown() == "A bell rings somewhere|far below.|1|2|{more}"
}

test "q drops the paused text" {
  var session = reading(11)
  expect session.enter(each("q", " Q ")) == [] and session.shown() == "> $"
}

test "any kind of space makes a blank line, but only spaces and tabs may stand around q" {
  var session = reading(9)
  expect session.enter("\u{a0}q") == [:command("\u{a0}q")] and session.shown() == more
  expect session.enter("\u{3000}") == [] and session.shown() == "L5|L6|L7|L8|{more}"
  expect session.enter("\tQ\t") == [] and session.shown() == "> $" and session.paused_size() == 0
}

test "a line that only has a q in it doesn't drop the paused text" {
  var session = reading(11)
  line = each("qq", "quit", "a q")
  expect session.enter(line) == [:command(line)] and session.shown() == more
  expect session.enter("") == [] and session.shown() == "L5|L6|L7|L8|{more}"
}

test "an option request doesn't disturb the pause" {
  var session = reading(11)
  expect session.receive([255, u8(each(251..255)), each(1, 3, 24, 31)]) == []
  expect session.flush().size <= 3
    and session.paused_size() == "L5\nL6\nL7\nL8\nL9\nL10\nL11\n".size
  expect session.enter("") == [] and session.shown().starts_with("L5|L6|L7|L8|")
}

test "a q that's erased doesn't disturb the pause" {
  var session = reading(11)
  erase = each<List<u8>>([255, 244], [255, 247], [255, 248], [0x08], [0x15])
  expect session.receive(concat(["q", erase])) == [] and session.shown() == ""
  expect session.enter("") == [] and session.shown() == "L5|L6|L7|L8|{more}"
}

test "a line that's too long is answered like a command, even if it begins with q" {
  var session = reading(11)
  expect session.enter("q{" ".repeat(100)}") == [:too_long]
  session.write("Too long.")
  expect session.shown() == "Too long.|{more}"
  expect session.enter("") == [] and session.shown() == "L5|L6|L7|L8|{more}"
}

test "a blank line that arrives with a command turns the page, so the reply waits its turn" {
  var session = reading(11)
  expect session.receive("quaff\r\n\r\n") == [:command("quaff")]
  session.write("Gulp.")
  expect session.shown() == "L5|L6|L7|L8|{more}"
  expect session.enter("") == [] and session.shown() == "L9|L10|L11|Gulp.|> $"
}

test "a message or a new prompt doesn't disturb the pause" {
  var session = reading(11)
  session.write("End")
  session.set_prompt("? ")
  expect session.shown() == ""
  expect session.receive("\r\n\r\n") == [] and session.shown() == "L5|L6|L7|L8|L9|L10|L11|End|? $"
}

test "a command is answered during a pause, and doesn't turn the page" {
  var session = reading(20)
  expect session.enter("flee") == [:command("flee")]
  session.write("You flee north!")
  expect session.shown() == "You flee north!|{more}"
  expect session.enter("") == [] and session.shown() == "L5|L6|L7|L8|{more}"
}

test "a run of commands is answered in order, and turns no page" {
  var session = reading(20)
  expect session.receive("n\r\nn\r\nn\r\n") == [:command("n"), :command("n"), :command("n")]
  for room in ["Hall", "Yard", "Gate"] { session.write(room) }
  expect session.shown() == "Hall|Yard|Gate|{more}"
  expect session.enter("") == [] and session.shown() == "L5|L6|L7|L8|{more}"
}

test "a long answer is paused ahead of older text, and after a blank line messages wait again" {
  var session = reading(20)
  expect session.enter("look") == [:command("look")]
  session.write(numbered("R", 6))
  session.write("Done")
  expect session.shown() == "R1|R2|R3|R4|{more}"
  expect session.enter("") == [] and session.shown() == "R5|R6|Done|L5|{more}"
  session.write("Bell")
  expect session.shown() == ""
  expect session.receive("\r\n".repeat(4)) == []
  expect session.shown().ends_with("|L19|L20|Bell|> $")
}

// Returns a session that has also shown R1 to R4, of an answer of 6 lines.
fn reading_answer() -> Session {
  var session = reading(20)
  expect session.enter("look") == [:command("look")]
  session.write(numbered("R", 6))
  expect session.shown() == "R1|R2|R3|R4|{more}"
  session
}

test "an answer goes ahead of an earlier answer that's paused" {
  var session = reading_answer()
  expect session.enter("score") == [:command("score")]
  session.write("9 hp")
  expect session.shown() == "9 hp|{more}"
  expect session.enter("") == [] and session.shown() == "R5|R6|L5|L6|{more}"
}

test "q drops a paused answer, and the older text too" {
  var session = reading_answer()
  if each(true, false) {
    _ = session.enter("score")
    session.write("9 hp")
    _ = session.flush()
  }

  expect session.enter("q") == [] and session.paused_size() == 0 and session.shown() == "> $"
}

test "only receive and write change paused text" {
  var session = reading(20)
  size = session.paused_size()
  match each(0..10) {
    0 => session.interrupt("Ouch!")
    1 => session.set_prompt("? ")
    2 => session.hide_input(each(true, false))
    3 => session.show_prompt()
    4 => session.mark_sent(session.output().size)
    5 => _ = session.client()
    6 => _ = session.is_negotiating()
    7 => session.interrupt_as(each(Layout.all), "Ouch!")
    8 => session.set_repeating(each(true, false))
    else => _ = Session.new(100)
  }

  _ = session.flush()
  expect session.paused_size() == size
  expect session.enter("") == [] and session.shown() == "L5|L6|L7|L8|{more}"
}

test "an interruption is shown at once, and never pauses" {
  var session = reading(11)
  session.interrupt("a\nb\nc\nd\ne")
  expect session.shown() == "|a|b|c|d|e|{more}"
  expect session.enter("") == [] and session.shown() == "L5|L6|L7|L8|{more}"
}

test "text resumes in its own color, wrapped to the window as it is then" {
  var session = connected(24, 2, "ansi")
  session.write("\u{1b}[32mMoss covers every wall of this low and winding tunnel.")
  expect session.shown().starts_with("^[0;32mMoss covers every wall^[0m|^[0;7m[Enter")
  session.interrupt("\u{1b}[31mOuch!")
  if each(true, false) {
    _ = session.enter("flee")
    session.write("\u{1b}[1;34mYou can't.")
  }

  _ = session.receive(window_size(40, 2))
  _ = session.flush()
  _ = session.enter("")
  expect session.shown() == "^[0;32mof this low and winding tunnel.^[0m|"
}

test "text resumes with no codes once the client has withdrawn its terminal's type" {
  var session = playing(terminal: "xterm")
  session.write("\u{1b}[31m{numbered("L", 6)}")
  red_rows = List.filled_by(4, at => "^[0;31mL{at + 1}^[0m|").join("")
  expect session.shown() == "{red_rows}^[0;7m[Enter: more, q: stop]^[0m $"
  expect session.receive([255, 252, 24]) == [] and session.flush() == [255, 254, 24]
  expect session.enter("") == [] and session.shown() == "L5|L6|> $"
}

test "text resumes in pages of 24 rows once the client has withdrawn its window's size" {
  var session = reading(20)
  expect session.receive([255, 252, 31]) == [] and session.flush() == [255, 254, 31]
  rest = List.filled_by(16, at => "L{at + 5}|").join("")
  expect session.enter("") == [] and session.shown() == "{rest}> $"
}

test "a fixed line is cut off for the window as it is when its row is sent" {
  var session = playing()
  session.write_as(:fixed, "{"x".repeat(50)}\n".repeat(5))
  expect session.shown() == "{"x".repeat(39)}>|".repeat(4) + more
  _ = session.receive(window_size(60, 5))
  expect session.enter("") == [] and session.shown() == "{"x".repeat(50)}|> $"
}

test "a fixed interruption is sent whole, and counts toward the screenful" {
  var session = playing(24, 4)
  session.interrupt_as(:fixed, "{"x ".repeat(20)}\n".repeat(4))
  session.write("End")
  expect session.shown() == "{"x ".repeat(11)}x>|".repeat(4) + more
}

test "a fixed message that fits on a page heads the next one, rather than be split" {
  var session = playing()
  session.write("L1\nL2")
  session.write_as(:fixed, numbered("M", 3))
  session.write("End")
  expect session.shown() == "L1|L2|{more}"
  expect session.enter("") == [] and session.shown() == "M1|M2|M3|End|> $"
}

test "a fixed message that's taller than a page is paged like other text" {
  var session = playing()
  session.write("L1\nL2")
  session.write_as(:fixed, numbered("M", each(5, 65_535, 65_539)))
  session.write("End")
  expect session.shown() == "L1|L2|M1|M2|{more}"
}

test "a fixed message is measured against the page as it is when its turn comes" {
  var session = playing()
  session.write(numbered("L", 6))
  session.write_as(:fixed, numbered("M", 5))
  _ = session.flush()
  _ = session.receive(window_size(40, 6))
  expect session.enter("") == [] and session.shown() == "L5|L6|{more}"
  _ = session.receive(window_size(40, 4))
  expect session.enter("") == [] and session.shown() == "M1|M2|M3|{more}"
}

test "two fixed messages are kept whole, but not together" {
  var session = playing()
  for letter in ["A", "B", "C"] { session.write_as(:fixed, numbered(letter, 2)) }
  expect session.shown() == "A1|A2|B1|B2|{more}"
}

test "a fixed answer that has to wait sends nothing, and then heads the next page" {
  var session = reading(20)
  expect session.enter("map") == [:command("map")]
  session.write("Here:")
  expect session.shown() == "Here:|{more}"
  session.write_as(:fixed, numbered("M", 3))
  expect session.shown() == ""
  expect session.enter("") == [] and session.shown() == "M1|M2|M3|L5|{more}"
}

const more_with_typing = "[Enter: more, q: stop] say hello|everyone$"

test "a map waits for the next page if a half-typed command leaves it too little room" {
  var session = playing()
  _ = session.receive("say hello everyone")
  session.write_as(:fixed, numbered("M", 4))
  expect session.shown() == "|{more_with_typing}"
  expect session.enter("") == [:command("say hello everyone")]
  session.write("ok")
  expect session.shown() == "ok|{more}"
  expect session.enter("") == [] and session.shown() == "M1|M2|M3|M4|> $"
}

test "a map that's taller than a page begins at once, even after a half-typed command" {
  var session = playing()
  _ = session.receive("say hello everyone")
  session.write_as(:fixed, numbered("M", 5))
  expect session.shown() == "|M1|M2|{more_with_typing}"
}

test "a map that waited for typing at the prompt is shown whole once that's erased" {
  var session = playing(80, 24)
  _ = session.flush()
  _ = session.receive("say {"x".repeat(54)}")
  session.write_as(:fixed, numbered("M", 23))
  expect not session.shown().has('M')
  expect session.enter("\u{15}") == []
  expect session.shown() == "{numbered("M", 23).replace("\n", "|")}|> $"
}

type Wide = u8 where 23 <= it <= 40
type Few = Int where 0 <= it <= 3
type MapHeight = Int where 1 <= it <= 10
type WordSize = Int where 1 <= it <= 10

// The prompts each take one row of these windows, so a page has all the others.
test "a map that fits on a page comes in one piece, whatever is half typed" (
  width: Wide,
  spare_rows: Few,
  map_rows: MapHeight,
  rows_before: Few,
  word_sizes: List<WordSize>,
  is_prompt_showing: Bool,
) {
  var session = playing(width, u8(map_rows + spare_rows + 1))
  if is_prompt_showing { _ = session.flush() }
  _ = session.receive(word_sizes.map(size => "x".repeat(size)).join(" "))
  session.write(numbered("L", rows_before))
  session.write_as(:fixed, numbered("M", map_rows))
  var pages: List<Text> = [session.shown()]
  for _ in 0..4 {
    _ = session.enter("\u{15}")
    pages.push(session.shown())
  }

  expect pages.map(page => page.count("M")).filter(count => count > 0) == [map_rows]
}

test "a list is the same in a message and in an interruption" {
  var session = playing(24, 24)
  list = "For sale:\n  - A long sword of\n    folded steel\n  10. Chain mail, one careful owner\nAsk the\nsmith."
  rows = "For sale:|  - A long sword of|    folded steel|  10. Chain mail, one|      careful owner|Ask the smith.|"
  session.write_as(:prose, list)
  expect session.shown() == "{rows}> $"
  session.interrupt_as(:prose, list)
  expect session.shown() == "|{rows}> $"
}

test "an item that's paused partway resumes at its margin, in the window as it is then" {
  var session = playing(24, 5)
  session.write_as(:prose, "- " + List.filled_by(20, at => "item{(at + 1).zero_pad(2)}").join(" "))
  expect session.shown()
    == "- item01 item02 item03|  item04 item05 item06|  item07 item08 item09|  item10 item11 item12|{more}"
  expect session.enter("score") == [:command("score")]
  session.write("9 hp")
  expect session.shown() == "9 hp|{more}"
  _ = session.receive(window_size(30, 5))
  expect session.enter("") == []
  expect session.shown() == "  item13 item14 item15 item16|  item17 item18 item19 item20|> $"
}

test "paused messages keep their own layouts, and are never joined" {
  var session = reading(11)
  session.write_as(:prose, "a\nb")
  session.write_as(:prose, "c\nd")
  session.write("e\nf")
  expect session.receive("\r\n\r\n\r\n") == []
  expect session.shown() == "L5|L6|L7|L8|L9|L10|L11|a b|c d|e|f|> $"
}

// Returns what's sent for one message, in a window that's tall enough for it.
fn written(text: Str, layout: Layout = :as_written, width: u8 = 40) -> Text {
  var session = playing(width, 24)
  session.write_as(layout, text)
  session.shown()
}

test "each kind of line break keeps two words apart" {
  gap = each("\u{b}", "\u{c}", "\u{85}", "\u{2028}", "\u{2029}", "\r", "\r\n", "\n\r", "\r\r\n")
  layout = each(Layout.all)
  rows = if layout == :prose { "one two|> $" } else { "one|two|> $" }
  expect written("one{gap}two", layout) == rows
  expect written("one\r\u{1b}[0m\ntwo", layout) == rows
}

test "each CR between words is a line break, and those at the ends of a text are left out" {
  layout = each(Layout.all)
  expect written("one\r\rtwo", layout) == "one||two|> $"
  expect written("\rone\r", layout) == "one|> $"
}

test "a line separator that a player types is left out" {
  var session = playing()
  expect session.enter("a\u{2028}b") == [:command("ab")]
}

test "an indent is dropped if the first word doesn't fit after it" {
  (text, rows) = each(
    ("  {"龍".repeat(15)}", "{"龍".repeat(10)}|{"龍".repeat(5)}|"),
    ("See:\n  http://example.org/a/very/long/path", "See:|http://example.org/a|/very/long/path|"),
    ("{" ".repeat(18)}abc", "abc|"),
    ("a\n{" ".repeat(30)}\nb", "a||b|"),
    ("  two words and then some more", "  two words and then|some more|"),
  )
  expect written(text, width: 20) == "{rows}> $"
}

test "an indent adds no row to an interruption or a prompt, or to what a page counts for them" {
  var session = connected(24, 6)
  line = "  {"x".repeat(23)}"
  session.set_prompt("{line}\n> ")
  session.interrupt(line)
  _ = session.receive(each("", "a"))
  session.write(numbered("L", 3))
  expect session.shown().starts_with("{line.trim()}|L1|L2|L3|{line.trim()}|> ")
}

test "an indent that the prompt has dropped by itself counts for no row once typing follows" {
  var session = playing(24, 8)
  word = "x".repeat(23)
  session.set_prompt("  {word}")
  expect session.shown() == "{word}$"
  _ = session.receive("a")
  session.write(numbered("L", 9))
  expect session.shown() == "|L1|L2|L3|L4|L5|L6|[Enter: more, q: stop] a$"
}

test "an indent that the player has typed still counts, since their client has shown it" {
  var session = connected()
  forty = "x".repeat(40)
  expect session.receive("look\r\n {forty}") == [:command("look")]
  session.write(numbered("L", 5))
  expect session.shown() == "|L1|[Enter: more, q: stop]|{forty}$"
}

type Indent = Int where 1 <= it <= 10
type KeyCount = Int where 0 <= it <= 90

// The client shows the whole line, with its indent, and goes on to a new row at the window's edge.
test "a half-typed word counts for all the rows that the client has shown" (
  width: Wide,
  indent: Indent,
  prompt_size: Few,
  letters: KeyCount,
) {
  var session = connected(width, 24)
  session.set_prompt(" ".repeat(prompt_size))
  _ = session.flush()
  _ = session.receive(" ".repeat(indent) + "x".repeat(letters))
  expect session.input_height() >= (prompt_size + indent + letters).ceil_div(width)
}

test "a password is hidden, and only its Enter is echoed" {
  var session = connected(40, 24)
  session.hide_input(true)
  session.hide_input(true)
  expect session.flush() == [255, 251, 1]
  expect session.enter(concat([do_echo, "xyzzy"])) == [:command("xyzzy")]
  session.hide_input(false)
  expect session.flush() == ['\r', '\n', 255, 252, 1]
  expect session.enter(concat([dont_echo, "look"])) == [:command("look")]
  expect session.flush() == []
}

test "half a password is never redrawn, even if the client refuses or the game stops hiding" {
  var session = playing(40, 24)
  _ = session.receive("xy")
  session.hide_input(true)
  _ = session.receive(concat([each(do_echo, dont_echo), "zz"]))
  if each(true, false) { session.hide_input(false) }
  _ = session.flush()
  session.interrupt("Hurry.")
  expect session.shown() == "|Hurry.|> $"
  expect session.enter("y") == [:command("xyzzy")]
}

test "a password that's entered during a pause isn't sent back" {
  var session = reading(11)
  session.hide_input(true)
  _ = session.flush()
  (answer, new_line) = each((do_echo, "|"), (dont_echo, ""))
  expect session.enter(concat([answer, "xyzzy"])) == [:command("xyzzy")]
  expect session.shown() == "{new_line}{more}"
}

test "during a pause, a blank line or q is for the pager even while typing is hidden" {
  var session = reading(9)
  session.hide_input(true)
  expect session.flush() == [255, 251, 1] and session.receive(do_echo) == []
  expect session.enter("") == [] and session.shown() == "|L5|L6|L7|L8|{more}"
  expect session.enter("q") == [] and session.shown() == "|> $" and session.paused_size() == 0
  expect session.enter("q") == [:command("q")]
}

// These are пароль and секрет in Windows-1251.
const first_password: List<u8> = [0xef, 0xe0, 0xf0, 0xee, 0xeb, 0xfc]
const second_password: List<u8> = [0xf1, 0xe5, 0xea, 0xf0, 0xe5, 0xf2]

test "a password that isn't UTF-8 doesn't reach the game as text" {
  var session = Session.new(12)
  session.hide_input(true)
  expect session.enter(first_password) == [:not_utf8]
  expect session.enter(second_password) == [:not_utf8]
  expect session.enter("пароль") == [:command("пароль")]
  session.hide_input(false)
  expect session.enter(concat(["caf", [0xe9]])) == [:command("caf\u{fffd}")]
}

test "a password is only too long if more bytes than the limit were typed" {
  var session = Session.new(12)
  session.hide_input(true)
  expect session.enter(List.filled(12, u8(0xe9))) == [:not_utf8]
  expect session.enter(List.filled(13, u8(0xe9))) == [:too_long]
  expect session.enter("aпароль") == [:too_long]
}

test "a line that isn't UTF-8 is refused if any of it was hidden, and isn't sent back" {
  var session = connected(40, 24)
  is_start_hidden = each(true, false)
  (start, end) = each<(List<u8>, List<u8>)>(([0xe9], ['x']), (['x'], [0xe9]))
  session.hide_input(is_start_hidden)
  _ = session.receive(start)
  session.hide_input(not is_start_hidden)
  _ = session.flush()
  expect session.enter(end) == [:not_utf8] and session.shown() == ""
}

test "a password may have a U+FFFD of its own, or a bad byte that was erased" {
  var session = connected(40, 24)
  session.hide_input(true)
  expect session.enter(concat(["\u{fffd}", [0xe9, 0x08]])) == [:command("\u{fffd}")]
}

test "the line after a password is redrawn again" {
  var session = connected(40, 24)
  session.hide_input(true)
  _ = session.enter("xyzzy")
  session.hide_input(false)
  _ = session.flush()
  _ = session.receive("loo")
  session.interrupt("Hello.")
  expect session.shown() == "|Hello.|loo$"
}

test "! repeats the last command, and shows it" {
  var session = playing(is_repeating: true)
  expect session.enter("look") == [:command("look")]
  session.write("A cave.")
  expect session.shown() == "A cave.|> $"
  for line in ["!", " ! ", "\t!", "!x\u{8}"] {
    expect session.enter(line) == [:command("look")] and session.output() == "look\r\n"
    session.write("A cave.")
    expect session.shown() == "look|A cave.|> $"
  }
}

test "! is ordinary if there's no last command, or if it isn't alone" {
  var session = playing(is_repeating: true)
  for line in ["!", " ! ", "look", "!!", "!look", "! !", "!\u{a0}", " say hi! "] {
    expect session.enter(line) == [:command(line)] and session.output() == []
  }

  expect session.enter("!") == [:command(" say hi! ")] and session.shown() == " say hi! |> $"
}

test "blank and refused lines leave the last command as it was" {
  var session = Session.new(12)
  session.set_repeating(true)
  for line in ["north", "", "   ", "\u{3000}"] { expect session.enter(line) == [:command(line)] }
  for line in ["x".repeat(20), "!".pad_end(13)] { expect session.enter(line) == [:too_long] }
  expect session.enter("!") == [:command("north")]
}

test "each ! repeats the command before it, however the stream is mixed and split" {
  var session = playing(is_repeating: true), inputs = List<Input>()
  keepalive = each<List<u8>>([], [255, 241])
  stream = concat(["n\r\n!", keepalive, "\r\ne\r\n!", keepalive, "\r\n"])
  for packet in stream.chunks(each(1, 100)) { inputs.append(session.receive(packet)) }
  expect inputs == [:command("n"), :command("n"), :command("e"), :command("e")]
  expect session.shown() == "n|e|> $"
}

test "a repeated command is wrapped, and has no color" {
  var session = playing(12, 24, each("dumb", "xterm"), is_repeating: true)
  _ = session.enter("say hello there all")
  expect session.enter("!") == [:command("say hello there all")]
  expect session.shown() == "say hello|there all|> $"
}

test "a repeated command loses an indent that it doesn't fit after, but the game gets it" {
  var session = playing(12, 24, is_repeating: true)
  line = " abcdefghijklmnop"
  expect session.enter(line) == [:command(line)] and session.enter("!") == [:command(line)]
  expect session.shown() == "abcdefghijkl|mnop|> $"
}

type Columns = u8 where 2 <= it <= 40

test "a repeated command is shown with all of its characters, whatever was typed" (
  width: Columns,
  text: Text,
  noise: List<u8>,
) {
  keys = concat([text, noise, " x龍"]).filter(key => is_in_line(key))
  var session = Session.new(3 * keys.size)
  session.set_repeating(true)
  inputs = session.enter(concat([window_size(width, 5), keys]))
  [:command(command)] = inputs else panic("the line didn't reach the game")
  _ = session.flush()
  expect session.enter("!") == inputs
  expect session.output().replace("\r\n", "").replace(" ", "") == command.replace(" ", "").bytes
}

test "a repeated command counts toward the screenful, and the pager's q isn't a command" {
  var session = playing(is_repeating: true)
  _ = session.enter("read")
  session.write(numbered("L", 4))
  expect session.shown() == "L1|L2|L3|L4|> $"
  expect session.enter("!") == [:command("read")]
  session.write(numbered("L", 4))
  expect session.shown() == "read|L1|L2|L3|{more}"
  expect session.enter("q") == [] and session.enter("!") == [:command("read")]
}

test "a command that's repeated during a pause is answered, and doesn't turn the page" {
  var session = playing(is_repeating: true)
  _ = session.enter("read")
  session.write(numbered("L", 9))
  expect session.shown() == "L1|L2|L3|L4|{more}"
  expect session.enter("score") == [:command("score")]
  session.write("9 hp")
  expect session.shown() == "9 hp|{more}"
  expect session.enter("") == [] and session.shown() == "L5|L6|L7|L8|{more}"
  expect session.enter("!") == [:command("score")]
  session.write("9 hp")
  expect session.shown() == "score|9 hp|{more}"
  expect session.enter("") == [] and session.shown() == "L9|> $"
}

test "a q that's repeated during a pause goes to the game" {
  var session = playing(is_repeating: true)
  expect session.enter("q") == [:command("q")]
  session.write(numbered("L", 5))
  _ = session.flush()
  expect session.enter("!") == [:command("q")] and session.shown() == "q|{more}"
  expect session.enter("") == [] and session.shown() == "L5|> $"
}

test "a repeated command that fills the screen isn't paused, and its answer heads the next page" {
  var session = playing(24, 3, is_repeating: true)
  row = "x".repeat(24)
  _ = session.enter(row.repeat(4))
  session.write(numbered("L", 3))
  _ = session.flush()
  expect session.enter("!") == [:command(row.repeat(4))]
  session.write("What?")
  expect session.shown() == "{row}|".repeat(4) + more
  expect session.enter("") == [] and session.shown() == "What?|L3|> $"
}

test "repeating is off at first, and turning it off forgets the last command" {
  var session = connected()
  expect session.enter("look") == [:command("look")] and session.enter("!") == [:command("!")]
  session.set_repeating(true)
  expect session.enter("!") == [:command("!")] and session.enter("north") == [:command("north")]
  session.set_repeating(true)
  expect session.enter("!") == [:command("north")]
  session.set_repeating(false)
  session.set_repeating(true)
  expect session.enter("!") == [:command("!")] and session.shown() == "north|"
}

test "! never repeats a line if any of it was hidden" {
  var session = playing(is_repeating: true)
  _ = session.enter("unlock")
  (is_start_hidden, is_end_hidden) = each((true, true), (true, false), (false, true))
  session.hide_input(is_start_hidden)
  _ = session.receive("xy")
  session.hide_input(is_end_hidden)
  expect session.enter("zzy") == [:command("xyzzy")]
  session.hide_input(false)
  _ = session.flush()
  expect session.enter("!") == [:command("!")] and session.shown() == "> $"
}

test "! doesn't repeat a password that came in one packet with the name" {
  var session = playing(is_repeating: true)
  expect session.receive("Ann\r\nsecret\r\n") == [:command("Ann"), :command("secret")]
  session.hide_input(true)
  _ = session.receive(each<List<u8>>([], do_echo))
  session.hide_input(false)
  _ = session.receive(dont_echo)
  _ = session.flush()
  expect session.enter("!") == [:command("!")] and session.output() == []

  // Repeating is still on, and asking to show input forgets nothing.
  _ = session.enter("look")
  session.hide_input(false)
  expect session.enter("!") == [:command("look")]
}

test "a password of ! reaches the game as typed" {
  var session = playing(is_repeating: true)
  _ = session.enter("Ann")
  session.hide_input(true)
  _ = session.receive("!")
  session.hide_input(each(true, false))
  _ = session.flush()
  expect session.enter("") == [:command("!")] and session.shown() == "> $"
}

test "a repeated command begins a new row if the client is still hiding Enter" {
  var session = playing(is_repeating: true)
  session.hide_input(true)
  _ = session.receive(do_echo)
  session.hide_input(false)
  _ = session.enter("look")
  _ = session.flush()
  expect session.enter("!") == [:command("look")] and session.shown() == "|look|> $"
}

// Acknowledges each message of ours, and gives a new name whenever it's asked for one.
fn acknowledgments(output: [u8], round: Int) -> List<u8> {
  var answers = List<u8>(), at = 0
  while at < output.size {
    expect output[at] == 255
    if output[at + 1] == 250 {
      answers.extend(terminal_name("client {round}"))
      at += 6
    } else {
      verb = output[at + 1]
      answers.extend([255, if verb < 253 { verb + 2 } else { verb - 2 }, output[at + 2]])
      at += 3
    }
  }

  answers
}

// Returns whether we run out of things to say to a client that acknowledges everything.
fn Session.falls_silent(edit self) -> Bool {
  for round in 0..1000 {
    output = @flush()
    if output.is_empty() { return true }
    _ = @receive(acknowledgments(output, round))
  }

  false
}

// Each acknowledgment then asks for a change, so the two of them could go round forever.
test "a client that turns an option off and on before we've answered doesn't start a loop" {
  var session = Session.new(100)
  session.hide_input(true)
  expect session.falls_silent()
  _ = session.receive(
    each<List<u8>>(
      [255, 252, 31, 255, 251, 31],
      [255, 252, 24, 255, 251, 24],
      [255, 254, 1, 255, 253, 1],
    )
  )
  expect session.falls_silent()
}

table OptionCode | code: u8 {
  echo           | 1
  unknown        | 3
  terminal       | 24
  window         | 31
}

type Opening = request(VerbCode, OptionCode) | hide(Bool)

test "a client that acknowledges everything falls silent, whatever is already on its way" (
  openings: List<Opening>,
) {
  var session = Session.new(100)
  for opening in openings {
    match opening {
      :request(verb, option) => _ = session.receive([255, verb, option.code])
      :hide(is_hidden) => session.hide_input(is_hidden)
    }
  }

  expect session.falls_silent()
}
