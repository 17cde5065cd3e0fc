// What a line does while text is paused.

// Lines for the pager

test "long text pauses at each screenful, and Enter resumes it" {
  var session = reading(11)
  expect session.enter("") == [] and session.shown() == "L5|L6|L7|L8|{more}"
  expect session.enter(" ") == [] and session.shown() == "L9|L10|L11|> $"
  expect session.receive("\r\nq\r\n") == [:command(""), :command("q")]
}

test "q drops the paused text" {
  var session = reading(11)
  expect session.enter(each("q", " Q ")) == [] and session.shown() == "> $"
}

test "any kind of space makes a blank line, but only spaces and tabs may stand around q" {
  var session = reading(9)
  expect session.enter("\u{a0}q") == [:command("\u{a0}q")] and session.shown() == more
  expect session.enter("\u{3000}") == [] and session.shown() == "L5|L6|L7|L8|{more}"
  expect session.enter("\tQ\t") == [] and session.shown() == "> $" and session.paused_size() == 0
}

test "a line that only has a q in it doesn't drop the paused text" {
  var session = reading(11)
  line = each("qq", "quit", "a q")
  expect session.enter(line) == [:command(line)] and session.shown() == more
  expect session.enter("") == [] and session.shown() == "L5|L6|L7|L8|{more}"
}

test "an option request doesn't disturb the pause" {
  var session = reading(11)
  expect session.receive([255, u8(each(251..255)), each(1, 3, 24, 31)]) == []
  expect session.flush().size <= 3
    and session.paused_size() == "L5\nL6\nL7\nL8\nL9\nL10\nL11\n".size
  expect session.enter("") == [] and session.shown().starts_with("L5|L6|L7|L8|")
}

test "a q that's erased doesn't disturb the pause" {
  var session = reading(11)
  erase = each<List<u8>>([255, 244], [255, 247], [255, 248], [0x08], [0x15])
  expect session.receive(concat(["q", erase])) == [] and session.shown() == ""
  expect session.enter("") == [] and session.shown() == "L5|L6|L7|L8|{more}"
}

// Lines for the game

test "a command is answered during a pause, and doesn't turn the page" {
  var session = reading(20)
  expect session.enter("flee") == [:command("flee")]
  session.write("You flee north!")
  expect session.shown() == "You flee north!|{more}"
  expect session.enter("") == [] and session.shown() == "L5|L6|L7|L8|{more}"
}

test "a run of commands is answered in order, and turns no page" {
  var session = reading(20)
  expect session.receive("n\r\nn\r\nn\r\n") == [:command("n"), :command("n"), :command("n")]
  for room in ["Hall", "Yard", "Gate"] { session.write(room) }
  expect session.shown() == "Hall|Yard|Gate|{more}"
  expect session.enter("") == [] and session.shown() == "L5|L6|L7|L8|{more}"
}

test "a long answer is paused ahead of older text, and after a blank line messages wait again" {
  var session = reading(20)
  expect session.enter("look") == [:command("look")]
  session.write(numbered("R", 6))
  session.write("Done")
  expect session.shown() == "R1|R2|R3|R4|{more}"
  expect session.enter("") == [] and session.shown() == "R5|R6|Done|L5|{more}"
  session.write("Bell")
  expect session.shown() == ""
  expect session.receive("\r\n".repeat(4)) == []
  expect session.shown().ends_with("|L19|L20|Bell|> $")
}

test "a line that's too long is answered like a command, even if it begins with q" {
  var session = reading(11)
  expect session.enter("q{" ".repeat(100)}") == [:too_long]
  session.write("Too long.")
  expect session.shown() == "Too long.|{more}"
  expect session.enter("") == [] and session.shown() == "L5|L6|L7|L8|{more}"
}

test "a blank line that arrives with a command turns the page, so the reply waits its turn" {
  var session = reading(11)
  expect session.receive("quaff\r\n\r\n") == [:command("quaff")]
  session.write("Gulp.")
  expect session.shown() == "L5|L6|L7|L8|{more}"
  expect session.enter("") == [] and session.shown() == "L9|L10|L11|Gulp.|> $"
}

// Returns a session that has also shown R1 to R4, of an answer of 6 lines.
fn reading_answer() -> Session {
  var session = reading(20)
  expect session.enter("look") == [:command("look")]
  session.write(numbered("R", 6))
  expect session.shown() == "R1|R2|R3|R4|{more}"
  session
}

test "an answer goes ahead of an earlier answer that's paused" {
  var session = reading_answer()
  expect session.enter("score") == [:command("score")]
  session.write("9 hp")
  expect session.shown() == "9 hp|{more}"
  expect session.enter("") == [] and session.shown() == "R5|R6|L5|L6|{more}"
}

test "q drops a paused answer, and the older text too" {
  var session = reading_answer()
  if each(true, false) {
    _ = session.enter("score")
    session.write("9 hp")
    _ = session.flush()
  }

  expect session.enter("q") == [] and session.paused_size() == 0 and session.shown() == "> $"
}
