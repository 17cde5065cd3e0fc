// How the prompt and a half-typed command are drawn, and how many rows they count for.

// The prompt

test "the prompt is drawn once after any number of messages" {
  var session = playing(40, 24)
  expect session.shown() == "> $" and session.shown() == ""
  session.write("Ann arrives.")
  session.write("Ann waves.")
  expect session.shown() == "|Ann arrives.|Ann waves.|> $"
  _ = session.enter("wave")
  session.write("You wave.")
  expect session.shown() == "You wave.|> $"
}

test "the prompt is redrawn if it changes, and not for an empty message" {
  var session = connected(40, 24)
  session.set_prompt("9 hp> ")
  _ = session.flush()
  session.set_prompt("9 hp> ")
  session.write("")
  session.interrupt("\u{1b}[1m")
  expect session.shown() == ""
  session.set_prompt("8 hp\nWhat now?\n")
  expect session.shown() == "|8 hp|What now?|$"
}

test "prompts and interruptions get only the colors that the client has" {
  (terminal, orange) = each(
    ("dumb", ">"),
    ("ansi", "^[0;1;33m>^[0m"),
    ("xterm-256color", "^[0;38;5;208m>^[0m"),
    ("xterm-direct", "^[0;38;2;255;135;0m>^[0m"),
  )
  var session = connected(40, 24, terminal)
  session.set_prompt("\u{1b}[38;2;255;135;0m>")
  session.interrupt("\u{1b}[38;2;255;135;0m>")
  expect session.shown() == "{orange}|{orange}$"
}

test "a raw connection gets a plain prompt, with no Telnet command after it" {
  var session = Session.new(100)
  _ = session.flush()
  session.set_prompt("\u{1b}[1m> ")
  session.write("Hello.")
  expect session.shown() == "Hello.|> "
}

// A half-typed command

test "a half-typed command is redrawn with the prompt" {
  var session = playing(40, 24)
  _ = session.flush()
  _ = session.receive("loo")
  session.write("It rains.")
  expect session.shown() == "|It rains.|> loo$"
  expect session.enter("k") == [:command("look")]
}

test "half of a character is redrawn as U+FFFD, but reaches the game whole" {
  var session = playing()
  _ = session.flush()
  _ = session.receive(concat(["say caf", [0xc3]]))
  session.interrupt("Hi")
  expect session.shown() == "|Hi|> say caf\u{fffd}$"
  expect session.receive([0xa9, '\r', '\n']) == [:command("say café")]
}

test "a message leaves the row of a redrawn command that has since been hidden or erased" {
  var session = connected(40, 24)
  _ = session.receive("loo")
  session.interrupt("Hello.")
  expect session.shown() == "|Hello.|loo$"
  if each(true, false) { session.hide_input(true) } else { _ = session.receive([255, 248]) }
  _ = session.flush()
  session.interrupt("It rains.")
  expect session.shown() == "|It rains.|"
}

test "a message or a prompt leaves the row of a command that was typed ahead" {
  var session = playing(40, 24)
  _ = session.flush()
  expect session.receive("look\r\nsay hel") == [:command("look")]
  session.write("A cave.")
  session.interrupt("It rains.")
  expect session.shown() == "|A cave.|It rains.|> say hel$"
  expect session.receive("lo\r\nloo") == [:command("say hello")]
  expect session.shown() == "|> loo$"
}

test "a message leaves the row of a command that was typed at an empty prompt, and then hidden" {
  var session = connected(40, 24)
  _ = session.receive("loo")
  session.hide_input(true)
  _ = session.flush()
  session.interrupt("It rains.")
  expect session.shown() == "|It rains.|"
}

test "a page counts every row of a command that was typed ahead" {
  var session = playing(40, 10)
  _ = session.flush()
  expect session.receive("look\r\n{"x".repeat(90)}") == [:command("look")]
  session.write(numbered("L", 20))
  forty = "x".repeat(40)
  expect session.shown() == "|L1|L2|L3|[Enter: more, q: stop]|{forty}|{forty}|xxxxxxxxxx$"
}

test "a reply to negotiation doesn't join a message to a command that was typed ahead" {
  var session = playing(40, 10)
  _ = session.flush()
  expect session.receive(concat(["look\r\n", [255, 251, 201], "say hel"])) == [:command("look")]
  session.write("A cave.")
  expect session.flush() == concat([[255, 254, 201], "\r\nA cave.\r\n> say hel", [255, 249]])
}

test "typing that arrives before a page has been sent doesn't make the page taller" {
  var session = reading(11)
  expect session.receive("\r\nloo") == []
  expect session.shown() == "L5|L6|L7|L8|[Enter: more, q: stop] loo$"
}

// Indents

test "an indent adds no row to an interruption or a prompt, or to what a page counts for them" {
  var session = connected(24, 6)
  line = "  {"x".repeat(23)}"
  session.set_prompt("{line}\n> ")
  session.interrupt(line)
  _ = session.receive(each("", "a"))
  session.write(numbered("L", 3))
  expect session.shown().starts_with("{line.trim()}|L1|L2|L3|{line.trim()}|> ")
}

test "an indent that the prompt has dropped by itself counts for no row once typing follows" {
  var session = playing(24, 8)
  word = "x".repeat(23)
  session.set_prompt("  {word}")
  expect session.shown() == "{word}$"
  _ = session.receive("a")
  session.write(numbered("L", 9))
  expect session.shown() == "|L1|L2|L3|L4|L5|L6|[Enter: more, q: stop] a$"
}

test "an indent that the player has typed still counts, since their client has shown it" {
  var session = connected()
  forty = "x".repeat(40)
  expect session.receive("look\r\n {forty}") == [:command("look")]
  session.write(numbered("L", 5))
  expect session.shown() == "|L1|[Enter: more, q: stop]|{forty}$"
}

type Indent = Int where 1 <= it <= 10
type KeyCount = Int where 0 <= it <= 90

// The client shows the whole line, with its indent, and goes on to a new row at the window's edge.
test "a half-typed word counts for all the rows that the client has shown" (
  width: Wide,
  indent: Indent,
  prompt_size: Few,
  letters: KeyCount,
) {
  var session = connected(width, 24)
  session.set_prompt(" ".repeat(prompt_size))
  _ = session.flush()
  _ = session.receive(" ".repeat(indent) + "x".repeat(letters))
  expect session.input_height() >= (prompt_size + indent + letters).ceil_div(width)
}
