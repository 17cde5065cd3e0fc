// Repeating a command with `!`.

import ../tests/client { do_echo, dont_echo, window_size }

test "! repeats the last command, and shows it" {
  var session = playing(is_repeating: true)
  expect session.enter("look") == [:command("look")]
  session.write("A cave.")
  expect session.shown() == "A cave.|> $"
  for line in ["!", " ! ", "\t!", "!x\u{8}"] {
    expect session.enter(line) == [:command("look")] and session.output() == "look\r\n"
    session.write("A cave.")
    expect session.shown() == "look|A cave.|> $"
  }
}

test "! is ordinary if there's no last command, or if it isn't alone" {
  var session = playing(is_repeating: true)
  for line in ["!", " ! ", "look", "!!", "!look", "! !", "!\u{a0}", " say hi! "] {
    expect session.enter(line) == [:command(line)] and session.output() == []
  }

  expect session.enter("!") == [:command(" say hi! ")] and session.shown() == " say hi! |> $"
}

test "blank and refused lines leave the last command as it was" {
  var session = Session.new(12)
  session.set_repeating(true)
  for line in ["north", "", "   ", "\u{3000}"] { expect session.enter(line) == [:command(line)] }
  for line in ["x".repeat(20), "!".pad_end(13)] { expect session.enter(line) == [:too_long] }
  expect session.enter("!") == [:command("north")]
}

test "each ! repeats the command before it, however the stream is mixed and split" {
  var session = playing(is_repeating: true), inputs = List<Input>()
  keepalive = each<List<u8>>([], [255, 241])
  stream = concat(["n\r\n!", keepalive, "\r\ne\r\n!", keepalive, "\r\n"])
  for packet in stream.chunks(each(1, 100)) { inputs.append(session.receive(packet)) }
  expect inputs == [:command("n"), :command("n"), :command("e"), :command("e")]
  expect session.shown() == "n|e|> $"
}

test "a repeated command is wrapped, and has no color" {
  var session = playing(12, 24, each("dumb", "xterm"), is_repeating: true)
  _ = session.enter("say hello there all")
  expect session.enter("!") == [:command("say hello there all")]
  expect session.shown() == "say hello|there all|> $"
}

test "a repeated command loses an indent that it doesn't fit after, but the game gets it" {
  var session = playing(12, 24, is_repeating: true)
  line = " abcdefghijklmnop"
  expect session.enter(line) == [:command(line)] and session.enter("!") == [:command(line)]
  expect session.shown() == "abcdefghijkl|mnop|> $"
}

type Columns = u8 where 2 <= it <= 40

test "a repeated command is shown with all of its characters, whatever was typed" (
  width: Columns,
  text: Text,
  noise: List<u8>,
) {
  keys = concat([text, noise, " x龍"]).filter(key => is_in_line(key))
  var session = Session.new(3 * keys.size)
  session.set_repeating(true)
  inputs = session.enter(concat([window_size(width, 5), keys]))
  [:command(command)] = inputs else panic("the line didn't reach the game")
  _ = session.flush()
  expect session.enter("!") == inputs
  expect session.output().replace("\r\n", "").replace(" ", "") == command.replace(" ", "").bytes
}

test "repeating is off at first, and turning it off forgets the last command" {
  var session = connected()
  expect session.enter("look") == [:command("look")] and session.enter("!") == [:command("!")]
  session.set_repeating(true)
  expect session.enter("!") == [:command("!")] and session.enter("north") == [:command("north")]
  session.set_repeating(true)
  expect session.enter("!") == [:command("north")]
  session.set_repeating(false)
  session.set_repeating(true)
  expect session.enter("!") == [:command("!")] and session.shown() == "north|"
}

// During a pause

test "a repeated command counts toward the screenful, and the pager's q isn't a command" {
  var session = playing(is_repeating: true)
  _ = session.enter("read")
  session.write(numbered("L", 4))
  expect session.shown() == "L1|L2|L3|L4|> $"
  expect session.enter("!") == [:command("read")]
  session.write(numbered("L", 4))
  expect session.shown() == "read|L1|L2|L3|{more}"
  expect session.enter("q") == [] and session.enter("!") == [:command("read")]
}

test "a command that's repeated during a pause is answered, and doesn't turn the page" {
  var session = playing(is_repeating: true)
  _ = session.enter("read")
  session.write(numbered("L", 9))
  expect session.shown() == "L1|L2|L3|L4|{more}"
  expect session.enter("score") == [:command("score")]
  session.write("9 hp")
  expect session.shown() == "9 hp|{more}"
  expect session.enter("") == [] and session.shown() == "L5|L6|L7|L8|{more}"
  expect session.enter("!") == [:command("score")]
  session.write("9 hp")
  expect session.shown() == "score|9 hp|{more}"
  expect session.enter("") == [] and session.shown() == "L9|> $"
}

test "a q that's repeated during a pause goes to the game" {
  var session = playing(is_repeating: true)
  expect session.enter("q") == [:command("q")]
  session.write(numbered("L", 5))
  _ = session.flush()
  expect session.enter("!") == [:command("q")] and session.shown() == "q|{more}"
  expect session.enter("") == [] and session.shown() == "L5|> $"
}

test "a repeated command that fills the screen isn't paused, and its answer heads the next page" {
  var session = playing(24, 3, is_repeating: true)
  row = "x".repeat(24)
  _ = session.enter(row.repeat(4))
  session.write(numbered("L", 3))
  _ = session.flush()
  expect session.enter("!") == [:command(row.repeat(4))]
  session.write("What?")
  expect session.shown() == "{row}|".repeat(4) + more
  expect session.enter("") == [] and session.shown() == "What?|L3|> $"
}

// With hidden input

test "! never repeats a line if any of it was hidden" {
  var session = playing(is_repeating: true)
  _ = session.enter("unlock")
  (is_start_hidden, is_end_hidden) = each((true, true), (true, false), (false, true))
  session.hide_input(is_start_hidden)
  _ = session.receive("xy")
  session.hide_input(is_end_hidden)
  expect session.enter("zzy") == [:command("xyzzy")]
  session.hide_input(false)
  _ = session.flush()
  expect session.enter("!") == [:command("!")] and session.shown() == "> $"
}

test "! doesn't repeat a password that came in one packet with the name" {
  var session = playing(is_repeating: true)
  expect session.receive("Ann\r\nsecret\r\n") == [:command("Ann"), :command("secret")]
  session.hide_input(true)
  _ = session.receive(each<List<u8>>([], do_echo))
  session.hide_input(false)
  _ = session.receive(dont_echo)
  _ = session.flush()
  expect session.enter("!") == [:command("!")] and session.output() == []

  // Repeating is still on, and asking to show input forgets nothing.
  _ = session.enter("look")
  session.hide_input(false)
  expect session.enter("!") == [:command("look")]
}

test "a password of ! reaches the game as typed" {
  var session = playing(is_repeating: true)
  _ = session.enter("Ann")
  session.hide_input(true)
  _ = session.receive("!")
  session.hide_input(each(true, false))
  _ = session.flush()
  expect session.enter("") == [:command("!")] and session.shown() == "> $"
}

test "a repeated command begins a new row if the client is still hiding Enter" {
  var session = playing(is_repeating: true)
  session.hide_input(true)
  _ = session.receive(do_echo)
  session.hide_input(false)
  _ = session.enter("look")
  _ = session.flush()
  expect session.enter("!") == [:command("look")] and session.shown() == "|look|> $"
}
