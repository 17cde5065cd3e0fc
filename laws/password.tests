// Hidden input.

import ../tests/client { do_echo, dont_echo }

test "a password is hidden, and only its Enter is echoed" {
  var session = connected(40, 24)
  session.hide_input(true)
  session.hide_input(true)
  expect session.flush() == [255, 251, 1]
  expect session.enter(concat([do_echo, "xyzzy"])) == [:command("xyzzy")]
  session.hide_input(false)
  expect session.flush() == ['\r', '\n', 255, 252, 1]
  expect session.enter(concat([dont_echo, "look"])) == [:command("look")]
  expect session.flush() == []
}

test "half a password is never redrawn, even if the client refuses or the game stops hiding" {
  var session = playing(40, 24)
  _ = session.receive("xy")
  session.hide_input(true)
  _ = session.receive(concat([each(do_echo, dont_echo), "zz"]))
  if each(true, false) { session.hide_input(false) }
  _ = session.flush()
  session.interrupt("Hurry.")
  expect session.shown() == "|Hurry.|> $"
  expect session.enter("y") == [:command("xyzzy")]
}

test "a password that's entered during a pause isn't sent back" {
  var session = reading(11)
  session.hide_input(true)
  _ = session.flush()
  (answer, new_line) = each((do_echo, "|"), (dont_echo, ""))
  expect session.enter(concat([answer, "xyzzy"])) == [:command("xyzzy")]
  expect session.shown() == "{new_line}{more}"
}

test "during a pause, a blank line or q is for the pager even while typing is hidden" {
  var session = reading(9)
  session.hide_input(true)
  expect session.flush() == [255, 251, 1] and session.receive(do_echo) == []
  expect session.enter("") == [] and session.shown() == "|L5|L6|L7|L8|{more}"
  expect session.enter("q") == [] and session.shown() == "|> $" and session.paused_size() == 0
  expect session.enter("q") == [:command("q")]
}

test "a key doesn't cut a password short" {
  var session = connected()
  session.hide_input(true)
  expect session.enter("ab\u{1b}[3$1234") == [:command("ab1234")]
}

test "the line after a password is redrawn again" {
  var session = connected(40, 24)
  session.hide_input(true)
  _ = session.enter("xyzzy")
  session.hide_input(false)
  _ = session.flush()
  _ = session.receive("loo")
  session.interrupt("Hello.")
  expect session.shown() == "|Hello.|loo$"
}

// These are пароль and секрет in Windows-1251.
const first_password: List<u8> = [0xef, 0xe0, 0xf0, 0xee, 0xeb, 0xfc]

const second_password: List<u8> = [0xf1, 0xe5, 0xea, 0xf0, 0xe5, 0xf2]

test "a password that isn't UTF-8 doesn't reach the game as text" {
  var session = Session.new(12)
  session.hide_input(true)
  expect session.enter(first_password) == [:not_utf8]
  expect session.enter(second_password) == [:not_utf8]
  expect session.enter("пароль") == [:command("пароль")]
  session.hide_input(false)
  expect session.enter(concat(["caf", [0xe9]])) == [:command("caf\u{fffd}")]
}

test "a password is only too long if more bytes than the limit were typed" {
  var session = Session.new(12)
  session.hide_input(true)
  expect session.enter(List.filled(12, u8(0xe9))) == [:not_utf8]
  expect session.enter(List.filled(13, u8(0xe9))) == [:too_long]
  expect session.enter("aпароль") == [:too_long]
}

test "a line that isn't UTF-8 is refused if any of it was hidden, and isn't sent back" {
  var session = connected(40, 24)
  is_start_hidden = each(true, false)
  (start, end) = each<(List<u8>, List<u8>)>(([0xe9], ['x']), (['x'], [0xe9]))
  session.hide_input(is_start_hidden)
  _ = session.receive(start)
  session.hide_input(not is_start_hidden)
  _ = session.flush()
  expect session.enter(end) == [:not_utf8] and session.shown() == ""
}

test "a password may have a U+FFFD of its own, or a bad byte that was erased" {
  var session = connected(40, 24)
  session.hide_input(true)
  expect session.enter(concat(["\u{fffd}", [0xe9, 0x08]])) == [:command("\u{fffd}")]
}
