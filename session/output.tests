// How messages are laid out and paged.

import ../tests/client { window_size }

// Rows

test "a message is wrapped and colored for each client" {
  room = "An \u{1b}[38;5;208morange\u{1b}[0m glow fills the cave.\n"
  var narrow = connected(14, 24, "xterm-256color"), wide = connected(30, 24)
  narrow.write(room)
  wide.write(room)
  expect narrow.shown() == "An ^[0;38;5;208morange^[0m glow|fills the|cave.|"
  expect wide.shown() == "An orange glow fills the cave.|"
}

// Returns what's sent for one message, in a window that's tall enough for it.
fn written(text: Str, layout: Layout = :as_written, width: u8 = 40) -> Text {
  var session = playing(width, 24)
  session.write_as(layout, text)
  session.shown()
}

test "each kind of line break keeps two words apart" {
  gap = each("\u{b}", "\u{c}", "\u{85}", "\u{2028}", "\u{2029}", "\r", "\r\n", "\n\r", "\r\r\n")
  layout = each(Layout.all)
  rows = if layout == :prose { "one two|> $" } else { "one|two|> $" }
  expect written("one{gap}two", layout) == rows
  expect written("one\r\u{1b}[0m\ntwo", layout) == rows
}

test "each CR between words is a line break, and those at the ends of a text are left out" {
  layout = each(Layout.all)
  expect written("one\r\rtwo", layout) == "one||two|> $"
  expect written("\rone\r", layout) == "one|> $"
}

test "an indent is dropped if the first word doesn't fit after it" {
  (text, rows) = each(
    ("  {"龍".repeat(15)}", "{"龍".repeat(10)}|{"龍".repeat(5)}|"),
    ("See:\n  http://example.org/a/very/long/path", "See:|http://example.org/a|/very/long/path|"),
    ("{" ".repeat(18)}abc", "abc|"),
    ("a\n{" ".repeat(30)}\nb", "a||b|"),
    ("  two words and then some more", "  two words and then|some more|"),
  )
  expect written(text, width: 20) == "{rows}> $"
}

// Pages

test "text that just fits isn't paused" {
  var session = connected(40, 4)
  session.write("1\n2\n3\n")
  expect session.shown() == "1|2|3|" and session.paused_size() == 0
}

test "a page leaves room for a tall prompt, and counts an old one" {
  var session = connected(40, 6)
  session.set_prompt("9 hp\n> ")
  _ = session.flush()
  session.write("1\n2\n3")
  expect session.shown() == "|1|2|{more}"
}

test "an interruption's rows count toward the screenful" {
  var session = connected(24, 5)
  session.interrupt("A bell rings somewhere far below.")
  session.write("1\n2\n3")
  expect session.shown() == "A bell rings somewhere|far below.|1|2|{more}"
}

test "a message or a new prompt doesn't disturb the pause" {
  var session = reading(11)
  session.write("End")
  session.set_prompt("? ")
  expect session.shown() == ""
  expect session.receive("\r\n\r\n") == [] and session.shown() == "L5|L6|L7|L8|L9|L10|L11|End|? $"
}

test "an interruption is shown at once, and never pauses" {
  var session = reading(11)
  session.interrupt("a\nb\nc\nd\ne")
  expect session.shown() == "|a|b|c|d|e|{more}"
  expect session.enter("") == [] and session.shown() == "L5|L6|L7|L8|{more}"
}

test "text resumes in its own color, wrapped to the window as it is then" {
  var session = connected(24, 2, "ansi")
  session.write("\u{1b}[32mMoss covers every wall of this low and winding tunnel.")
  expect session.shown().starts_with("^[0;32mMoss covers every wall^[0m|^[0;7m[Enter")
  session.interrupt("\u{1b}[31mOuch!")
  if each(true, false) {
    _ = session.enter("flee")
    session.write("\u{1b}[1;34mYou can't.")
  }

  _ = session.receive(window_size(40, 2))
  _ = session.flush()
  _ = session.enter("")
  expect session.shown() == "^[0;32mof this low and winding tunnel.^[0m|"
}

test "text resumes with no codes once the client has withdrawn its terminal's type" {
  var session = playing(terminal: "xterm")
  session.write("\u{1b}[31m{numbered("L", 6)}")
  red_rows = List.filled_by(4, at => "^[0;31mL{at + 1}^[0m|").join("")
  expect session.shown() == "{red_rows}^[0;7m[Enter: more, q: stop]^[0m $"
  expect session.receive([255, 252, 24]) == [] and session.flush() == [255, 254, 24]
  expect session.enter("") == [] and session.shown() == "L5|L6|> $"
}

test "text resumes in pages of 24 rows once the client has withdrawn its window's size" {
  var session = reading(20)
  expect session.receive([255, 252, 31]) == [] and session.flush() == [255, 254, 31]
  rest = List.filled_by(16, at => "L{at + 5}|").join("")
  expect session.enter("") == [] and session.shown() == "{rest}> $"
}

// Prose

test "a list is the same in a message and in an interruption" {
  var session = playing(24, 24)
  list = "For sale:\n  - A long sword of\n    folded steel\n  10. Chain mail, one careful owner\nAsk the\nsmith."
  rows = "For sale:|  - A long sword of|    folded steel|  10. Chain mail, one|      careful owner|Ask the smith.|"
  session.write_as(:prose, list)
  expect session.shown() == "{rows}> $"
  session.interrupt_as(:prose, list)
  expect session.shown() == "|{rows}> $"
}

test "an item that's paused partway resumes at its margin, in the window as it is then" {
  var session = playing(24, 5)
  session.write_as(:prose, "- " + List.filled_by(20, at => "item{(at + 1).zero_pad(2)}").join(" "))
  expect session.shown()
    == "- item01 item02 item03|  item04 item05 item06|  item07 item08 item09|  item10 item11 item12|{more}"
  expect session.enter("score") == [:command("score")]
  session.write("9 hp")
  expect session.shown() == "9 hp|{more}"
  _ = session.receive(window_size(30, 5))
  expect session.enter("") == []
  expect session.shown() == "  item13 item14 item15 item16|  item17 item18 item19 item20|> $"
}

test "paused messages keep their own layouts, and are never joined" {
  var session = reading(11)
  session.write_as(:prose, "a\nb")
  session.write_as(:prose, "c\nd")
  session.write("e\nf")
  expect session.receive("\r\n\r\n\r\n") == []
  expect session.shown() == "L5|L6|L7|L8|L9|L10|L11|a b|c d|e|f|> $"
}

// Fixed messages

test "a fixed line is cut off for the window as it is when its row is sent" {
  var session = playing()
  session.write_as(:fixed, "{"x".repeat(50)}\n".repeat(5))
  expect session.shown() == "{"x".repeat(39)}>|".repeat(4) + more
  _ = session.receive(window_size(60, 5))
  expect session.enter("") == [] and session.shown() == "{"x".repeat(50)}|> $"
}

test "a fixed interruption is sent whole, and counts toward the screenful" {
  var session = playing(24, 4)
  session.interrupt_as(:fixed, "{"x ".repeat(20)}\n".repeat(4))
  session.write("End")
  expect session.shown() == "{"x ".repeat(11)}x>|".repeat(4) + more
}

test "a fixed message that fits on a page heads the next one, rather than be split" {
  var session = playing()
  session.write("L1\nL2")
  session.write_as(:fixed, numbered("M", 3))
  session.write("End")
  expect session.shown() == "L1|L2|{more}"
  expect session.enter("") == [] and session.shown() == "M1|M2|M3|End|> $"
}

test "a fixed message that's taller than a page is paged like other text" {
  var session = playing()
  session.write("L1\nL2")
  session.write_as(:fixed, numbered("M", each(5, 65_535, 65_539)))
  session.write("End")
  expect session.shown() == "L1|L2|M1|M2|{more}"
}

test "a fixed message is measured against the page as it is when its turn comes" {
  var session = playing()
  session.write(numbered("L", 6))
  session.write_as(:fixed, numbered("M", 5))
  _ = session.flush()
  _ = session.receive(window_size(40, 6))
  expect session.enter("") == [] and session.shown() == "L5|L6|{more}"
  _ = session.receive(window_size(40, 4))
  expect session.enter("") == [] and session.shown() == "M1|M2|M3|{more}"
}

test "two fixed messages are kept whole, but not together" {
  var session = playing()
  for letter in ["A", "B", "C"] { session.write_as(:fixed, numbered(letter, 2)) }
  expect session.shown() == "A1|A2|B1|B2|{more}"
}

test "a fixed answer that has to wait sends nothing, and then heads the next page" {
  var session = reading(20)
  expect session.enter("map") == [:command("map")]
  session.write("Here:")
  expect session.shown() == "Here:|{more}"
  session.write_as(:fixed, numbered("M", 3))
  expect session.shown() == ""
  expect session.enter("") == [] and session.shown() == "M1|M2|M3|L5|{more}"
}

const more_with_typing = "[Enter: more, q: stop] say hello|everyone$"

test "a map waits for the next page if a half-typed command leaves it too little room" {
  var session = playing()
  _ = session.receive("say hello everyone")
  session.write_as(:fixed, numbered("M", 4))
  expect session.shown() == "|{more_with_typing}"
  expect session.enter("") == [:command("say hello everyone")]
  session.write("ok")
  expect session.shown() == "ok|{more}"
  expect session.enter("") == [] and session.shown() == "M1|M2|M3|M4|> $"
}

test "a map that's taller than a page begins at once, even after a half-typed command" {
  var session = playing()
  _ = session.receive("say hello everyone")
  session.write_as(:fixed, numbered("M", 5))
  expect session.shown() == "|M1|M2|{more_with_typing}"
}

test "a map that waited for typing at the prompt is shown whole once that's erased" {
  var session = playing(80, 24)
  _ = session.flush()
  _ = session.receive("say {"x".repeat(54)}")
  session.write_as(:fixed, numbered("M", 23))
  expect not session.shown().has('M')
  expect session.enter("\u{15}") == []
  expect session.shown() == "{numbered("M", 23).replace("\n", "|")}|> $"
}

type MapHeight = Int where 1 <= it <= 10
type WordSize = Int where 1 <= it <= 10

// The prompts each take one row of these windows, so a page has all the others.
test "a map that fits on a page comes in one piece, whatever is half typed" (
  width: Wide,
  spare_rows: Few,
  map_rows: MapHeight,
  rows_before: Few,
  word_sizes: List<WordSize>,
  is_prompt_showing: Bool,
) {
  var session = playing(width, u8(map_rows + spare_rows + 1))
  if is_prompt_showing { _ = session.flush() }
  _ = session.receive(word_sizes.map(size => "x".repeat(size)).join(" "))
  session.write(numbered("L", rows_before))
  session.write_as(:fixed, numbered("M", map_rows))
  var pages: List<Text> = [session.shown()]
  for _ in 0..4 {
    _ = session.enter("\u{15}")
    pages.push(session.shown())
  }

  expect pages.map(page => page.count("M")).filter(count => count > 0) == [map_rows]
}
