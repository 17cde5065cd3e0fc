// Compares a text that has every kind of line break with the same text in plain LFs.

import ../display/layout { Layout }
import ../telnet { Session }
import ./client { terminal, window_size }
import ./sequences { every_sequence }

table Break       | text: Str {
  line_feed       | "\n"
  vertical_tab    | "\u{b}"
  form_feed       | "\u{c}"
  next_line       | "\u{85}"
  line_separator  | "\u{2028}"
  paragraph_break | "\u{2029}"
}

table Code    | text: Str {
  red         | "\u{1b}[41m"
  reset       | "\u{1b}[m"
  clear       | "\u{1b}[2J"
  title       | "\u{1b}]0;title\u{7}"
  device_text | "\u{1b}Pq\u{1b}\\"
}

table Other | text: Str {
  word      | "one"
  space     | " "
  tab       | "\t"
  null      | "\0"
}

type Piece = carriage_return | line_break(Break) | code(Code) | other(Other)

fn text_of(piece: Piece) -> Str {
  match piece {
    :carriage_return => "\r"
    :line_break(kind) => kind.text
    :code(code) => code.text
    :other(other) => other.text
  }
}

// Whether these pieces lead to something other than a line break or the end of the text.
fn leads_to_text(pieces: [Piece]) -> Bool {
  pieces.first_where(piece => piece is not :carriage_return | :code(_)) is some(:other(_))
}

fn with_line_feeds(pieces: [Piece]) -> Text {
  var text = ""
  for at, piece in pieces {
    match piece {
      :line_break(_) => text.add("\n")
      :carriage_return => if leads_to_text(pieces[..at].reversed())
          and leads_to_text(pieces[at..]) {
        text.add("\n")
      }
      else => text.add(text_of(piece))
    }
  }

  text
}

// Returns what a client with colors gets for the text as a message, an interruption and a prompt.
fn sent(layout: Layout, text: Str, width: u16 = 40) -> Text {
  var session = Session.new(10)
  _ = session.receive(terminal("ansi") + window_size(width, 25_600))
  session.mark_sent(session.output().size)
  session.write_as(layout, text)
  session.interrupt_as(layout, text)
  session.set_prompt(text)
  session.show_prompt()
  session.output().utf8_lossy()
}

fn compare(layout: Layout, pieces: [Piece]) {
  text = pieces.map(piece => text_of(piece)).join("")
  expect sent(layout, text) == sent(layout, with_line_feeds(pieces))
}

test "a text is shown as it is with LFs" (layout: Layout, pieces: List<Piece>) {
  compare(layout, pieces)
}

test "a text of any five pieces is shown as it is with LFs" {
  pieces: List<Piece> = [
    :carriage_return,
    :line_break(:form_feed),
    :code(:red),
    :code(:title),
    :other(:word),
    :other(:tab),
  ]

  for text in every_sequence(pieces, 5) { compare(:prose, text) }
}

test "two words with any line breaks between them are never shown as one" (
  layout: Layout,
  gap: List<Piece>,
) {
  if not gap.any(piece => piece is :carriage_return | :line_break(_)) { return }
  text = "A{gap.map(piece => text_of(piece)).join("")}Z"

  // The window is wide enough that no fixed line is cut off.
  words = sent(layout, text, 32_000).replace("\r\n", " ")
  expect words.count("A") == 3 and words.count("Z") == 3
  expect not words.words().any(word => word.has('A') and word.has('Z'))
}

test "an unfinished code stops at a line break of any kind" {
  code = each("\u{1b}", "\u{1b}[", "\u{1b}[31", "\u{1b}(", "\u{1b}]0;title", "\u{1b}Pq")
  gap = if each(true, false) { "\r" } else { each(Break.all).text }
  expect sent(:as_written, "one{code}{gap}two") == sent(:as_written, "one\ntwo")
}
