// Text as a list of characters that each carry their own style. The color codes are gone, so they
// can't take up width or be cut in two, and any part of the text can be drawn by itself.

import unicode
import ../protocol/terminal { Colors }
import ./style { Style }

pub data Cell { char: Char, style: Style, place: Place = :as_written }

// How a row that begins at a cell is laid out.
pub type Place =
  | as_written
  // The first cell of a paragraph of prose, or of an item.
  | paragraph_start
  | item_start
  // Any later cell, with the paragraph's margin.
  | in_paragraph(u16)
  // The first cell of a fixed message that a window could hold.
  | fixed_start(LineCount)
  | fixed

pub type LineCount = u16 where it >= 1

pub spec fn is_prose(cell: Cell) -> Bool {
  cell.place is :paragraph_start | :item_start | :in_paragraph(_)
}

pub spec fn is_fixed(cell: Cell) -> Bool { cell.place is :fixed_start(_) | :fixed }

const escape: Char = '\u{1b}'
const bell: Char = '\u{7}'
const tab_width = 8

// Reads UTF-8 text with ANSI codes. The only control character in the result is LF. Codes other
// than styles are left out, since they could move the cursor or reprogram the terminal. Each kind
// of line break becomes LF. So does each CR, unless its run of CRs touches another kind of break or
// either end of the text, ignoring codes.
pub fn parse(bytes: [u8]) -> List<Cell> {
  claim every cell in result { cell.char == '\n' or not cell.char.is_unsafe_to_print() }
  claim every cell in result { cell.place == :as_written }

  // Plain text is kept as it is.
  spec is_plain = every byte in bytes { byte is ' '..='~' | '\n' }
  claim if is_plain {
    result.size == bytes.size
      and every i, cell in result { Int(cell.char) == bytes[i] and cell.style == Style {} }
  }

  text = bytes.utf8_lossy()
  var rest: Str = text, cells = List<Cell>(), style = Style {}
  var returns: Returns = :left_out, last_tab_stop: Size = 0
  while rest.next_char() is some(char) {
    invariant if is_plain {
      cells.size <= bytes.size
        and rest == bytes[cells.size..]
        and style == Style {}
        and every i, cell in cells { Int(cell.char) == bytes[i] and cell.style == Style {} }
    }

    if char == escape {
      if take_escape_sequence(edit rest) is some(parameters) { style.apply(parameters) }
    } else if char == '\r' {
      if returns == :undecided {
        returns = if leads_to_text(rest) { :breaks } else { :left_out }
      }

      if returns == :breaks { cells.push(Cell { char: '\n', style }) }
    } else if is_line_break(char) {
      cells.push(Cell { char: '\n', style })
      returns = :left_out
    } else if char == '\t' {
      cells.grow_by(columns_to_tab_stop(cells[last_tab_stop..]), Cell { char: ' ', style })
      (returns, last_tab_stop) = (:undecided, cells.size)
    } else {
      if not char.is_unsafe_to_print() { cells.push(Cell { char, style }) }
      returns = :undecided
    }
  }

  cells
}

// Returns how wide a tab is after these cells, which begin at a tab stop.
fn columns_to_tab_stop(cells: [Cell]) -> Size {
  var past_stop = 0
  for cell in reverse cells {
    if cell.char == '\n' { break }
    past_stop = (past_stop + unicode.char_width(cell.char)) % tab_width
  }

  tab_width - past_stop
}

// What becomes of the CRs of a run. After text, that depends on what follows the run. It's decided
// once, at the first CR, so that a long run isn't read over and over.
type Returns = left_out | undecided | breaks

// Whether the CRs and codes at the front are followed by more of a line.
fn leads_to_text(text: Str) -> Bool {
  var rest = text
  while rest.next_char() is some(char) {
    if char == escape {
      _ = take_escape_sequence(edit rest)
    } else if char != '\r' {
      return not is_line_break(char)
    }
  }

  false
}

fn is_line_break(char: Char) -> Bool {
  char is '\n' | '\u{b}' | '\u{c}' | '\r' | '\u{85}' | '\u{2028}' | '\u{2029}'
}

// Removes what follows an ESC (ECMA-48), and returns its parameters if it's a style.
inline fn take_escape_sequence(edit rest: Str) -> Str? {
  if rest.strip_prefix("[") is some(sequence) {
    (parameters, after) = unicode.split_prefix_where(sequence, char => char is ' '..='?')
    rest = after
    is_private = not parameters.bytes.all(byte => byte is '0'..='9' | ':' | ';')
    return if take_final(edit rest) == 'm' and not is_private { parameters } else { none }
  }

  if rest.get(0) is some(']' | 'P' | 'X' | '^' | '_') {
    // A string, such as a window's title. If it's never closed, it only costs the rest of its line.
    (_, after) = unicode.split_prefix_where(rest, char => not ends_string(char))
    rest = after.trim_prefix("\u{7}")  // A bell that closes it is part of the code.
  } else {
    rest = unicode.split_prefix_where(rest, char => char is ' '..='/').1
    _ = take_final(edit rest)
  }

  none
}

fn ends_string(char: Char) -> Bool { char == bell or char == escape or is_line_break(char) }

fn take_final(edit rest: Str) -> Char? {
  if rest.get(0) is some('0'..='~') { rest.next_char() } else { none }
}

// What's sent for a row: its characters, and a code wherever the style that the client can show
// changes. The last code goes back to the standard style.
pub spec fn drawing_of(row: [Cell], colors: Colors) -> [u8] {
  opaque

  open_drawing_of(row, colors) + code_between(last_style(row, colors), Style {})
}

spec fn open_drawing_of(row: [Cell], colors: Colors) -> [u8] {
  last = row.last() else return []
  before = row[..row.size - 1]
  code = code_between(last_style(before, colors), last.style.adapted_to(colors))
  open_drawing_of(before, colors) + code + "{last.char}"
}

spec fn last_style(row: [Cell], colors: Colors) -> Style {
  last = row.last() else return Style {}
  last.style.adapted_to(colors)
}

spec fn code_between(before: Style, after: Style) -> [u8] {
  if before == after { [] } else { after.code() }
}

// Draws one row, which begins and ends in the standard style. It's UTF-8, which has no byte 255, so
// nothing in it can be taken for a Telnet command.
pub fn draw(row: [Cell], colors: Colors) -> Text {
  claim result == drawing_of(row, colors)

  var text = "", written = Style {}, shown = Style {}
  for at, cell in row {
    invariant text == open_drawing_of(row[..at], colors)
    invariant shown == last_style(row[..at], colors) and shown == written.adapted_to(colors)

    if cell.style != written {
      written = cell.style
      adapted = written.adapted_to(colors)
      if adapted != shown { text.add(adapted.code()) }
      shown = adapted
    }

    text.push_char(cell.char)
  }

  if shown != Style {} { text.add(Style {}.code()) }
  text
}
