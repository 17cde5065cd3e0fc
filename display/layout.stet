// Lays a message out in rows. Its layout is marked on each of its cells as it's read, so text keeps
// that wherever it's paused, and whatever is put before or after it.

import ../protocol/negotiation { Width }
import ./cells { Cell, is_fixed, is_prose, parse }
import ./fixed
import ./prose { words_of }
import ./row { Row, cells_of }
import ./wrap { is_blank, is_whole_lines, width_of }

// How a message is fitted to the window.
pub type Layout =
  // Each line is wrapped by itself.
  | as_written
  // Lines are joined into paragraphs, and a list's items are wrapped under their own text.
  | prose
  // Each line is one row. One that's too wide is cut off, and ends in `>`. A message that fits on
  // a page is never split by a pause.
  | fixed

// Reads a message, and marks it with its layout.
pub fn read_message(text: [u8], layout: Layout) -> List<Cell> {
  spec written = with_line_end(parse(text))

  claim is_whole_lines(result) and result.is_empty() == written.is_empty()

  // All of it has the layout that was asked for, whatever its text.
  claim match layout {
    :as_written => result == written and every cell in result { cell.place == :as_written }
    :prose => words_of(result) == words_of(written) and every cell in result { is_prose(cell) }
    :fixed => fixed.is_message(result)
      and result.size == written.size
      and every i, cell in result { cell == Cell { ..written[i], place: cell.place } }
  }

  var lines = parse(text)
  last = lines.last() else return []
  if last.char != '\n' { lines.push(Cell { ..last, char: '\n' }) }

  match layout {
    :as_written => lines
    :prose => prose.join_lines(lines)
    :fixed => fixed.mark(lines)
  }
}

spec fn with_line_end(text: [Cell]) -> [Cell] {
  last = text.last() else return []
  if last.char == '\n' { text } else { text + [Cell { ..last, char: '\n' }] }
}

pub fn first_row(cells: [Cell], width: Width) -> Row {
  require not cells.is_empty()

  claim result.start <= result.end <= result.next and 0 < result.next <= cells.size
  claim width_of(cells_of(result, cells)) <= width
  claim every i in 0..result.end { cells[i].char != '\n' }

  // Nothing that could be seen is skipped, unless a fixed line is cut off.
  claim every i in 0..result.start { cells[i].char == ' ' }
  claim if result.ending == :whole {
    every i in result.end..result.next { is_blank(cells[i]) }
  } else {
    is_fixed(cells[0])
  }

  claim if is_prose(cells[0]) { prose.is_filled(result, cells, width) }
  claim if is_fixed(cells[0]) { result == fixed.first_row(cells, width) }

  claim never panics
  claim terminates

  match cells[0].place {
    :as_written => {
      row = wrap.first_row(cells, width)
      Row { end: row.end, next: row.next }
    }
    :paragraph_start | :item_start => prose.opening_row(cells, width)
    :in_paragraph(margin) => prose.later_row(cells, width, margin)
    :fixed_start(_) | :fixed => fixed.first_row(cells, width)
  }
}

// The rows of some messages, if they're never paused. All that's drawn of a message is claimed to
// be some of these.
pub spec fn rows_of(cells: [Cell], width: Width) -> [[Cell]] {
  decreases cells.size

  claim result.is_empty() == cells.is_empty()

  if cells.is_empty() { return [] }
  row = first_row(cells, width)
  [cells_of(row, cells)] + rows_of(cells[row.next..], width)
}
