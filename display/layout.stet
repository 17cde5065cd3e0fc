// Lays a message out in rows. Its layout is marked on each of its cells as it's read, so text keeps
// that wherever it's paused, and whatever is put before or after it.

import ../protocol/negotiation { Width }
import ./cells { Cell, is_fixed, is_prose, parse }
import ./fixed
import ./prose { words_of }
import ./row { Row, cells_of }
import ./wrap { ink_of, is_blank, is_whole_lines, width_of }

// How a message is fitted to the window.
pub type Layout =
  // Each line is wrapped by itself.
  | as_written
  // Lines are joined into paragraphs, and a list's items are wrapped under their own text.
  | prose
  // Each line is one row. One that's too wide is cut off, and ends in `>`. A message that fits on
  // a page is never split by a pause.
  | fixed

// Reads a message, and marks it with its layout.
pub fn read_message(text: [u8], layout: Layout) -> List<Cell> {
  spec written = with_line_end(parse(text))

  claim is_whole_lines(result) and result.is_empty() == written.is_empty()

  // All of it has the layout that was asked for, whatever its text.
  claim match layout {
    :as_written => result == written and every cell in result { cell.place == :as_written }
    :prose => words_of(result) == words_of(written) and every cell in result { is_prose(cell) }
    :fixed => fixed.is_message(result)
      and result.size == written.size
      and every i, cell in result { cell == Cell { ..written[i], place: cell.place } }
  }

  var lines = parse(text)
  last = lines.last() else return []
  if last.char != '\n' { lines.push(Cell { ..last, char: '\n' }) }

  match layout {
    :as_written => lines
    :prose => prose.join_lines(lines)
    :fixed => fixed.mark(lines)
  }
}

spec fn with_line_end(text: [Cell]) -> [Cell] {
  last = text.last() else return []
  if last.char == '\n' { text } else { text + [Cell { ..last, char: '\n' }] }
}

pub fn first_row(cells: [Cell], width: Width) -> Row {
  require not cells.is_empty()

  claim result.start <= result.end <= result.next and 0 < result.next <= cells.size
  claim width_of(cells_of(result, cells)) <= width
  claim every i in 0..max(result.end, result.next - 1) { cells[i].char != '\n' }

  // Nothing that could be seen is skipped, unless a fixed line is cut off.
  claim every i in 0..result.start { cells[i].char == ' ' }
  claim if result.ending == :whole {
    every i in result.end..result.next { is_blank(cells[i]) }
  } else {
    is_fixed(cells[0])
  }

  claim if is_prose(cells[0]) { prose.is_filled(result, cells, width) }
  claim if is_fixed(cells[0]) { result == fixed.first_row(cells, width) }

  claim never panics
  claim terminates

  match cells[0].place {
    :as_written => wrap.first_row(cells, width)
    :paragraph_start | :item_start => prose.opening_row(cells, width)
    :in_paragraph(margin) => prose.later_row(cells, width, margin)
    :fixed_start(_) | :fixed => fixed.first_row(cells, width)
  }
}

// The rows of some messages, if they're never paused. All that's drawn of a message is claimed to
// be some of these.
pub spec fn rows_of(cells: [Cell], width: Width) -> [[Cell]] {
  decreases cells.size

  claim result.is_empty() == cells.is_empty()

  if cells.is_empty() { return [] }
  row = first_row(cells, width)
  [cells_of(row, cells)] + rows_of(cells[row.next..], width)
}

// In every layout, each row fits, and is only one row. Prompts have no layout, so wrap.stet has
// this and the next proof for them.
pub proof fn rows_fit(cells: [Cell], width: Width) {
  decreases cells.size

  claim every row in rows_of(cells, width) {
    width_of(row) <= width and every cell in row { cell.char != '\n' }
  }

  if not cells.is_empty() { rows_fit(cells[first_row(cells, width).next..], width) }
}

// Unless text is fixed, its rows have every character that can be seen, once, in order and in its
// own style.
pub proof fn rows_lose_nothing(cells: [Cell], width: Width) {
  require every cell in cells { not is_fixed(cell) }
  decreases cells.size

  claim rows_of(cells, width).flat_map(row => ink_of(row)) == ink_of(cells)

  if not cells.is_empty() {
    row = first_row(cells, width)
    rows_lose_nothing(cells[row.next..], width)
    prove ink_of(cells[..row.start]) == []
    prove ink_of(cells[row.end..row.next]) == []
    prove ink_of(cells_of(row, cells)) == ink_of(cells[row.start..row.end])
    prove cells
      == cells[..row.start]
        + cells[row.start..row.end]
        + cells[row.end..row.next]
        + cells[row.next..]
  }
}

// A message with no layout is wrapped just as a prompt is.
pub proof fn text_as_written_is_only_wrapped(cells: [Cell], width: Width) {
  require every cell in cells { cell.place == :as_written }
  decreases cells.size

  claim rows_of(cells, width) == wrap.rows_of(cells, width)

  if not cells.is_empty() {
    text_as_written_is_only_wrapped(cells[first_row(cells, width).next..], width)
  }
}

// Putting whole lines ahead of a text changes neither their rows nor its own, whatever the layouts.
pub proof fn joined_texts_keep_their_rows(lines: [Cell], after: [Cell], width: Width) {
  require is_whole_lines(lines), lines.size + after.size <= Size.max_items()
  decreases lines.size

  claim rows_of(lines + after, width) == rows_of(lines, width) + rows_of(after, width)

  if not lines.is_empty() {
    row = first_row(lines, width)
    later_text_does_not_change_a_row(lines, after, width)
    joined_texts_keep_their_rows(lines[row.next..], after, width)
  }
}

proof fn later_text_does_not_change_a_row(lines: [Cell], after: [Cell], width: Width) {
  require is_whole_lines(lines), not lines.is_empty(), lines.size + after.size <= Size.max_items()

  claim first_row(lines + after, width) == first_row(lines, width)

  wrap.later_text_does_not_change_a_row(lines, after, width)
  wrap.later_text_does_not_change_a_break(lines, after, width)
  prose.later_text_does_not_change_a_row(lines, after, width)
  fixed.later_text_does_not_change_a_row(lines, after, width)
  if lines[0].place is :in_paragraph(margin) and 2 * margin < width {
    wrap.later_text_does_not_change_a_break(lines, after, width - margin)
  }
}
