// Fixed text, such as a map. Each line is exactly one row, and is cut off if it's too wide.

import ../protocol/negotiation { Height, Width, max_window_size }
import ./cells { Cell, LineCount }
import ./row { Row, cells_of }
import ./wrap { count_fitting, end_of_line, end_of_spaces, is_whole_lines, width_of }

pub spec fn line_count_of(cells: [Cell]) -> Int { cells.count(cell => cell.char == '\n') }

// Whether these cells are marked as one fixed message.
pub spec fn is_message(cells: [Cell]) -> Bool {
  every i, cell in cells {
    if i == 0 and 1 <= line_count_of(cells) <= max_window_size {
      cell.place is :fixed_start(count) and count == line_count_of(cells)
    } else {
      cell.place == :fixed
    }
  }
}

// Marks whole lines as one fixed message.
pub fn mark(take lines: List<Cell>) -> List<Cell> {
  claim is_message(result) and result.size == (old lines).size
  claim every i, cell in result { cell == Cell { ..(old lines)[i], place: cell.place } }

  for edit cell in lines { cell.place = :fixed }
  if LineCount.of(lines.count(cell => cell.char == '\n')) is some(count) {
    lines[0].place = :fixed_start(count)
  }

  lines
}

// Returns how much room a page needs before it shows a row that begins at this cell. A fixed
// message that fits on a page by itself waits until there's room for all of it.
pub fn room_needed(first: Cell, height_without_typing: Height) -> Height {
  if first.place is :fixed_start(count) and count <= height_without_typing { count } else { 1 }
}

pub fn first_row(cells: [Cell], width: Width) -> Row {
  require not cells.is_empty()

  spec whole = cells[..end_of_line(cells)]

  // The row begins as its line does, at the left edge, and the next row is the next line.
  claim result.padding == 0 and result.start == 0 and result.end <= whole.size
  claim result.next == min(whole.size + 1, cells.size)

  // Either nothing is lost but spaces that don't fit, or there's a `>` in the last column, after
  // all that fits before it.
  claim if result.ending == :whole {
    width_of(whole[..result.end]) <= width
      and (result.end == whole.size or width_of(whole[..result.end + 1]) > width)
      and every i in result.end..whole.size { whole[i].char == ' ' }
  } else {
    width_of(cells_of(result, cells)) == width
      and result.end < whole.size
      and width_of(whole[..result.end + 1]) >= width
  }

  // A line is only cut off if more than spaces overflows.
  claim if result.ending != :whole {
    any i in 0..whole.size { whole[i].char != ' ' and width_of(whole[..i + 1]) > width }
  }

  line = cells[..end_of_line(cells)]
  next = min(line.size + 1, cells.size)
  (fit, _) = count_fitting(line, width)
  if end_of_spaces(line, fit) == line.size { return Row { end: fit, next } }

  (kept, columns) = count_fitting(line, width - 1)
  Row { end: kept, ending: if columns == width - 1 { :cut } else { :cut_after_gap }, next }
}

// A row never depends on what follows its line.
pub proof fn later_text_does_not_change_a_row(lines: [Cell], after: [Cell], width: Width) {
  require is_whole_lines(lines), not lines.is_empty(), lines.size + after.size <= Size.max_items()

  claim first_row(lines + after, width) == first_row(lines, width)
}
