// Fixed text, such as a map. Each line is exactly one row, and is cut off if it's too wide.

import ../protocol/negotiation { Height, Width }
import ./cells { Cell, LineCount }
import ./row { Row }
import ./wrap { count_fitting, end_of_line, end_of_spaces }

// Marks whole lines as one fixed message.
pub fn mark(take lines: List<Cell>) -> List<Cell> {
  for edit cell in lines { cell.place = :fixed }
  if LineCount.of(lines.count(cell => cell.char == '\n')) is some(count) {
    lines[0].place = :fixed_start(count)
  }

  lines
}

// Returns how much room a page needs before it shows a row that begins at this cell. A fixed
// message that fits on a page by itself waits until there's room for all of it.
pub fn room_needed(first: Cell, page_rows: Height) -> Height {
  if first.place is :fixed_start(count) and count <= page_rows { count } else { 1 }
}

pub fn first_row(cells: [Cell], width: Width) -> Row {
  require not cells.is_empty()

  line = cells[..end_of_line(cells)]
  next = min(line.size + 1, cells.size)
  (fit, _) = count_fitting(line, width)
  if end_of_spaces(line, fit) == line.size { return Row { end: fit, next } }

  (kept, columns) = count_fitting(line, width - 1)
  Row { end: kept, ending: if columns == width - 1 { :cut } else { :cut_after_gap }, next }
}
