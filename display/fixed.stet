// Fixed text, such as a map. Each line is exactly one row, and is cut off if it's too wide.

import ../protocol/negotiation { Width }
import ./cells { Cell }
import ./row { Row }
import ./wrap { count_fitting, end_of_line, end_of_spaces }

// Marks whole lines as one fixed message.
pub fn mark(take lines: List<Cell>) -> List<Cell> {
  for edit cell in lines { cell.place = :fixed }
  lines
}

pub fn first_row(cells: [Cell], width: Width) -> Row {
  require not cells.is_empty()

  line = cells[..end_of_line(cells)]
  next = min(line.size + 1, cells.size)
  (fit, _) = count_fitting(line, width)
  if end_of_spaces(line, fit) == line.size { return Row { end: fit, next } }

  (kept, columns) = count_fitting(line, width - 1)
  Row { end: kept, ending: if columns == width - 1 { :cut } else { :cut_after_gap }, next }
}
