// Decides where a row of text ends.

import unicode
import ../protocol/negotiation { Width }
import ./cells { Cell }

// A row shows the cells before `end`. The next begins at `next`, past the spaces or the line break
// between them.
pub data Row { end: Size, next: Size }

pub spec fn width_of(cells: [Cell]) -> Int { cells.sum(cell => unicode.char_width(cell.char)) }
pub spec fn is_blank(cell: Cell) -> Bool { cell.char == ' ' or cell.char == '\n' }

// Breaks at the last space that fits. A word is only split if it's wider than a whole row.
pub fn first_row(cells: [Cell], width: Width) -> Row {
  require not cells.is_empty()

  claim result.end <= result.next and 0 < result.next <= cells.size
  claim width_of(cells[..result.end]) <= width
  claim every i in 0..result.end { cells[i].char != '\n' }

  // Nothing that could be seen is skipped.
  claim every i in result.end..result.next { is_blank(cells[i]) }

  fit = count_fitting(cells, width)
  if fit == cells.size { return Row { end: fit, next: fit } }
  if cells[fit].char == '\n' { return Row { end: fit, next: fit + 1 } }

  space = cells[..fit + 1].find_last_where(cell => cell.char == ' ')
    else return Row { end: fit, next: fit }
  Row { end: start_of_spaces(cells, space), next: end_of_break(cells, space) }
}

// Counts the cells of the first line that fit.
fn count_fitting(cells: [Cell], width: Width) -> Size {
  claim result <= cells.size
  claim every end in 0..=result { width_of(cells[..end]) <= width }
  claim every i in 0..result { cells[i].char != '\n' }
  claim result == cells.size or cells[result].char == '\n' or width_of(cells[..result + 1]) > width

  var used = 0
  for at, cell in cells {
    invariant used == width_of(cells[..at]) and 0 <= used <= width

    used += unicode.char_width(cell.char)
    if cell.char == '\n' or used > width { return at }
  }

  cells.size
}

fn start_of_spaces(cells: [Cell], space: Size) -> Size {
  require space < cells.size

  last = cells[..space].find_last_where(cell => cell.char != ' ') else return 0
  last + 1
}

// If the spaces run to the end of their line, its line break goes with them, or it would add an
// empty row.
fn end_of_break(cells: [Cell], space: Size) -> Size {
  require space < cells.size

  var at = space
  while at < cells.size and cells[at].char == ' ' { at += 1 }
  if at < cells.size and cells[at].char == '\n' { at + 1 } else { at }
}

// Returns every row of the text.
pub fn rows(cells: [Cell], width: Width) -> List<[Cell]> {
  var rest = cells, found = List<[Cell]>()
  while not rest.is_empty() {
    row = first_row(rest, width)
    found.push(rest[..row.end])
    rest = rest[row.next..]
  }

  found
}
