// Decides where a row of text ends.

import unicode
import ../protocol/negotiation { Width }
import ./cells { Cell }
import ./row { Row }

// A row shows the cells before `end`. The next begins at `next`, past the spaces or the line break
// between them.
pub data Break { end: Size, next: Size }

pub spec fn width_of(cells: [Cell]) -> Int { cells.sum(cell => unicode.char_width(cell.char)) }
pub spec fn is_blank(cell: Cell) -> Bool { cell.char == ' ' or cell.char == '\n' }
pub spec fn ink_of(cells: [Cell]) -> [Cell] { cells.filter(cell => not is_blank(cell)) }

// The rows of a text whose lines are each wrapped by themselves, as a prompt's are.
pub spec fn rows_of(cells: [Cell], width: Width) -> [[Cell]] {
  decreases cells.size

  claim result.is_empty() == cells.is_empty()

  if cells.is_empty() { return [] }
  row = first_row(cells, width)
  [cells[row.start..row.end]] + rows_of(cells[row.next..], width)
}

// Every row fits, and is only one row. This and the next proof are for prompts, and hold for any
// cells. Those of the same names in layout.stet are about a message's rows, which depend on its
// layout, and can be padded or cut off.
pub proof fn rows_fit(cells: [Cell], width: Width) {
  decreases cells.size

  claim every row in rows_of(cells, width) {
    width_of(row) <= width and every cell in row { cell.char != '\n' }
  }

  if not cells.is_empty() { rows_fit(cells[first_row(cells, width).next..], width) }
}

// The rows have every character that can be seen, once, in order and in its own style.
pub proof fn rows_lose_nothing(cells: [Cell], width: Width) {
  decreases cells.size

  claim rows_of(cells, width).flat_map(row => ink_of(row)) == ink_of(cells)

  if not cells.is_empty() {
    row = first_row(cells, width)
    rows_lose_nothing(cells[row.next..], width)
    prove ink_of(cells[..row.start]) == []
    prove ink_of(cells[row.end..row.next]) == []
    prove cells
      == cells[..row.start]
        + cells[row.start..row.end]
        + cells[row.end..row.next]
        + cells[row.next..]
  }
}

pub spec fn is_whole_lines(cells: [Cell]) -> Bool {
  cells.is_empty() or cells[cells.size - 1].char == '\n'
}

// A row never depends on what follows its line.
pub proof fn later_text_does_not_change_a_row(lines: [Cell], after: [Cell], width: Width) {
  require is_whole_lines(lines), not lines.is_empty(), lines.size + after.size <= Size.max_items()

  claim first_row(lines + after, width) == first_row(lines, width)

  later_text_does_not_change_a_break(lines, after, width)
  next = first_break(lines, width).next
  if next < lines.size {
    later_text_does_not_change_a_break(lines[next..], after, width)
  }
}

pub proof fn later_text_does_not_change_a_break(lines: [Cell], after: [Cell], width: Width) {
  require is_whole_lines(lines), not lines.is_empty(), lines.size + after.size <= Size.max_items()

  claim first_break(lines + after, width) == first_break(lines, width)
}

// A line's indent is dropped if its first word doesn't fit after it.
pub fn first_row(cells: [Cell], width: Width) -> Row {
  require not cells.is_empty()

  claim result.padding == 0 and result.ending == :whole
  claim result.start <= result.end <= result.next and 0 < result.next <= cells.size

  // Only a whole indent is dropped, and only if the word after it wouldn't have fitted.
  claim if result.start > 0 {
    result.start == end_of_spaces(cells, 0)
      and result.start < end_of_line(cells)
      and every end in result.start + 1..=cells.size {
        if end == cells.size or is_blank(cells[end]) { width_of(cells[..end]) > width }
      }
  }

  // The rest is broken like any other text.
  claim first_break(cells[result.start..], width) is Break { end, next }
    and result.end == result.start + end
    and result.next == result.start + next

  // A row is only empty if its line has nothing but spaces.
  claim if result.end == result.start {
    every i in 0..end_of_line(cells) { cells[i].char == ' ' }
  }

  claim never panics
  claim terminates

  first = first_break(cells, width)
  is_only_indent = first.end == 0 and first.next < cells.size and cells[first.next - 1].char == ' '
  if not is_only_indent { return Row { end: first.end, next: first.next } }

  start = first.next
  rest = first_break(cells[start..], width)
  Row { start, end: start + rest.end, next: start + rest.next }
}

// Breaks at the last space that fits. A word is only split if it's wider than a whole row.
pub fn first_break(cells: [Cell], width: Width) -> Break {
  require not cells.is_empty()

  claim result.end <= result.next and 0 < result.next <= cells.size
  claim width_of(cells[..result.end]) <= width
  claim every i in 0..result.end { cells[i].char != '\n' }

  // Nothing that could be seen is skipped, and nor is an empty line.
  claim every i in result.end..result.next { is_blank(cells[i]) }
  claim every i in result.end..result.next - 1 { cells[i].char != '\n' }

  // A word is only split if it fills a row by itself.
  claim if result.end == result.next and result.end < cells.size {
    width_of(cells[..result.end + 1]) > width
      and every i in 0..=result.end { not is_blank(cells[i]) }
  }

  // No later word of the line would have fitted.
  claim if cells[result.next - 1].char != '\n' {
    every end in result.next + 1..=cells.size {
      if end == cells.size or is_blank(cells[end]) { width_of(cells[..end]) > width }
    }
  }

  claim never panics
  claim terminates

  (fit, _) = count_fitting(cells, width)
  if fit == cells.size { return Break { end: fit, next: fit } }
  if cells[fit].char == '\n' { return Break { end: fit, next: fit + 1 } }

  space = cells[..fit + 1].find_last_where(cell => cell.char == ' ')
    else return Break { end: fit, next: fit }
  Break { end: start_of_spaces(cells, space), next: end_of_break(cells, space) }
}

// Counts the cells of the first line that fit, and the columns that they take.
pub fn count_fitting(cells: [Cell], width: Size) -> (Size, Size) {
  spec count = result.0

  claim count <= cells.size and result.1 == width_of(cells[..count])
  claim every end in 0..=count { width_of(cells[..end]) <= width }
  claim every i in 0..count { cells[i].char != '\n' }
  claim count == cells.size or cells[count].char == '\n' or width_of(cells[..count + 1]) > width

  var used = 0
  for at, cell in cells {
    // `used` is the width of the cells that have fitted so far.
    invariant used == width_of(cells[..at]) and 0 <= used <= width

    wanted = used + unicode.char_width(cell.char)
    if cell.char == '\n' or wanted > width { return (at, used) }
    used = wanted
  }

  (cells.size, used)
}

pub fn end_of_line(cells: [Cell]) -> Size {
  claim result <= cells.size and (result == cells.size or cells[result].char == '\n')
  claim every i in 0..result { cells[i].char != '\n' }

  cells.find_where(cell => cell.char == '\n') else cells.size
}

pub fn end_of_spaces(cells: [Cell], start: Size) -> Size {
  require start <= cells.size

  claim start <= result <= cells.size and (result == cells.size or cells[result].char != ' ')
  claim every i in start..result { cells[i].char == ' ' }

  var at = start
  while at < cells.size and cells[at].char == ' ' { at += 1 }
  at
}

pub fn start_of_spaces(cells: [Cell], end: Size) -> Size {
  require end <= cells.size

  last = cells[..end].find_last_where(cell => cell.char != ' ') else return 0
  last + 1
}

// If the spaces run to the end of their line, its line break goes with them, or it would add an
// empty row.
fn end_of_break(cells: [Cell], space: Size) -> Size {
  require space < cells.size

  at = end_of_spaces(cells, space)
  if at < cells.size and cells[at].char == '\n' { at + 1 } else { at }
}

// Returns every row of the text.
pub fn rows(cells: [Cell], width: Width) -> List<[Cell]> {
  claim result == rows_of(cells, width)
  claim every row in result { width_of(row) <= width }

  var rest = cells, found = List<[Cell]>()
  while not rest.is_empty() {
    invariant found + rows_of(rest, width) == rows_of(cells, width)

    row = first_row(rest, width)
    found.push(rest[row.start..row.end])
    rest = rest[row.next..]
  }

  found
}
