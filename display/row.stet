// A row of a message, in any layout.

import ./cells { Cell }
import ./style { Style }
import ./wrap { width_of }

// It shows `padding` spaces, the cells from `start` to `end`, and then its ending. The next row
// begins at `next`.
pub data Row { padding: Size = 0, start: Size = 0, end: Size, ending: Ending = :whole, next: Size }

// A gap is left where a wide character would have taken the last two columns.
pub table Ending | columns: Int {
  whole          | 0
  cut            | 1
  cut_after_gap  | 2
}

const space = Cell { char: ' ', style: Style {} }
const cut_mark = Cell { char: '>', style: Style {} }

// What the row shows, if it's the first of this text.
pub spec fn cells_of(row: Row, text: [Cell]) -> [Cell] {
  require row.start <= row.end <= text.size

  claim width_of(result) == row.padding + width_of(text[row.start..row.end]) + row.ending.columns

  ending: [Cell] = match row.ending {
    :whole => []
    :cut => [cut_mark]
    :cut_after_gap => [space, cut_mark]
  }

  range_list(0, row.padding).map(_ => space) + text[row.start..row.end] + ending
}

pub fn Row.cells(self, text: [Cell]) -> List<Cell> {
  require @start <= @end <= text.size

  claim result == cells_of(self, text)

  var cells = List.filled(@padding, space)
  cells.extend(text[@start..@end])
  if @ending == :cut_after_gap { cells.push(space) }
  if @ending != :whole { cells.push(cut_mark) }
  cells
}
