// Holds text until there's room for it on the screen. A row is only laid out as it's taken, so text
// that resumes fits the window as it is then. A command sets the text aside, so that its answer can
// go first.

import ../protocol/negotiation { Height, Width, max_window_size }
import ./cells { Cell }
import ./fixed { room_needed }
import ./layout { first_row }
import ./queue { Queue }
import ./row { cells_of }
import ./wrap { is_whole_lines, width_of }

// Counting stops at the height of the tallest window, since any page is full by then.
pub type RowCount = Int where 0 <= it <= max_window_size

// A half-typed command can leave a page with fewer rows. Whether a fixed message fits on a page is
// judged without it, since the next page begins with nothing typed.
pub data PageSize { height: Height, height_without_typing: Height }

// Whether a row that begins at this cell can be shown after so many others.
pub fn PageSize.has_room_for(self, first: Cell, rows_used: Int) -> Bool {
  rows_used <= @height - room_needed(first, @height_without_typing)
}

pub type Pager {
  newer_text: Queue = Queue.new(),
  older_text: Queue = Queue.new(),
  // How many rows have been drawn since the player last pressed Enter.
  pub readonly rows_used: RowCount = 0,
}
  // So no row has parts of two messages, whichever goes first.
  claim is_whole_lines(@newer_text.text()) and is_whole_lines(@older_text.text())
  // Nothing else disturbs the text that's held.
  claim every method except [add, next_row, discard] { @held() == (old self).held() }

pub fn Pager.new() -> Pager { Pager {} }

// The text that rows are taken from, and that's added to.
pub fn Pager.newer(self) -> [Cell] { @newer_text.text() }

// The text that has been set aside. It stays put until it's brought back.
pub fn Pager.older(self) -> [Cell] { @older_text.text() }

// All the text, in the order that it will be shown.
pub spec fn Pager.held(self) -> [Cell] { @newer() + @older() }

pub spec fn Pager.has_text_of(self, other: Pager) -> Bool {
  @newer() == other.newer() and @older() == other.older()
}

pub fn Pager.size(self) -> Size {
  claim result == @held().size

  @newer().size + @older().size
}

// Adds text after what's held, but ahead of what has been set aside.
pub fn Pager.add(edit self, take text: List<Cell>) {
  proved require is_whole_lines(text)

  claim @newer() == (old self).newer() + text and @older() == (old self).older()
  claim @rows_used == old @rows_used

  @newer_text.add_last(text)
}

// Sets all the text aside, so that what's added next goes ahead of it.
pub fn Pager.set_aside(edit self) {
  claim @newer().is_empty() and @older() == (old self).held()

  newer = replace(edit @newer_text, Queue.new())
  if @older().is_empty() { @older_text = newer } else { @older_text.add_first(newer.text()) }
}

// Brings back what was set aside, behind the newer text.
pub fn Pager.bring_back(edit self) {
  claim @newer() == (old self).held() and @older().is_empty()

  @set_aside()
  swap(edit @newer_text, edit @older_text)
}

// Takes the newer text's next row, unless there's none or it has to wait for the next page.
pub fn Pager.next_row(edit self, width: Width, page: PageSize) -> List<Cell>? {
  spec before = (old self).newer()

  claim (result is none) == (before.is_empty() or not page.has_room_for(before[0], old @rows_used))
  claim if result is none { self == old self }
  claim @older() == (old self).older()

  claim if result is some(row) { width_of(row) <= width and @rows_used == old @rows_used + 1 }

  // The row begins exactly where the last one stopped, and is what it would have been without a
  // pause.
  claim if result is some(row) {
    spec due = first_row(before, width)
    row == cells_of(due, before) and @newer() == before[due.next..]
  }

  first = @newer().first() else return none
  if not page.has_room_for(first, @rows_used) { return none }

  row = first_row(@newer(), width)
  shown = row.cells(@newer())
  @newer_text.skip(row.next)
  @rows_used += 1
  shown
}

// Throws away what's held, and frees its memory.
pub fn Pager.discard(edit self) {
  claim @held().is_empty() and @rows_used == old @rows_used

  self = Pager { rows_used: @rows_used }
}

// Counts rows that were drawn without the pager, since they push its text up the screen too.
pub fn Pager.count_rows(edit self, count: Size) {
  @rows_used = min(@rows_used + count, max_window_size)
}

pub fn Pager.begin_page(edit self) { @rows_used = 0 }
