// Holds text until there's room for it on the screen. A row is only wrapped as it's taken, so text
// that resumes fits the window as it is then.

import ../protocol/negotiation { Height, Width, max_window_size }
import ./cells { Cell }
import ./queue { Queue }
import ./wrap { first_row, is_blank, width_of }

// Counting stops at the height of the tallest window, since any page is full by then.
pub type RowCount = Int where 0 <= it <= max_window_size

pub type Pager {
  queue: Queue = Queue.new(),
  // How many rows have been drawn since the player last pressed Enter.
  pub readonly rows_used: RowCount = 0,
}
  // Nothing else disturbs the text that's held.
  claim every method except [add, next_row, discard] { @held() == (old self).held() }

pub fn Pager.new() -> Pager { Pager {} }

pub fn Pager.held(self) -> [Cell] { @queue.text() }

// Adds text after what's held.
pub fn Pager.add(edit self, text: [Cell]) {
  claim @held() == (old self).held() + text and @rows_used == old @rows_used

  @queue.add_last(text)
}

// Takes the next row, unless there's none or the page is full.
pub fn Pager.next_row(edit self, width: Width, page_rows: Height) -> List<Cell>? {
  spec before = (old self).held()

  claim (result is none) == (before.size == 0 or old @rows_used >= page_rows)
  claim if result is none { self == old self }

  // The row begins exactly where the last one stopped, and only blanks lie between it and the rest.
  claim if result is some(row) {
    spec taken = before.size - @held().size
    row.size <= taken
      and 0 < taken <= before.size
      and row == before[..row.size]
      and @held() == before[taken..]
      and every i in row.size..taken { is_blank(before[i]) }
  }

  claim if result is some(row) { width_of(row) <= width and @rows_used == old @rows_used + 1 }

  // It breaks where the text would if it had never been paused.
  claim if result is some(row) {
    spec first = first_row(before, width)
    row == before[..first.end] and @held() == before[first.next..]
  }

  if @held().is_empty() or @rows_used >= page_rows { return none }
  row = first_row(@held(), width)
  shown = copy @held()[..row.end]
  @queue.skip(row.next)
  @rows_used += 1
  shown
}

// Throws away what's held, and frees its memory.
pub fn Pager.discard(edit self) {
  claim @held().is_empty() and @rows_used == old @rows_used

  self = Pager { rows_used: @rows_used }
}

// Counts rows that were drawn without the pager, since they push its text up the screen too.
pub fn Pager.count_rows(edit self, count: Size) {
  @rows_used = min(@rows_used + count, max_window_size)
}

pub fn Pager.begin_page(edit self) { @rows_used = 0 }
