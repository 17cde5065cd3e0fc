// Text that's taken from the front, and added to at either end. It's kept in one piece, so that it
// can be wrapped where it lies.

import ./cells { Cell }
import ./style { Style }

pub type Queue {
  cells: List<Cell> = [],
  // The cells before this are spare room.
  start: Size = 0,
} where start <= cells.size

pub fn Queue.new() -> Queue { Queue {} }

pub fn Queue.text(self) -> [Cell] { @cells[@start..] }

pub fn Queue.add_last(edit self, take text: List<Cell>) {
  claim @text() == (old self).text() + text

  if @text().is_empty() {
    self = Queue { cells: text }
    return
  }

  // Waiting until half is spare keeps the cost of moving the rest in proportion.
  if @start > @cells.size / 2 { self = Queue { cells: @text() } }
  @cells.extend(text)
}

pub fn Queue.add_first(edit self, text: [Cell]) {
  claim @text() == text + (old self).text()

  if text.size > @start {
    // Making more room than is needed keeps the cost of moving the rest in proportion.
    room = text.size + @text().size / 4
    var cells = List.filled(room, Cell { char: ' ', style: Style {} })
    cells.extend(@text())
    self = Queue { cells, start: room }
  }

  end = @start
  @start -= text.size
  @cells[@start..end].copy_from(text)
}

// Removes so many cells from the front, and frees the memory once there are none left.
pub fn Queue.skip(edit self, count: Size) {
  require count <= @text().size

  claim @text() == (old self).text()[count..]

  @start += count
  if @start == @cells.size { self = Queue {} }
}
