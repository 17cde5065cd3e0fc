// The words in which a session's claims say what it sends, and what it keeps for later.

import ../protocol/negotiation { Client, Height, Width }
import ../protocol/terminal { Colors }
import ./cells { Cell, drawing_of, is_fixed }
import ./fixed { is_message, line_count_of, room_needed }
import ./layout { first_row, rows_of }
import ./pager { PageSize }
import ./row { cells_of }
import ./wrap { is_whole_lines }

// There's room for `left` more rows. The page's height is as in `PageSize`.
pub spec data Room { left: Int, height_without_typing: Height }

pub spec fn room_after(rows_used: Int, page: PageSize) -> Room {
  Room { left: page.height - rows_used, height_without_typing: page.height_without_typing }
}

spec fn after_row(room: Room) -> Room { Room { ..room, left: room.left - 1 } }

// Whether the text has a first row, and it can be shown now.
pub spec fn can_begin(text: [Cell], room: Room) -> Bool {
  not text.is_empty() and room.left >= room_needed(text[0], room.height_without_typing)
}

pub spec fn lines_of(rows: [[Cell]], colors: Colors) -> [u8] {
  rows.flat_map(row => drawing_of(row, colors) + "\r\n")
}

// What's sent for a text that isn't paused.
pub spec fn whole_of(text: [Cell], client: Client) -> [u8] {
  lines_of(rows_of(text, client.width), client.colors)
}

// What's sent for a text when there's room for only so many rows.
pub spec fn page_of(text: [Cell], client: Client, room: Room) -> [u8] {
  decreases text.size

  if not can_begin(text, room) { return [] }
  row = first_row(text, client.width)
  drawing_of(cells_of(row, text), client.colors)
    + "\r\n"
    + page_of(text[row.next..], client, after_row(room))
}

// What's left of the text after that page.
pub spec fn rest_of(text: [Cell], width: Width, room: Room) -> [Cell] {
  decreases text.size

  claim result.size <= text.size and result == text[text.size - result.size..]
  claim if can_begin(text, room) { result.size < text.size }

  if not can_begin(text, room) { return text }
  rest_of(text[first_row(text, width).next..], width, after_row(room))
}

// How many rows that page has.
pub spec fn row_count_of(text: [Cell], width: Width, room: Room) -> Int {
  decreases text.size

  claim 0 <= result <= min(max(room.left, 0), rows_of(text, width).size)

  if not can_begin(text, room) { return 0 }
  1 + row_count_of(text[first_row(text, width).next..], width, after_row(room))
}

// A page is the text's first rows, and the rest has all the others.
pub proof fn a_page_is_the_first_rows(text: [Cell], client: Client, room: Room) {
  decreases text.size

  spec rows = rows_of(text, client.width)
  spec count = row_count_of(text, client.width, room)

  claim page_of(text, client, room) == lines_of(rows[..count], client.colors)
  claim rows_of(rest_of(text, client.width, room), client.width) == rows[count..]

  if can_begin(text, room) {
    rest = text[first_row(text, client.width).next..]
    a_page_is_the_first_rows(rest, client, after_row(room))
    prove rows[..count] == [rows[0]] + rows_of(rest, client.width)[..count - 1]
  }
}

// A page has as many rows as there's room for, unless what comes next is a fixed message that
// wouldn't have fitted, and will fit on the next.
pub proof fn only_a_fixed_message_ends_a_page_early(text: [Cell], width: Width, room: Room) {
  decreases text.size

  spec count = row_count_of(text, width, room)
  spec rest = rest_of(text, width, room)

  claim count == min(max(room.left, 0), rows_of(text, width).size)
    or (rest.first()?.place is some(:fixed_start(lines))
      and room.left - count < lines <= room.height_without_typing)

  if can_begin(text, room) {
    only_a_fixed_message_ends_a_page_early(
      text[first_row(text, width).next..],
      width,
      after_row(room),
    )
  }
}

// A page never ends within a fixed message that fits on a page, whatever comes before or after it.
pub proof fn a_fixed_message_is_never_split(
  before: [Cell],
  message: [Cell],
  after: [Cell],
  width: Width,
  room: Room,
) {
  require is_whole_lines(before), is_whole_lines(message), is_message(message)
  require line_count_of(message) <= room.height_without_typing
  require before.size + message.size + after.size <= Size.max_items()
  decreases before.size

  spec text = before + message + after
  spec left = rest_of(text, width, room).size

  claim left >= message.size + after.size or left <= after.size

  if can_begin(text, room) {
    if before.is_empty() {
      fixed_lines_that_fit_are_all_shown(message, after, width, room)
    } else {
      next = first_row(text, width).next
      a_fixed_message_is_never_split(before[next..], message, after, width, after_row(room))
    }
  }
}

proof fn fixed_lines_that_fit_are_all_shown(
  lines: [Cell],
  after: [Cell],
  width: Width,
  room: Room,
) {
  require is_whole_lines(lines), lines.size + after.size <= Size.max_items()
  require every i, cell in lines { cell.place == :fixed or (i == 0 and is_fixed(cell)) }
  require lines.is_empty() or (can_begin(lines, room) and line_count_of(lines) <= room.left)
  decreases lines.size

  claim rest_of(lines + after, width, room).size <= after.size

  if not lines.is_empty() {
    next = first_row(lines + after, width).next
    prove next <= lines.size and lines[next - 1].char == '\n'
    fixed_lines_that_fit_are_all_shown(lines[next..], after, width, after_row(room))
  }
}

// Wherever a text is paused, the player is sent the very bytes that they would have been without.
pub proof fn a_pause_changes_nothing(text: [Cell], client: Client, room: Room) {
  claim page_of(text, client, room) + whole_of(rest_of(text, client.width, room), client)
    == whole_of(text, client)

  a_page_is_the_first_rows(text, client, room)
}
