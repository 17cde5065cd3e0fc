// The words in which a session's claims say what it sends, and what it keeps for later.

import ../protocol/negotiation { Client, Width }
import ../protocol/terminal { Colors }
import ./cells { Cell, drawing_of }
import ./layout { first_row, rows_of }
import ./row { cells_of }

pub spec fn lines_of(rows: [[Cell]], colors: Colors) -> [u8] {
  rows.flat_map(row => drawing_of(row, colors) + "\r\n")
}

// What's sent for a text that isn't paused.
pub spec fn whole_of(text: [Cell], client: Client) -> [u8] {
  lines_of(rows_of(text, client.width), client.colors)
}

// What's sent for a text when there's room for only so many rows.
pub spec fn page_of(text: [Cell], client: Client, room: Int) -> [u8] {
  if room <= 0 or text.is_empty() { return [] }
  row = first_row(text, client.width)
  drawing_of(cells_of(row, text), client.colors)
    + "\r\n"
    + page_of(text[row.next..], client, room - 1)
}

// What's left of the text after that page.
pub spec fn rest_of(text: [Cell], width: Width, room: Int) -> [Cell] {
  claim result.size <= text.size and result == text[text.size - result.size..]
  claim if room > 0 and not text.is_empty() { result.size < text.size }

  if room <= 0 or text.is_empty() { return text }
  rest_of(text[first_row(text, width).next..], width, room - 1)
}

pub spec fn row_count_of(text: [Cell], width: Width, room: Int) -> Int {
  min(max(room, 0), rows_of(text, width).size)
}

// A page is the text's first rows, as many as there's room for, and the rest has all the others.
pub proof fn a_page_is_the_first_rows(text: [Cell], client: Client, room: Int) {
  spec rows = rows_of(text, client.width)
  spec count = row_count_of(text, client.width, room)

  claim page_of(text, client, room) == lines_of(rows[..count], client.colors)
  claim rows_of(rest_of(text, client.width, room), client.width) == rows[count..]

  if room > 0 and not text.is_empty() {
    rest = text[first_row(text, client.width).next..]
    a_page_is_the_first_rows(rest, client, room - 1)
    prove rows[..count] == [rows[0]] + rows_of(rest, client.width)[..count - 1]
  }
}

// Wherever a text is paused, the player is sent the very bytes that they would have been without.
pub proof fn a_pause_changes_nothing(text: [Cell], client: Client, room: Int) {
  claim page_of(text, client, room) + whole_of(rest_of(text, client.width, room), client)
    == whole_of(text, client)

  a_page_is_the_first_rows(text, client, room)
}
