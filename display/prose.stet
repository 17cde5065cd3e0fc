// Prose. Its lines are joined into paragraphs as it's read, since that doesn't depend on the
// window, and each paragraph is then wrapped a row at a time.

import ../protocol/negotiation { Width, max_window_size }
import ./cells { Cell, Place }
import ./row { Row }
import ./wrap { end_of_line, end_of_spaces, is_whole_lines, start_of_spaces }

// Returns a line for each paragraph, and each empty line.
pub fn join_lines(lines: [Cell]) -> List<Cell> {
  proved require is_whole_lines(lines)

  var joined = List<Cell>(), rest = lines
  var margin: Size = 0, is_in_paragraph = false
  while not rest.is_empty() {
    end = end_of_line(rest)
    line = rest[..start_of_spaces(rest, end)]
    indent = indent_of(line)
    item = item_margin(line)
    start = joined.size
    if is_in_paragraph and not line.is_empty() and item is none and indent == margin {
      joined[start - 1].char = ' '
      add_line(edit joined, line[indent..], rest[end], margin)
    } else {
      margin = item else 0
      add_line(edit joined, line, rest[end], margin)
      joined[start].place = if item is none { :paragraph_start } else { :item_start }
    }

    is_in_paragraph = not line.is_empty()
    rest = rest[end + 1..]
  }

  joined
}

fn add_line(edit joined: List<Cell>, line: [Cell], line_break: Cell, margin: Size) {
  // No window tells a margin of its own full width from a wider one.
  place = Place.in_paragraph(u16(min(margin, max_window_size)))
  for cell in line { joined.push(Cell { ..cell, place }) }
  joined.push(Cell { ..line_break, place })
}

fn indent_of(line: [Cell]) -> Size { line.find_where(cell => cell.char != ' ') else 0 }

// Returns how many columns come before an item's text, or none if the line isn't an item.
fn item_margin(line: [Cell]) -> Size? {
  indent = indent_of(line)
  marker_end = indent + try marker_size(line[indent..])
  margin = end_of_spaces(line, marker_end)
  if marker_end < margin < line.size { margin } else { none }
}

fn marker_size(text: [Cell]) -> Size? {
  digits = try text.first_items(4).find_where(cell => cell.char is not '0'..='9')
  next = text[digits].char
  is_marker = if digits == 0 { next is '-' | '*' | '•' } else { next is '.' | ')' }
  if is_marker { digits + 1 } else { none }
}

// A paragraph's first row keeps its indent and marker, unless they'd take half the window.
pub fn opening_row(cells: [Cell], width: Width) -> Row {
  require not cells.is_empty()

  // The place says whether it's an item, since a line that's just `-` looks like one once the next
  // has been joined to it.
  indent = indent_of(cells)
  lead = if cells[0].place == :item_start and item_margin(cells) is some(margin) {
    margin
  } else {
    indent
  }

  if 2 * lead >= width {
    row = wrap.first_row(cells[indent..], width)
    return Row { start: indent, end: indent + row.end, next: indent + row.next }
  }

  row = wrap.first_row(cells[lead..], width - lead)
  Row { end: lead + row.end, next: lead + row.next }
}

// Its later rows begin at its margin, unless that would take half the window.
pub fn later_row(cells: [Cell], width: Width, margin: Size) -> Row {
  require not cells.is_empty()

  padding = if 2 * margin >= width { 0 } else { margin }
  row = wrap.first_row(cells, width - padding)
  Row { padding, end: row.end, next: row.next }
}
