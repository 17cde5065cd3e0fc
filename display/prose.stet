// Prose. Its lines are joined into paragraphs as it's read, since that doesn't depend on the
// window, and each paragraph is then wrapped a row at a time.

part prose_lemmas

import ../protocol/negotiation { Width, max_window_size }
import ./cells { Cell, Place, is_prose }
import ./row { Row }
import ./style { Style }
import ./wrap { end_of_line, end_of_spaces, is_blank, is_whole_lines, start_of_spaces, width_of }

// The characters of each word in their styles, with a none after the word. It says nothing else
// about the blanks.
pub spec fn words_of(cells: [Cell]) -> [(Char, Style)?] {
  last = cells.last() else return []
  before = cells[..cells.size - 1]
  if not is_blank(last) { return words_of(before) + [some((last.char, last.style))] }
  if ends_between_words(before) { words_of(before) } else { words_of(before) + [none] }
}

spec fn ends_between_words(cells: [Cell]) -> Bool {
  cells.is_empty() or is_blank(cells[cells.size - 1])
}

// Returns a line for each paragraph, and each empty line.
pub fn join_lines(lines: [Cell]) -> List<Cell> {
  proved require is_whole_lines(lines)

  claim words_of(result) == words_of(lines)
  claim is_whole_lines(result) and every cell in result { is_prose(cell) }

  var joined = List<Cell>(), rest = lines
  var margin: Size = 0, is_in_paragraph = false
  while not rest.is_empty() {
    invariant is_whole_lines(rest) and is_whole_lines(joined)
    invariant words_of(joined) + words_of(rest) == words_of(lines)

    spec before = joined
    end = end_of_line(rest)
    line = rest[..start_of_spaces(rest, end)]
    indent = indent_of(line)
    item = item_margin(line)
    start = joined.size
    if is_in_paragraph and not line.is_empty() and item is none and indent == margin {
      joined[start - 1].char = ' '
      proof alike_texts_have_the_same_words(before, joined)
      proof trimming_keeps_the_words(rest[..=end], indent, line.size)
      add_line(edit joined, line[indent..], rest[end], margin)
    } else {
      margin = item else 0
      add_line(edit joined, line, rest[end], margin)
      spec unmarked = joined
      joined[start].place = if item is none { :paragraph_start } else { :item_start }
      proof alike_texts_have_the_same_words(unmarked, joined)
      proof trimming_keeps_the_words(rest[..=end], 0, line.size)
    }

    proof words_add_up(rest[..=end], rest[end + 1..])
    is_in_paragraph = not line.is_empty()
    rest = rest[end + 1..]
  }

  joined
}

fn add_line(edit joined: List<Cell>, line: [Cell], line_break: Cell, margin: Size) {
  spec start = (old joined).size

  claim joined.size == start + line.size + 1 and joined[..start] == old joined
  claim every i in start..joined.size { is_prose(joined[i]) }
  claim joined[joined.size - 1].char == line_break.char
  claim if ends_between_words(old joined) {
    words_of(joined) == words_of(old joined) + words_of(line + [line_break])
  } by {
    words_add_up(old joined, line + [line_break])
    alike_texts_have_the_same_words(joined, old joined + line + [line_break])
  }

  // No window tells a margin of its own full width from a wider one.
  place = Place.in_paragraph(u16(min(margin, max_window_size)))
  for cell in line { joined.push(Cell { ..cell, place }) }
  joined.push(Cell { ..line_break, place })
}

fn indent_of(line: [Cell]) -> Size { line.find_where(cell => cell.char != ' ') else 0 }

// What comes before a paragraph's text. Each of these takes one column.
spec fn is_in_lead(cell: Cell) -> Bool {
  cell.char is ' ' | '-' | '*' | '•' | '0'..='9' | '.' | ')'
}

// Returns how many columns come before an item's text, or none if the line isn't an item.
fn item_margin(line: [Cell]) -> Size? {
  claim if result is some(margin) {
    indent_of(line) < margin < line.size
      and line[margin].char != ' '
      and every i in 0..margin { is_in_lead(line[i]) }
  }

  indent = indent_of(line)
  marker_end = indent + try marker_size(line[indent..])
  margin = end_of_spaces(line, marker_end)
  if marker_end < margin < line.size { margin } else { none }
}

fn marker_size(text: [Cell]) -> Size? {
  claim if result is some(size) {
    0 < size <= text.size and every i in 0..size { is_in_lead(text[i]) }
  }

  digits = try text.first_items(4).find_where(cell => cell.char is not '0'..='9')
  next = text[digits].char
  is_marker = if digits == 0 { next is '-' | '*' | '•' } else { next is '.' | ')' }
  if is_marker { digits + 1 } else { none }
}

// Whether a row fits, skips only blanks, and takes every word that it has room for.
pub spec fn is_filled(row: Row, cells: [Cell], width: Width) -> Bool {
  row.start <= row.end <= row.next
    and 0 < row.next <= cells.size
    and row.ending == :whole
    and row.padding + width_of(cells[row.start..row.end]) <= width
    and (every i in 0..row.start { cells[i].char == ' ' })
    and (every i in 0..row.end { cells[i].char != '\n' })
    and (every i in row.end..row.next { is_blank(cells[i]) })
    and (every i in row.end..row.next - 1 { cells[i].char != '\n' })
    and (cells[row.next - 1].char == '\n' or every end in row.next + 1..=cells.size {
      if end == cells.size or is_blank(cells[end]) {
        row.padding + width_of(cells[row.start..end]) > width
      }
    })
}

// Whether a row only ends within a word if that word began its text, at `text_start`, and filled
// it.
spec fn splits_only_a_long_word(row: Row, cells: [Cell], width: Width, text_start: Int) -> Bool {
  if row.start <= text_start <= row.end < cells.size and row.end == row.next {
    row.padding + width_of(cells[row.start..row.end + 1]) > width
      and every i in text_start..=row.end { not is_blank(cells[i]) }
  } else {
    row.end < row.next or row.next == cells.size
  }
}

// A paragraph's first row keeps its indent and marker, unless they'd take half the window.
pub fn opening_row(cells: [Cell], width: Width) -> Row {
  require not cells.is_empty()

  spec is_too_deep = 2 * lead_of(cells) >= width

  claim is_filled(result, cells, width)
  claim result.padding == 0 and result.start == if is_too_deep { indent_of(cells) } else { 0 }
  claim splits_only_a_long_word(
    result,
    cells,
    width,
    if is_too_deep { result.start } else { lead_of(cells) },
  )

  lead = lead_of(cells)
  if 2 * lead >= width {
    indent = indent_of(cells)
    row = wrap.first_break(cells[indent..], width)
    return Row { start: indent, end: indent + row.end, next: indent + row.next }
  }

  proof a_lead_has_a_column_for_each_cell(cells[..lead])
  row = wrap.first_break(cells[lead..], width - lead)
  Row { end: lead + row.end, next: lead + row.next }
}

// Returns how many columns come before a paragraph's text. Its place says whether it's an item,
// since a line that's just `-` looks like one once the next has been joined to it.
fn lead_of(cells: [Cell]) -> Size {
  require not cells.is_empty()

  claim result < cells.size and every i in 0..result { is_in_lead(cells[i]) }

  if cells[0].place == :item_start and item_margin(cells) is some(margin) {
    margin
  } else {
    indent_of(cells)
  }
}

// A paragraph's later rows begin at its margin, unless that would take half the window.
pub fn later_row(cells: [Cell], width: Width, margin: Size) -> Row {
  require not cells.is_empty()

  claim is_filled(result, cells, width) and splits_only_a_long_word(result, cells, width, 0)
  claim result.start == 0 and result.padding == if 2 * margin >= width { 0 } else { margin }

  padding = if 2 * margin >= width { 0 } else { margin }
  row = wrap.first_break(cells, width - padding)
  Row { padding, end: row.end, next: row.next }
}
