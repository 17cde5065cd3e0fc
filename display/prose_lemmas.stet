// The lemmas that prose's claims are proved by.

part of prose

proof fn words_add_up(before: [Cell], after: [Cell]) {
  require ends_between_words(before)

  claim words_of(before + after) == words_of(before) + words_of(after)

  if not after.is_empty() { words_add_up(before, after[..after.size - 1]) }
}

proof fn blanks_add_no_words(before: [Cell], blanks: [Cell]) {
  require ends_between_words(before), every cell in blanks { is_blank(cell) }

  claim words_of(before + blanks) == words_of(before)

  if not blanks.is_empty() { blanks_add_no_words(before, blanks[..blanks.size - 1]) }
}

// Texts have the same words if they only differ in their places, or in which blank they have.
proof fn alike_texts_have_the_same_words(one: [Cell], other: [Cell]) {
  require one.size == other.size
  require every i, cell in one {
    (is_blank(cell) and is_blank(other[i]))
      or (cell.char == other[i].char and cell.style == other[i].style)
  }

  claim words_of(one) == words_of(other)

  if not one.is_empty() {
    alike_texts_have_the_same_words(one[..one.size - 1], other[..one.size - 1])
  }
}

// A line has the same words without the blanks at either end of it.
proof fn trimming_keeps_the_words(line: [Cell], start: Int, end: Int) {
  require 0 <= start <= end < line.size
  require every i in 0..start { is_blank(line[i]) }
  require every i in end..line.size { is_blank(line[i]) }

  claim words_of(line[start..end] + [line[line.size - 1]]) == words_of(line)

  blanks_add_no_words([], line[..start])
  words_add_up(line[..start], line[start..=end])
  blanks_add_no_words(line[..=end], line[end + 1..])
}

proof fn a_lead_has_a_column_for_each_cell(lead: [Cell]) {
  require every cell in lead { is_in_lead(cell) }

  claim width_of(lead) == lead.size
}

// A row never depends on what follows its line.
pub proof fn later_text_does_not_change_a_row(lines: [Cell], after: [Cell], width: Width) {
  require is_whole_lines(lines), not lines.is_empty(), lines.size + after.size <= Size.max_items()

  claim opening_row(lines + after, width) == opening_row(lines, width)

  indent = indent_of(lines)
  lead = lead_of(lines)
  prove indent_of(lines + after) == indent
  prove lead_of(lines + after) == lead
  if 2 * lead >= width {
    wrap.later_text_does_not_change_a_break(lines[indent..], after, width)
  } else {
    wrap.later_text_does_not_change_a_break(lines[lead..], after, width - lead)
  }
}
