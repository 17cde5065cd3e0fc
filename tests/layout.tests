// Compares all that's sent with a plain model of the layouts. It keeps a list of paragraphs and
// maps, and fills a row a word at a time. Nothing here uses the library's own parsing or wrapping.

import sim
import ../display/layout { Layout }
import ../telnet { Session }
import ./client { terminal, window_size }

data Glyph { char: Char, is_red: Bool = false }

type Block =
  | paragraph(Paragraph)
  // `is_begun` is true once a line has been shown.
  | map(List<List<Glyph>>, Bool)

// The lead is its indent and marker, until its first row has been shown.
data Paragraph { lead: List<Glyph>?, text: List<Glyph>, margin: Int }

fn columns(glyphs: [Glyph]) -> Int {
  glyphs.sum(glyph => if glyph.char == '龍' { 2 } else if glyph.char == '\u{301}' { 0 } else { 1 })
}

fn spaces(count: Size) -> List<Glyph> { List.filled(count, Glyph { char: ' ' }) }

// Removes the spaces or the word at the front.
fn take_run(edit glyphs: List<Glyph>, of_spaces: Bool) -> List<Glyph> {
  var run = List<Glyph>()
  while glyphs.first() is some(next) and (next.char == ' ') == of_spaces {
    run.push(glyphs.remove(0))
  }

  run
}

fn take_fitting(edit glyphs: List<Glyph>, room: Int) -> List<Glyph> {
  var taken = List<Glyph>()
  while not glyphs.is_empty() and columns(taken) + columns(glyphs[..1]) <= room {
    taken.push(glyphs.remove(0))
  }

  taken
}

fn is_marker(word: Str) -> Bool {
  number = word.strip_suffix(".") else word.strip_suffix(")") else ""
  word is "-" | "*" | "•" or (1 <= number.size <= 3 and number.bytes.all(byte => byte.is_digit()))
}

// Each line ends with its line break.
fn paragraphs(lines: [List<Glyph>]) -> List<Block> {
  var found = List<Paragraph>(), line_break: Glyph? = none
  for line in lines {
    var text = copy line[..line.size - 1]
    while text.last()?.char == ' ' { _ = text.pop() }
    indent = take_run(edit text, true)
    var after = copy text
    word = take_run(edit after, false)
    gap = take_run(edit after, true)
    if is_marker(word.map(glyph => "{glyph.char}").join("")) and not after.is_empty() {
      lead = indent + word + gap
      found.push(Paragraph { lead, text: after, margin: lead.size })
    } else if line_break is some(last)
        and not text.is_empty()
        and indent.size == found[found.size - 1].margin {
      found[found.size - 1].text += [Glyph { ..last, char: ' ' }] + text
    } else {
      found.push(Paragraph { lead: indent, text, margin: 0 })
    }

    line_break = if text.is_empty() { none } else { line[line.size - 1] }
  }

  found.map(paragraph => :paragraph(paragraph))
}

fn Paragraph.take_row(edit self, width: Int) -> List<Glyph> {
  var row = List<Glyph>()
  if @lead.take() is some(lead) {
    if 2 * lead.size < width {
      row = lead
    } else {
      @text = lead + @text
      _ = take_run(edit @text, true)
    }
  } else if 2 * @margin < width {
    row = spaces(@margin)
  }

  var word = take_run(edit @text, false)
  row += take_fitting(edit word, width - columns(row))
  if not word.is_empty() {
    @text = word + @text
    return row
  }

  while not @text.is_empty() {
    gap = take_run(edit @text, true)
    word = take_run(edit @text, false)
    if columns(row + gap + word) > width {
      @text = word + @text
      break
    }

    row += gap + word
  }

  row
}

fn map_row(line: [Glyph], width: Int) -> List<Glyph> {
  var rest = copy line
  fitting = take_fitting(edit rest, width)
  if rest.all(glyph => glyph.char == ' ') { return fitting }

  rest = copy line
  kept = take_fitting(edit rest, width - 1)
  kept + spaces(width - 1 - columns(kept)) + [Glyph { char: '>' }]
}

type Model {
  width: Int = 80,
  page_rows: Int = 23,
  rows_since_enter: Int = 0,
  newer: List<Block> = [],
  older: List<Block> = [],
  sent: Text = "",
}

fn Model.show_row(edit self, edit blocks: List<Block>) {
  match blocks.remove(0) {
    :paragraph(whole) => {
      var paragraph = whole
      @send(paragraph.take_row(@width))
      if not paragraph.text.is_empty() { blocks.insert(0, :paragraph(paragraph)) }
    }
    :map(lines, _) => {
      @send(map_row(lines[0], @width))
      if lines.size > 1 { blocks.insert(0, :map(lines[1..], true)) }
    }
  }
}

fn Model.send(edit self, row: [Glyph]) {
  for run in row.chunks_by(glyph => glyph.is_red) {
    text = run.map(glyph => "{glyph.char}").join("")
    @sent.add(if run[0].is_red { "\u{1b}[0;41m{text}\u{1b}[0m" } else { text })
  }

  @sent.add("\r\n")
  @rows_since_enter += 1
}

fn Model.fill_page(edit self, take blocks: List<Block>) {
  while not blocks.is_empty() and @rows_since_enter < @page_rows {
    room = @page_rows - @rows_since_enter
    if blocks[0] is :map(lines, false) and room < lines.size <= @page_rows { break }
    @show_row(edit blocks)
  }

  @newer = blocks
}

// What a builder's text is made of. Several are there twice, so that lists come up often.
const pieces: List<Text> = ["a", "bc", "defgh", "ijklmnopqrs", "龍", "\u{301}", ">", "red", "reset"]
  + [" ", " ", " ", "  ", "\t", "\n", "\n", "\n  ", "\n   "]
  + ["\n- ", "\n- ", "\n * ", "\n1. ", "-", "•", "23", ")", "."]

data Message { text: Text, layout: Layout, blocks: List<Block> }

fn message_of(parts: [Text], is_fixed: Bool) -> Message {
  var text = "", is_red = false, line = List<Glyph>(), lines = List<List<Glyph>>()
  for part in parts {
    if part is "red" | "reset" {
      is_red = part == "red"
      text.add(if is_red { "\u{1b}[41m" } else { "\u{1b}[m" })
      continue
    }

    text.add(part)
    for char in part.chars {
      if char == '\t' {
        line.grow_by(8 - columns(line) % 8, Glyph { char: ' ', is_red })
      } else {
        line.push(Glyph { char, is_red })
      }

      if char == '\n' { lines.push(replace(edit line, [])) }
    }
  }

  if not line.is_empty() { lines.push(line + [Glyph { char: '\n' }]) }
  if not is_fixed {
    return Message { text, layout: :prose, blocks: paragraphs(lines) }
  }

  rows = lines.map(whole => copy whole[..whole.size - 1])
  Message { text, layout: :fixed, blocks: if rows.is_empty() { [] } else { [:map(rows, false)] } }
}

fn any_message(is_fixed: Bool) -> Message {
  message_of(List.filled_by(Sim.below(30), _ => pieces[Sim.below(pieces.size)]), is_fixed)
}

type Columns = u8 where 2 <= it <= 26
type Rows = u8 where 1 <= it <= 14
type Step = write(Bool) | interrupt(Bool) | resize(Columns, Rows) | command | blank

fn take_step(edit session: Session, edit model: Model, step: Step) {
  match step {
    :write(is_fixed) => {
      message = any_message(is_fixed)
      session.write_as(message.layout, message.text)
      if model.newer.is_empty() {
        model.fill_page(message.blocks)
      } else {
        model.newer += message.blocks
      }
    }
    :interrupt(is_fixed) => {
      var message = any_message(is_fixed)
      session.interrupt_as(message.layout, message.text)
      while not message.blocks.is_empty() { model.show_row(edit message.blocks) }
    }
    :resize(width, height) => {
      _ = session.receive(window_size(width, height))
      model.width = width
      model.page_rows = max(height - pager_prompt_rows(width), 1)
    }
    :command => {
      _ = session.receive("look\r\n")
      model = Model { ..model, rows_since_enter: 0, newer: [], older: model.newer + model.older }
    }
    :blank => {
      _ = session.receive("\r\n")
      model.rows_since_enter = 0
      model.fill_page(model.newer + replace(edit model.older, []))
    }
  }

  expect session.output().utf8_lossy() == model.sent
  expect (session.paused_size() == 0) == (model.newer + model.older).is_empty()
}

// This is the one thing that's asked of the library, since prompts have no layout.
fn pager_prompt_rows(width: Columns) -> Int {
  var session = Session.new(10)
  _ = session.receive(window_size(width, 1))
  session.write("1\n2")
  session.mark_sent(session.output().size)
  session.show_prompt()
  session.output().count(byte => byte == '\n') + 1
}

test "prose and maps are laid out and paged as a plain model says" (
  width: Columns,
  height: Rows,
  steps: List<Step>,
) {
  var session = Session.new(10), model = Model {}
  _ = session.receive(terminal("ansi"))
  session.mark_sent(session.output().size)
  take_step(edit session, edit model, :resize(width, height))
  for step in steps { take_step(edit session, edit model, step) }
  while session.paused_size() > 0 { take_step(edit session, edit model, :blank) }
}
