// A prompt, followed by as much of a command as the client has sent.

import ../protocol/negotiation { Client, Width }
import ./cells { Cell, draw, drawing_of, parse }
import ./wrap

pub type InputLine { cells: List<Cell>, prompt_size: Size } where prompt_size <= cells.size

pub fn InputLine.new(prompt: [Cell], typing: Str) -> InputLine {
  claim result.cells == prompt + parse(typing) and result.prompt_size == prompt.size
  claim if typing.is_empty() { not result.has_typing() }

  InputLine { cells: prompt + parse(typing), prompt_size: prompt.size }
}

// Returns what's sent to show it, which leaves the cursor at its end.
pub fn InputLine.drawing(self, client: Client) -> Text {
  claim result == @rows(client.width).map(row => drawing_of(row, client.colors)).join("\r\n")

  @rows(client.width).map(row => draw(row, client.colors)).join("\r\n")
}

// Returns how many rows of the screen it counts for.
pub fn InputLine.height(self, width: Width) -> Size {
  spec drawn = @rows(width).size

  claim result == drawn or (result == drawn + 1 and @has_typing())

  @rows(width).size + if @leaves_indent_behind(width) { 1 } else { 0 }
}

pub fn InputLine.is_empty(self) -> Bool { @cells.is_empty() }

fn InputLine.has_typing(self) -> Bool { @cells.size > @prompt_size }

fn InputLine.rows(self, width: Width) -> List<[Cell]> {
  spec wrapped = wrap.rows_of(@cells, width)

  // After a line break, the cursor waits on an empty row.
  claim result == if @cells.last()?.char == '\n' { wrapped + [[]] } else { wrapped }

  var rows = wrap.rows(@cells, width)
  if @cells.last()?.char == '\n' { rows.push([]) }
  rows
}

// Typing can make the first word too long to fit after its indent. The rows then leave that indent
// out, but the client has already shown it, and it stays on the screen as a row of its own.
fn InputLine.leaves_indent_behind(self, width: Width) -> Bool {
  if not @has_typing() { return false }

  prompt = @cells[..@prompt_size]
  start = if prompt.find_last_where(cell => cell.char == '\n') is some(at) { at + 1 } else { 0 }
  loses_indent(@cells[start..], width) and not loses_indent(prompt[start..], width)
}

fn loses_indent(line: [Cell], width: Width) -> Bool {
  line.first()?.char == ' ' and wrap.first_row(line, width).start > 0
}
