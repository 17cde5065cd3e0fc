// Keeps track of the prompt and the player's typing on the screen, so that what's sent next can
// begin below them.

part of telnet

// Where the cursor is on the player's screen.
type Cursor =
  | on_empty_row
  // The player has begun a command, and no prompt is showing.
  | after_typing
  // The prompt and the command after it count for at least this many rows.
  | after_prompt(Size)

const more_prompt: List<Cell> = parse("\u{1b}[7m[Enter: more, q: stop]\u{1b}[0m ")

fn Session.current_prompt(self) -> [Cell] {
  if @is_paused() { more_prompt } else { @prompt }
}

// The client shows typing by itself, which moves the cursor.
fn Session.cursor_after_typing(self) -> Cursor {
  if @cursor is :after_prompt(rows) { return :after_prompt(max(rows, 1)) }

  // Rows that the socket hasn't taken yet will be shown after the typing, and end on an empty row.
  are_rows_unsent = @pager.rows_used > 0 and not @outbox.is_empty()
  if are_rows_unsent { @cursor } else { :after_typing }
}

// Moves to a fresh row. The old prompt isn't erased, since most clients keep an unfinished command
// to themselves, and we couldn't put that back.
fn Session.leave_prompt(edit self) {
  row_count = @input_rows()
  @cursor = :on_empty_row
  if row_count > 0 { @outbox.extend("\r\n") }
  @pager.count_rows(row_count)
}

// Returns how many rows of the screen the prompt and the player's typing are taking up.
fn Session.input_rows(self) -> Size {
  spec typing = @editor.visible_text()

  claim match @cursor {
    :on_empty_row => result == 0
    :after_typing => result >= 1 and result >= prompt_height([], typing, @client())
    :after_prompt(rows) =>
      result >= rows and result >= prompt_height(@current_prompt(), typing, @client())
  }

  // The command may have grown since, but what was shown is still there if it was erased or hidden.
  match @cursor {
    :on_empty_row => 0
    :after_typing => max(1, prompt_height([], @editor.visible_text(), @client()))
    :after_prompt(rows) =>
      max(rows, prompt_height(@current_prompt(), @editor.visible_text(), @client()))
  }
}

// Returns how many rows a prompt and a half-typed command count for.
fn prompt_height(prompt: [Cell], typing: Str, client: Client) -> Size {
  spec whole = prompt + parse(typing)
  spec drawn = wrap.rows_of(whole, client.width).size
    + if whole.last()?.char == '\n' { 1 } else { 0 }

  claim result == drawn or (result == drawn + 1 and not typing.is_empty())

  line = prompt + parse(typing)
  row_count = wrap.rows(line, client.width).size

  // The client has already shown an indent that's only dropped because of the typing after it.
  is_indent_shown = not typing.is_empty()
    and wrap.drops_last_indent(line, client.width)
    and not wrap.drops_last_indent(prompt, client.width)
  if is_indent_shown or line.last()?.char == '\n' { row_count + 1 } else { row_count }
}

// Returns the rows of a prompt, followed by as much of a command as the client has sent.
fn Session.prompt_rows(self, prompt: [Cell]) -> List<Text> {
  spec whole = prompt + parse(@editor.visible_text())
  spec drawn = wrap.rows_of(whole, @client().width).map(row => drawing_of(row, @client().colors))

  // After a line break, the cursor waits on an empty row.
  claim result == if whole.last()?.char == '\n' { drawn + [[]] } else { drawn }

  client = @client()
  line = prompt + parse(@editor.visible_text())
  var rows = wrap.rows(line, client.width).map(row => draw(row, client.colors))
  if line.last()?.char == '\n' { rows.push("") }
  rows
}
