// Keeps track of the prompt and the player's typing on the screen, so that what's sent next can
// begin below them.

part of telnet

// Where the cursor is on the player's screen.
type Cursor =
  | on_empty_row
  // The player has begun a command, and no prompt is showing.
  | after_typing
  // The prompt and the command after it count for at least this many rows.
  | after_prompt(Size)

const more_prompt: List<Cell> = parse("\u{1b}[7m[Enter: more, q: stop]\u{1b}[0m ")

fn Session.current_prompt(self) -> [Cell] {
  if @is_paused() { more_prompt } else { @prompt }
}

// The client shows typing by itself, which moves the cursor.
fn Session.cursor_after_typing(self) -> Cursor {
  if @cursor is :after_prompt(height) { return :after_prompt(max(height, 1)) }

  // Rows that the socket hasn't taken yet will be shown after the typing, and end on an empty row.
  are_rows_unsent = @pager.rows_used > 0 and not @outbox.is_empty()
  if are_rows_unsent { @cursor } else { :after_typing }
}

// Moves to a fresh row. The old prompt isn't erased, since most clients keep an unfinished command
// to themselves, and we couldn't put that back.
fn Session.leave_prompt(edit self) {
  height = @input_height()
  @cursor = :on_empty_row
  if height > 0 { @outbox.extend("\r\n") }
  @pager.count_rows(height)
}

// Returns how many rows of the screen the prompt and the player's typing are taking up.
fn Session.input_height(self) -> Size {
  claim match @cursor {
    :on_empty_row => result == 0
    :after_typing => result >= 1 and result >= @input_line([]).height(@client().width)
    :after_prompt(height) =>
      result >= height and result >= @input_line(@current_prompt()).height(@client().width)
  }

  // The command may have grown since, but what was shown is still there if it was erased or hidden.
  width = @client().width
  match @cursor {
    :on_empty_row => 0
    :after_typing => max(1, @input_line([]).height(width))
    :after_prompt(height) => max(height, @input_line(@current_prompt()).height(width))
  }
}

fn Session.input_line(self, prompt: [Cell]) -> InputLine {
  InputLine.new(prompt, @editor.visible_text())
}
