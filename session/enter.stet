// What happens when the player presses Enter. Their line is for the pager, or it's `!`, or it goes
// to the game as it is.

part of telnet

// Acts on a line that has just ended, and returns what the game gets, if anything. `is_secret` says
// whether any of the line was hidden.
inline fn Session.finish_line(edit self, take line: Input, is_secret: Bool) -> Input? {
  proved require @editor.is_empty()
  proved require if line is :command(text) { text.size <= @editor.max_size and is_clean(text) }

  spec before = old self
  spec entered = old line
  spec is_for_game = not before.is_for_pager(entered)
  spec repeated = before.command_repeated_by(entered, is_secret)
  spec text = before.pager.held()
  spec echoed = before.outbox_after_enter()

  // During a pause, `q` drops all that's paused.
  claim if before.is_paused() and is_quit(entered) {
    result is none and @outbox == echoed and @pager.held().is_empty() and @pager.rows_used == 0
  }

  // Only a blank line turns the page. That page has nothing typed on it, so it has room for
  // whatever was waiting. Later messages then wait behind all that's left.
  claim if before.is_paused() and is_blank_line(entered) {
    spec height = page_height(before.prompt, "", before.client())
    spec room = Room { left: height, height_without_typing: height }
    result is none
      and @outbox == echoed + page_of(text, @client(), room)
      and @pager.newer() == rest_of(text, @client().width, room)
      and @pager.older().is_empty()
      and @pager.rows_used == row_count_of(text, @client().width, room)
      and @pager.held().size < text.size
  }

  // Any other line sets all the paused text aside.
  claim if is_for_game { @pager.newer().is_empty() and @pager.older() == text }

  // It reaches the game as it is, and begins a screenful.
  claim if is_for_game and repeated is none {
    result == some(entered) and @outbox == echoed and @pager.rows_used == 0
  }

  // But for `!` the game gets the last command, and the screenful begins with all of that.
  claim if repeated is some(command) {
    spec shown = read_message(command, :as_written)
    is_for_game
      and result == some(:command(command))
      and @outbox == echoed + whole_of(shown, @client())
      and @pager.rows_used == min(rows_of(shown, @client().width).size, max_window_size)
  }

  // Only a command that reaches the game while repeating is on can become the last command.
  spec counts = not is_secret and not is_blank_line(entered) and not is_repeat(entered)
  claim if is_for_game and @history.is_on and counts and entered is :command(command) {
    @history.last == some(command)
  } else {
    @history.last == before.history.last
  }

  // Whatever the line, paused text is only taken from the front.
  claim @pager.held().size <= text.size and @pager.held() == text[text.size - @pager.held().size..]
  claim @decoder == before.decoder and @negotiation == before.negotiation
  claim @editor == before.editor and @cursor == :on_empty_row

  // A client that hides typing hides Enter too.
  if @client().is_input_hidden { @outbox.extend("\r\n") }
  @cursor = :on_empty_row
  @pager.begin_page()
  if @is_paused() {
    if line is :command(words) and words.trim().equals_no_case_ascii("q") {
      @pager.discard()
      return none
    }

    if line is :command(words) and words.is_blank() {
      prove @outbox == echoed and @pager.held() == text
      @turn_page()
      return none
    }

    @pager.set_aside()
  }

  // A password mustn't be shown by a later `!`, or be replaced if it's `!` itself.
  if is_secret { line } else { @repeat_or_remember(line) }
}

// Draws the next page of all that's paused, once a blank line has been entered.
fn Session.turn_page(edit self) {
  proved require @pager.rows_used == 0 and @editor.is_empty()

  spec text = (old @pager).held()
  spec height = page_height(old @prompt, "", (old self).client())
  spec room = Room { left: height, height_without_typing: height }

  claim @outbox == old @outbox + page_of(text, @client(), room)
  claim @pager.newer() == rest_of(text, @client().width, room) and @pager.older().is_empty()
  claim @pager.rows_used == row_count_of(text, @client().width, room)
  claim text.is_empty() or @pager.held().size < text.size

  @pager.bring_back()
  @fill_page()
}

// Returns what the game gets for a line.
fn Session.repeat_or_remember(edit self, take input: Input) -> Input {
  proved require @cursor == :on_empty_row and @pager.rows_used == 0
  proved require if input is :command(line) { line.size <= @editor.max_size and is_clean(line) }

  spec before = old self

  claim if before.history.recall(old input) is some(command) {
    spec shown = read_message(command, :as_written)
    result == :command(command)
      and @outbox == before.outbox + whole_of(shown, @client())
      and @pager.rows_used == min(rows_of(shown, @client().width).size, max_window_size)
  }

  claim @cursor == :on_empty_row

  command = @history.recall(input) else {
    @history.remember(input)
    return input
  }

  @interrupt_as(:as_written, command)
  :command(command)
}
