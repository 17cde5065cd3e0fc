// Takes what the client sends, a byte at a time.

part of telnet

// Returns the line that this byte finishes, if it's for the game.
fn Session.receive_byte(edit self, byte: u8) -> Input? {
  spec before = old self
  spec is_enter = before.decoder.state == :typing and before.editor.is_ended_by(byte)
  spec entered = before.editor.line()
  spec is_for_game =
    is_enter and not (before.is_paused() and (is_quit(entered) or is_blank(entered)))
  spec text = before.pager.held()
  spec echoed = before.outbox + if before.client().is_input_hidden { "\r\n" } else { "" }

  // Nothing but Enter touches the screenful or the paused text, or makes a prompt due.
  claim if not is_enter {
    result is none
      and @pager == before.pager
      and (@cursor == before.cursor
        or (@editor.has_visible_text() and @cursor == before.cursor_after_typing()))
      and (@cursor is :after_prompt(_)) == (before.cursor is :after_prompt(_))
  }

  // Until a row follows the player's Enter, anything that they type is known to be on the screen.
  claim if before.decoder.state == :typing
      and byte != iac
      and @editor.has_visible_text()
      and @pager.rows_used == 0 {
    @cursor != :on_empty_row
  }

  claim if is_enter and before.is_paused() and is_quit(entered) {
    result is none and @outbox == echoed and @pager.held().is_empty() and @pager.rows_used == 0
  }

  // Only a blank line turns the page. That page has nothing typed on it, so it has room for
  // whatever was waiting. Later messages then wait behind all that's left.
  claim if is_enter and before.is_paused() and is_blank(entered) {
    spec rows = page_rows(before.prompt, "", before.client())
    spec room = Room { left: rows, page_rows: rows }
    result is none
      and @outbox == echoed + page_of(text, @client(), room)
      and @pager.newer() == rest_of(text, @client().width, room)
      and @pager.older().is_empty()
      and @pager.rows_used == row_count_of(text, @client().width, room)
      and @pager.held().size < text.size
  }

  // Any other line sets all the paused text aside.
  claim if is_for_game { @pager.newer().is_empty() and @pager.older() == text }

  // It reaches the game as it is, and begins a screenful.
  claim if is_for_game and before.command_to_repeat() is none {
    result == some(entered) and @outbox == echoed and @pager.rows_used == 0
  }

  // But for `!` the game gets the last command, and the screenful begins with all of that.
  claim if is_enter and before.command_to_repeat() is some(command) {
    spec shown = read_message(command, :as_written)
    is_for_game
      and result == some(:command(command))
      and @outbox == echoed + whole_of(shown, @client())
      and @pager.rows_used == min(rows_of(shown, @client().width).size, max_window_size)
  }

  // Whatever the line, paused text is only taken from the front.
  claim @pager.held().size <= text.size and @pager.held() == text[text.size - @pager.held().size..]

  // Only a command that reaches the game while repeating is on can become the last command.
  spec counts = not before.editor.is_secret and not is_blank(entered) and not is_repeat(entered)
  claim @history.is_on == before.history.is_on
  claim if is_for_game and @history.is_on and counts and entered is :command(command) {
    @history.last == some(command)
  } else {
    @history.last == before.history.last
  }

  claim if is_enter {
    @editor == before.editor.after_line(byte)
      and @decoder == before.decoder
      and @negotiation == before.negotiation
      and @cursor == :on_empty_row
  }

  claim @prompt == before.prompt and @editor.is_hiding == before.editor.is_hiding
  claim before.editor.is_secret or not @editor.is_secret
  claim @editor.max_size == before.editor.max_size
  claim if result is some(input) { fits(input, @editor.max_size) }

  // Nothing else is sent but replies to negotiation. They run out, unless they're refusals.
  claim if not is_enter and before.decoder.state is not :after_verb(_) | :after_inner_iac {
    @outbox == before.outbox and @negotiation == before.negotiation
  }

  claim before.outbox.is_prefix_of(@outbox)
  claim @negotiation.bytes_left() <= before.negotiation.bytes_left()
  claim is_enter
    or @outbox.size + @negotiation.bytes_left()
      <= before.outbox.size + before.negotiation.bytes_left()
    or (before.decoder.state is :after_verb(verb)
      and verb is :will | :do
      and @outbox == before.outbox + answer_to(verb, byte, false))

  match try @decoder.push(byte) {
    :typed(key) => return @type_key(key)
    :erase_character => @editor.erase_character()
    :erase_line => @editor.erase_line()
    :negotiation(verb, option) => @negotiation.receive(verb, option, edit @outbox)
    :subnegotiation(payload) => @negotiation.receive_subnegotiation(payload, edit @outbox)
  }

  none
}

// This runs for every byte, and a call would make receiving a third slower.
inline fn Session.type_key(edit self, key: u8) -> Input? {
  was_secret = @editor.is_secret
  input = @editor.push(key) else {
    if @editor.has_visible_text() { @cursor = @cursor_after_typing() }
    return none
  }

  // A client that hides typing hides Enter too.
  if @client().is_input_hidden { @outbox.extend("\r\n") }
  @cursor = :on_empty_row
  @pager.begin_page()
  if @is_paused() {
    if input is :command(line) and line.trim().equals_no_case_ascii("q") {
      @pager.discard()
      return none
    }

    if input is :command(line) and line.is_blank() {
      @turn_page()
      return none
    }

    @pager.set_aside()
  }

  // A password mustn't be shown by a later `!`, or be replaced if it's `!` itself.
  if was_secret { input } else { @repeat_or_remember(input) }
}

// Returns what the game gets for a line.
fn Session.repeat_or_remember(edit self, take input: Input) -> Input {
  proved require if input is :command(line) { line.size <= @editor.max_size and is_clean(line) }

  command = @history.recall(input) else {
    @history.remember(input)
    return input
  }

  @interrupt_as(:as_written, command)
  :command(command)
}
