// Takes what the client sends, a byte at a time.

part of telnet

// Returns the line that this byte finishes, if it's for the game.
fn Session.receive_byte(edit self, byte: u8) -> Input? {
  spec before = old self
  spec is_enter = before.is_enter(byte)
  spec text = before.pager.held()

  // Enter empties the editor, and then does just what `finish_line` claims.
  claim if is_enter {
    spec emptied = Session { ..before, editor: before.editor.after_line(byte) }
    emptied.after_enter(before.editor.line(), before.editor.is_secret) is some((after, input))
      and after == self
      and input == result
  }

  // Nothing else touches the screenful, paused text or the last command, or makes a prompt due.
  claim if not is_enter {
    result is none
      and @pager == before.pager
      and @history == before.history
      and (@cursor == before.cursor
        or (@editor.has_visible_text() and @cursor == before.cursor_after_typing()))
      and (@cursor is :after_prompt(_)) == (before.cursor is :after_prompt(_))
  }

  // Until a row follows the player's Enter, anything that they type is known to be on the screen.
  claim if before.decoder.state == :typing
      and byte != iac
      and @editor.has_visible_text()
      and @pager.rows_used == 0 {
    @cursor != :on_empty_row
  }

  // Whatever the byte, paused text is only taken from the front, and the game's settings stay.
  claim @pager.held().size <= text.size and @pager.held() == text[text.size - @pager.held().size..]
  claim @history.is_on == before.history.is_on
  claim @prompt == before.prompt and @editor.is_hiding == before.editor.is_hiding
  claim before.editor.is_secret or not @editor.is_secret
  claim @editor.max_size == before.editor.max_size
  claim if result is some(input) { fits(input, @editor.max_size) }

  // Apart from Enter, all that's answered is negotiation. Replies run out, unless they're refusals.
  claim if not is_enter and before.decoder.state is not :after_verb(_) | :after_inner_iac {
    @outbox == before.outbox and @negotiation == before.negotiation
  }

  claim before.outbox.is_prefix_of(@outbox)
  claim @negotiation.bytes_left() <= before.negotiation.bytes_left()
  claim is_enter
    or @outbox.size + @negotiation.bytes_left()
      <= before.outbox.size + before.negotiation.bytes_left()
    or (before.decoder.state is :after_verb(verb)
      and verb is :will | :do
      and @outbox == before.outbox + answer_to(verb, byte, false))

  match try @decoder.push(byte) {
    :typed(key) => {
      is_secret = @editor.is_secret
      if @editor.push(key) is some(line) { return @finish_line(line, is_secret) }
      if @editor.has_visible_text() { @cursor = @cursor_after_typing() }
    }
    :erase_character => @editor.erase_character()
    :erase_line => @editor.erase_line()
    :negotiation(verb, option) => @negotiation.receive(verb, option, edit @outbox)
    :subnegotiation(payload) => @negotiation.receive_subnegotiation(payload, edit @outbox)
  }

  none
}
