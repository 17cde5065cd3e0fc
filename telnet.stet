// The Telnet layer of a text game. The server keeps the sockets, and has a Session for each player.
// It passes what it reads to `receive`, and writes what `output` returns.

// Players are strangers, and a panic would end the whole server.
must not panic

// This file has the library's calls. Their work is done in session/, and the rules that span
// several of them are in laws/.
part session/input, session/enter, session/output, session/prompt
part laws/terms
part laws/commands, laws/decoder, laws/negotiation, laws/password, laws/pause, laws/repeat

import ./display/cells { Cell, draw, drawing_of, parse }
import ./display/input_line { InputLine }
import ./display/layout { Layout, first_row, read_message, rows_of }
import ./display/page {
  Room, a_fixed_message_is_never_split, can_begin, page_of, rest_of, room_after, row_count_of,
  whole_of,
}
import ./display/pager { PageSize, Pager }
import ./protocol/history { History }
import ./protocol/line_editor { Input, LineEditor, is_clean }
import ./protocol/negotiation { Client, Height, Negotiation, answer_to, max_window_size }
import ./protocol/option { Option }
import ./protocol/wire { Decoder, Verb, go_ahead, iac }

// One player's connection.
pub type Session {
  decoder: Decoder,
  negotiation: Negotiation,
  editor: LineEditor,
  history: History = History.new(),
  outbox: List<u8>,
  pager: Pager,
  prompt: List<Cell> = [],
  cursor: Cursor = :on_empty_row,
}
  // So a repeated command is as safe for the game as any other.
  claim if @history.last is some(command) { command.size <= @editor.max_size and is_clean(command) }

// A call that's added later can't change paused text by using the pager, or by starting again. For
// any other way, test/every_call.sh proves a `claim every pub method` on a copy of Session. That
// claim can't stand here, since the C header lists it as not proved even when it is.
claim never uses Session.new except [Session.new]
claim never uses Pager.new except [Session.new]
claim never uses Pager.add except [Session.write_as]
claim never uses Pager.next_row except [Session.write_as, Session.receive]
claim never uses Pager.discard except [Session.receive]
claim never uses Pager.set_aside except [Session.receive]

// Begins a session, whose first output asks for the client's window size and terminal type. A line
// of more than `max_command_size` bytes will be reported as `too_long`. A byte that isn't UTF-8
// counts as the three of the U+FFFD that replaces it, so no command is ever longer than that. In a
// hidden line it counts as one, and is never replaced.
export fn Session.new(max_command_size: Size) -> Session {
  claim result.editor.max_size == max_command_size and not result.history.is_on

  var outbox = List<u8>()
  negotiation = Negotiation.start(edit outbox)
  editor = LineEditor.new(max_command_size)
  Session { decoder: Decoder.new(), negotiation, editor, outbox, pager: Pager.new() }
}

// Takes bytes from the socket, in pieces of any size, and returns the lines that they finish.
// While text is paused, a blank line or `q` is for the pager, and isn't returned. No other line
// turns the page. See `set_repeating` for a line of `!`. Set SO_OOBINLINE on the socket, so that it
// doesn't hold back a byte of Telnet's Synch.
export fn Session.receive(edit self, bytes: [u8]) -> List<Input> {
  spec before = (old @pager).held()

  // It does just what `receive_byte` claims, for each byte in turn.
  claim (old self).after_bytes(bytes) is some(after)
    and after.session == self
    and after.inputs == result

  // Only the end of a line moves paused text, and only from its front.
  claim if not bytes.has('\r') and not bytes.has('\n') {
    @pager == old @pager and result.is_empty()
  }

  claim @pager.held().size <= before.size
    and @pager.held() == before[before.size - @pager.held().size..]

  // No command is longer than the limit, so a buffer of that size holds any of them.
  claim @editor.max_size == old @editor.max_size
  claim every input in result { fits(input, @editor.max_size) }
  claim terminates

  var inputs = List<Input>()
  for at, byte in bytes {
    invariant (old self).after_bytes(bytes[..at]) is some(after)
      and after.session == self
      and after.inputs == inputs
    invariant if not bytes.has('\r') and not bytes.has('\n') {
      @pager == old @pager and inputs.is_empty()
    }

    invariant @pager.held().size <= before.size
      and @pager.held() == before[before.size - @pager.held().size..]

    invariant @editor.max_size == old @editor.max_size
    invariant every input in inputs { fits(input, @editor.max_size) }

    if @receive_byte(byte) is some(input) { inputs.push(input) }
  }

  inputs
}

// Shows a message, which is UTF-8 with ANSI color codes. It's wrapped to the window, and begins and
// ends on rows of its own. Its colors end with it. What doesn't fit on the screen is paused until
// the player enters a blank line, and later messages wait behind it. But from a command until the
// next blank line, messages go ahead of all the text that was paused before that command.
export fn Session.write(edit self, text: [u8]) {
  claim (old self).after_write(:as_written, text) is some(after) and after == self
  claim terminates

  @write_as(:as_written, text)
}

// Shows a message as `write` does, in the given layout, which it keeps while it's paused.
export fn Session.write_as(edit self, layout: Layout, text: [u8]) {
  spec before = old self
  spec added = read_message(text, layout)

  spec used = before.rows_used_after(before.input_height())
  spec room = room_after(used, before.page_size())
  spec waits =
    not before.pager.newer().is_empty() or (before.is_paused() and not can_begin(added, room))

  // Text that was paused before the player's command stays put, behind this.
  claim @pager.older() == before.pager.older()

  // It waits behind any other paused text, and during a pause it waits if the page has no room for
  // it.
  claim if waits or added.is_empty() {
    self == Session { ..before, pager: @pager }
      and @pager.newer() == before.pager.newer() + added
      and @pager.rows_used == before.pager.rows_used
  }

  // Otherwise as many of its rows are sent as the page has room for, and the rest is paused.
  claim if not waits and not added.is_empty() {
    @outbox == before.outbox + new_row(before.input_height()) + page_of(added, @client(), room)
      and @pager.newer() == rest_of(added, @client().width, room)
      and @pager.rows_used == used + row_count_of(added, @client().width, room)
      and @cursor == :on_empty_row
  }

  claim @has_input_of(before) and @prompt == before.prompt
  claim terminates

  message = read_message(text, layout)
  if message.is_empty() { return }

  if not @pager.newer().is_empty() or (@is_paused() and not @has_room_for(message[0])) {
    @pager.add(message)
  } else {
    @leave_prompt()
    @pager.add(message)
    @fill_page()
  }
}

// Shows a message at once, as `write` would, but without pausing and ahead of any paused text. Use
// it for what the player didn't ask for, such as chat or an attack.
export fn Session.interrupt(edit self, text: [u8]) {
  claim (old self).after_interruption(:as_written, text) is some(after) and after == self
  claim terminates

  @interrupt_as(:as_written, text)
}

// Shows a message at once as `interrupt` does, in the given layout.
export fn Session.interrupt_as(edit self, layout: Layout, text: [u8]) {
  spec before = old self
  spec added = read_message(text, layout)

  // All of it is sent, from a new row, and counts toward the screenful. The prompt is then due
  // again.
  claim if added.is_empty() {
    self == before
  } else {
    spec height = before.input_height()
    @outbox == before.outbox + new_row(height) + whole_of(added, @client())
      and @pager.rows_used == before.rows_used_after(height + rows_of(added, @client().width).size)
      and @cursor == :on_empty_row
  }

  claim @pager.has_text_of(before.pager)
  claim @has_input_of(before) and @prompt == before.prompt
  claim terminates

  message = read_message(text, layout)
  if message.is_empty() { return }

  @leave_prompt()
  row_count = @draw_whole(message)
  @pager.count_rows(row_count)
}

// Sets the prompt, which may have colors and several lines. There's none at first.
export fn Session.set_prompt(edit self, text: [u8]) {
  spec before = old self

  claim @prompt == parse(text)

  // A new prompt is due on a new row, unless the pager's is showing in its place.
  claim if @prompt == before.prompt or before.is_paused() {
    self == Session { ..before, prompt: @prompt }
  } else {
    spec height = before.input_height()
    @outbox == before.outbox + new_row(height)
      and @pager.rows_used == before.rows_used_after(height)
      and @cursor == :on_empty_row
  }

  claim @pager.has_text_of(before.pager) and @has_input_of(before)
  claim terminates

  prompt = parse(text)
  if prompt == @prompt { return }

  if not @is_paused() { @leave_prompt() }
  @prompt = prompt
}

// Asks the client to stop showing what the player types, as for a password, or to show it again.
// A client may refuse, and `client` says whether it has agreed. Either way, a hidden line that
// isn't UTF-8 will be reported as `not_utf8`, and each request to hide forgets the last command.
export fn Session.hide_input(edit self, is_hidden: Bool) {
  claim @editor.is_hiding == is_hidden and @pager == old @pager
  claim @editor.max_size == old @editor.max_size and @history.is_on == old @history.is_on
  claim @history.last == if is_hidden { none } else { old @history.last }

  // The output that's waiting is kept, and all that's added is an offer to echo, or its withdrawal.
  claim @outbox == old @outbox or @outbox == old @outbox + answer_to(:do, 1, is_hidden)

  // The offer is made, unless it already has been or the client has yet to answer the last one.
  claim if is_hidden and old @negotiation.can_offer_echo() { @outbox != old @outbox }
  claim terminates

  // The password may already have arrived, in one packet with the name.
  if is_hidden { @history.forget() }
  @editor.hide(is_hidden)
  @negotiation.hide_input(is_hidden, edit @outbox)
}

// Turns repeating on or off. It's off at first, and turning it off forgets the last command. While
// it's on, `receive` returns the last command in place of a line that's just `!`, and shows it as
// `interrupt` would. If there's none, the line is returned as typed. Blank lines, refused lines,
// lines for the pager and `!` itself don't count as the last command. A hidden line doesn't either,
// and is returned as typed even if it's `!`. Asking to hide input forgets the last command too.
export fn Session.set_repeating(edit self, is_on: Bool) {
  claim @history.is_on == is_on and @history.last == if is_on { old @history.last } else { none }
  claim self == Session { ..old self, history: @history }

  @history.set_on(is_on)
}

// Draws the prompt, unless it's already showing. Call this at the end of each turn of the game, so
// that a run of messages is followed by one prompt.
export fn Session.show_prompt(edit self) {
  spec before = old self

  claim if before.cursor is :after_prompt(_) {
    self == before
  } else {
    spec height = before.input_height()
    spec due = before.input_line(if before.is_paused() { more_prompt } else { before.prompt })
    spec ending: [u8] = if @negotiation.speaks_telnet and not due.is_empty() {
      [255, 249]
    } else {
      []
    }

    @outbox == before.outbox + new_row(height) + due.drawing(@client()) + ending
      and @pager.rows_used == before.rows_used_after(height)
      and @cursor == :after_prompt(due.height(@client().width))
  }

  claim @pager.has_text_of(before.pager)
  claim @has_input_of(before) and @prompt == before.prompt
  claim terminates

  if @cursor is :after_prompt(_) { return }
  @leave_prompt()
  line = @input_line(@current_prompt())
  @cursor = :after_prompt(line.height(@client().width))
  if line.is_empty() { return }

  @outbox.extend(line.drawing(@client()))

  // MUD clients hold back an unfinished row until this tells them that it's a prompt.
  if @negotiation.speaks_telnet { @outbox.extend([iac, go_ahead]) }
}

// Returns the bytes that are waiting for the socket. They're valid until the next call that edits
// the session, and are returned again until `mark_sent` removes them.
export fn Session.output(self) -> [u8] { @outbox }

// Removes the first `count` bytes of the output, which the socket has taken.
export fn Session.mark_sent(edit self, count: Size) {
  require count <= @outbox.size, "more bytes were marked as sent than `output` returned"

  claim @outbox == (old @outbox)[count..] and self == Session { ..old self, outbox: @outbox }

  @outbox.remove_range(0, count)
}

// Returns what the client has agreed to so far.
export fn Session.client(self) -> Client { @negotiation.client() }

// Whether the client has yet to answer the opening questions. Wait a moment for this to be false
// before you greet a player, but not forever, since a raw connection never answers.
export fn Session.is_negotiating(self) -> Bool { @negotiation.is_waiting() }

// Returns how many characters are paused. This and the output grow for as long as the game writes
// to a player who doesn't read, so a server should drop one who's too far behind.
export fn Session.paused_size(self) -> Size { @pager.size() }
