// The Telnet layer of a text game. The server keeps the sockets, and has a Session for each player.
// It passes what it reads to `receive`, and writes what `output` returns.

// Players are strangers, and a panic would end the whole server.
must not panic

part laws/commands, laws/negotiation, laws/password, laws/pause, laws/repeat

import ./display/cells { Cell, draw, drawing_of, parse }
import ./display/layout { Layout, first_row, read_message, rows_of }
import ./display/page {
  Room, a_fixed_message_is_never_split, can_begin, page_of, rest_of, room_after, row_count_of,
  whole_of,
}
import ./display/pager { PageSize, Pager }
import ./display/wrap
import ./protocol/history { History }
import ./protocol/line_editor { Input, LineEditor, is_clean }
import ./protocol/negotiation { Client, Height, Negotiation, answer_to, max_window_size }
import ./protocol/wire { Decoder, Verb, go_ahead, iac }

// One player's connection.
pub type Session {
  decoder: Decoder,
  negotiation: Negotiation,
  editor: LineEditor,
  history: History = History.new(),
  outbox: List<u8>,
  pager: Pager,
  prompt: List<Cell> = [],
  cursor: Cursor = :on_empty_row,
}
  // So a repeated command is as safe for the game as any other.
  claim if @history.last is some(command) { command.size <= @editor.max_size and is_clean(command) }

// Where the cursor is on the player's screen.
type Cursor =
  | on_empty_row
  // The player has begun a command, and no prompt is showing.
  | after_typing
  // The prompt and the command after it count for at least this many rows.
  | after_prompt(Size)

// A call that's added later can't change paused text by using the pager, or by starting again. For
// any other way, test/every_call.sh proves a `claim every pub method` on a copy of Session. That
// claim can't stand here, since the C header lists it as not proved even when it is.
claim never uses Session.new except [Session.new]
claim never uses Pager.new except [Session.new]
claim never uses Pager.add except [Session.write_as]
claim never uses Pager.next_row except [Session.write_as, Session.receive]
claim never uses Pager.discard except [Session.receive]
claim never uses Pager.set_aside except [Session.receive]

const more_prompt: List<Cell> = parse("\u{1b}[7m[Enter: more, q: stop]\u{1b}[0m ")

// Begins a session, whose first output asks for the client's window size and terminal type. A line
// of more than `max_command_size` bytes will be reported as `too_long`. A byte that isn't UTF-8
// counts as the three of the U+FFFD that replaces it, so no command is ever longer than that. In a
// hidden line it counts as one, and is never replaced.
export fn Session.new(max_command_size: Size) -> Session {
  claim result.editor.max_size == max_command_size and not result.history.is_on

  var outbox = List<u8>()
  negotiation = Negotiation.start(edit outbox)
  editor = LineEditor.new(max_command_size)
  Session { decoder: Decoder.new(), negotiation, editor, outbox, pager: Pager.new() }
}

// Takes bytes from the socket, in pieces of any size, and returns the lines that they finish.
// While text is paused, a blank line or `q` is for the pager, and isn't returned. No other line
// turns the page. See `set_repeating` for a line of `!`. Set SO_OOBINLINE on the socket, so that it
// doesn't hold back a byte of Telnet's Synch.
export fn Session.receive(edit self, bytes: [u8]) -> List<Input> {
  spec before = (old @pager).held()

  // It does just what `receive_byte` claims, for each byte in turn.
  claim (old self).after_bytes(bytes) is some(after)
    and after.session == self
    and after.inputs == result

  // Only the end of a line moves paused text, and only from its front.
  claim if not bytes.has('\r') and not bytes.has('\n') {
    @pager == old @pager and result.is_empty()
  }

  claim @pager.held().size <= before.size
    and @pager.held() == before[before.size - @pager.held().size..]

  // No command is longer than the limit, so a buffer of that size holds any of them.
  claim @editor.max_size == old @editor.max_size
  claim every input in result { fits(input, @editor.max_size) }
  claim terminates

  var inputs = List<Input>()
  for at, byte in bytes {
    invariant (old self).after_bytes(bytes[..at]) is some(after)
      and after.session == self
      and after.inputs == inputs
    invariant if not bytes.has('\r') and not bytes.has('\n') {
      @pager == old @pager and inputs.is_empty()
    }

    invariant @pager.held().size <= before.size
      and @pager.held() == before[before.size - @pager.held().size..]

    invariant @editor.max_size == old @editor.max_size
    invariant every input in inputs { fits(input, @editor.max_size) }

    if @receive_byte(byte) is some(input) { inputs.push(input) }
  }

  inputs
}

// Shows a message, which is UTF-8 with ANSI color codes. It's wrapped to the window, and begins and
// ends on rows of its own. Its colors end with it. What doesn't fit on the screen is paused until
// the player enters a blank line, and later messages wait behind it. But from a command until the
// next blank line, messages go ahead of all the text that was paused before that command.
export fn Session.write(edit self, text: [u8]) {
  claim (old self).after_write(:as_written, text) is some(after) and after == self
  claim terminates

  @write_as(:as_written, text)
}

// Shows a message as `write` does, in the given layout, which it keeps while it's paused.
export fn Session.write_as(edit self, layout: Layout, text: [u8]) {
  spec before = old self
  spec added = read_message(text, layout)

  spec used = before.rows_used_after(before.input_rows())
  spec room = room_after(used, before.page_size())
  spec waits =
    not before.pager.newer().is_empty() or (before.is_paused() and not can_begin(added, room))

  // Text that was paused before the player's command stays put, behind this.
  claim @pager.older() == before.pager.older()

  // It waits behind any other paused text, and during a pause it waits if the page has no room for
  // it.
  claim if waits or added.is_empty() {
    self == Session { ..before, pager: @pager }
      and @pager.newer() == before.pager.newer() + added
      and @pager.rows_used == before.pager.rows_used
  }

  // Otherwise as many of its rows are sent as the page has room for, and the rest is paused.
  claim if not waits and not added.is_empty() {
    @outbox == before.outbox + new_row(before.input_rows()) + page_of(added, @client(), room)
      and @pager.newer() == rest_of(added, @client().width, room)
      and @pager.rows_used == used + row_count_of(added, @client().width, room)
      and @cursor == :on_empty_row
  }

  claim @has_input_of(before) and @prompt == before.prompt
  claim terminates

  message = read_message(text, layout)
  if message.is_empty() { return }

  if not @pager.newer().is_empty() or (@is_paused() and not @has_room_for(message[0])) {
    @pager.add(message)
  } else {
    @leave_prompt()
    @pager.add(message)
    @fill_page()
  }
}

// Shows a message at once, as `write` would, but without pausing and ahead of any paused text. Use
// it for what the player didn't ask for, such as chat or an attack.
export fn Session.interrupt(edit self, text: [u8]) {
  claim (old self).after_interruption(:as_written, text) is some(after) and after == self
  claim terminates

  @interrupt_as(:as_written, text)
}

// Shows a message at once as `interrupt` does, in the given layout.
export fn Session.interrupt_as(edit self, layout: Layout, text: [u8]) {
  spec before = old self
  spec added = read_message(text, layout)

  // All of it is sent, from a new row, and counts toward the screenful. The prompt is then due
  // again.
  claim if added.is_empty() {
    self == before
  } else {
    spec left = before.input_rows()
    @outbox == before.outbox + new_row(left) + whole_of(added, @client())
      and @pager.rows_used == before.rows_used_after(left + rows_of(added, @client().width).size)
      and @cursor == :on_empty_row
  }

  claim @pager.has_text_of(before.pager)
  claim @has_input_of(before) and @prompt == before.prompt
  claim terminates

  message = read_message(text, layout)
  if message.is_empty() { return }

  @leave_prompt()
  width = @client().width
  var rest: [Cell] = message, row_count = 0
  spec all_sent = @outbox + whole_of(message, @client())
  while not rest.is_empty() {
    invariant @outbox + whole_of(rest, @client()) == all_sent
    invariant row_count + rows_of(rest, width).size == rows_of(message, width).size

    row = first_row(rest, width)

    // Most rows add nothing to their text, and needn't be copied.
    if row.padding == 0 and row.ending == :whole {
      @draw_row(rest[row.start..row.end])
    } else {
      @draw_row(row.cells(rest))
    }

    rest = rest[row.next..]
    row_count += 1
  }

  @pager.count_rows(row_count)
}

// Sets the prompt, which may have colors and several lines. There's none at first.
export fn Session.set_prompt(edit self, text: [u8]) {
  spec before = old self

  claim @prompt == parse(text)

  // A new prompt is due on a new row, unless the pager's is showing in its place.
  claim if @prompt == before.prompt or before.is_paused() {
    self == Session { ..before, prompt: @prompt }
  } else {
    spec left = before.input_rows()
    @outbox == before.outbox + new_row(left)
      and @pager.rows_used == before.rows_used_after(left)
      and @cursor == :on_empty_row
  }

  claim @pager.has_text_of(before.pager) and @has_input_of(before)
  claim terminates

  prompt = parse(text)
  if prompt == @prompt { return }

  if not @is_paused() { @leave_prompt() }
  @prompt = prompt
}

// Asks the client to stop showing what the player types, as for a password, or to show it again.
// A client may refuse, and `client` says whether it has agreed. Either way, a hidden line that
// isn't UTF-8 will be reported as `not_utf8`, and each request to hide forgets the last command.
export fn Session.hide_input(edit self, is_hidden: Bool) {
  claim @editor.is_hiding == is_hidden and @pager == old @pager
  claim @editor.max_size == old @editor.max_size and @history.is_on == old @history.is_on
  claim @history.last == if is_hidden { none } else { old @history.last }

  // The output that's waiting is kept, and all that's added is an offer to echo, or its withdrawal.
  claim @outbox == old @outbox or @outbox == old @outbox + answer_to(:do, 1, is_hidden)

  // The offer is made, unless it already has been or the client has yet to answer the last one.
  claim if is_hidden and old @negotiation.can_offer_echo() { @outbox != old @outbox }
  claim terminates

  // The password may already have arrived, in one packet with the name.
  if is_hidden { @history.forget() }
  @editor.hide(is_hidden)
  @negotiation.hide_input(is_hidden, edit @outbox)
}

// Turns repeating on or off. It's off at first, and turning it off forgets the last command. While
// it's on, `receive` returns the last command in place of a line that's just `!`, and shows it as
// `interrupt` would. If there's none, the line is returned as typed. Blank lines, refused lines,
// lines for the pager and `!` itself don't count as the last command. A hidden line doesn't either,
// and is returned as typed even if it's `!`. Asking to hide input forgets the last command too.
export fn Session.set_repeating(edit self, is_on: Bool) {
  claim @history.is_on == is_on and @history.last == if is_on { old @history.last } else { none }
  claim self == Session { ..old self, history: @history }

  @history.set_on(is_on)
}

// Draws the prompt, unless it's already showing. Call this at the end of each turn of the game, so
// that a run of messages is followed by one prompt.
export fn Session.show_prompt(edit self) {
  spec before = old self

  claim if before.cursor is :after_prompt(_) {
    self == before
  } else {
    spec left = before.input_rows()
    spec prompt = if before.is_paused() { more_prompt } else { before.prompt }
    spec due = before.prompt_rows(prompt)
    spec ending: [u8] = if @negotiation.speaks_telnet and not due.is_empty() {
      [255, 249]
    } else {
      []
    }

    @outbox == before.outbox + new_row(left) + due.join("\r\n") + ending
      and @pager.rows_used == before.rows_used_after(left)
      and @cursor == :after_prompt(prompt_height(prompt, before.editor.visible_text(), @client()))
  }

  claim @pager.has_text_of(before.pager)
  claim @has_input_of(before) and @prompt == before.prompt
  claim terminates

  if @cursor is :after_prompt(_) { return }
  @leave_prompt()
  rows = @prompt_rows(@current_prompt())
  @cursor = :after_prompt(prompt_height(@current_prompt(), @editor.visible_text(), @client()))
  if rows.is_empty() { return }

  @outbox.extend(rows.join("\r\n"))

  // MUD clients hold back an unfinished row until this tells them that it's a prompt.
  if @negotiation.speaks_telnet { @outbox.extend([iac, go_ahead]) }
}

// Returns the bytes that are waiting for the socket. They're valid until the next call that edits
// the session, and are returned again until `mark_sent` removes them.
export fn Session.output(self) -> [u8] { @outbox }

// Removes the first `count` bytes of the output, which the socket has taken.
export fn Session.mark_sent(edit self, count: Size) {
  require count <= @outbox.size, "more bytes were marked as sent than `output` returned"

  claim @outbox == (old @outbox)[count..] and self == Session { ..old self, outbox: @outbox }

  @outbox.remove_range(0, count)
}

// Returns what the client has agreed to so far.
export fn Session.client(self) -> Client { @negotiation.client() }

// Whether the client has yet to answer the opening questions. Wait a moment for this to be false
// before you greet a player, but not forever, since a raw connection never answers.
export fn Session.is_negotiating(self) -> Bool { @negotiation.is_waiting() }

// Returns how many characters are paused. This and the output grow for as long as the game writes
// to a player who doesn't read, so a server should drop one who's too far behind.
export fn Session.paused_size(self) -> Size { @pager.size() }

fn Session.is_paused(self) -> Bool { @pager.size() > 0 }

// Returns the line that this byte finishes, if it's for the game.
fn Session.receive_byte(edit self, byte: u8) -> Input? {
  spec before = old self
  spec is_enter = before.decoder.state == :typing and before.editor.is_ended_by(byte)
  spec entered = before.editor.line()
  spec is_for_game =
    is_enter and not (before.is_paused() and (is_quit(entered) or is_blank(entered)))
  spec text = before.pager.held()
  spec echoed = before.outbox + if before.client().is_input_hidden { "\r\n" } else { "" }

  // Nothing but Enter touches the screenful or the paused text, or makes a prompt due.
  claim if not is_enter {
    result is none
      and @pager == before.pager
      and (@cursor == before.cursor
        or (@editor.has_visible_text() and @cursor == before.cursor_after_typing()))
      and (@cursor is :after_prompt(_)) == (before.cursor is :after_prompt(_))
  }

  // Until a row follows the player's Enter, anything that they type is known to be on the screen.
  claim if before.decoder.state == :typing
      and byte != iac
      and @editor.has_visible_text()
      and @pager.rows_used == 0 {
    @cursor != :on_empty_row
  }

  claim if is_enter and before.is_paused() and is_quit(entered) {
    result is none and @outbox == echoed and @pager.held().is_empty() and @pager.rows_used == 0
  }

  // Only a blank line turns the page. That page has nothing typed on it, so it has room for
  // whatever was waiting. Later messages then wait behind all that's left.
  claim if is_enter and before.is_paused() and is_blank(entered) {
    spec rows = page_rows(before.prompt, "", before.client())
    spec room = Room { left: rows, page_rows: rows }
    result is none
      and @outbox == echoed + page_of(text, @client(), room)
      and @pager.newer() == rest_of(text, @client().width, room)
      and @pager.older().is_empty()
      and @pager.rows_used == row_count_of(text, @client().width, room)
      and @pager.held().size < text.size
  }

  // Any other line sets all the paused text aside.
  claim if is_for_game { @pager.newer().is_empty() and @pager.older() == text }

  // It reaches the game as it is, and begins a screenful.
  claim if is_for_game and before.command_to_repeat() is none {
    result == some(entered) and @outbox == echoed and @pager.rows_used == 0
  }

  // But for `!` the game gets the last command, and the screenful begins with all of that.
  claim if is_enter and before.command_to_repeat() is some(command) {
    spec shown = read_message(command, :as_written)
    is_for_game
      and result == some(:command(command))
      and @outbox == echoed + whole_of(shown, @client())
      and @pager.rows_used == min(rows_of(shown, @client().width).size, max_window_size)
  }

  // Whatever the line, paused text is only taken from the front.
  claim @pager.held().size <= text.size and @pager.held() == text[text.size - @pager.held().size..]

  // Only a command that reaches the game while repeating is on can become the last command.
  spec counts = not before.editor.is_secret and not is_blank(entered) and not is_repeat(entered)
  claim @history.is_on == before.history.is_on
  claim if is_for_game and @history.is_on and counts and entered is :command(command) {
    @history.last == some(command)
  } else {
    @history.last == before.history.last
  }

  claim if is_enter {
    @editor == before.editor.after_line(byte)
      and @decoder == before.decoder
      and @negotiation == before.negotiation
      and @cursor == :on_empty_row
  }

  claim @prompt == before.prompt and @editor.is_hiding == before.editor.is_hiding
  claim before.editor.is_secret or not @editor.is_secret
  claim @editor.max_size == before.editor.max_size
  claim if result is some(input) { fits(input, @editor.max_size) }

  // Nothing else is sent but replies to negotiation. They run out, unless they're refusals.
  claim if not is_enter and before.decoder.state is not :after_verb(_) | :after_inner_iac {
    @outbox == before.outbox and @negotiation == before.negotiation
  }

  claim before.outbox.is_prefix_of(@outbox)
  claim @negotiation.bytes_left() <= before.negotiation.bytes_left()
  claim is_enter
    or @outbox.size + @negotiation.bytes_left()
      <= before.outbox.size + before.negotiation.bytes_left()
    or (before.decoder.state is :after_verb(verb)
      and verb is :will | :do
      and @outbox == before.outbox + answer_to(verb, byte, false))

  match try @decoder.push(byte) {
    :typed(key) => return @type_key(key)
    :erase_character => @editor.erase_character()
    :erase_line => @editor.erase_line()
    :negotiation(verb, option) => @negotiation.receive(verb, option, edit @outbox)
    :subnegotiation(payload) => @negotiation.receive_subnegotiation(payload, edit @outbox)
  }

  none
}

// This runs for every byte, and a call would make receiving a third slower.
inline fn Session.type_key(edit self, key: u8) -> Input? {
  was_secret = @editor.is_secret
  input = @editor.push(key) else {
    if @editor.has_visible_text() { @cursor = @cursor_after_typing() }
    return none
  }

  // A client that hides typing hides Enter too.
  if @client().is_input_hidden { @outbox.extend("\r\n") }
  @cursor = :on_empty_row
  @pager.begin_page()
  if @is_paused() {
    if input is :command(line) and line.trim().equals_no_case_ascii("q") {
      @pager.discard()
      return none
    }

    if input is :command(line) and line.is_blank() {
      @turn_page()
      return none
    }

    @pager.set_aside()
  }

  // A password mustn't be shown by a later `!`, or be replaced if it's `!` itself.
  if was_secret { input } else { @repeat_or_remember(input) }
}

// Returns what the game gets for a line.
fn Session.repeat_or_remember(edit self, take input: Input) -> Input {
  proved require if input is :command(line) { line.size <= @editor.max_size and is_clean(line) }

  command = @history.recall(input) else {
    @history.remember(input)
    return input
  }

  @interrupt_as(:as_written, command)
  :command(command)
}

// The client shows typing by itself, which moves the cursor.
fn Session.cursor_after_typing(self) -> Cursor {
  if @cursor is :after_prompt(rows) { return :after_prompt(max(rows, 1)) }

  // Rows that the socket hasn't taken yet will be shown after the typing, and end on an empty row.
  are_rows_unsent = @pager.rows_used > 0 and not @outbox.is_empty()
  if are_rows_unsent { @cursor } else { :after_typing }
}

// Draws the next page of all that's paused, once a blank line has been entered.
fn Session.turn_page(edit self) {
  proved require @pager.rows_used == 0 and @editor.is_empty()

  spec text = (old @pager).held()
  spec rows = page_rows(old @prompt, "", (old self).client())
  spec room = Room { left: rows, page_rows: rows }

  claim @outbox == old @outbox + page_of(text, @client(), room)
  claim @pager.newer() == rest_of(text, @client().width, room) and @pager.older().is_empty()
  claim @pager.rows_used == row_count_of(text, @client().width, room)
  claim text.is_empty() or @pager.held().size < text.size

  @pager.bring_back()
  @fill_page()
}

// Draws the pager's newer text until the page has no room for what comes next.
fn Session.fill_page(edit self) {
  spec room = room_after(old @pager.rows_used, (old self).page_size())
  spec text = (old @pager).newer()
  spec width = (old self).client().width
  spec all_sent = old @outbox + page_of(text, (old self).client(), room)
  spec all_rows = old @pager.rows_used + row_count_of(text, width, room)

  claim @outbox == all_sent and @pager.rows_used == all_rows
  claim @pager.newer() == rest_of(text, width, room) and @pager.older() == (old @pager).older()

  client = @client()
  page = @page_size()
  loop {
    spec room_left = room_after(@pager.rows_used, page)

    invariant @outbox + page_of(@pager.newer(), client, room_left) == all_sent
    invariant @pager.rows_used + row_count_of(@pager.newer(), width, room_left) == all_rows
    invariant rest_of(@pager.newer(), width, room_left) == rest_of(text, width, room)

    @draw_row(@pager.next_row(client.width, page) else break)
  }
}

fn Session.page_size(self) -> PageSize {
  claim result.rows == page_rows(@prompt, @editor.visible_text(), @client())
  claim result.rows_without_typing == page_rows(@prompt, "", @client())

  typing = @editor.visible_text()
  rows_without_typing = page_rows(@prompt, "", @client())
  rows = if typing.is_empty() { rows_without_typing } else { page_rows(@prompt, typing, @client()) }
  PageSize { rows, rows_without_typing }
}

// A page leaves room for either prompt, with this typing after it. But it has a row however small
// the window is, so that Enter always gets somewhere.
fn page_rows(prompt: [Cell], typing: Str, client: Client) -> Height {
  spec tallest =
    max(prompt_height(prompt, typing, client), prompt_height(more_prompt, typing, client))

  claim if tallest < client.height { result + tallest == client.height } else { result == 1 }

  reserved = max(prompt_height(prompt, typing, client), prompt_height(more_prompt, typing, client))
  max(client.height - reserved, 1)
}

// The prompt and the player's typing count, since the next row would leave them on the screen.
fn Session.has_room_for(self, first: Cell) -> Bool {
  @page_size().has_room_for(first, @pager.rows_used + @input_rows())
}

fn Session.draw_row(edit self, row: [Cell]) {
  claim @outbox == old @outbox + drawing_of(row, @client().colors) + "\r\n"

  @outbox.extend(draw(row, @client().colors))
  @outbox.extend("\r\n")
}

// Moves to a fresh row. The old prompt isn't erased, since most clients keep an unfinished command
// to themselves, and we couldn't put that back.
fn Session.leave_prompt(edit self) {
  row_count = @input_rows()
  @cursor = :on_empty_row
  if row_count > 0 { @outbox.extend("\r\n") }
  @pager.count_rows(row_count)
}

// Returns how many rows of the screen the prompt and the player's typing are taking up.
fn Session.input_rows(self) -> Size {
  spec typing = @editor.visible_text()

  claim match @cursor {
    :on_empty_row => result == 0
    :after_typing => result >= 1 and result >= prompt_height([], typing, @client())
    :after_prompt(rows) =>
      result >= rows and result >= prompt_height(@current_prompt(), typing, @client())
  }

  // The command may have grown since, but what was shown is still there if it was erased or hidden.
  match @cursor {
    :on_empty_row => 0
    :after_typing => max(1, prompt_height([], @editor.visible_text(), @client()))
    :after_prompt(rows) =>
      max(rows, prompt_height(@current_prompt(), @editor.visible_text(), @client()))
  }
}

fn Session.current_prompt(self) -> [Cell] {
  if @is_paused() { more_prompt } else { @prompt }
}

// Returns how many rows a prompt and a half-typed command count for.
fn prompt_height(prompt: [Cell], typing: Str, client: Client) -> Size {
  spec whole = prompt + parse(typing)
  spec drawn = wrap.rows_of(whole, client.width).size
    + if whole.last()?.char == '\n' { 1 } else { 0 }

  claim result == drawn or (result == drawn + 1 and not typing.is_empty())

  line = prompt + parse(typing)
  row_count = wrap.rows(line, client.width).size

  // The client has already shown an indent that's only dropped because of the typing after it.
  is_indent_shown = not typing.is_empty()
    and wrap.drops_last_indent(line, client.width)
    and not wrap.drops_last_indent(prompt, client.width)
  if is_indent_shown or line.last()?.char == '\n' { row_count + 1 } else { row_count }
}

// Returns the rows of a prompt, followed by as much of a command as the client has sent.
fn Session.prompt_rows(self, prompt: [Cell]) -> List<Text> {
  spec whole = prompt + parse(@editor.visible_text())
  spec drawn = wrap.rows_of(whole, @client().width).map(row => drawing_of(row, @client().colors))

  // After a line break, the cursor waits on an empty row.
  claim result == if whole.last()?.char == '\n' { drawn + [[]] } else { drawn }

  client = @client()
  line = prompt + parse(@editor.visible_text())
  var rows = wrap.rows(line, client.width).map(row => draw(row, client.colors))
  if line.last()?.char == '\n' { rows.push("") }
  rows
}

// Whether all that the client has typed and agreed to is as it was.
spec fn Session.has_input_of(self, before: Session) -> Bool {
  @decoder == before.decoder
    and @negotiation == before.negotiation
    and @editor == before.editor
    and @history == before.history
}

spec fn Session.rows_used_after(self, more_rows: Int) -> Int {
  min(@pager.rows_used + more_rows, max_window_size)
}

// What's sent to get past a prompt of so many rows.
spec fn new_row(prompt_rows: Int) -> [u8] {
  if prompt_rows > 0 { "\r\n" } else { [] }
}

spec fn fits(input: Input, max_size: Int) -> Bool {
  if input is :command(line) { line.size <= max_size } else { true }
}

// The two lines that are for the pager.
spec fn is_quit(input: Input) -> Bool {
  input is :command(line) and (line.trim() == "q" or line.trim() == "Q")
}

spec fn is_blank(input: Input) -> Bool { input is :command(line) and line.is_blank() }

// Only proofs call these two, so that a slip in History can't change its claims too.
fn is_repeat(input: Input) -> Bool { input is :command(line) and line.trim() == "!" }

// The command that Enter would repeat now, if any.
fn Session.command_to_repeat(self) -> Text? {
  if is_repeat(@editor.line()) and not @editor.is_secret { @history.last } else { none }
}

spec data Received { session: Session, inputs: List<Input> }

// What `receive_byte` makes of each byte in turn. It's none only if memory runs out.
spec fn Session.after_bytes(self, bytes: [u8]) -> Received? {
  last = bytes.last() else return Received { session: self, inputs: [] }
  earlier = try @after_bytes(bytes[..bytes.size - 1])
  (session, input) = try earlier.session.after_byte(last)
  Received {
    session,
    inputs: if input is some(line) { earlier.inputs + [line] } else { earlier.inputs },
  }
}

// Only proofs call these, since they can't call a function that edits.
fn Session.after_byte(self, byte: u8) -> (Session, Input?)? {
  var session = copy self
  input = session.receive_byte(byte)
  (session, input)
}

fn Session.after_write(self, layout: Layout, text: [u8]) -> Session? {
  var session = copy self
  session.write_as(layout, text)
  session
}

fn Session.after_interruption(self, layout: Layout, text: [u8]) -> Session? {
  var session = copy self
  session.interrupt_as(layout, text)
  session
}
