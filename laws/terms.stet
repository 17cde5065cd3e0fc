// The terms in which the session's claims and laws are stated. The library's own code uses none of
// them, so a slip in that can't change its claims too.

part of telnet

// Whether all that the client has typed and agreed to is as it was.
spec fn Session.has_input_of(self, before: Session) -> Bool {
  @decoder == before.decoder
    and @negotiation == before.negotiation
    and @editor == before.editor
    and @history == before.history
}

spec fn Session.rows_used_after(self, more_rows: Int) -> Int {
  min(@pager.rows_used + more_rows, max_window_size)
}

// What's sent to get past the prompt and the typing.
spec fn new_row(input_height: Int) -> [u8] {
  if input_height > 0 { "\r\n" } else { [] }
}

spec fn fits(input: Input, max_size: Int) -> Bool {
  if input is :command(line) { line.size <= max_size } else { true }
}

// Whether this byte can be typed without ending the line or beginning a Telnet command.
fn is_in_line(key: u8) -> Bool { key is not '\r' | '\n' | 255 }

spec fn Session.is_enter(self, byte: u8) -> Bool {
  @decoder.state == :typing and @editor.is_ended_by(byte)
}

// The output once Enter has begun a new row. A client that shows typing does that by itself.
spec fn Session.outbox_after_enter(self) -> [u8] {
  @outbox + if @client().is_input_hidden { "\r\n" } else { "" }
}

fn is_quit(input: Input) -> Bool {
  input is :command(line) and (line.trim() == "q" or line.trim() == "Q")
}

fn is_blank_line(input: Input) -> Bool { input is :command(line) and line.is_blank() }
fn is_repeat(input: Input) -> Bool { input is :command(line) and line.trim() == "!" }

fn Session.is_for_pager(self, input: Input) -> Bool {
  @is_paused() and (is_quit(input) or is_blank_line(input))
}

fn Session.has_line_for_pager(self) -> Bool { @is_for_pager(@editor.line()) }

// The command that this line would repeat, if any.
fn Session.command_repeated_by(self, input: Input, is_secret: Bool) -> Text? {
  if is_repeat(input) and not is_secret { @history.last } else { none }
}

// The command that Enter would repeat now, if any.
fn Session.command_to_repeat(self) -> Text? {
  @command_repeated_by(@editor.line(), @editor.is_secret)
}

// The laws compare these by real calls, since a proof can't suppose that its own calls return.
fn Session.has_room_of(self, other: Session) -> Bool {
  @page_size() == other.page_size() and @input_height() == other.input_height()
}

spec data Received { session: Session, inputs: List<Input> }

// What `receive_byte` makes of each byte in turn. It's none only if memory runs out.
spec fn Session.after_bytes(self, bytes: [u8]) -> Received? {
  last = bytes.last() else return Received { session: self, inputs: [] }
  earlier = try @after_bytes(bytes[..bytes.size - 1])
  (session, input) = try earlier.session.after_byte(last)
  Received {
    session,
    inputs: if input is some(line) { earlier.inputs + [line] } else { earlier.inputs },
  }
}

// Only proofs call these, since they can't call a function that edits.
fn Session.after_byte(self, byte: u8) -> (Session, Input?)? {
  var session = copy self
  input = session.receive_byte(byte)
  (session, input)
}

fn Session.after_enter(self, line: Input, is_secret: Bool) -> (Session, Input?)? {
  proved require @editor.is_empty()
  proved require if line is :command(text) { text.size <= @editor.max_size and is_clean(text) }

  var session = copy self
  input = session.finish_line(line, is_secret)
  (session, input)
}

fn Session.after_write(self, layout: Layout, text: [u8]) -> Session? {
  var session = copy self
  session.write_as(layout, text)
  session
}

fn Session.after_interruption(self, layout: Layout, text: [u8]) -> Session? {
  var session = copy self
  session.interrupt_as(layout, text)
  session
}
