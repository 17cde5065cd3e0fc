// The terms in which the session's claims and laws are stated. The library's own code uses none of
// them, so a slip in that can't change its claims too.

part of telnet

// Whether all that the client has typed and agreed to is as it was.
spec fn Session.has_input_of(self, before: Session) -> Bool {
  @decoder == before.decoder
    and @negotiation == before.negotiation
    and @editor == before.editor
    and @history == before.history
}

spec fn Session.rows_used_after(self, more_rows: Int) -> Int {
  min(@pager.rows_used + more_rows, max_window_size)
}

// What's sent to get past a prompt of so many rows.
spec fn new_row(prompt_rows: Int) -> [u8] {
  if prompt_rows > 0 { "\r\n" } else { [] }
}

spec fn fits(input: Input, max_size: Int) -> Bool {
  if input is :command(line) { line.size <= max_size } else { true }
}

// The two lines that are for the pager.
spec fn is_quit(input: Input) -> Bool {
  input is :command(line) and (line.trim() == "q" or line.trim() == "Q")
}

spec fn is_blank(input: Input) -> Bool { input is :command(line) and line.is_blank() }

fn is_repeat(input: Input) -> Bool { input is :command(line) and line.trim() == "!" }

// The command that Enter would repeat now, if any.
fn Session.command_to_repeat(self) -> Text? {
  if is_repeat(@editor.line()) and not @editor.is_secret { @history.last } else { none }
}

spec data Received { session: Session, inputs: List<Input> }

// What `receive_byte` makes of each byte in turn. It's none only if memory runs out.
spec fn Session.after_bytes(self, bytes: [u8]) -> Received? {
  last = bytes.last() else return Received { session: self, inputs: [] }
  earlier = try @after_bytes(bytes[..bytes.size - 1])
  (session, input) = try earlier.session.after_byte(last)
  Received {
    session,
    inputs: if input is some(line) { earlier.inputs + [line] } else { earlier.inputs },
  }
}

// Only proofs call these, since they can't call a function that edits.
fn Session.after_byte(self, byte: u8) -> (Session, Input?)? {
  var session = copy self
  input = session.receive_byte(byte)
  (session, input)
}

fn Session.after_write(self, layout: Layout, text: [u8]) -> Session? {
  var session = copy self
  session.write_as(layout, text)
  session
}

fn Session.after_interruption(self, layout: Layout, text: [u8]) -> Session? {
  var session = copy self
  session.interrupt_as(layout, text)
  session
}
