// A password is never sent back. Each function makes the real calls in two sessions that have
// different secrets, and returns whether they still differ in nothing else, such as their output.

part of telnet

// Whatever password is entered, the session is the same afterward. So nothing that's sent, then or
// later, depends on it. The exception is that during a pause, a hidden line can be for the pager.
pub fn a_password_leaves_no_trace(start: Session, first: [u8], second: [u8]) -> Bool {
  require start.editor.is_hiding, start.decoder.state == :typing
  require first.all(key => is_in_line(key)), second.all(key => is_in_line(key))
  claim result

  var one = after_typing(start, first), other = after_typing(start, second)
  is_for_pager = one.has_line_for_pager() or other.has_line_for_pager()
  _ = one.receive("\r")
  _ = other.receive("\r")
  is_for_pager or one == other
}

// Nor does a line that arrives before the game asks to hide input, since it may be the password.
// The exceptions are lines that the library has already acted on: `!`, and those for the pager.
pub fn a_line_before_hiding_leaves_no_trace(start: Session, first: [u8], second: [u8]) -> Bool {
  require start.decoder.state == :typing
  require first.all(key => is_in_line(key)), second.all(key => is_in_line(key))
  claim result

  var one = after_typing(start, first), other = after_typing(start, second)
  if one.has_line_for_pager() or other.has_line_for_pager() { return true }
  if is_repeat(one.editor.line()) or is_repeat(other.editor.line()) { return true }

  _ = one.receive("\r")
  _ = other.receive("\r")
  one.hide_input(true)
  other.hide_input(true)
  one == other
}

fn after_typing(start: Session, keys: [u8]) -> Session {
  proved require start.decoder.state == :typing, keys.all(key => is_in_line(key))
  claim result == Session { ..start, editor: result.editor, cursor: result.cursor }
  claim result.editor.after_line('\r') == start.editor.after_line('\r')

  var session = copy start
  for key in keys { _ = session.receive([key]) }

  session
}

// The rest are about a password that's half typed. Together they cover every call that edits, since
// `write` and `interrupt` are claimed to be `write_as` and `interrupt_as`.
pub fn typing_shows_no_secret(
  take one: Session,
  take other: Session,
  key: u8,
  other_key: u8,
) -> ProofOnly<Bool> {
  proved require one.differs_only_in_secret(other)
  require one.editor.is_hiding, one.decoder.state == :typing, is_in_line(key), is_in_line(other_key)
  claim result

  _ = one.receive([key])
  _ = other.receive([other_key])
  proof_only(one.differs_only_in_secret(other))
}

pub fn receive_shows_no_secret(
  take one: Session,
  take other: Session,
  byte: u8,
) -> ProofOnly<Bool> {
  proved require one.differs_only_in_secret(other)
  proved require not one.is_enter(byte)
  claim result

  _ = one.receive([byte])
  _ = other.receive([byte])
  proof_only(one.differs_only_in_secret(other))
}

pub fn enter_shows_no_secret(take one: Session, take other: Session, byte: u8) -> ProofOnly<Bool> {
  proved require one.differs_only_in_secret(other)
  proved require one.is_enter(byte)
  claim result

  if one.has_line_for_pager() or other.has_line_for_pager() { return proof_only(true) }
  prove one.command_to_repeat() == other.command_to_repeat()
  spec echoed = one.outbox_after_enter()
  repeated = read_message(one.command_to_repeat() else "", :as_written)
  _ = one.receive([byte])
  _ = other.receive([byte])
  prove one.history == other.history
  prove one.outbox == echoed + whole_of(repeated, one.client())
  prove one.outbox == other.outbox
  prove one.pager.rows_used == other.pager.rows_used
  if not one.has_room_of(other) { return proof_only(false) }
  proof_only(one.differs_only_in_secret(other))
}

pub fn write_shows_no_secret(
  take one: Session,
  take other: Session,
  layout: Layout,
  text: [u8],
) -> ProofOnly<Bool> {
  proved require one.differs_only_in_secret(other)
  claim result

  if not one.has_room_of(other) { return proof_only(false) }
  one.write_as(layout, text)
  other.write_as(layout, text)
  proof_only(one.differs_only_in_secret(other))
}

pub fn interrupt_shows_no_secret(
  take one: Session,
  take other: Session,
  layout: Layout,
  text: [u8],
) -> ProofOnly<Bool> {
  proved require one.differs_only_in_secret(other)
  claim result

  if not one.has_room_of(other) { return proof_only(false) }
  one.interrupt_as(layout, text)
  other.interrupt_as(layout, text)
  proof_only(one.differs_only_in_secret(other))
}

pub fn set_prompt_shows_no_secret(
  take one: Session,
  take other: Session,
  text: [u8],
) -> ProofOnly<Bool> {
  proved require one.differs_only_in_secret(other)
  claim result

  one.set_prompt(text)
  other.set_prompt(text)
  proof_only(one.differs_only_in_secret(other))
}

pub fn set_repeating_shows_no_secret(
  take one: Session,
  take other: Session,
  is_on: Bool,
) -> ProofOnly<Bool> {
  proved require one.differs_only_in_secret(other)
  claim result

  one.set_repeating(is_on)
  other.set_repeating(is_on)
  proof_only(one.differs_only_in_secret(other))
}

pub fn show_prompt_shows_no_secret(take one: Session, take other: Session) -> ProofOnly<Bool> {
  proved require one.differs_only_in_secret(other)
  claim result

  one.show_prompt()
  other.show_prompt()
  proof_only(one.differs_only_in_secret(other))
}

pub fn mark_sent_shows_no_secret(
  take one: Session,
  take other: Session,
  count: Size,
) -> ProofOnly<Bool> {
  proved require one.differs_only_in_secret(other)
  require count <= one.outbox.size, count <= other.outbox.size
  claim result

  one.mark_sent(count)
  other.mark_sent(count)
  proof_only(one.differs_only_in_secret(other))
}

// When hiding stops, a line stays secret only if some of it has been typed.
pub fn hide_input_shows_no_secret(
  take one: Session,
  take other: Session,
  is_hidden: Bool,
) -> ProofOnly<Bool> {
  proved require one.differs_only_in_secret(other)
  proved require is_hidden or not (one.editor.is_empty() or other.editor.is_empty())
  claim result

  one.hide_input(is_hidden)
  other.hide_input(is_hidden)
  proof_only(one.differs_only_in_secret(other))
}

spec fn Session.differs_only_in_secret(self, other: Session) -> Bool {
  @editor.differs_only_in_secret(other.editor)
    and @pager.has_text_of(other.pager)
    and @pager.rows_used == other.pager.rows_used
    and self == Session { ..other, editor: @editor, pager: @pager }
}
