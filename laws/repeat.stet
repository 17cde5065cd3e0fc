// `!` repeats the last command. Each function makes the real calls, and returns whether its rule
// held.

part of telnet

// The player enters a command, and then any keys that make a line of just `!`. The game gets that
// very command, once, and it's all that the player is shown.
pub fn the_game_gets_the_command_that_is_shown(
  take session: Session,
  keys: [u8],
) -> ProofOnly<Bool> {
  require session.decoder.state == :typing, session.history.is_on, not session.editor.is_secret
  require not session.has_line_for_pager(), keys.all(key => is_in_line(key))
  claim result

  [:command(command)] = session.receive("\r") else return proof_only(true)
  if is_blank_line(:command(command)) or is_repeat(:command(command)) { return proof_only(true) }

  prove session.history.last == some(command)
  spec before = session
  for key in keys {
    invariant session.decoder.state == :typing and not session.editor.is_secret
    invariant session.history == before.history and session.outbox == before.outbox
    invariant session.negotiation == before.negotiation

    if not session.receive([key]).is_empty() { return proof_only(false) }
  }

  if not is_repeat(session.editor.line()) { return proof_only(true) }

  spec echoed = before.outbox_after_enter()
  shown = read_message(command, :as_written)
  inputs = session.receive("\r")
  proof_only(
    inputs == [:command(command)] and session.outbox == echoed + whole_of(shown, session.client())
  )
}

// Unless the line is just `!`, and none of it is hidden, the game and the player get the same as
// they would with repeating off.
pub fn repeating_changes_no_other_line(take session: Session, byte: u8) -> ProofOnly<Bool> {
  require session.editor.is_secret or not is_repeat(session.editor.line())
  claim result

  var off = copy session
  off.set_repeating(false)
  prove session.command_to_repeat() is none and off.command_to_repeat() is none
  inputs = session.receive([byte])
  inputs_when_off = off.receive([byte])
  if not session.has_room_of(off) { return proof_only(false) }
  proof_only(
    inputs == inputs_when_off
      and session.outbox == off.outbox
      and session.pager.has_text_of(off.pager)
  )
}
