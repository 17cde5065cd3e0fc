// What a pause may hold back. Each function makes the real calls, and returns whether its rule
// held.

part of telnet

// Whatever is paused, the answer to a line gets a whole page, apart from the rows of a repeated
// command, and nothing else is shown. The rest of the answer then comes first, and all the older
// text is still there behind it.
pub fn an_answer_never_waits_behind_older_text(
  take session: Session,
  layout: Layout,
  text: [u8],
) -> ProofOnly<Bool> {
  require session.decoder.state == :typing, not session.has_line_for_pager()
  claim result

  spec older = session.pager.held()
  spec echoed = session.outbox_after_enter()
  repeated = read_message(session.command_to_repeat() else "", :as_written)
  answer = read_message(text, layout)
  inputs = session.receive("\r")
  prove session.outbox == echoed + whole_of(repeated, session.client())
  prove inputs.size == 1 and session.pager.newer().is_empty() and session.pager.older() == older
  page = session.page_size()
  spec room = room_after(min(rows_of(repeated, session.client().width).size, max_window_size), page)
  session.write_as(layout, text)
  proof_only(
    inputs.size == 1
      and session.outbox
        == echoed + whole_of(repeated, session.client()) + page_of(answer, session.client(), room)
      and session.pager.held() == rest_of(answer, session.client().width, room) + older
  )
}

// If a fixed message would fit on a page with nothing typed, then whatever has been typed, it's
// either all sent or all paused.
pub fn typing_never_splits_a_fixed_message(take session: Session, text: [u8]) -> ProofOnly<Bool> {
  claim result

  var idle = copy session
  idle.editor.erase_line()
  message = read_message(text, :fixed)
  if message.count(cell => cell.char == '\n') > idle.page_size().height { return proof_only(true) }

  page = session.page_size()
  prove page.height_without_typing == idle.page_size().height
  input_height = session.input_height()
  spec room = room_after(session.rows_used_after(input_height), page)
  proof a_fixed_message_is_never_split([], message, [], session.client().width, room)
  spec before = session
  session.write_as(:fixed, text)
  proof_only(
    session.pager.newer() == before.pager.newer()
      or session.pager.newer() == before.pager.newer() + message
  )
}
