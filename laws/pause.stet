// A command is answered during a pause. The function makes the real calls, and returns whether its
// rule held.

part of telnet

// Whatever is paused, the answer to a line gets a whole page, apart from the rows of a repeated
// command, and nothing else is shown. The rest of the answer then comes first, and all the older
// text is still there behind it.
pub fn an_answer_never_waits_behind_older_text(
  take session: Session,
  layout: Layout,
  text: [u8],
) -> ProofOnly<Bool> {
  require session.decoder.state == :typing, not session.has_line_for_pager()
  claim result

  spec older = session.pager.held()
  spec echoed = session.outbox + if session.client().is_input_hidden { "\r\n" } else { "" }
  repeated = read_message(session.command_to_repeat() else "", :as_written)
  answer = read_message(text, layout)
  inputs = session.receive("\r")
  prove session.outbox == echoed + whole_of(repeated, session.client())
  prove inputs.size == 1 and session.pager.newer().is_empty() and session.pager.older() == older
  page_rows = session.page_rows()
  spec room =
    room_after(min(rows_of(repeated, session.client().width).size, max_window_size), page_rows)
  session.write_as(layout, text)
  proof_only(
    inputs.size == 1
      and session.outbox
        == echoed + whole_of(repeated, session.client()) + page_of(answer, session.client(), room)
      and session.pager.held() == rest_of(answer, session.client().width, room) + older
  )
}
