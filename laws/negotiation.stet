// Negotiation doesn't loop. Each function makes the real calls, and returns whether its rule held.

part of telnet

pub fn the_current_setting_gets_no_reply(take session: Session, verb: Verb, option: u8) -> Bool {
  require session.decoder.state == :typing
  proved require session.negotiation.is_current_setting(verb, option)
  claim result

  before = copy session.output()
  _ = session.receive([255])
  _ = session.receive([verb.code])
  _ = session.receive([option])
  session.output() == before
}

pub fn a_request_for_a_change_is_answered(
  take session: Session,
  verb: Verb,
  option: u8,
) -> ProofOnly<Bool> {
  require session.decoder.state == :typing
  proved require session.negotiation.is_request_for_change(verb, option)
  claim result

  spec before = session.outbox
  _ = session.receive([255])
  _ = session.receive([verb.code])
  _ = session.receive([option])
  proof_only(
    (before + answer_to(verb, option, true)).is_prefix_of(session.outbox)
      or session.outbox == before + answer_to(verb, option, false)
  )
}

// Whatever a client sends, and for however long, we run out of things to say. That covers every
// option and the questions about the terminal's name. All that's left out is what follows Enter,
// and saying no to a request. So we only keep talking to a client that keeps being refused.
pub fn replies_run_out(take session: Session, bytes: [u8]) -> Bool {
  claim result

  var replied = 0
  for byte in bytes {
    invariant 0 <= replied and replied + session.negotiation.bytes_left() <= 4000

    before = copy session.output()
    state = session.decoder.state
    _ = session.receive([byte])
    is_enter = state == :typing and byte is '\r' | '\n'
    added = session.output()[before.size..]
    is_refusal = (state == :after_verb(:will) and added == [255, 254, byte])
      or (state == :after_verb(:do) and added == [255, 252, byte])
    if not is_enter and not is_refusal { replied += added.size }
  }

  replied <= 4000
}

// The last two are about a single option. The clients that cause loops are those that acknowledge
// everything, even an acknowledgment. Whatever state we're in, and whatever such a client says
// first, we reply at most once.
pub fn a_client_that_always_agrees_cannot_loop(start: Option, first: Bool) -> Bool {
  claim result

  var option = copy start
  reply = option.receive(first) else return true
  option.receive(reply) is none
}

// A client that answers everything with a refusal gets at most two replies. The second is for one
// that offers an option and then withdraws it.
pub fn a_client_that_always_refuses_cannot_loop(start: Option, first: Bool) -> Bool {
  claim result

  var option = copy start
  option.receive(first) is none or option.receive(false) is none or option.receive(false) is none
}
