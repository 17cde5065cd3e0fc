// Negotiation never gets into a command, or takes anything out of one. Each function makes the real
// calls, and returns whether its rule held.

part of telnet

// The lines, the output and the session are the same wherever the network splits the stream.
pub fn splitting_changes_nothing(start: Session, bytes: [u8], cut: Size) -> ProofOnly<Bool> {
  require cut <= bytes.size
  claim result

  proof split_at(start, bytes, cut)
  var whole = copy start, split = copy start
  inputs = whole.receive(bytes)
  first = split.receive(bytes[..cut])
  second = split.receive(bytes[cut..])
  proof_only(whole == split and inputs == first + second)
}

proof fn split_at(start: Session, bytes: [u8], cut: Int) {
  require 0 <= cut <= bytes.size
  decreases bytes.size

  claim if start.after_bytes(bytes[..cut]) is some(first)
      and first.session.after_bytes(bytes[cut..]) is some(second) {
    start.after_bytes(bytes)
      == Received { session: second.session, inputs: first.inputs + second.inputs }
  }

  if cut < bytes.size { split_at(start, bytes[..bytes.size - 1], cut) }
}

// An option request neither ends the line that's being typed nor changes it.
pub fn a_request_leaves_the_line_alone(take session: Session, verb: Verb, option: u8) -> Bool {
  require session.decoder.state == :typing
  claim result

  editor = copy session.editor
  session.receive([255]).is_empty()
    and session.receive([verb.code]).is_empty()
    and session.receive([option]).is_empty()
    and session.editor == editor
    and session.decoder.state == :typing
}

// Nor does a command of two bytes, such as a keepalive or a Synch, unless it's one that erases.
pub fn a_short_command_leaves_the_line_alone(take session: Session, code: u8) -> Bool {
  require session.decoder.state == :typing, code < 250, code is not 244 | 247 | 248
  claim result

  editor = copy session.editor
  session.receive([255]).is_empty()
    and session.receive([code]).is_empty()
    and session.editor == editor
    and session.decoder.state == :typing
}

// Nor does a subnegotiation, whatever its length and contents.
pub fn a_subnegotiation_leaves_the_line_alone(take session: Session, payload: [u8]) -> Bool {
  require session.decoder.state == :typing
  claim result

  editor = copy session.editor
  if not session.receive([255]).is_empty() or not session.receive([250]).is_empty() { return false }
  for byte in payload {
    invariant session.decoder.state == :in_subnegotiation and session.editor == editor

    if not session.receive([byte]).is_empty() { return false }
    if byte == 255 and not session.receive([255]).is_empty() { return false }
  }

  session.receive([255]).is_empty()
    and session.receive([240]).is_empty()
    and session.editor == editor
    and session.decoder.state == :typing
}

// Whatever came before, the first character after any way of erasing is kept.
pub fn erasing_never_eats_a_character(
  take session: Session,
  erase: [u8],
  key: u8,
) -> ProofOnly<Bool> {
  require session.decoder.state == :typing, key is ' '..='~'
  require erase is [0x08] | [0x15] | [0x7f] | [255, 244] | [255, 247] | [255, 248]
  claim result

  _ = session.receive([erase[0]])
  if erase.size == 2 { _ = session.receive([erase[1]]) }
  spec erased = session.editor
  _ = session.receive([key])
  proof_only(session.editor.has_added(key, erased))
}
