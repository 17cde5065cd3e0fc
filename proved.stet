// Rules that span several calls. Each function makes the real calls, and returns whether its rule
// held. Those about a whole session are in laws/, where they can read its fields.

import ./protocol/option { Option }
import ./protocol/wire { Decoder, Verb }

// Between commands, every byte but 255 is typing.
pub fn typing_gets_through(take decoder: Decoder, byte: u8) -> Bool {
  require decoder.state == :typing, byte != 255
  claim result

  decoder.push(byte) == :typed(byte) and decoder.state == :typing
}

// None of an option request's three bytes is typing, and what follows them is.
pub fn a_request_is_not_typing(take decoder: Decoder, verb: Verb, option: u8) -> Bool {
  require decoder.state == :typing
  claim result

  decoder.push(255) is none
    and decoder.push(verb.code) is none
    and decoder.push(option) == :negotiation(verb, option)
    and decoder.state == :typing
}

// Nor is any byte of a subnegotiation, whatever its length and contents.
pub fn a_subnegotiation_is_not_typing(take decoder: Decoder, payload: [u8]) -> Bool {
  require decoder.state == :typing
  claim result

  if decoder.push(255) is not none or decoder.push(250) is not none { return false }
  for byte in payload {
    invariant decoder.state == :in_subnegotiation

    if decoder.push(byte) is not none { return false }
    if byte == 255 and decoder.push(255) is not none { return false }
  }

  decoder.push(255) is none
    and decoder.push(240) is not some(:typed(_))
    and decoder.state == :typing
}

// The clients that cause loops are those that acknowledge everything, even an acknowledgment.
// Whatever state we're in, and whatever such a client says first, we reply at most once.
pub fn a_client_that_always_agrees_cannot_loop(start: Option, first: Bool) -> Bool {
  claim result

  var option = copy start
  reply = option.receive(first) else return true
  option.receive(reply) is none
}

// A client that answers everything with a refusal gets at most two replies. The second is for one
// that offers an option and then withdraws it.
pub fn a_client_that_always_refuses_cannot_loop(start: Option, first: Bool) -> Bool {
  claim result

  var option = copy start
  option.receive(first) is none or option.receive(false) is none or option.receive(false) is none
}
