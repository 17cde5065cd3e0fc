// The decoder tells typing from Telnet's commands. Each function makes the real calls, and returns
// whether its rule held.
//
// Two of these are close to laws in commands.stet, but neither says all of the other. These say
// what the decoder reports, such as which request it was. Those say that the session then leaves
// the line alone.

part of telnet

// Between commands, every byte but 255 is typing.
pub fn typing_gets_through(take decoder: Decoder, byte: u8) -> Bool {
  require decoder.state == :typing, byte != 255
  claim result

  decoder.push(byte) == :typed(byte) and decoder.state == :typing
}

// None of an option request's three bytes is typing, and what follows them is.
pub fn a_request_is_not_typing(take decoder: Decoder, verb: Verb, option: u8) -> Bool {
  require decoder.state == :typing
  claim result

  decoder.push(255) is none
    and decoder.push(verb.code) is none
    and decoder.push(option) == :negotiation(verb, option)
    and decoder.state == :typing
}

// Nor is any byte of a subnegotiation, whatever its length and contents.
pub fn a_subnegotiation_is_not_typing(take decoder: Decoder, payload: [u8]) -> Bool {
  require decoder.state == :typing
  claim result

  if decoder.push(255) is not none or decoder.push(250) is not none { return false }
  for byte in payload {
    invariant decoder.state == :in_subnegotiation

    if decoder.push(byte) is not none { return false }
    if byte == 255 and decoder.push(255) is not none { return false }
  }

  decoder.push(255) is none
    and decoder.push(240) is not some(:typed(_))
    and decoder.state == :typing
}
