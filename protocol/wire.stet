// Separates a Telnet stream (RFC 854) into typing and negotiation, one byte at a time, so that it
// doesn't matter where the network splits it.

// "Interpret as command", which begins everything that isn't typing.
pub const iac: u8 = 255
pub const begin_subnegotiation: u8 = 250
pub const go_ahead: u8 = 249
pub const end_subnegotiation: u8 = 240

// WILL and WONT are about an option of the sender's. DO and DONT are about one of the receiver's.
pub table Verb | code: u8 {
  will         | 251
  wont         | 252
  do           | 253
  dont         | 254
}

pub type Event =
  | typed(u8)
  | erase_character
  | erase_line
  | negotiation(Verb, u8)
  // Its first byte is the option.
  | subnegotiation(List<u8>)

// The longest that we have a use for is a terminal's name, which RFC 1091 limits to 40 characters.
const max_subnegotiation_size = 64

pub type State = typing | after_iac | after_verb(Verb) | in_subnegotiation | after_inner_iac

pub type Decoder {
  pub readonly state: State = :typing,
  // The subnegotiation so far. It's none if that's too long or damaged, and is being skipped.
  payload: List<u8>? = none,
}
  // However long a subnegotiation is, this is all that we keep.
  claim if @payload is some(kept) { kept.size <= max_subnegotiation_size }

pub fn Decoder.new() -> Decoder { Decoder {} }

// Returns the event that this byte completes, if any.
pub fn Decoder.push(edit self, byte: u8) -> Event? {
  match @state {
    :typing => {
      if byte != iac { return :typed(byte) }
      @state = :after_iac
    }
    :after_iac => return @begin_command(byte)
    :after_verb(verb) => {
      @state = :typing
      return :negotiation(verb, byte)
    }
    :in_subnegotiation => if byte == iac { @state = :after_inner_iac } else { @keep(byte) }
    :after_inner_iac => {
      if byte == end_subnegotiation {
        @state = :typing
        return :subnegotiation(try @payload.take())
      }

      // Some clients forget to double a 255 in their window size. If that ended the subnegotiation,
      // the rest of the size would become typing.
      @state = :in_subnegotiation
      if byte == iac { @keep(byte) } else { @payload = none }
    }
  }

  none
}

fn Decoder.begin_command(edit self, code: u8) -> Event? {
  @state = :typing
  match code {
    255 => return :typed(iac)
    254 => @state = :after_verb(:dont)
    253 => @state = :after_verb(:do)
    252 => @state = :after_verb(:wont)
    251 => @state = :after_verb(:will)
    250 => {
      @state = :in_subnegotiation
      @payload = some([])
    }
    244 | 248 => return :erase_line  // 244 is Ctrl-C, at which a terminal abandons its line.
    247 => return :erase_character
    else => {}
  }

  none
}

fn Decoder.keep(edit self, byte: u8) {
  edit payload = @payload else return
  if payload.size < max_subnegotiation_size { payload.push(byte) } else { @payload = none }
}
