// The Telnet layer of a text game. The server keeps the sockets, and has a Session for each player.
// It passes what it reads to `receive`, and writes what `output` returns.

import ./protocol/line_editor { Input, LineEditor }
import ./protocol/negotiation { Client, Negotiation }
import ./protocol/wire { Decoder }

// One player's connection.
pub type Session {
  decoder: Decoder,
  negotiation: Negotiation,
  editor: LineEditor,
  outbox: List<u8>,
}

// Begins a session, whose first output asks for the client's window size and terminal type. A line
// of more than `max_command_size` bytes will be reported as `too_long`.
export fn Session.new(max_command_size: Size) -> Session {
  var outbox = List<u8>()
  negotiation = Negotiation.start(edit outbox)
  Session { decoder: Decoder.new(), negotiation, editor: LineEditor.new(max_command_size), outbox }
}

// Takes bytes from the socket, in pieces of any size, and returns the lines that they finish.
export fn Session.receive(edit self, bytes: [u8]) -> List<Input> {
  var inputs = List<Input>()
  for byte in bytes {
    match @decoder.push(byte) else continue {
      :typed(key) => if @editor.push(key) is some(input) { inputs.push(input) }
      :erase_character => @editor.erase_character()
      :erase_line => @editor.erase_line()
      :negotiation(verb, option) => @negotiation.receive(verb, option, edit @outbox)
      :subnegotiation(payload) => @negotiation.receive_subnegotiation(payload, edit @outbox)
    }
  }

  inputs
}

// Returns the bytes that are waiting for the socket. They're valid until the next call that edits
// the session, and are returned again until `mark_sent` removes them.
export fn Session.output(self) -> [u8] { @outbox }

// Removes the first `count` bytes of the output, which the socket has taken.
export fn Session.mark_sent(edit self, count: Size) {
  require count <= @outbox.size, "more bytes were marked as sent than `output` returned"

  @outbox.remove_range(0, count)
}

// Returns what the client has agreed to so far.
export fn Session.client(self) -> Client { @negotiation.client() }

// Whether the client has yet to answer the opening questions. Wait a moment for this to be false
// before you greet a player, but not forever, since a raw connection never answers.
export fn Session.is_negotiating(self) -> Bool { @negotiation.is_waiting() }
