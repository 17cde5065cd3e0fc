// Negotiation comes to an end.

import ../tests/client { terminal_name }

test "a connection that's looped back to itself falls silent" (noise: List<(VerbCode, u8)>) {
  var session = Session.new(100)
  for (verb, option) in noise { _ = session.receive([255, verb, option]) }
  for _ in 0..4 { expect session.receive(session.flush()) == [] }
  expect session.flush() == []
}

// Acknowledges each message of ours, and gives a new name whenever it's asked for one.
fn acknowledgments(output: [u8], round: Int) -> List<u8> {
  var answers = List<u8>(), at = 0
  while at < output.size {
    expect output[at] == 255
    if output[at + 1] == 250 {
      answers.extend(terminal_name("client {round}"))
      at += 6
    } else {
      verb = output[at + 1]
      answers.extend([255, if verb < 253 { verb + 2 } else { verb - 2 }, output[at + 2]])
      at += 3
    }
  }

  answers
}

// Returns whether we run out of things to say to a client that acknowledges everything.
fn Session.falls_silent(edit self) -> Bool {
  for round in 0..1000 {
    output = @flush()
    if output.is_empty() { return true }
    _ = @receive(acknowledgments(output, round))
  }

  false
}

// Each acknowledgment then asks for a change, so the two of them could go round forever.
test "a client that turns an option off and on before we've answered doesn't start a loop" {
  var session = Session.new(100)
  session.hide_input(true)
  expect session.falls_silent()
  _ = session.receive(
    each<List<u8>>(
      [255, 252, 31, 255, 251, 31],
      [255, 252, 24, 255, 251, 24],
      [255, 254, 1, 255, 253, 1],
    )
  )
  expect session.falls_silent()
}

table OptionCode | code: u8 {
  echo           | 1
  unknown        | 3
  terminal       | 24
  window         | 31
}

type Opening = request(VerbCode, OptionCode) | hide(Bool)

test "a client that acknowledges everything falls silent, whatever is already on its way" (
  openings: List<Opening>,
) {
  var session = Session.new(100)
  for opening in openings {
    match opening {
      :request(verb, option) => _ = session.receive([255, verb, option.code])
      :hide(is_hidden) => session.hide_input(is_hidden)
    }
  }

  expect session.falls_silent()
}
