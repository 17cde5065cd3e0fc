fn started() -> Negotiation {
  var out = List<u8>()
  Negotiation.start(edit out)
}

fn Negotiation.reply_to(edit self, verb: Verb, code: u8) -> List<u8> {
  var out = List<u8>()
  @receive(verb, code, edit out)
  out
}

fn Negotiation.reply_to_payload(edit self, payload: [u8]) -> List<u8> {
  var out = List<u8>()
  @receive_subnegotiation(payload, edit out)
  out
}

test "it opens by asking for the window size and the terminal type" {
  var out = List<u8>()
  expect Negotiation.start(edit out).is_waiting()
  expect out == [255, 253, 31, 255, 253, 24]
}

test "a client that agrees is asked for its terminal's name once" {
  var negotiation = started()
  expect negotiation.reply_to(:will, 31) == []
  expect negotiation.reply_to_payload([31, 1, 4, 0, 50]) == []
  expect negotiation.reply_to(:will, 24) == [255, 250, 24, 1, 255, 240]
  expect negotiation.reply_to(:will, 24) == [] and negotiation.is_waiting()
  expect negotiation.reply_to_payload(concat([[24, 0], "xterm-256color"])) == []
  expect negotiation.client() == Client { width: 260, height: 50, colors: :ansi256 }
  expect not negotiation.is_waiting()

  // It may take both back.
  expect negotiation.reply_to(:wont, 31) == [255, 254, 31]
  expect negotiation.reply_to(:wont, 24) == [255, 254, 24]
  expect negotiation.client() == Client { width: 80, height: 24, colors: :plain }
}

test "it waits for both answers, whichever comes first" {
  var negotiation = started()
  first = each(24, 31)
  expect negotiation.reply_to(:wont, u8(first)) == [] and negotiation.is_waiting()
  expect negotiation.reply_to(:wont, u8(24 + 31 - first)) == [] and not negotiation.is_waiting()
}

test "a window size that comes before the client's agreement is used" {
  var negotiation = started()
  expect negotiation.reply_to_payload([31, 0, 40, 0, 10]) == []
  expect negotiation.client() == Client { width: 40, height: 10 }
}

test "a MUD client is asked for three names, and no more" {
  var negotiation = started()
  question: List<u8> = [255, 250, 24, 1, 255, 240]
  expect negotiation.reply_to(:will, 24) == question
  expect negotiation.reply_to_payload(concat([[24, 0], "Mudlet"])) == question
  expect negotiation.reply_to_payload(concat([[24, 0], "Mudlet 4"])) == question
  expect negotiation.reply_to_payload(concat([[24, 0], "MTTS 9"])) == []
  expect negotiation.reply_to_payload(concat([[24, 0], "MTTS 0"])) == []
  expect negotiation.client().colors == :ansi256
}

test "a client that refuses gets plain text at 80 by 24, whatever it says afterward" {
  var negotiation = started()
  expect negotiation.reply_to(:wont, 31) == [] and negotiation.reply_to(:wont, 24) == []
  expect negotiation.reply_to_payload([31, 0, 40, 0, 10]) == []
  expect negotiation.reply_to_payload(concat([[24, 0], "Mudlet"])) == []
  expect negotiation.client() == Client {} and not negotiation.is_waiting()
}

test "a client may turn an option back on 100 times, and is then refused" {
  var negotiation = started()
  expect negotiation.reply_to(:wont, 24) == []
  for _ in 0..100 {
    expect negotiation.reply_to(:will, 24) == [255, 253, 24, 255, 250, 24, 1, 255, 240]
    expect negotiation.reply_to(:wont, 24) == [255, 254, 24]
  }

  expect negotiation.reply_to(:will, 24) == [255, 254, 24]
  expect negotiation.reply_to_payload(concat([[24, 0], "Mudlet"])) == []
  expect negotiation.client().colors == :plain
}

test "a password can still be hidden once the client has used up its restarts" {
  var negotiation = started(), out = List<u8>()
  negotiation.hide_input(true, edit out)
  for _ in 0..200 {
    _ = negotiation.reply_to(:dont, 1) + negotiation.reply_to(:do, 1)
  }

  expect not negotiation.client().is_input_hidden
  negotiation.hide_input(false, edit out)
  negotiation.hide_input(true, edit out)
  expect negotiation.reply_to(:do, 1) == [] and negotiation.client().is_input_hidden
}

test "every other option is refused, and a refusal isn't answered" {
  var negotiation = started()
  code = u8(each(0..256))
  expect negotiation.reply_to(:do, code) == [255, 252, code]
  expect negotiation.reply_to(:dont, code) == []
  if code is 24 | 31 { return }
  expect negotiation.reply_to(:will, code) == [255, 254, code]
  expect negotiation.reply_to(:wont, code) == []
}

test "a window size of the wrong length is ignored" {
  var negotiation = started()
  _ = negotiation.reply_to_payload(List.filled(each(0, 1, 4, 6), u8(31)))
  expect negotiation.client() == Client {}
}

test parse_window {
  [0, 0, 0, 0]         => (80, 24)
  [0, 1, 0, 1]         => (2, 1)
  [255, 255, 255, 255] => (65_535, 65_535)
}

test "input is hidden from the client's agreement until its acknowledgment of the end" {
  var negotiation = started(), out = List<u8>()
  negotiation.hide_input(true, edit out)
  expect not negotiation.client().is_input_hidden
  expect negotiation.reply_to(:do, 1) == []
  negotiation.hide_input(false, edit out)
  expect negotiation.client().is_input_hidden
  expect negotiation.reply_to(:dont, 1) == [] and not negotiation.client().is_input_hidden
  expect out == [255, 251, 1, 255, 252, 1]
}
