fn decode(bytes: [u8]) -> List<Event> {
  var decoder = Decoder.new(), events = List<Event>()
  for byte in bytes {
    if decoder.push(byte) is some(event) { events.push(event) }
  }

  events
}

test "a request in the middle of typing is taken out" {
  expect decode(['a', 255, 251, 31, 'b']) == [:typed('a'), :negotiation(:will, 31), :typed('b')]
}

test "each verb is read back, with any option" (verb: Verb, option: u8) {
  expect decode([255, verb.code, option]) == [:negotiation(verb, option)]
}

test "a doubled 255 is one byte of data" {
  expect decode([255, 255]) == [:typed(255)]
  expect decode([255, 250, 31, 255, 255, 240, 255, 240]) == [:subnegotiation([31, 255, 240])]
}

test "commands that erase are reported, and the others are ignored" {
  expect decode([255, 247, 255, 248, 255, 244]) == [:erase_character, :erase_line, :erase_line]
  expect decode([255, each(240, 241, 242, 246, 249, 'x'), 'a']) == [:typed('a')]
}

test "a damaged subnegotiation is skipped to its end" {
  expect decode([255, 250, 31, 0, 255, 0, '2', 255, 240, 'a']) == [:typed('a')]
}

test "a subnegotiation is skipped if it's too long to keep" {
  longest = List.filled(64, u8('x'))
  expect decode(concat([[255, 250], longest, [255, 240]])) == [:subnegotiation(longest)]
  expect decode(concat([[255, 250], longest, ['x', 255, 240, 'a']])) == [:typed('a')]
}
