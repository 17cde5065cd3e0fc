// Generated steps seldom meet in the order that a rare fault needs, so tests also try every order
// of a few.

pub fn every_sequence<T: Copy>(steps: [T], length: Size) -> List<List<T>> {
  var sequences: List<List<T>> = [[]]
  for _ in 0..length {
    sequences = sequences.flat_map(earlier => steps.map(step => earlier + [step]))
  }

  sequences
}

expect every_sequence([1, 2], 2) == [[1, 1], [1, 2], [2, 1], [2, 2]]
