import ./cells { draw, parse }

fn wrapped(text: Str, width: Width) -> List<Text> {
  rows(parse(text), width).map(row => draw(row, :plain))
}

test wrapped {
  "", 10                       => []
  "a dark and narrow hall", 10 => ["a dark and", "narrow", "hall"]
  "a dark   hall", 7           => ["a dark", "hall"]
  "  a  map\n\n  here\n", 10   => ["  a  map", "", "  here"]
  "  cavern", 6                => ["cavern"]
  "full   \nnext", 4           => ["full", "next"]
  "an antechamber is", 5       => ["an", "antec", "hambe", "r is"]
  "龍の洞窟", 5                => ["龍の", "洞窟"]
  "cafe\u{301}s", 4            => ["cafe\u{301}", "s"]
  "hp 10> ", 10                => ["hp 10> "]
}

test "a color carries on in the next row" {
  cells = parse("a \u{1b}[31mred door\u{1b}[0m is")
  expect rows(cells, 7).map(row => draw(row, :ansi16))
    == ["a \u{1b}[0;31mred\u{1b}[0m", "\u{1b}[0;31mdoor\u{1b}[0m is"]
}

type WordSize = Int where 1 <= it <= 12
type Narrow = Int where 12 <= it <= 30

test "colored words wrap as a plain typist would wrap them" (
  words: List<(WordSize, u8)>,
  width: Narrow,
) {
  var expected = List<Text>(), colored = List<Text>()
  for (size, color) in words {
    word = "x".repeat(size)
    colored.push("\u{1b}[38;5;{color}mx\u{1b}[1m{word[1..]}\u{1b}[0m")
    if expected.last() is some(last) and last.size + 1 + size <= width {
      expected[expected.size - 1].add(" {word}")
    } else {
      expected.push(word)
    }
  }

  expect wrapped(colored.join(" "), width) == expected
}

type Indent = Int where 0 <= it <= 32
type LongWordSize = Int where 1 <= it <= 40

test "an indent stays if the first word fits after it, and otherwise changes nothing" (
  indent: Indent,
  first: LongWordSize,
  others: List<WordSize>,
  width: Narrow,
) {
  text = "x".repeat(first) + others.map(size => " " + "y".repeat(size)).join("")
  found = wrapped(" ".repeat(indent) + text, width)
  if indent + first <= width {
    expect found[0].starts_with(" ".repeat(indent) + "x".repeat(first))
  } else {
    expect found == wrapped(text, width)
  }
}
