import ./cells { draw }

// Returns the rows that a 16-color client gets. ^ stands for ESC.
fn laid_out(text: Str, layout: Layout, width: Width) -> List<Text> {
  var rest: [Cell] = read_message(text.replace("^", "\u{1b}"), layout), rows = List<Text>()
  while not rest.is_empty() {
    row = first_row(rest, width)
    rows.push(draw(row.cells(rest), :ansi16).replace("\u{1b}", "^"))
    rest = rest[row.next..]
  }

  rows
}

test "a map that's too wide is cut off" {
  map = "[A]--[B]--[C]--[D]\n |    |\n[L]--[M]-[N]\n[H]--[I]-龍龍\n[H]--[I]--龍龍"
  expect laid_out(map, :fixed, 12)
    == ["[A]--[B]--[>", " |    |", "[L]--[M]-[N]", "[H]--[I]-龍>", "[H]--[I]-- >"]
}

fn as_fixed(text: Str, width: Width) -> List<Text> { laid_out(text, :fixed, width) }

test as_fixed {
  "", 12                 => []
  "a  \n\n  \n", 12      => ["a  ", "", "  "]
  "[J]--[K]        ", 12 => ["[J]--[K]    "]
  "ab      c", 4         => ["ab >"]
  "abc龍", 4             => ["abc>"]
  "龍\n龍a", 2           => ["龍", " >"]
  "a\tb\n\tbcd", 10      => ["a       b", "        b>"]
  "abce\u{301}", 4       => ["abce\u{301}"]
  "abe\u{301}fg", 4      => ["abe\u{301}>"]
  "abcd \u{301}", 4      => ["abc>"]
  "^[41mab龍c\nd", 4     => ["^[0;41mab^[0m >", "^[0;41md^[0m"]
}
