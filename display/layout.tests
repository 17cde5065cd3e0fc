import ./cells { draw }

// Returns the rows that a 16-color client gets. ^ stands for ESC.
fn laid_out(text: Str, layout: Layout, width: Width) -> List<Text> {
  var rest: [Cell] = read_message(text.replace("^", "\u{1b}"), layout), rows = List<Text>()
  while not rest.is_empty() {
    row = first_row(rest, width)
    rows.push(draw(row.cells(rest), :ansi16).replace("\u{1b}", "^"))
    rest = rest[row.next..]
  }

  rows
}

test "a map that's too wide is cut off" {
  map = "[A]--[B]--[C]--[D]\n |    |\n[L]--[M]-[N]\n[H]--[I]-龍龍\n[H]--[I]--龍龍"
  expect laid_out(map, :fixed, 12)
    == ["[A]--[B]--[>", " |    |", "[L]--[M]-[N]", "[H]--[I]-龍>", "[H]--[I]-- >"]
}

fn as_fixed(text: Str, width: Width) -> List<Text> { laid_out(text, :fixed, width) }

test as_fixed {
  "", 12                 => []
  "a  \n\n  \n", 12      => ["a  ", "", "  "]
  "[J]--[K]        ", 12 => ["[J]--[K]    "]
  "ab      c", 4         => ["ab >"]
  "abc龍", 4             => ["abc>"]
  "龍\n龍a", 2           => ["龍", " >"]
  "a\tb\n\tbcd", 10      => ["a       b", "        b>"]
  "abce\u{301}", 4       => ["abce\u{301}"]
  "abe\u{301}fg", 4      => ["abe\u{301}>"]
  "abcd \u{301}", 4      => ["abc>"]
  "^[41mab龍c\nd", 4     => ["^[0;41mab^[0m >", "^[0;41md^[0m"]
}

test "a room's lines are joined into paragraphs for each window" {
  room = "   The hall is cold and  \ndark. A fire has gone\nout.\n\nExits: north\n  A rat is here."
  expect laid_out(room, :prose, 16) == [
    "   The hall is", "cold and dark. A", "fire has gone", "out.", "", "Exits: north",
    "  A rat is here.",
  ]
  expect laid_out(room, :prose, 60) == [
    "   The hall is cold and dark. A fire has gone out.",
    "",
    "Exits: north",
    "  A rat is here.",
  ]
  expect laid_out(room, :as_written, 60) == room.lines().map(line => copy line)
}

// Returns the rows, with | between them.
fn as_prose(text: Str, width: Width) -> Text { laid_out(text, :prose, width).join("|") }

test as_prose {
  "- http://example.org/path", 12              => "- http://exa|  mple.org/p|  ath"
  "  10. Chain mail, used", 12                 => "10. Chain|mail, used"
  "  10. Chain mail, used", 13                 => "  10. Chain|      mail,|      used"
  "It fell to\n-5 in the year\n1066. Brr.", 40 => "It fell to -5 in the year 1066. Brr."
  "He counted to\n10. Then\nhe ran.", 40       => "He counted to|10. Then|he ran."
  "a\n* b\n• c\n999) d\n.  e\n1.f\n１. g", 40  => "a|* b|• c|999) d|.  e 1.f １. g"
  "-   aa bb\n    cc\n  dd\n  ee\nff", 9       => "-   aa bb|    cc|  dd|  ee ff"
  "-  \naa bb cc", 6                           => "- aa|bb cc"
  "a\n   \nb\n\n", 10                          => "a||b|"
  "- a\n\n  b", 10                             => "- a||  b"
  "-\tab cd ef gh\n\tij", 17                   => "-       ab cd ef|        gh ij"
  "  cavern", 6                                => "  cave|rn"
  "   cavern is", 6                            => "cavern|is"
  "- a antechamber", 8                         => "- a|  antech|  amber"
  "10.  ab\n     cd", 4                        => "10.|ab|cd"
  "- 龍の洞", 5                                => "- 龍|  の|  洞"
  "^[41m- red\n  alert now", 12                => "^[0;41m- red alert^[0m|  ^[0;41mnow^[0m"
  "a^[41m ^[42m\n^[mb", 12                     => "a^[0;42m ^[0mb"
  "^[m ^[m1^[m.^[m ^[maa bb ^[m\n^[m    cc", 9 => " 1. aa bb|    cc"
}

test "a margin that's wider than any window is still matched exactly" {
  indent = " ".repeat(70_000)
  expect as_prose("{indent}- a\n{indent}  b\n{indent} c", 65_535) == "- a b|c"
}
