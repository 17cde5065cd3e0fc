test colors_of {
  "XTERM-256COLOR" => some(:ansi256)
  "xterm-direct"   => some(:true_color)
  "ANSI-TRUECOLOR" => some(:true_color)
  "ANSI"           => some(:ansi16)
  "vt100"          => some(:ansi16)
  "DUMB"           => some(:plain)
  "MTTS 4"         => some(:plain)
  "MTTS 5"         => some(:ansi16)
  "MTTS 137"       => some(:ansi256)
  "MTTS 2349"      => some(:true_color)
  "MTTS x"         => none
  "Mudlet"         => none
}

test "common terminals are known by their names" {
  expect colors_of(each("linux", "PuTTY", "rxvt", "screen", "tmux", "VT220", "VT320")) == :ansi16
  expect colors_of(each("", "UNKNOWN", "network", "VT52")) == :plain
}

test "a name that says nothing leaves the colors as they were" {
  var terminal = Terminal.asked()
  expect terminal.add_name("Mudlet") and terminal.add_name("xterm-256color")
  expect not terminal.add_name("Mudlet 4") and terminal.colors == :ansi256
}

test "a real terminal is asked once" {
  var terminal = Terminal.asked()
  expect not terminal.add_name("ANSI") and not terminal.add_name("VT52")
  expect terminal.colors == :ansi16
}

test "a MUD client is asked three times, and its last word counts" {
  var terminal = Terminal.asked()
  expect terminal.add_name("TINTIN++") and terminal.add_name("xterm-256color")
  expect not terminal.add_name("MTTS 4") and terminal.colors == :plain
}

test "a client with one name of its own gets 16 colors" {
  var terminal = Terminal.asked()
  expect terminal.add_name("zmud") and not terminal.add_name("zmud")
  expect terminal.colors == :ansi16
}
