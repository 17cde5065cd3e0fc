// Works out what a client can show from the names that it gives its terminal.

// How much styling a client gets. `plain` has no escape codes at all.
pub type Colors = plain | ansi16 | ansi256 | true_color

// Returns none for a name that says nothing about the terminal, such as a MUD client's own.
pub fn colors_of(given_name: Str) -> Colors? {
  name = given_name.lower_ascii()
  if name.strip_prefix("mtts ") is some(number) { return colors_of_flags(try number.to_u64()) }
  if name.contains("truecolor") or name.ends_with("-direct") { return :true_color }
  if name.contains("256color") { return :ansi256 }
  if plain_terminals.has(name) { return :plain }
  if color_families.any(family => name.starts_with(family)) { :ansi16 } else { none }
}

const plain_terminals: List<Text> = ["", "dumb", "unknown", "network", "vt52"]

// A VT100 had no color, but most clients that claim to be one do, and a real one ignores the codes.
const color_families: List<Text> = [
  "ansi", "linux", "putty", "rxvt", "screen", "tmux", "vt1", "vt2", "vt3", "xterm",
]

// In the MUD Terminal Type Standard, a client's third name is "MTTS" and a sum of these flags.
const ansi_flag: u64 = 1
const ansi256_flag: u64 = 8
const true_color_flag: u64 = 256

fn colors_of_flags(flags: u64) -> Colors {
  if (flags & true_color_flag) != 0 { return :true_color }
  if (flags & ansi256_flag) != 0 { return :ansi256 }
  if (flags & ansi_flag) != 0 { :ansi16 } else { :plain }
}

// What a client has said about its terminal so far.
pub type Terminal {
  pub readonly colors: Colors = :plain,
  pub readonly is_awaiting_name: Bool = false,
  names: List<Text> = [],
}
  // However many names a client sends, these are all that we keep.
  claim @names.size + (if @is_awaiting_name { 1 } else { 0 }) <= max_names

const max_names = 3

// Returns the terminal of a client that hasn't agreed to name it.
pub fn Terminal.unnamed() -> Terminal { Terminal {} }

// Returns the terminal of a client that has just been asked for its first name.
pub fn Terminal.asked() -> Terminal { Terminal { is_awaiting_name: true } }

pub spec fn Terminal.questions_left(self) -> Int {
  if @is_awaiting_name { max(max_names - 1 - @names.size, 0) } else { 0 }
}

// Takes an answer, and returns whether to ask for another name.
pub fn Terminal.add_name(edit self, name: Str) -> Bool {
  // The questions end, and a name that we didn't ask for never starts them again.
  claim if result { old @is_awaiting_name and old @names.size < @names.size < 3 }
  claim @questions_left() + (if result { 1 } else { 0 }) <= (old self).questions_left()

  // A name that we asked for is used.
  claim if old @is_awaiting_name and colors_of(name) is some(named) { @colors == named }

  if not @is_awaiting_name { return false }
  colors = colors_of(name)
  is_first = @names.is_empty()
  is_repeated = @names.any(earlier => earlier == name)
  @names.push(name)

  // Nearly every MUD client shows 16 colors, whether or not it goes on to say so.
  @colors = colors else (if is_first { :ansi16 } else { @colors })

  // Asking again makes a real terminal switch to its next emulation (RFC 1091), which is usually a
  // worse one. So only a client that began with a name of its own is asked for more.
  is_real_terminal = is_first and colors is not none
  @is_awaiting_name = not is_real_terminal and not is_repeated and @names.size < max_names
  @is_awaiting_name
}
