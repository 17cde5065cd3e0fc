// Reads ANSI style codes (SGR), and writes the nearest that a client can show.

import ../protocol/terminal { Colors }

pub data Rgb { red: u8, green: u8, blue: u8 }

// An index is into xterm's 256 colors. The first 8 are ANSI's, and the next 8 their bright forms.
pub type Color = standard | indexed(u8) | rgb(Rgb)

pub data Style {
  foreground: Color = :standard,
  background: Color = :standard,
  // Bit n is set if code n is in force, from 1 for bold to 9 for struck out.
  attributes: u16 = 0,
}

const bold: u16 = 1 << 1

// Applies the text between `ESC [` and `m`. A code that we don't know is skipped.
pub fn Style.apply(edit self, parameters: Str) {
  var codes = Deque<u8?>()
  for code in parameters.split(';') { codes.push_back(parse_code(code)) }
  while codes.pop_front() is some(next) {
    code = next else continue
    match code {
      0 => self = Style {}
      1..=9 => @attributes |= u16(1) << code
      22 => @attributes &= ~u16(0b110)       // This ends both bold and faint.
      25 => @attributes &= ~u16(0b110_0000)  // This ends both speeds of blinking.
      23 | 24 | 27..=29 => @attributes &= ~(u16(1) << (code - 20))
      30..=37 => @foreground = :indexed(code - 30)
      38 => @foreground = take_color(edit codes) else return
      39 => @foreground = :standard
      40..=47 => @background = :indexed(code - 40)
      48 => @background = take_color(edit codes) else return
      49 => @background = :standard
      58 => _ = take_color(edit codes) else return  // An underline's color.
      90..=97 => @foreground = :indexed(code - 90 + 8)
      100..=107 => @background = :indexed(code - 100 + 8)
      else => {}
    }
  }
}

fn parse_code(text: Str) -> u8? {
  if text.is_empty() { 0 } else { u8.of(try text.to_u64()) }
}

// Reads `5;INDEX` or `2;RED;GREEN;BLUE`.
fn take_color(edit codes: Deque<u8?>) -> Color? {
  kind = try take_parameter(edit codes)
  if kind == 5 { return :indexed(try take_parameter(edit codes)) }
  if kind != 2 { return none }

  red = try take_parameter(edit codes)
  green = try take_parameter(edit codes)
  blue = try take_parameter(edit codes)
  :rgb(Rgb { red, green, blue })
}

fn take_parameter(edit codes: Deque<u8?>) -> u8? { try codes.pop_front() }

spec fn Color.is_one_of(self, colors: Colors) -> Bool {
  match self {
    :standard => true
    :indexed(index) => colors is :ansi256 | :true_color or (colors == :ansi16 and index < 8)
    :rgb(_) => colors == :true_color
  }
}

// Returns the nearest style that a client can show.
pub fn Style.adapted_to(self, colors: Colors) -> Style {
  claim result.foreground.is_one_of(colors) and result.background.is_one_of(colors)
  claim if colors == :plain { result == Style {} }

  // A style that the client can show is left as it is.
  claim if colors != :plain and @foreground.is_one_of(colors) and @background.is_one_of(colors) {
    result == self
  }

  // With 16 colors, text never takes its background's color, unless it's bold and so brighter.
  claim if colors == :ansi16 and @foreground != @background {
    result.foreground != result.background or (result.attributes & bold) != 0
  }

  match colors {
    :plain => Style {}
    :ansi16 => @in_16_colors()
    :ansi256 => Style { ..self, foreground: @foreground.in_256(), background: @background.in_256() }
    :true_color => self
  }
}

// Older clients don't know the codes for bright colors. They show bold text as bright, and have no
// bright backgrounds.
fn Style.in_16_colors(self) -> Style {
  var style = Style { attributes: @attributes }
  if @background.index_in_16() is some(index) { style.background = :indexed(index % 8) }
  if @foreground.index_in_16() is some(index) {
    style.foreground = :indexed(index % 8)

    // Two shades of one hue become the same color, and the text would vanish.
    would_vanish = style.foreground == style.background and @foreground != @background
    if index >= 8 or would_vanish { style.attributes |= bold }
  }

  style
}

fn Color.index_in_16(self) -> u8? {
  match self {
    :standard => none
    :indexed(index) => if index < 16 { index } else { nearest_of_16(rgb_of(index)) }
    :rgb(rgb) => nearest_of_16(rgb)
  }
}

fn Color.in_256(self) -> Color {
  if self is :rgb(rgb) { :indexed(nearest_of_256(rgb)) } else { self }
}

// This goes by hue, since by distance most dark colors would be black, and so invisible.
fn nearest_of_16(rgb: Rgb) -> u8 {
  high = max(rgb.red, max(rgb.green, rgb.blue))
  low = min(rgb.red, min(rgb.green, rgb.blue))
  if high - low < 32 { return nearest_gray_of_16(high) }

  middle = low + (high - low) / 2
  var index: u8 = if high > 215 { 8 } else { 0 }
  if rgb.red > middle { index += 1 }
  if rgb.green > middle { index += 2 }
  if rgb.blue > middle { index += 4 }
  index
}

table nearest_gray_of_16(level: u8) -> u8 {
  0..=31    => 0
  32..=143  => 8
  144..=223 => 7
  else      => 15
}

// After the first 16 colors come a cube with these levels on each side, and then 24 grays.
const cube_levels: [u8; 6] = [0, 95, 135, 175, 215, 255]

fn rgb_of(index: u8) -> Rgb {
  require index >= 16

  if index >= 232 {
    level = 8 + 10 * (index - 232)
    return Rgb { red: level, green: level, blue: level }
  }

  at = index - 16
  Rgb { red: cube_levels[at / 36], green: cube_levels[at / 6 % 6], blue: cube_levels[at % 6] }
}

fn nearest_of_256(rgb: Rgb) -> u8 {
  in_cube =
    16 + 36 * nearest_level(rgb.red) + 6 * nearest_level(rgb.green) + nearest_level(rgb.blue)
  mean = (Int(rgb.red) + rgb.green + rgb.blue) / 3
  gray = 232 + u8(((mean - 3) / 10).clamp(0, 23))
  if distance(rgb, rgb_of(gray)) < distance(rgb, rgb_of(in_cube)) { gray } else { in_cube }
}

table nearest_level(channel: u8) -> u8 {
  0..=47    => 0
  48..=114  => 1
  115..=154 => 2
  155..=194 => 3
  195..=234 => 4
  else      => 5
}

fn distance(a: Rgb, b: Rgb) -> Int {
  red = Int(a.red) - b.red
  green = Int(a.green) - b.green
  blue = Int(a.blue) - b.blue
  red * red + green * green + blue * blue
}

// Returns the code that sets this style, whatever the style was before.
pub fn Style.code(self) -> Text {
  claim never panics
  claim terminates

  var code = "\u{1b}[0"
  for number in 1..=9 {
    if ((@attributes >> number) & 1) != 0 { code.add(";{number}") }
  }

  "{code}{@foreground.parameters(30)}{@background.parameters(40)}m"
}

// `black` is the code for the first color, which is 30 for text and 40 for its background.
fn Color.parameters(self, black: u8) -> Text {
  match self {
    :standard => ""
    :indexed(index) if index < 8 => ";{Int(black) + index}"
    :indexed(index) if index < 16 => ";{Int(black) + 60 + index - 8}"
    :indexed(index) => ";{Int(black) + 8};5;{index}"
    :rgb(rgb) => ";{Int(black) + 8};2;{rgb.red};{rgb.green};{rgb.blue}"
  }
}
