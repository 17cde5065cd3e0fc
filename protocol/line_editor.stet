// Gathers typing into clean command lines.

// A line that the player has finished.
pub type Input =
  // It's valid UTF-8, with no line ending, control characters or escape codes.
  | command(Text)
  // The line was thrown away, since part of a command could mean something else.
  | too_long
  // Some of the line was hidden, and it isn't UTF-8. It was thrown away, since replacing its bytes
  // would make different passwords the same.
  | not_utf8

// Where we are in the escape code that a key such as an arrow sends.
type KeyCode =
  | outside
  | after_escape
  | after_bracket
  // Only digits have followed ESC [, so rxvt may end the key with `$`.
  | in_number
  // The Linux console's F1 to F5 are ESC [ [ and a letter.
  | after_two_brackets
  | inside

pub type LineEditor {
  pub readonly max_size: Size,
  typed: List<u8> = [],
  is_too_long: Bool = false,
  is_after_return: Bool = false,
  key_code: KeyCode = :outside,
  pub readonly is_hiding: Bool = false,
  // Whether any of this line was hidden. It stays secret even if hiding stops before it's finished.
  pub readonly is_secret: Bool = false,
}
  claim @is_secret or not @is_hiding
  claim every method except [hide] { @is_hiding == old @is_hiding }
  claim every method {
    if old @is_secret and not @is_secret { @typed.is_empty() }
  }
  // However much a player sends, this is all that we keep.
  claim @typed.size <= @max_size
  claim every method { @max_size == old @max_size }

const escape: u8 = 0x1b
const backspace: u8 = 0x08
const delete: u8 = 0x7f
const control_u: u8 = 0x15

pub fn LineEditor.new(max_size: Size) -> LineEditor { LineEditor { max_size } }

// Returns the line that this byte ends, if any. A line ends at CR LF, CR NUL, CR or LF.
pub fn LineEditor.push(edit self, byte: u8) -> Input? {
  claim result == if (old self).is_ended_by(byte) { some((old self).line()) } else { none }

  // Nothing of a line is kept once it has ended.
  claim if result is not none { self == (old self).after_line(byte) }

  // An ordinary character is kept.
  claim if old @key_code == :outside and byte >= ' ' and byte != delete {
    @has_added(byte, old self)
  }

  was_after_return = replace(edit @is_after_return, byte == '\r')
  if @skips_as_key_code(byte) or (byte == '\n' and was_after_return) { return none }
  if byte is '\r' | '\n' {
    input = @line()
    @erase_line()
    return input
  }

  if byte == backspace or byte == delete {
    @erase_character()
  } else if byte == control_u {
    @erase_line()
  } else if byte == '\t' {
    @keep(' ')
  } else if byte >= ' ' {
    @keep(byte)
  }

  none
}

pub spec fn LineEditor.is_ended_by(self, byte: u8) -> Bool {
  byte == '\r' or (byte == '\n' and not @is_after_return)
}

// Whether a byte has been added to the line, or else the whole line will be refused.
pub spec fn LineEditor.has_added(self, byte: u8, before: LineEditor) -> Bool {
  if before.typed.size < @max_size { @typed == before.typed + [byte] } else { @is_too_long }
}

pub spec fn LineEditor.after_line(self, ending: u8) -> LineEditor {
  LineEditor {
    max_size: @max_size,
    is_after_return: ending == '\r',
    is_hiding: @is_hiding,
    is_secret: @is_hiding,
  }
}

pub spec fn LineEditor.is_empty(self) -> Bool { @typed.is_empty() }

pub spec fn LineEditor.differs_only_in_secret(self, other: LineEditor) -> Bool {
  self == other
    or (@is_secret
      and self
        == LineEditor { ..other, typed: @typed, is_too_long: @is_too_long, key_code: @key_code })
}

// Returns what Enter would give now.
pub fn LineEditor.line(self) -> Input {
  claim if result is :command(text) { not @is_too_long and is_clean(text) }
  claim if result == :too_long { @is_too_long or (not @is_secret and @typed.utf8() is none) }
  claim if result == :not_utf8 { not @is_too_long and @is_secret and @typed.utf8() is none }

  // A password has the very characters that were typed, apart from controls.
  claim if @is_secret and result is :command(text) {
    @typed.utf8() is some(typed) and text.char_list() == printable(typed.char_list())
  }

  if @is_too_long { return :too_long }
  if @is_secret and @typed.utf8() is none { return :not_utf8 }

  // The text can be longer than what was typed, since U+FFFD takes three bytes.
  text = @text()
  if text.size > @max_size { :too_long } else { :command(text) }
}

pub spec fn is_clean(text: [u8]) -> Bool {
  every byte in text { byte >= ' ' and byte != delete and byte != 255 }
}

spec fn printable(chars: [Char]) -> [Char] { chars.filter(char => not char.is_unsafe_to_print()) }

pub fn LineEditor.hide(edit self, is_hiding: Bool) {
  claim @is_hiding == is_hiding

  is_secret = is_hiding or (@is_secret and not @typed.is_empty())
  (@is_hiding, @is_secret) = (is_hiding, is_secret)
}

pub fn LineEditor.has_visible_text(self) -> Bool { not @is_secret and not @typed.is_empty() }

// Returns the unfinished line, if it may be shown.
pub fn LineEditor.visible_text(self) -> Text {
  claim if @is_secret { result == "" } else { result == @text() }

  if @is_secret { "" } else { @text() }
}

// A byte that isn't UTF-8 becomes U+FFFD.
fn LineEditor.text(self) -> Text {
  claim is_clean(result) and result.size <= @typed.utf8_lossy().size
  claim result.char_list() == printable(@typed.utf8_lossy().char_list())

  var text = ""
  for char in @typed.utf8_lossy().chars {
    if not char.is_unsafe_to_print() { text.push_char(char) }
  }

  text
}

pub fn LineEditor.erase_character(edit self) {
  @key_code = :outside
  if @typed.is_empty() { return }
  @typed.truncate(last_character_start(@typed))
}

pub fn LineEditor.erase_line(edit self) {
  @typed.clear()
  @is_too_long = false
  @key_code = :outside
  @is_secret = @is_hiding
}

fn LineEditor.keep(edit self, byte: u8) {
  if @typed.size < @max_size { @typed.push(byte) } else { @is_too_long = true }
}

// A control character is never part of a key's code, so that Enter always works.
fn LineEditor.skips_as_key_code(edit self, byte: u8) -> Bool {
  // The last arm would give the same answer. But nearly every byte is ordinary typing, which would
  // be about a tenth slower if it went through the match.
  if @key_code == :outside and byte != escape { return false }

  (next, is_skipped): (KeyCode, Bool) = match @key_code {
    _ if byte == escape => (:after_escape, true)
    :after_escape if byte == '[' => (:after_bracket, true)
    :after_escape if byte == 'O' => (:inside, true)
    :after_bracket if byte == '[' => (:after_two_brackets, true)
    :after_two_brackets if byte is 'A'..='E' => (:outside, true)
    :after_bracket | :in_number if byte.is_digit() => (:in_number, true)
    :in_number if byte == '$' => (:outside, true)
    :after_bracket | :in_number | :inside if byte is ' '..='?' => (:inside, true)
    :after_bracket | :in_number | :inside if byte is '@'..='~' => (:outside, true)
    else => (:outside, false)
  }

  @key_code = next
  is_skipped
}

// A byte that isn't UTF-8 counts as a character.
fn last_character_start(bytes: [u8]) -> Size {
  require not bytes.is_empty()

  for start in max(bytes.size - 4, 0)..bytes.size {
    if bytes.decode_char(start) is some((_, size)) and start + size == bytes.size { return start }
  }

  bytes.size - 1
}
