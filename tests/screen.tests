// Plays every call in any order, and watches what a player would see. Nothing here uses the
// library's own decoding, wrapping or colors.

import ../protocol/line_editor { Input }
import ../telnet { Session }
import ./client
import ./sequences { every_sequence }

// Each kind of text has characters of its own. The story is in digits, interruptions are made of
// `bell`, and the player types x, or z while that's meant to be hidden.
const bell = '龍'
const orange = "\u{1b}[38;2;255;135;0m"
const more = "[Enter:more,q:stop]"

table Terminal | title: Str       | orange: Str {
  plain        | "dumb"           | "0"
  old          | "ansi"           | "0;1;33"
  indexed      | "xterm-256color" | "0;38;5;208"
  direct       | "xterm-direct"   | "0;38;2;255;135;0"
}

table Prompt | text: Str           | ink: Str {
  empty      | ""                  | ""
  short      | "{orange}> "        | ">"
  tall       | "{orange}hp\nmp>"   | "hpmp>"
  wordy      | "{orange}ready\n> " | "ready>"
}

type Columns = u8 where 2 <= it <= 40
type Rows = u8 where 1 <= it <= 10
type Count = Int where 1 <= it <= 12
type VerbCode = u8 where 251 <= it <= 254

type Step =
  // So many words that count up, each on its own line if this is true.
  | write(Count, Bool)
  // Words of any size, and whether each ends its line.
  | write_words(List<(u32, Bool)>)
  // So many bells, with spaces between them if this is true.
  | interrupt(Count, Bool)
  | set_prompt(Prompt)
  | hide(Bool)
  | show_prompt
  | letters(Count)
  | erase_line
  | enter
  | command
  | quit
  | repeat
  | set_repeating(Bool)
  | request(VerbCode, u8)
  | resize(Columns, Rows)

const max_command_size = 15

// A player whose client shows what the server sends, and any typing that isn't secret.
type Player {
  session: Session = Session.new(max_command_size),
  terminal: Terminal,
  width: Int = 0,
  height: Int = 0,
  column: Int = 0,
  is_row_typed_on: Bool = false,
  style: Text = "0",
  rows_since_enter: Int = 0,
  // What has been drawn since the last interruption, apart from spaces.
  ink: Text = "",
  // The part of the story that's been written, and is neither seen nor given up.
  unread: Text = "",
  // How much of the end of that was paused before the last command, unless the page has been
  // turned.
  older_size: Int = 0,
  next_word: Int = 1,
  prompt: Prompt = :empty,
  is_hiding: Bool = false,
  typed: Int = 0,
  is_line_secret: Bool = false,
}

fn Player.new(terminal: Terminal, width: Columns, height: Rows) -> Player {
  var player = Player { terminal }
  player.send(client.will_window_size + client.terminal(terminal.title))
  player.take_step(:resize(width, height))
  player
}

fn Player.send(edit self, bytes: [u8]) {
  _ = @session.receive(bytes)
  @watch()
}

fn Player.take_step(edit self, step: Step) {
  match step {
    :write(count, has_lines) => {
      words = List.filled_by(count, at => "{@next_word + at}")
      @next_word += count
      @write(words.join(if has_lines { "\n" } else { " " }))
    }
    :write_words(words) => @write(
      words.map(((word, ends_line)) => "{word}{if ends_line { "\n" } else { " " }}").join("")
    )
    :interrupt(count, has_spaces) => @interrupt(count, has_spaces)
    :set_prompt(prompt) => {
      @prompt = prompt
      @session.set_prompt(prompt.text)
    }
    :hide(is_hiding) => {
      @is_hiding = is_hiding
      @is_line_secret = is_hiding or (@is_line_secret and @typed > 0)
      @session.hide_input(is_hiding)
    }
    :show_prompt => @session.show_prompt()
    :letters(count) => {
      @typed += count
      if not @is_line_secret { @is_row_typed_on = true }
      @send((if @is_hiding { "z" } else { "x" }).repeat(count))
    }
    :erase_line => {
      (@typed, @is_line_secret) = (0, @is_hiding)
      @send(client.erase_line)
    }
    :enter => _ = @enter("")
    :command => {
      is_alone = @typed == 0
      inputs = @enter("look")
      expect inputs == [:command("look")] or not is_alone
    }
    :quit => {
      if @typed == 0 { @unread.clear() }
      _ = @enter("q")
    }
    :repeat => _ = @enter("!")
    :set_repeating(is_on) => @session.set_repeating(is_on)
    // Withdrawing the size or the name would change what the screen should expect.
    :request(verb, option) => if verb != 252 or option is not 24 | 31 { @send([255, verb, option]) }
    :resize(width, height) => {
      (@width, @height) = (width, height)
      @send(client.window_size(width, height))
    }
  }

  @watch()

  // Text is only held back by a pause.
  expect @unread.is_empty() == (@session.paused_size() == 0)
}

fn Player.write(edit self, story: Str) {
  @unread.insert(@unread.size - @older_size, story.words().list().join(""))
  @session.write(orange + story)
}

fn Player.interrupt(edit self, count: Count, has_spaces: Bool) {
  @ink.clear()
  @session.interrupt(orange + List.filled(count, "{bell}").join(if has_spaces { " " } else { "" }))
  @session.show_prompt()
  @watch()
  prompt = if @unread.is_empty() { @prompt.ink } else { more }
  expect @ink.replace("x", "") == "{bell}".repeat(count) + prompt
}

fn Player.enter(edit self, line: Str) -> List<Input> {
  // A client that hides typing leaves the new row to the server, and that row isn't on the page.
  if @session.client().is_input_hidden {
    @rows_since_enter = -1
  } else {
    (@column, @rows_since_enter, @is_row_typed_on) = (0, 0, false)
  }

  is_blank = line.is_empty() and @typed == 0
  (@typed, @is_line_secret) = (0, @is_hiding)
  unread_before = @unread.size
  @older_size = if is_blank { 0 } else { unread_before }
  inputs = @session.receive("{line}\r\n")
  @watch()
  if is_blank and unread_before > 0 { expect inputs == [] and @unread.size < unread_before }
  inputs
}

// Turns the pages that are left, and checks that each fits on the screen with its prompt.
fn Player.read_on(edit self) {
  if @typed > 0 and not @unread.is_empty() { @take_step(:enter) }
  while not @unread.is_empty() {
    @take_step(:enter)
    @take_step(:show_prompt)

    // A smaller window may not have room for a row and the pager's prompt.
    if @width >= 8 and @height >= 4 { expect @rows_since_enter < @height }
  }
}

// Reads all the output.
fn Player.watch(edit self) {
  output = copy @session.output()
  @session.mark_sent(output.size)
  var rest: Str = without_commands(output).into_text() else panic("it isn't UTF-8")
  while rest.next_char() is some(char) {
    if char == '\u{1b}' {
      (code, after) = rest.cut('m')
      @style = code.trim_prefix("[")
      rest = after else panic("a code was cut short")
      expect @terminal != :plain
    } else if char == '\r' {
      expect rest.next_char() == '\n' and @style == "0"
      (@column, @is_row_typed_on) = (0, false)
      @rows_since_enter += 1
    } else {
      @see(char)
    }
  }
}

fn Player.see(edit self, char: Char) {
  expect char != 'z' and not char.is_unsafe_to_print()
  if char is '0'..='9' | '>' or char == bell { expect @style == @terminal.orange }

  // Nothing is joined to the player's own typing, and an interruption begins on a new row.
  expect not @is_row_typed_on
  if @ink.is_empty() and char == bell { expect @column == 0 }

  if char is '0'..='9' {
    expect @unread.starts_with("{char}") and @unread.size > @older_size
    @unread = @unread[1..]

    // The page leaves a row for a prompt, but always has one row of its own.
    expect @rows_since_enter == 0 or @rows_since_enter + 2 <= @height
  }

  if char != ' ' { @ink.push_char(char) }
  @column += if char == bell { 2 } else { 1 }
  expect @column <= @width
}

fn without_commands(output: [u8]) -> List<u8> {
  var text = List<u8>(), at = 0
  while at < output.size {
    if output[at] != 255 {
      text.push(output[at])
      at += 1
    } else {
      at += match output[at + 1] {
        249 => 2
        250 => 6
        251..=254 => 3
        else => panic("an unknown command was sent")
      }
    }
  }

  text
}

fn play(terminal: Terminal, width: Columns, height: Rows, steps: [Step]) {
  var player = Player.new(terminal, width, height)
  for step in steps { player.take_step(step) }
  player.read_on()
}

test "the screen keeps every rule, whatever the game and the player do" (
  terminal: Terminal,
  width: Columns,
  height: Rows,
  steps: List<Step>,
) {
  play(terminal, width, height, steps)
}

type PauseStep = Step
  where it is :write_words(_)
    | :interrupt(_, true)
    | :enter
    | :command
    | :resize(_, _)
    | :set_prompt(:wordy)

test "whatever happens during a pause, the story is shown once, in order" (steps: List<PauseStep>) {
  var player = Player.new(:plain, 24, 4)
  for step in steps {
    player.take_step(step)
    player.take_step(:show_prompt)
  }

  player.read_on()
}

test "the screen keeps every rule after any four steps" {
  steps: List<Step> = [
    :write(5, true),
    :interrupt(2, false),
    :set_prompt(:tall),
    :hide(true),
    :hide(false),
    :show_prompt,
    :letters(3),
    :erase_line,
    :enter,
    :quit,
    :request(253, 1),
  ]

  play_any_four([], steps, [])
}

test "the screen keeps every rule when ! follows any four steps" {
  steps: List<Step> = [
    :write(5, true),
    :hide(true),
    :hide(false),
    :show_prompt,
    :letters(3),
    :enter,
    :repeat,
    :request(253, 1),
  ]

  play_any_four([:set_repeating(true), :letters(3), :enter], steps, [:repeat])
}

fn play_any_four(opening: [Step], steps: [Step], ending: [Step]) {
  for four in every_sequence(steps, 4) { play(:old, 24, 4, opening + four + ending) }
}
