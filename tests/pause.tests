// Compares the pager and `!` with a plain list of rows. Every line here fits on a row, and the
// prompts take one, so nothing uses the library's own wrapping.

import ../protocol/line_editor { Input }
import ../telnet { Session }
import ./client { window_size }
import ./sequences { every_sequence }

const more = "[Enter: more, q: stop] "

// The lines that go to the game. The second is refused, and so is the third if it's hidden.
type Line = command | too_long | not_utf8

type Count = Int where 1 <= it <= 6
type Height = u8 where 1 <= it <= 6

type Step =
  | write(Count)
  | interrupt
  | show_prompt
  | enter(Line)
  | blank
  | quit
  | repeat
  | set_repeating(Bool)
  | hide(Bool)

type Model {
  page_rows: Int,
  paused: List<Text> = [],
  // How many of the paused rows were written since the last command. It's none if the page has been
  // turned since.
  answer_rows: Int? = none,
  rows_since_enter: Int = 0,
  is_prompt_showing: Bool = false,
  sent: Text = "",
  is_hiding: Bool = true,
  is_repeating: Bool = false,
  // The commands that have counted since repeating was turned on, or the game last asked to hide.
  commands: List<Text> = [],
}

fn Model.write(edit self, row: Str) {
  at = @answer_rows else @paused.size
  next_row = @rows_since_enter + if @is_prompt_showing { 1 } else { 0 }
  if at == 0 and next_row < @page_rows { return @show(row) }

  // The pager's prompt takes the place of the game's.
  if @paused.is_empty() { @leave_prompt() }
  @paused.insert(at, row)
  @answer_rows = @answer_rows.map(count => count + 1)
}

fn Model.show(edit self, row: Str) {
  @leave_prompt()
  @sent.add("{row}\r\n")
  @rows_since_enter += 1
}

fn Model.leave_prompt(edit self) {
  if not replace(edit @is_prompt_showing, false) { return }
  @sent.add("\r\n")
  @rows_since_enter += 1
}

fn Model.show_prompt(edit self) {
  if replace(edit @is_prompt_showing, true) { return }
  @sent.add(if @paused.is_empty() { "> " } else { more })
}

fn Model.enter(edit self, is_for_game: Bool) {
  (@rows_since_enter, @is_prompt_showing) = (0, false)
  @answer_rows = if is_for_game { 0 } else { none }
}

fn Model.note_command(edit self, command: Str) {
  if @is_repeating and not @is_hiding { @commands.push(command) }
}

fn Model.turn_page(edit self) {
  while @rows_since_enter < @page_rows and not @paused.is_empty() { @show(@paused.remove(0)) }
}

fn play(height: Height, steps: [Step]) {
  var session = Session.new(4), model = Model { page_rows: max(Int(height) - 1, 1) }
  _ = session.receive(window_size(40, height))
  session.set_prompt("> ")
  session.hide_input(true)  // The client never agrees, so it shows its own Enter.
  session.mark_sent(session.output().size)
  for number, step in steps {
    is_paused = not model.paused.is_empty()
    match step {
      :write(count) => {
        rows = List.filled_by(count, at => "{number}.{at}")
        session.write(rows.join("\n"))
        for row in rows { model.write(row) }
      }
      :interrupt => {
        session.interrupt("Ouch!")
        model.show("Ouch!")
      }
      :show_prompt => {
        session.show_prompt()
        model.show_prompt()
      }
      :enter(line) => {
        (typed, input): (List<u8>, Input) = match line {
          :command => (copy "look".bytes, :command("look"))
          :too_long => (copy "quaff".bytes, :too_long)
          :not_utf8 =>
            (['q', 0xe9], if model.is_hiding { :not_utf8 } else { :command("q\u{fffd}") })
        }

        expect session.receive(concat([typed, "\r\n"])) == [input]
        model.enter(true)
        if input is :command(command) { model.note_command(command) }
      }
      :blank => {
        expect session.receive("\r\n").is_empty() == is_paused
        model.enter(not is_paused)
        model.turn_page()
      }
      :quit => {
        expect session.receive("q\r\n").is_empty() == is_paused
        model.enter(not is_paused)
        model.paused.clear()
        if not is_paused { model.note_command("q") }
      }
      :repeat => {
        model.enter(true)
        if not model.is_hiding and model.commands.last() is some(command) {
          expect session.receive(" !\r\n") == [:command(command)]
          model.show(command)
        } else {
          expect session.receive(" !\r\n") == [:command(" !")]
        }
      }
      :set_repeating(is_on) => {
        session.set_repeating(is_on)
        model.is_repeating = is_on
        if not is_on { model.commands.clear() }
      }
      :hide(is_hiding) => {
        session.hide_input(is_hiding)
        model.is_hiding = is_hiding
        if is_hiding { model.commands.clear() }
      }
    }

    expect session.output() == model.sent.bytes
    expect session.paused_size() == model.paused.sum(row => row.size + 1)
  }
}

test "each row is shown when a plain list says so" (height: Height, steps: List<Step>) {
  play(height, steps)
}

test "each row is shown when a plain list says so, after any five steps of a pause" {
  steps: List<Step> = [
    :write(1),
    :write(3),
    :interrupt,
    :show_prompt,
    :enter(:command),
    :blank,
    :quit,
  ]
  play_any_five([:write(5)], steps)
}

const start_repeating: List<Step> = [:hide(false), :set_repeating(true)]

test "! repeats what a plain list says" (height: Height, steps: List<Step>) {
  play(height, start_repeating + steps)
}

test "! repeats what a plain list says, after any five steps" {
  steps: List<Step> = [
    :write(3),
    :enter(:command),
    :blank,
    :quit,
    :repeat,
    :hide(true),
    :hide(false),
  ]
  play_any_five(start_repeating, steps)
}

fn play_any_five(opening: [Step], steps: [Step]) {
  for five in every_sequence(steps, 5) { play(3, opening + five + [:blank, :blank, :blank]) }
}
