// Keeps a player's last command, so that `!` can repeat it.

import ./line_editor { Input }

pub type History { pub readonly is_on: Bool = false, pub readonly last: Text? = none }
  claim @is_on or @last is none

// Returns a history that's off.
pub fn History.new() -> History { History {} }

pub fn History.set_on(edit self, is_on: Bool) {
  if not is_on { @forget() }
  @is_on = is_on
}

pub fn History.forget(edit self) { @last = none }

// Returns the last command, if there is one and this line asks for it.
pub fn History.recall(self, input: Input) -> Text? {
  if input is :command(line) and is_request(line) { @last } else { none }
}

// Takes note of a line that has reached the game.
pub fn History.remember(edit self, input: Input) {
  if @is_on and input is :command(line) and not line.is_blank() and not is_request(line) {
    @last = line
  }
}

fn is_request(line: Str) -> Bool { line.trim() == "!" }
