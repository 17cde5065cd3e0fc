// The server's side of the three options that we support. Each method adds what it has to say to
// `out`.

import ./option { Option }
import ./terminal { Colors, Terminal }
import ./wire { Verb, begin_subnegotiation, end_subnegotiation, iac }

const echo_code: u8 = 1            // RFC 857
const terminal_type_code: u8 = 24  // RFC 1091
const window_size_code: u8 = 31    // RFC 1073

// The two messages about a terminal's type.
const name_is: u8 = 0
const send_name: u8 = 1

// Each of a window's sizes is sent in two bytes.
pub const max_window_size = 65_535

// A row needs two columns to hold any character.
pub type Width = Int where 2 <= it <= max_window_size
pub type Height = Int where 1 <= it <= max_window_size

// What a client has agreed to, or what's assumed until it does.
pub data Client {
  width: Width = 80,
  height: Height = 24,
  colors: Colors = :plain,
  // Whether it has stopped showing what the player types.
  is_input_hidden: Bool = false,
}

pub type Negotiation {
  echo: Option = Option.new(),
  terminal_type: Option = Option.new(),
  window_size: Option = Option.new(),
  terminal: Terminal = Terminal.unnamed(),
  window: (Width, Height)? = none,
  // False for a raw connection, which would show Telnet's commands as garbage.
  pub readonly speaks_telnet: Bool = false,
}

// Asks the client for its window size and its terminal type.
pub fn Negotiation.start(edit out: List<u8>) -> Negotiation {
  var negotiation = Negotiation {}
  send(negotiation.window_size.want(true), :theirs, window_size_code, edit out)
  send(negotiation.terminal_type.want(true), :theirs, terminal_type_code, edit out)
  negotiation
}

pub fn Negotiation.client(self) -> Client {
  // A client goes on hiding input until it has seen our request to stop.
  client = Client { colors: @terminal.colors, is_input_hidden: @echo.state is :on | :asked_off }
  (width, height) = @window else return client
  Client { ..client, width, height }
}

// Whether the client has yet to give, or refuse to give, its window size or its terminal type.
pub fn Negotiation.is_waiting(self) -> Bool {
  (@window_size.state != :off and @window is none)
    or @terminal_type.is_waiting()
    or @terminal.is_awaiting_name
}

// Typing is hidden by offering to echo it, and then not doing so.
pub fn Negotiation.hide_input(edit self, is_hidden: Bool, edit out: List<u8>) {
  send(@echo.want(is_hidden), :ours, echo_code, edit out)
}

pub fn Negotiation.receive(edit self, verb: Verb, code: u8, edit out: List<u8>) {
  // A request for the current setting gets no reply, whichever option it names.
  claim if (old self).is_current_setting(verb, code) { out == old out }

  @speaks_telnet = true
  is_on = verb is :will | :do
  side: Side = if verb is :will | :wont { :theirs } else { :ours }
  if side == :ours and code == echo_code {
    send(@echo.receive(is_on), side, code, edit out)
  } else if side == :theirs and code == window_size_code {
    send(@window_size.receive(is_on), side, code, edit out)
    if not is_on { @window = none }
  } else if side == :theirs and code == terminal_type_code {
    was_on = @terminal_type.state == :on
    send(@terminal_type.receive(is_on), side, code, edit out)
    if @terminal_type.state != :on {
      @terminal = Terminal.unnamed()
    } else if not was_on {
      @terminal = Terminal.asked()
      ask_for_name(edit out)
    }
  } else if is_on {
    send(false, side, code, edit out)
  }
}

// Every option is off, apart from those of our three that have been agreed or asked for.
spec fn Negotiation.is_current_setting(self, verb: Verb, code: u8) -> Bool {
  match verb {
    :will =>
      (code == 31 and @window_size.state == :on) or (code == 24 and @terminal_type.state == :on)
    :wont =>
      (code != 31 or @window_size.state == :off) and (code != 24 or @terminal_type.state == :off)
    :do => code == 1 and @echo.state == :on
    :dont => code != 1 or @echo.state == :off
  }
}

// Ignores a subnegotiation that's malformed, or whose option is off.
pub fn Negotiation.receive_subnegotiation(edit self, payload: [u8], edit out: List<u8>) {
  if payload.strip_prefix([window_size_code]) is some(size) {
    if @window_size.state != :off and size.size == 4 { @window = parse_window(size) }
  } else if payload.strip_prefix([terminal_type_code, name_is]) is some(name) {
    if @terminal.add_name(name.utf8_lossy()) { ask_for_name(edit out) }
  }
}

// A client sends 0 for a size that it doesn't know.
fn parse_window(size: [u8]) -> (Width, Height) {
  require size.size == 4

  assumed = Client {}
  width = Int(size[0]) * 256 + size[1]
  height = Int(size[2]) * 256 + size[3]
  (
    if width == 0 { assumed.width } else { max(width, 2) },
    if height == 0 { assumed.height } else { height },
  )
}

// Who would carry an option out, and our words for turning it on and off.
table Side | on: Verb | off: Verb {
  ours     | :will    | :wont
  theirs   | :do      | :dont
}

fn send(message: Bool?, side: Side, code: u8, edit out: List<u8>) {
  is_on = message else return
  verb = if is_on { side.on } else { side.off }
  out.extend([iac, verb.code, code])
}

fn ask_for_name(edit out: List<u8>) {
  out.extend([iac, begin_subnegotiation, terminal_type_code, send_name, iac, end_subnegotiation])
}
