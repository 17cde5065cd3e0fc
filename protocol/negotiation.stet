// The server's side of the three options that we support. Each method adds what it has to say to
// `out`.

import ./option { Option, State }
import ./terminal { Colors, Terminal }
import ./wire { Verb, begin_subnegotiation, end_subnegotiation, iac }

const echo_code: u8 = 1            // RFC 857
const terminal_type_code: u8 = 24  // RFC 1091
const window_size_code: u8 = 31    // RFC 1073

// The two messages about a terminal's type.
const name_is: u8 = 0
const send_name: u8 = 1

// Each of a window's sizes is sent in two bytes.
pub const max_window_size = 65_535

// A row needs two columns to hold any character.
pub type Width = Int where 2 <= it <= max_window_size
pub type Height = Int where 1 <= it <= max_window_size

// What a client has agreed to, or what's assumed until it does.
pub data Client {
  width: Width = 80,
  height: Height = 24,
  colors: Colors = :plain,
  // Whether it has stopped showing what the player types.
  is_input_hidden: Bool = false,
}

pub type Negotiation {
  echo: Option = Option.new(),
  terminal_type: Option = Option.new(),
  window_size: Option = Option.new(),
  terminal: Terminal = Terminal.unnamed(),
  window: (Width, Height)? = none,
  // False for a raw connection, which would show Telnet's commands as garbage.
  pub readonly speaks_telnet: Bool = false,
}

// Asks the client for its window size and its terminal type.
pub fn Negotiation.start(edit out: List<u8>) -> Negotiation {
  var negotiation = Negotiation {}
  send(negotiation.window_size.want(true), :theirs, window_size_code, edit out)
  send(negotiation.terminal_type.want(true), :theirs, terminal_type_code, edit out)
  negotiation
}

pub fn Negotiation.client(self) -> Client {
  // A client goes on hiding input until it has seen our request to stop.
  client = Client { colors: @terminal.colors, is_input_hidden: @echo.state is :on | :asked_off }
  (width, height) = @window else return client
  Client { ..client, width, height }
}

// Whether the client has yet to give, or refuse to give, its window size or its terminal type.
pub fn Negotiation.is_waiting(self) -> Bool {
  (@window_size.state != :off and @window is none)
    or @terminal_type.is_waiting()
    or @terminal.is_awaiting_name
}

// Typing is hidden by offering to echo it, and then not doing so.
pub fn Negotiation.hide_input(edit self, is_hidden: Bool, edit out: List<u8>) {
  send(@echo.want(is_hidden), :ours, echo_code, edit out)
}

pub spec fn Negotiation.can_offer_echo(self) -> Bool { @echo.state == :off and not @echo.is_wanted }

pub fn Negotiation.receive(edit self, verb: Verb, code: u8, edit out: List<u8>) {
  // A request for the current setting gets no reply, whichever option it names.
  claim if (old self).is_current_setting(verb, code) { out == old out }

  // A request for a change gets one answer, and what's agreed is then in force. Only agreeing to
  // the terminal's type is followed by anything more.
  spec option = (old self).option_named(verb, code)
  claim if (old self).is_request_for_change(verb, code) {
    spec is_agreed = verb is :will | :do and option.is_wanted and option.restarts_left > 0
    spec question: [u8] = if is_agreed and code == 24 { [255, 250, 24, 1, 255, 240] } else { [] }
    out == old out + answer_to(verb, code, is_agreed) + question
      and @option_named(verb, code).state == if is_agreed { State.on } else { State.off }
  }

  // An answer to our own request is taken, and isn't acknowledged.
  claim if option.state == :asked_on and option.is_wanted {
    @option_named(verb, code).state == (if verb is :will | :do { State.on } else { State.off })
      and out
        == old out + if verb == :will and code == 24 { [255, 250, 24, 1, 255, 240] } else { [] }
  }

  // The replies run out, unless they're refusals.
  claim (old out).is_prefix_of(out) and @bytes_left() <= (old self).bytes_left()
  claim out.size + @bytes_left() <= old out.size + (old self).bytes_left()
    or (verb is :will | :do and out == old out + answer_to(verb, code, false))

  @speaks_telnet = true
  is_on = verb is :will | :do
  side: Side = if verb is :will | :wont { :theirs } else { :ours }
  if side == :ours and code == echo_code {
    send(@echo.receive(is_on), side, code, edit out)
  } else if side == :theirs and code == window_size_code {
    send(@window_size.receive(is_on), side, code, edit out)
    if not is_on { @window = none }
  } else if side == :theirs and code == terminal_type_code {
    was_on = @terminal_type.state == :on
    send(@terminal_type.receive(is_on), side, code, edit out)
    if @terminal_type.state != :on {
      @terminal = Terminal.unnamed()
    } else if not was_on {
      @terminal = Terminal.asked()
      ask_for_name(edit out)
    }
  } else if is_on {
    send(false, side, code, edit out)
  }
}

// Every option is off, apart from those of our three that have been agreed or asked for.
pub spec fn Negotiation.is_current_setting(self, verb: Verb, code: u8) -> Bool {
  match verb {
    :will =>
      (code == 31 and @window_size.state == :on) or (code == 24 and @terminal_type.state == :on)
    :wont =>
      (code != 31 or @window_size.state == :off) and (code != 24 or @terminal_type.state == :off)
    :do => code == 1 and @echo.state == :on
    :dont => code != 1 or @echo.state == :off
  }
}

// While we're waiting for an answer, the next message is that, and not a request.
pub spec fn Negotiation.is_request_for_change(self, verb: Verb, code: u8) -> Bool {
  not @is_current_setting(verb, code) and not @option_named(verb, code).is_waiting()
}

// Any other option is like one that we never want.
spec fn Negotiation.option_named(self, verb: Verb, code: u8) -> Option {
  match (verb, code) {
    (:do | :dont, 1) => @echo
    (:will | :wont, 24) => @terminal_type
    (:will | :wont, 31) => @window_size
    else => Option.new()
  }
}

pub spec fn answer_to(verb: Verb, code: u8, is_on: Bool) -> [u8] {
  match verb {
    :will | :wont => [255, if is_on { 253 } else { 254 }, code]
    :do | :dont => [255, if is_on { 251 } else { 252 }, code]
  }
}

// The most that a client can still get from us, apart from refusals. An answer takes 3 bytes, and a
// question takes 6. Each time that the terminal's type is turned on, we may ask three questions.
pub spec fn Negotiation.bytes_left(self) -> Int {
  3 * (@echo.replies_left() + @terminal_type.replies_left() + @window_size.replies_left())
    + 6 * (@terminal.questions_left() + 3 * @terminal_type.starts_left())
}

// Ignores a subnegotiation that's malformed, or whose option is off.
pub fn Negotiation.receive_subnegotiation(edit self, payload: [u8], edit out: List<u8>) {
  claim (old out).is_prefix_of(out)
  claim out.size + @bytes_left() <= old out.size + (old self).bytes_left()

  // The window that rows are made to fit is the one that the client gave.
  claim if old @window_size.state == :on and payload.size == 5 and payload[0] == 31 {
    spec width = big_endian(payload[1..3])
    spec height = big_endian(payload[3..5])
    (width < 2 or @client().width == width) and (height < 1 or @client().height == height)
  }

  if payload.strip_prefix([window_size_code]) is some(size) {
    if @window_size.state != :off and size.size == 4 { @window = parse_window(size) }
  } else if payload.strip_prefix([terminal_type_code, name_is]) is some(name) {
    if @terminal.add_name(name.utf8_lossy()) { ask_for_name(edit out) }
  }
}

// A client sends 0 for a size that it doesn't know.
fn parse_window(size: [u8]) -> (Width, Height) {
  require size.size == 4

  assumed = Client {}
  width = Int(size[0]) * 256 + size[1]
  height = Int(size[2]) * 256 + size[3]
  (
    if width == 0 { assumed.width } else { max(width, 2) },
    if height == 0 { assumed.height } else { height },
  )
}

// Who would carry an option out, and our words for turning it on and off.
table Side | on: Verb | off: Verb {
  ours     | :will    | :wont
  theirs   | :do      | :dont
}

fn send(message: Bool?, side: Side, code: u8, edit out: List<u8>) {
  is_on = message else return
  verb = if is_on { side.on } else { side.off }
  out.extend([iac, verb.code, code])
}

fn ask_for_name(edit out: List<u8>) {
  out.extend([iac, begin_subnegotiation, terminal_type_code, send_name, iac, end_subnegotiation])
}
