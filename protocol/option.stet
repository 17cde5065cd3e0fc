// Negotiates one side of one option, by the method of RFC 1143. A message is true for WILL or DO,
// and false for WONT or DONT.

// In the last two, we've sent a request, and the next message is its answer.
pub type State = off | on | asked_on | asked_off

// If the other end turns an option off and on before we've answered, and then acknowledges our
// answers, each message is a request for a change, and they go round forever (RFC 1143). Only a
// refusal ends that. The limit is far more than a player would reach by changing their settings.
const max_restarts = 100

type RestartCount = Int where 0 <= it <= max_restarts

pub type Option {
  pub readonly state: State = :off,
  pub readonly is_wanted: Bool = false,
  // How many more times the other end may turn it on without being asked to.
  pub readonly restarts_left: RestartCount = max_restarts,
}
  // The other end can't turn on what we don't want.
  claim @state != :on or @is_wanted

// Returns an option that's off, and that refuses to be turned on.
pub fn Option.new() -> Option { Option {} }

pub fn Option.is_waiting(self) -> Bool { @state is :asked_on | :asked_off }

// The most that `receive` can still say, apart from refusing to turn the option on.
pub spec fn Option.replies_left(self) -> Int {
  2 * @restarts_left + match @state {
    :off => 0
    :on | :asked_on => 1
    :asked_off => if @is_wanted { 2 } else { 0 }
  }
}

// The most times that `receive` can still turn it on.
pub spec fn Option.starts_left(self) -> Int {
  @restarts_left + if @is_waiting() { 1 } else { 0 }
}

// Says whether we want the option, and returns the request to send, if any. While an earlier
// request is unanswered, the new one waits for `receive`.
pub fn Option.want(edit self, is_wanted: Bool) -> Bool? {
  claim @is_wanted == is_wanted
  claim if is_wanted == old @is_wanted or (old self).is_waiting() { result is none }

  if is_wanted == @is_wanted { return none }
  if @is_waiting() or (@state == :on) == is_wanted {
    @is_wanted = is_wanted
    return none
  }

  self = Option { ..self, state: if is_wanted { :asked_on } else { :asked_off }, is_wanted }
  is_wanted
}

// Takes a message from the other end, and returns the one to send back, if any.
pub fn Option.receive(edit self, is_on: Bool) -> Bool? {
  // A request for the current setting gets no reply, and changes nothing.
  claim if old @state == (if is_on { State.on } else { State.off }) {
    result is none and self == old self
  }

  // A request for a change is always answered.
  claim if old @state == :off and is_on { result == (@is_wanted and old @restarts_left > 0) }
  claim if old @state == :on and not is_on { result == false }

  // We never ask again for what was just refused.
  claim if old @state == :asked_on and not is_on { result is none and @state == :off }
  claim @is_wanted == old @is_wanted

  // The replies run out.
  claim @replies_left() <= (old self).replies_left()
  claim if result is some(reply) and (reply or old @state != :off) {
    @replies_left() < (old self).replies_left()
  }

  if @state == :off and is_on and @is_wanted {
    if @restarts_left == 0 { return false }
    @restarts_left -= 1
  }

  (state, reply) = respond(@state, is_on, @is_wanted)
  @state = state
  reply
}

table respond(state: State, is_on: Bool, is_wanted: Bool) -> (State, Bool?) {
  :off       | false | _     => (:off, none)
  :off       | true  | true  => (:on, true)
  :off       | true  | false => (:off, false)
  :on        | true  | _     => (:on, none)
  :on        | false | _     => (:off, false)
  :asked_on  | true  | true  => (:on, none)
  :asked_on  | true  | false => (:asked_off, false)
  :asked_on  | false | _     => (:off, none)
  :asked_off | false | true  => (:asked_on, true)
  :asked_off | false | false => (:off, none)
  // Nobody may refuse to turn an option off. Arguing with a client that does could loop.
  :asked_off | true  | true  => (:on, none)
  :asked_off | true  | false => (:off, none)
}
