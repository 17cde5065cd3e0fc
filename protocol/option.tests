test "a change of mind waits for the answer to the first request" {
  var option = Option.new()
  expect option.want(true) == true
  expect option.want(false) is none
  expect option.receive(true) == false
  expect option.receive(false) is none and option.state == :off
}

test "an option that was refused can be offered later" {
  var option = Option.new()
  _ = option.want(true)
  expect option.receive(false) is none and option.want(true) is none
  expect option.receive(true) == true and option.state == :on
}

test "an end that refuses to turn an option off isn't argued with" {
  var option = Option.new()
  _ = option.want(true)
  expect option.receive(true) is none and option.want(false) == false
  is_wanted_again = each(true, false)
  expect option.want(is_wanted_again) is none and option.receive(true) is none
  expect option.state == if is_wanted_again { State.on } else { State.off }
}

// One end of a connection, with the messages that are on their way to it.
type End { option: Option = Option.new(), inbox: Deque<Bool> = Deque() }
type Step = want(Bool) | deliver

fn End.take_step(edit self, step: Step, edit other: End) {
  message = match step {
    :want(is_wanted) => @option.want(is_wanted)
    :deliver => @option.receive(@inbox.pop_front() else return)
  }

  if message is some(is_on) { other.inbox.push_back(is_on) }
}

test "two ends whose requests cross fall silent, and agree" (steps: List<(Bool, Step)>) {
  var server = End {}, client = End {}
  for (is_server, step) in steps {
    if is_server {
      server.take_step(step, edit client)
    } else {
      client.take_step(step, edit server)
    }
  }

  for _ in 0..4 {
    server.take_step(:deliver, edit client)
    client.take_step(:deliver, edit server)
  }

  expect server.inbox.is_empty() and client.inbox.is_empty()
  expect server.option.state == client.option.state and not server.option.is_waiting()
}
