import ./helpers { input, output, payload_of }
import ./payload { Step }

// The steps that move a channel from its own amplifier to the free one above it.
fn moved_up(channel: Size) -> List<Step> {
  [
    :mute(channel),
    :off(channel),
    :turn(input(channel), :up),
    :turn(output(channel), :up),
    :turn(input(channel + 1), :up),
    :turn(output(channel + 1), :up),
    :warm(channel + 1),
    :transmit(channel + 1),
    :unmute(channel),
  ]
}

test "a channel of any class goes home from a spare, which stays warm" {
  class: List<Step> = each([], [:class(0, :protected)], [:class(0, :preemptible)])
  plan = plan_home(payload_of("c..", moved_up(0) + class), 0)
  expect plan.steps == [
    :warm(0),
    :mute(0),
    :standby(1),
    :turn(input(0), :straight),
    :turn(output(0), :straight),
    :transmit(0),
    :unmute(0),
  ]
  expect plan.end().amplifiers == [:transmitting, :standby, :off]
}

test "a channel's own amplifier is stopped for a turn, and started again" {
  start = payload_of("c.", [:standby(0), :turn(output(0), :up), :transmit(0)])
  expect plan_home(start, 0).steps
    == [:mute(0), :standby(0), :turn(output(0), :straight), :transmit(0), :unmute(0)]
}

test "an amplifier of its own that's transmitting, and that it doesn't reach, is left on" {
  start = payload_of("c.", [:mute(0), :turn(input(0), :up), :turn(input(1), :up), :unmute(0)])
  expect plan_home(start, 0).steps == [:mute(0), :turn(input(0), :straight), :unmute(0)]
}

test "a channel that goes around the ring to its own amplifier isn't home yet" {
  start = payload_of("c.", [:mute(0), :turn(input(0), :up), :unmute(0)])
  expect is_in_service(start, 0) and plan_home(start, 0).rerouted() == [0]
}

test "the first refusal that applies is given" {
  expect plan_home(payload_of("c."), each(1, 2)) fails :no_such_unit
  expect plan_home(payload_of("c.", [:fail_amplifier(0), :mute(0)]), 0) fails :channel_muted
  stuck = payload_of("c..", moved_up(0) + [:jam(input(0)), :fail_amplifier(0)])
  expect plan_home(stuck, 0) fails :amplifier_failed
  expect plan_home(payload_of("c.", [:jam(input(0))]), 0) fails :already_so
}

test "a jammed switch stops a channel from going home only if it has to turn" {
  jam = Step.jam(each(input(0), output(0)))
  expect plan_home(payload_of("c..", moved_up(0) + [jam]), 0) fails :switch_jammed
  expect plan_home(payload_of("c..", [:standby(0), jam]), 0).steps
    == [:mute(0), :transmit(0), :unmute(0)]
}

// The second channel is on the spare, and the first is on the second's amplifier.
fn shuffled(steps: [Step]) -> Payload {
  borrow: List<Step> = [
    :mute(0),
    :off(0),
    :turn(input(0), :up),
    :turn(output(0), :up),
    :warm(1),
    :transmit(1),
    :unmute(0),
  ]
  payload_of("cc.", moved_up(1) + borrow + steps)
}

fn obstacles_met(payload: Payload, channel: Size) -> List<Obstacle> {
  _ = plan_home(payload, channel) catch Blocked(blocked) { return blocked.obstacles }
  []
}

test "someone else's power in either switch stops a channel from going home" {
  stopped: List<Step> = each([], [:standby(1)])
  expect obstacles_met(shuffled(stopped), 1) == [Obstacle { switch: input(1), source: 0 }]

  // The channel no longer reaches the spare, which still feeds its antenna.
  half_way: List<Step> = [:mute(1), :turn(input(1), :straight), :unmute(1)]
  expect obstacles_met(payload_of("cc.", moved_up(1) + half_way), 1)
    == [Obstacle { switch: output(1), source: 2 }]
}

test "its own amplifier is stopped after the one that it reaches, and started again" {
  expect plan_home(shuffled([:mute(0)]), 1).steps == [
    :mute(1),
    :standby(2),
    :standby(1),
    :turn(input(1), :straight),
    :turn(output(1), :straight),
    :transmit(1),
    :unmute(1),
  ]
}

test "a muted neighbor that's in the way is rerouted, and stays muted" {
  plan = plan_home(shuffled([:mute(0), :standby(1)]), 1)
  expect plan.rerouted() == [0, 1] and plan.interrupted() == [1]
  expect plan.end().drives[0] == :muted
}
