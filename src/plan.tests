import ./helpers { input, output, payload_of }

fn plan_of(start: Payload, steps: [Step]) -> Plan {
  var plan = Plan(start)
  for step in steps { plan.add(step) }
  plan
}

test "a move to a spare reroutes and interrupts just that channel" {
  plan = plan_of(payload_of("cc."), [
    :warm(2),
    :turn(input(2), :up),
    :turn(output(2), :up),
    :mute(1),
    :standby(1),
    :turn(input(1), :up),
    :turn(output(1), :up),
    :transmit(2),
    :unmute(1),
  ])
  expect plan.rerouted() == [1] and plan.interrupted() == [1]
  expect plan.schedule(60s) == [60s, 60.5s, 61s, 61.1s, 61.2s, 61.7s, 62.2s, 62.3s, 62.4s]
  expect plan.outage(1, 60s) == 1.3s
}

test "an outage is right even after a warmup that fills the clock" {
  plan = plan_of(payload_of("c."), [:warm(1), :mute(0), :unmute(0)])
  expect plan.outage(0, Duration.from_seconds(Int.max_value())) == 0.1s
}

test "a channel can be interrupted without being rerouted" {
  plan = plan_of(payload_of("cc."), [each(Step.mute(0), Step.off(0), Step.fail_amplifier(0))])
  expect plan.rerouted() == [] and plan.interrupted() == [0]
  expect plan.outage(0, 60s) is none
}

test "a channel that's already out can be rerouted, on either ring, but not interrupted" {
  start = payload_of("cc.", [:mute(0), :off(0)])
  plan = plan_of(start, [:turn(each(input(0), output(0)), :down)])
  expect plan.rerouted() == [0] and plan.interrupted() == []
}

test "amplifiers warm up together" {
  expect plan_of(payload_of("c.."), [:warm(1), :warm(2)]).schedule(60s) == [60s, 60s]
}

test "a plan can't hold a step that an interlock would refuse" {
  var plan = Plan(payload_of("c."))
  expect plan.add(:turn(input(0), :up)) fails :switch_powered
  expect plan.steps.is_empty()
}
