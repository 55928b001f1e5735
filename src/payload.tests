import ./helpers { input, output, payload_of }

test "an input switch turns only once its channel is muted" {
  var payload = payload_of("c.")
  expect payload.apply(:turn(input(0), :up)) fails :switch_powered
  payload.apply(:fail_amplifier(0))
  expect payload.apply(:turn(input(0), :up)) fails :switch_powered
  payload.apply(:mute(0))
  payload.apply(:turn(input(0), :up))
  expect payload.input == [:up, :straight]
}

test "an output switch turns only once its amplifier stops, even with no drive" {
  var payload = payload_of("c.", [:mute(0)])
  expect payload.apply(:turn(output(0), :up)) fails :switch_powered
  payload.apply(each(Step.standby(0), Step.off(0), Step.fail_amplifier(0)))
  payload.apply(:turn(output(0), :up))
  expect payload.output == [:up, :straight]
}

test "a neighbor's signal that passes behind a switch locks it too" {
  var payload =
    payload_of("c..", [:mute(0), :turn(input(0), :up), :turn(input(2), :up), :unmute(0)])
  expect payload.apply(:turn(input(1), :up)) fails :switch_powered
  payload.apply(:turn(output(1), :up))
}

test "an amplifier transmits into a dummy load, and not into another amplifier" {
  var payload = payload_of("c..", [:warm(1), :turn(output(1), :down), :turn(output(2), :up)])
  expect payload.apply(:transmit(1)) fails :no_load
  payload.apply(:turn(output(2), :down))
  payload.apply(:transmit(1))
  expect payload.load_of(1) == 2
}

test "an amplifier has to be warm to transmit, and a repair leaves it cold" {
  var payload = payload_of("c.", [:fail_amplifier(0)])
  expect payload.apply(
    each(Step.warm(0), Step.transmit(0), Step.standby(0), Step.off(0))
  ) fails :amplifier_failed
  payload.apply(:repair(0))
  expect payload.apply(each(Step.transmit(0), Step.standby(0))) fails :amplifier_cold
  payload.apply(:warm(0))
  payload.apply(:transmit(0))
  expect payload == payload_of("c.")
}

test "a jammed switch stays where it is" {
  var payload = payload_of("c.", [:jam(input(1))])
  expect payload.apply(:turn(input(1), :up)) fails :switch_jammed
  payload.apply(:turn(output(1), :up))
  payload.apply(:unjam(input(1)))
  payload.apply(:turn(input(1), :up))
}

test "a step that would change nothing, or names nothing, is refused" {
  var payload = payload_of("c.", [:jam(output(1))])
  pointless: List<Step> = [
    :unmute(0),
    :warm(0),
    :transmit(0),
    :off(1),
    :repair(0),
    :turn(input(1), :straight),
    :jam(output(1)),
    :unjam(input(1)),
  ]
  for step in pointless { expect payload.apply(step) fails :already_so }

  nameless: List<Step> = [:mute(1), :unmute(1), :mute(2), :warm(2), :turn(input(2), :up)]
  for step in nameless { expect payload.apply(step) fails :no_such_unit }
}
