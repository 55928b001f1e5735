import ./helpers { input, output, payload_of }
import ./payload { Step }

// Moves the first channel to the amplifier at a station above it.
fn moved_to(station: Size) -> Payload {
  var steps: List<Step> = [:mute(0), :standby(0), :warm(station)]
  for switch in [input(0), input(station), output(0), output(station)] {
    steps.push(:turn(switch, :up))
  }

  payload_of("c.......", steps + [:transmit(station), :unmute(0)])
}

test "each station of distance adds 0.70 dB, and the third is over the budget" {
  expect path_of(payload_of("c."), 0).loss() == 0.25
  expect path_of(moved_to(1), 0).loss() == 0.95
  expect path_of(moved_to(2), 0).loss() == 1.65
  expect path_of(moved_to(3), 0).loss() == 2.35
  expect condition_of(moved_to(2), 0) == :in_service
  expect condition_of(moved_to(3), 0) == :over_budget
}

test "a channel's condition says what's wrong with it" {
  expect condition_of(payload_of("c."), 0) == :in_service
  expect condition_of(payload_of("c.", [:fail_amplifier(0), :mute(0)]), 0) == :muted
  expect condition_of(payload_of("c.", [:fail_amplifier(0)]), 0) == :amplifier_failed
  expect condition_of(payload_of("c.", [each(Step.off(0), Step.standby(0))]), 0) == :amplifier_idle

  terminated =
    payload_of("c.", [:mute(0), :turn(input(0), :up), :turn(input(1), :down), :unmute(0)])
  expect condition_of(terminated, 0) == :no_amplifier
  expect path_of(terminated, 0).loss() == 0.70

  dumped: List<Step> = [:standby(0), :turn(output(0), :up), :turn(output(1), :up), :transmit(0)]
  expect condition_of(payload_of("c.", dumped), 0) == :misrouted
}

test "a failure doesn't change a path" {
  expect path_of(payload_of("c.", [:fail_amplifier(0)]), 0) == path_of(payload_of("c."), 0)
}
