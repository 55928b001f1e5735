import ./helpers { input, payload_of }
import ./notation { step_text }
import ./payload { Class, Step }

fn steps_of(plan: Plan) -> Text { plan.steps.map(step => step_text(step)).join(", ") }

test "a spare warms up first, and a neighbor that's passed behind isn't touched" {
  plan = plan_recovery(payload_of("cc.ccccc", [:fail_amplifier(0)]), none)
  expect steps_of(plan)
    == "warm A3, mute C1, turn I1 up, turn I3 up, turn O1 up, turn O3 up, transmit A3, unmute C1"
  expect plan.rerouted() == [0] and plan.interrupted() == []
}

test "each channel of a long shuffle is out only while its own two switches turn" {
  plan = plan_recovery(payload_of("cccccc.cccccccc", [:fail_amplifier(0)]), none)
  expect plan.rerouted() == [0, 2, 4] and plan.interrupted() == [2, 4]
  expect plan.outage(each(2, 4), 180s) == 1.3s
}

test "an amplifier that was only switched off is brought back where it is" {
  plan = plan_recovery(payload_of("cc.", [:off(0)]), none)
  expect steps_of(plan) == "warm A1, transmit A1"
  expect plan.rerouted() == []
}

test "with one spare for two channels, the operator can choose" {
  payload = payload_of("cc.", [:fail_amplifier(0), :fail_amplifier(1)])
  chosen = each(0, 1)
  end = plan_recovery(payload, chosen).end()
  expect is_in_service(end, chosen) and not is_in_service(end, 1 - chosen)
}

test "with one spare for two channels, the higher class gets it" {
  (higher, lower) = each(
    (Class.protected, Class.standard),
    (Class.protected, Class.preemptible),
    (Class.standard, Class.preemptible),
  )
  chosen = each(0, 1)
  var payload = payload_of("cc.", [:fail_amplifier(0), :fail_amplifier(1)])
  if higher is not :standard { payload.apply(:class(chosen, higher)) }
  if lower is not :standard { payload.apply(:class(1 - chosen, lower)) }
  end = plan_recovery(payload, none).end()
  expect is_in_service(end, chosen) and not is_in_service(end, 1 - chosen)
}

test "a recovery moves the lower class, even if that loses more" {
  // C1 can take A3 if C3 moves one station to a spare, or A6 if C6 moves two.
  step = each(Step.class(5, :preemptible), Step.class(2, :protected))
  payload =
    payload_of("ccc.ccc", [:fail_amplifier(0), :jam(input(1)), :jam(input(4)), :jam(input(6))])
  expect plan_recovery(payload, none).interrupted() == [2]
  expect plan_recovery(payload.after(step) else panic("refused"), none).interrupted() == [5]
}

test "a recovery that can do nothing says why" {
  expect plan_recovery(payload_of("cc."), none) fails RecoveryRefusal.nothing_to_recover
  expect plan_recovery(payload_of("cc.", [:mute(0)]), none) fails RecoveryRefusal.nothing_to_recover
  expect plan_recovery(payload_of("cc.", [:off(1)]), 0) fails RecoveryRefusal.nothing_to_recover
  expect plan_recovery(payload_of("cc.", [:mute(0)]), 0) fails RecoveryRefusal.channel_muted
  expect plan_recovery(payload_of("cc."), each(2, 3)) fails Refusal.no_such_unit
  expect plan_recovery(
    payload_of("cc.", [:fail_amplifier(0), :jam(input(0))]),
    none,
  ) fails RecoveryRefusal.no_route
}
