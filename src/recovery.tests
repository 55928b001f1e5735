import ./helpers { input, payload_of }
import ./notation { step_text }
import ./payload { Class, Step }

fn steps_of(plan: Plan) -> Text { plan.steps.map(step => step_text(step)).join(", ") }

test "a spare warms up first, and a neighbor that's passed behind isn't touched" {
  plan = plan_recovery(payload_of("cc.ccccc", [:fail_amplifier(0)]), Goal {})
  expect steps_of(plan)
    == "warm A3, mute C1, turn I1 up, turn I3 up, turn O1 up, turn O3 up, transmit A3, unmute C1"
  expect plan.rerouted() == [0] and plan.interrupted() == []
}

test "each channel of a long shuffle is out only while its own two switches turn" {
  plan = plan_recovery(payload_of("cccccc.cccccccc", [:fail_amplifier(0)]), Goal {})
  expect plan.rerouted() == [0, 2, 4] and plan.interrupted() == [2, 4]
  expect plan.outage(each(2, 4), 180s) == 1.3s
}

test "an amplifier that was only switched off is brought back where it is" {
  plan = plan_recovery(payload_of("cc.", [:off(0)]), Goal {})
  expect steps_of(plan) == "warm A1, transmit A1"
  expect plan.rerouted() == []
}

test "with one spare for two channels, the operator can choose" {
  payload = payload_of("cc.", [:fail_amplifier(0), :fail_amplifier(1)])
  chosen = each(0, 1)
  end = plan_recovery(payload, Goal { only: chosen }).end()
  expect is_in_service(end, chosen) and not is_in_service(end, 1 - chosen)
}

test "with one spare for two channels, the higher class gets it" {
  (higher, lower) = each(
    (Class.protected, Class.standard),
    (Class.protected, Class.preemptible),
    (Class.standard, Class.preemptible),
  )
  chosen = each(0, 1)
  var payload = payload_of("cc.", [:fail_amplifier(0), :fail_amplifier(1)])
  if higher is not :standard { payload.apply(:class(chosen, higher)) }
  if lower is not :standard { payload.apply(:class(1 - chosen, lower)) }
  end = plan_recovery(payload, Goal {}).end()
  expect is_in_service(end, chosen) and not is_in_service(end, 1 - chosen)
}

test "a recovery moves the lower class, even if that loses more" {
  // C1 can take A3 if C3 moves one station to a spare, or A6 if C6 moves two.
  step = each(Step.class(5, :preemptible), Step.class(2, :protected))
  payload =
    payload_of("ccc.ccc", [:fail_amplifier(0), :jam(input(1)), :jam(input(4)), :jam(input(6))])
  expect plan_recovery(payload, Goal {}).interrupted() == [2]
  expect plan_recovery(payload.after(step) else panic("refused"), Goal {}).interrupted() == [5]
}

test "a recovery that can do nothing says why" {
  expect plan_recovery(payload_of("cc."), Goal {}) fails RecoveryRefusal.nothing_to_recover
  expect plan_recovery(
    payload_of("cc.", [:mute(0)]),
    Goal {},
  ) fails RecoveryRefusal.nothing_to_recover
  expect plan_recovery(payload_of("cc.", [:off(1)]), Goal {
    only: 0,
  }) fails RecoveryRefusal.nothing_to_recover

  expect plan_recovery(payload_of("cc.", [:mute(0)]), Goal { only: 0 }) fails Refusal.channel_muted

  expect plan_recovery(payload_of("cc."), Goal { only: each(2, 3) }) fails Refusal.no_such_unit
  expect plan_recovery(
    payload_of("cc.", [:fail_amplifier(0), :jam(input(0))]),
    Goal {},
  ) fails RecoveryRefusal.no_route
}

const preempt = Goal { may_preempt: true }

test "only `preempt` gives up a channel, and only a preemptible one" {
  var payload = payload_of("cc", [:class(0, :protected), :fail_amplifier(0)])
  expect plan_recovery(payload, preempt) fails RecoveryRefusal.no_route
  payload.apply(:class(1, :preemptible))
  expect plan_recovery(payload, Goal {}) fails RecoveryRefusal.no_route
  plan = plan_recovery(payload, preempt)
  expect is_in_service(plan.end(), 0) and plan.left_dark() == [1]
}

test "nobody is given up to save a warmup or a shuffle" {
  classes: List<Step> = [:class(0, :protected), :class(1, :preemptible), :class(2, :preemptible)]
  plan = plan_recovery(payload_of("cccccc.cccccccc", classes + [:fail_amplifier(0)]), preempt)
  expect plan.interrupted() == [2, 4] and plan.left_dark() == []
}

test "a channel that's given up stays in service until the warmups are over" {
  classes: List<Step> = [:class(0, :protected), :class(1, :protected), :class(2, :preemptible)]
  payload = payload_of("ccc.", classes + [:fail_amplifier(0), :fail_amplifier(1)])
  plan = plan_recovery(payload, preempt)
  expect plan.left_dark() == [2] and plan.steps.filter(step => step is :warm(_)) == [:warm(3)]
  expect plan.steps[0] == :warm(3) and is_in_service(plan.states[1], 2)
}

test "`preempt` gives the first refusal that applies" {
  var payload = payload_of("cc.", [:mute(0), :fail_amplifier(1)])
  expect plan_recovery(payload, Goal { ..preempt, only: each(2, 3) }) fails Refusal.no_such_unit
  expect plan_recovery(payload, preempt) fails RecoveryRefusal.nothing_to_recover
  first = Goal { ..preempt, only: 0 }
  expect plan_recovery(payload, first) fails RecoveryRefusal.not_protected
  payload.apply(:class(0, :protected))
  expect plan_recovery(payload, first) fails Refusal.channel_muted
  expect plan_recovery(payload, preempt) fails RecoveryRefusal.nothing_to_recover
  payload.apply(:unmute(0))
  expect plan_recovery(payload, first) fails RecoveryRefusal.nothing_to_recover
  for step in [Step.fail_amplifier(0), Step.fail_amplifier(2)] { payload.apply(step) }
  expect plan_recovery(payload, first) fails RecoveryRefusal.no_route
}

test "a shuffle starts from the channel that's given up, so nobody else is out for longer" {
  steps: List<Step> = [:class(0, :protected), :class(6, :preemptible), :fail_amplifier(0)]
  plan = plan_recovery(payload_of("ccccccccccccccc", steps), preempt)
  expect plan.interrupted() == [2, 4, 6] and plan.left_dark() == [6]
  expect plan.outage(each(2, 4), 180s) == 1.3s
}
