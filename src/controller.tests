import ./helpers { payload_of }
import ./payload { Step }

fn at(time: Duration) -> MonotonicTime { MonotonicTime.distant_past() + time }

fn new_controller() -> Controller { Controller(payload_of("c."), 60s, 100) }

fn Controller.arm_step(edit self, step: Step) -> Ticket { @arm(:step(step)).ticket }

test "an amplifier is warm only after the whole warmup, counted from the execute" {
  var controller = new_controller()
  ticket = controller.arm_step(:warm(1))
  controller.advance(at(100s))
  controller.execute(ticket, at(100s))
  controller.advance(at(160s - 1us))
  expect controller.payload.amplifiers[1] == :off and controller.progress(ticket) == :running
  expect controller.arm_step(:mute(0)) fails CommandRefusal.busy
  controller.advance(at(160s))
  expect controller.payload.amplifiers[1] == :standby and controller.progress(ticket) == :done
}

test "arming twice gives one ticket, and executing it disarms the others" {
  var controller = new_controller()
  mute = controller.arm_step(:mute(0))
  warm = controller.arm_step(:warm(1))
  expect controller.arm_step(:mute(0)) == mute and warm != mute
  controller.execute(mute, at(0s))
  controller.advance(at(1s))
  controller.execute(warm, at(1s))
  expect controller.progress(warm) fails :not_armed
}

test "a late copy of an execute does nothing, even once its ticket is forgotten" {
  var controller = new_controller(), time = 0s
  first = controller.arm_step(:mute(0))
  for round in 0..max_remembered + 2 {
    controller.execute(
      controller.arm_step(if round % 2 == 0 { :mute(0) } else { :unmute(0) }),
      at(time),
    )
    time += 1s
    controller.advance(at(time))
    controller.execute(first, at(time))
    expect controller.run is none
  }

  expect controller.progress(first) fails :not_armed
  expect controller.ended.size == max_remembered
}

test "a plan can be canceled while it's armed or warming up" {
  var controller = new_controller()
  ticket = controller.arm_step(:warm(1))
  if each(false, true) { controller.execute(ticket, at(0s)) }
  controller.advance(at(59s))
  controller.cancel(ticket)
  controller.cancel(ticket)
  controller.execute(ticket, at(59s))
  controller.advance(at(1h))
  expect controller.progress(ticket) == :canceled and controller.payload == payload_of("c.")
}

test "a plan that's done can't be canceled, and nor can an unknown one" {
  var controller = new_controller()
  ticket = controller.arm_step(:mute(0))
  controller.execute(ticket, at(0s))
  controller.advance(at(1s))
  expect controller.cancel(ticket) fails :too_late
  expect controller.cancel(7) fails :not_armed
}
