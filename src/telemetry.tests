import ./helpers { input, output, payload_of }
import ./payload { Step }

fn trace_after(steps: [Step]) -> List<Text> {
  layout = Layout.parse("Ann,spare,spare,Bob") else panic("a bad layout")
  trace_lines(layout, payload_of("c..c", steps), 0)
}

test "a trace names the antenna that a path really reaches, and a margin that's overspent" {
  var steps: List<Step> = [:mute(0), :mute(3), :standby(0), :standby(3)]
  for switch in [input(0), input(3), output(3)] { steps.push(:turn(switch, :up)) }
  expect trace_after(steps + [:turn(output(0), :up), :transmit(3), :unmute(0)]) == [
    "C1 Ann A4 2.35dB over-budget",
    "I1 outer -> above",
    "I2 below -> above",
    "I3 below -> above",
    "I4 below -> amplifier",
    "A4 transmitting",
    "O4 amplifier -> below",
    "O3 above -> below",
    "O2 above -> below",
    "O1 above -> outer",
    "ends antenna C1",
    "margin -0.35dB",
  ]

  // The power goes all the way around, to Bob's antenna.
  strayed = trace_after(steps + [:transmit(3), :unmute(0)])
  expect strayed[0] == "C1 Ann A4 2.55dB misrouted"
  expect strayed.last_items(3) == ["O4 above -> outer", "ends antenna C4", "margin -0.55dB"]
}

fn end_after(picture: Str, steps: [Step]) -> Text {
  payload = payload_of(picture, steps)
  path_end(payload, path_of(payload, 0))
}

test "a trace says where a stray path ends" {
  facing_inputs: List<Step> = [:turn(input(0), :up), :turn(input(1), :down)]
  expect end_after("c.", [:mute(0)] + facing_inputs) == "termination"
  expect end_after("cc", [:mute(0), :mute(1)] + facing_inputs) == "receiver C2"
  expect end_after("c.", [:off(0), :turn(output(0), :up), :turn(output(1), :up)]) == "dummy-load"
  expect end_after("c.", [:off(0), :turn(output(0), :up), :turn(output(1), :down)])
    == "amplifier A2"
}
