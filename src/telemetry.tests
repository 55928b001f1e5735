import ./helpers { input, output, payload_of }
import ./payload { Step }

fn end_after(picture: Str, steps: [Step]) -> Text {
  payload = payload_of(picture, steps)
  path_end(payload, path_of(payload, 0))
}

test "a trace says where a stray path ends" {
  facing_inputs: List<Step> = [:turn(input(0), :up), :turn(input(1), :down)]
  expect end_after("c.", [:mute(0)] + facing_inputs) == "termination"
  expect end_after("cc", [:mute(0), :mute(1)] + facing_inputs) == "receiver C2"
  expect end_after("c.", [:off(0), :turn(output(0), :up), :turn(output(1), :up)]) == "dummy-load"
  expect end_after("c.", [:off(0), :turn(output(0), :up), :turn(output(1), :down)])
    == "amplifier A2"
}
