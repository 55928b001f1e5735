import ./channel { channels_of }
import ./helpers { input, payload_of }
import ./payload { Step }

// Each channel that gets a route, with its amplifier.
fn assigned(picture: Str, steps: [Step]) -> List<(Int, Int)> {
  payload = payload_of(picture, steps)
  best_routes(payload, channels_of(payload), may_preempt: false)
    .map(route => (Int(route.channel), Int(route.amplifier)))
}

test "a channel passes behind its neighbor to reach a spare" {
  expect assigned("ccc.cccc", [:fail_amplifier(1)])
    == [(0, 0), (1, 3), (2, 2), (4, 4), (5, 5), (6, 6), (7, 7)]
}

test "a spare that's out of reach takes a shuffle, in strides of two" {
  expect assigned("cccc.ccccc", [:fail_amplifier(0)])
    == [(0, 2), (1, 1), (2, 4), (3, 3), (5, 5), (6, 6), (7, 7), (8, 8), (9, 9)]
}

test "a warm spare is chosen over a nearer cold one, and otherwise the lower loss wins" {
  expect assigned("c.c.cccc", [:fail_amplifier(0)])[0] == (0, 1)
  expect assigned("c..ccccc", [:fail_amplifier(0)])[0] == (0, 1)
  expect assigned("c..ccccc", [:fail_amplifier(0), :warm(2)])[0] == (0, 2)
}

test "a channel is left out if there's no spare, or its own switch is jammed" {
  expect assigned("ccc", [:fail_amplifier(1)]) == [(0, 0), (2, 2)]
  expect assigned("cc.", [:fail_amplifier(1), :jam(input(1))]) == [(0, 0)]
}
