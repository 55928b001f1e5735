import ./channel { path_of }
import ./helpers { input, output, payload_of }

fn amplifiers_for(payload: Payload) -> List<Size> {
  routes_for(payload, 0).map(route => route.amplifier).sorted()
}

test "a channel reaches the working amplifiers up to two stations away" {
  expect amplifiers_for(payload_of("c.........")) == [0, 1, 2, 8, 9]
  expect amplifiers_for(payload_of("c.........", [:fail_amplifier(1)])) == [0, 2, 8, 9]
}

test "a signal can pass behind a switch that's jammed straight, but not leave the ring there" {
  jammed = payload_of("c.........", [:jam(each(input(1), output(1)))])
  expect amplifiers_for(jammed) == [0, 2, 8, 9]
}

test "setting a route's switches gives its amplifier, its loss and the channel's own antenna" {
  start = payload_of("c{".".repeat(each(1..10))}", [:mute(0), :off(0)])
  for route in routes_for(start, 0) {
    var payload = copy start
    for setting in route.settings {
      if not setting.is_made(payload) { payload.apply(:turn(setting.switch, setting.position)) }
    }

    path = path_of(payload, 0)
    expect route.is_made(payload) and path.amplifier() == route.amplifier
    expect path.loss() == route.loss and payload.load_of(route.amplifier) == 0
  }
}
