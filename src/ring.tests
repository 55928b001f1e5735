fn stations(hops: [Hop]) -> List<Int> { hops.map(hop => Int(hop.station)) }

test "a straight switch joins a channel to its own amplifier" {
  expect trace([:up, :straight], 1, :outer) == [Hop { station: 1, entry: :outer, exit: :amplifier }]
}

test "a signal passes behind straight switches, and around the end of the ring" {
  ring: List<Position> = [:straight, :up, :straight, :up]
  expect stations(trace(ring, 3, :outer)) == [3, 0, 1]
  expect trace(ring, 3, :outer)[2].exit == :amplifier
  expect stations(trace(ring, 1, :amplifier)) == [1, 0, 3]
}

test "switches that face each other join two outer ports" {
  expect trace([:up, :down, :straight], 0, :outer) == [
    Hop { station: 0, entry: :outer, exit: :above },
    Hop { station: 1, entry: :below, exit: :outer },
  ]
}

test "a lone turned switch sends its signal all the way around" {
  expect stations(trace([:down, :straight, :straight], 0, :outer)) == [0, 2, 1, 0]
}

test "every signal leaves the ring, by a path that can be followed back" (ring: List<Position>) {
  port = each(Port.outer, Port.amplifier)
  for station in 0..ring.size {
    there = trace(ring, station, port)
    end = there[there.size - 1]
    back = trace(ring, end.station, end.exit)
    expect back.reversed().map(hop => Hop { ..hop, entry: hop.exit, exit: hop.entry }) == there
  }
}
