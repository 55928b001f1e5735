part of channel

// Two channels' signals never reach the same amplifier, whether they're served or not.
pub proof fn inputs_are_not_shared(payload: Payload, one: Size, other: Size) {
  require one != other, amplifier_reached(payload, other) is not none
  claim amplifier_reached(payload, one) != amplifier_reached(payload, other)

  if amplifier_reached(payload, one) is not none {
    ring.ways_in_end_apart(payload.input, one, other)
  }
}

// A channel keeps its path exactly when every switch on that path keeps its position.
pub proof fn path_depends_on_its_switches(was: Payload, now: Payload, channel: Int) {
  require now.size() == was.size()
  claim keeps_path(was, now, channel) == keeps_path(now, was, channel)
  claim keeps_path(was, now, channel) == every switch: Switch {
    if is_on_path(was, channel, switch) { now.position_of(switch) == was.position_of(switch) }
  }

  ring.path_depends_on_its_switches(was.input, now.input, channel, :outer)
  prove every hop in hops_from(was.input, channel, :outer) {
    switch = Switch { side: :input, station: hop.station }
    is_on_path(was, channel, switch)
      and was.position_of(switch) == was.input.get(hop.station)
      and now.position_of(switch) == now.input.get(hop.station)
  }

  if amplifier_reached(was, channel) is some(amplifier) {
    ring.path_depends_on_its_switches(was.output, now.output, amplifier, :amplifier)
    prove every hop in hops_from(was.output, amplifier, :amplifier) {
      switch = Switch { side: :output, station: hop.station }
      is_on_path(was, channel, switch)
        and was.position_of(switch) == was.output.get(hop.station)
        and now.position_of(switch) == now.output.get(hop.station)
    }
  }
}
