part of home

// Only the channel's own signal, amplifier and switches, and the amplifier that it reached, are
// disturbed.
spec fn disturbs_only_its_own(was: Payload, now: Payload, own: Size) -> Bool {
  now.size() == was.size() and every station in 0..was.size() {
    (station == own or now.drives[station] == was.drives[station])
      and is_same_or_straightened(was.input, now.input, station, own)
      and is_same_or_straightened(was.output, now.output, station, own)
      and if was.amplifiers[station] is :transmitting {
        now.amplifiers[station] is :transmitting
          or station == own
          or amplifier_reached(was, own) == station
      }
  }
}

spec fn is_same_or_straightened(was: [Position], now: [Position], station: Int, own: Size) -> Bool {
  now.get(station) == was.get(station) or (station == own and now.get(station) is some(:straight))
}

// A working channel powers its whole path, so none of it is among the switches that turn.
proof fn others_stay_served(was: Payload, now: Payload, own: Size, other: Size) {
  require can_go_home(was, own), disturbs_only_its_own(was, now, own)
  require other != own, is_served(was, other)
  claim is_served(now, other)

  channel.inputs_are_not_shared(was, own, other)
  channel.path_depends_on_its_switches(was, now, other)
}

proof fn the_rest_are_left(plan: Plan, own: Size) {
  require can_go_home(plan.start(), own)
  require every state in plan.states { disturbs_only_its_own(plan.start(), state, own) }
  claim every state in plan.states {
    every other: Size {
      if other != own and is_served(plan.start(), other) { is_served(state, other) }
    }
  } by {
    if other != own and is_served(plan.start(), other) {
      others_stay_served(plan.start(), state, own, other)
    }
  }

  claim every state in plan.states {
    every switch: Switch {
      switch.station == own or state.position_of(switch) == plan.start().position_of(switch)
    }
  }
}
