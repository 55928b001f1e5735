part of sequence

spec fn is_wanted(routes: [Route], switch: Switch, position: Position?) -> Bool {
  any route in routes {
    any setting in route.settings { setting.switch == switch and setting.position == position }
  }
}

spec fn are_warm(routes: [Route], payload: Payload) -> Bool {
  every route in routes {
    payload.amplifiers.get(route.amplifier) is some(amplifier) and amplifier.is_warm()
  }
}

spec fn unmutes_none(was: Payload, now: Payload) -> Bool {
  now.size() == was.size() and every station, drive in was.drives {
    now.drives[station] == drive or (drive is :on and now.drives[station] is :muted)
  }
}

// Nothing that happened between two states has set the routes back.
spec fn heads_for(routes: [Route], was: Payload, now: Payload) -> Bool {
  now.size() == was.size()
    and now.jammed == was.jammed
    and now.classes == was.classes
    and turns_toward(routes, was, now)
    and (every station, amplifier in was.amplifiers {
      now.amplifiers[station] == amplifier
        or (amplifier is not :failed and now.amplifiers[station].is_warm())
    })
    and every route in routes { keeps_power(route, was, now) }
}

spec fn turns_toward(routes: [Route], was: Payload, now: Payload) -> Bool {
  every switch: Switch {
    now.position_of(switch) == was.position_of(switch)
      or is_wanted(routes, switch, now.position_of(switch))
  }
}

// Once a route is set, its power is never cut.
spec fn keeps_power(route: Route, was: Payload, now: Payload) -> Bool {
  if are_set(route.settings, was) {
    (was.drives.get(route.channel) is not some(:on) or now.drives.get(route.channel) is some(:on))
      and (was.amplifiers.get(route.amplifier) is not some(:transmitting)
        or now.amplifiers.get(route.amplifier) is some(:transmitting))
  }
}

spec fn Moves.continues(self, earlier: Moves) -> Bool {
  @routes == earlier.routes
    and @plan.start() == earlier.plan.start()
    and heads_for(@routes, earlier.plan.end(), @plan.end())
}

// The steps that a recovery may take.
spec fn is_on_the_way(routes: [Route], payload: Payload, step: Step) -> Bool {
  match step {
    :warm(_) | :transmit(_) | :unmute(_) => true
    :turn(switch, position) => is_wanted(routes, switch, position)
    :mute(channel) => every route in routes {
      route.channel != channel or not are_set(route.settings, payload)
    }
    :standby(station) => every route in routes {
      route.amplifier != station or not are_set(route.settings, payload)
    }
    :off(_) | :fail_amplifier(_) | :repair(_) | :jam(_) | :unjam(_) | :class(_, _) => false
  }
}

proof fn heads_for_itself(routes: [Route], payload: Payload) {
  claim heads_for(routes, payload, payload)
}

proof fn wanted_settings_stay(routes: [Route], was: Payload, now: Payload) {
  require all_agree(routes), turns_toward(routes, was, now)
  claim every route in routes {
    every setting in route.settings {
      if was.position_of(setting.switch) == setting.position {
        now.position_of(setting.switch) == setting.position
      }
    }
  }

  claim every route in routes {
    if are_set(route.settings, was) { are_set(route.settings, now) }
  }
}

proof fn heads_on(routes: [Route], first: Payload, second: Payload, third: Payload) {
  require all_agree(routes), heads_for(routes, first, second), heads_for(routes, second, third)
  claim heads_for(routes, first, third)
}

proof fn finished_routes_stay(routes: [Route], was: Payload, now: Payload) {
  require all_agree(routes), heads_for(routes, was, now)
  require every route in routes { route.is_sound(was.size()) }
  claim every route in routes {
    if is_finished(route, was) { is_finished(route, now) }
  }
}

// A switch only ever turns to the position that it ends in.
proof fn no_detours(routes: [Route], plan: Plan) {
  require every state in plan.states { turns_toward(routes, plan.start(), state) }
  require every route in routes { are_set(route.settings, plan.end()) }
  claim plan.has_no_detours()

  prove every station: Size {
    if keeps_path(plan.start(), plan.end(), station) {
      every state in plan.states { keeps_path(plan.start(), state, station) }
    }
  } by {
    channel.path_depends_on_its_switches(plan.start(), plan.end(), station)
    prove every state in plan.states { keeps_path(plan.start(), state, station) } by {
      channel.path_depends_on_its_switches(plan.start(), state, station)
    }
  }
}

// A bystander is a working channel whose switches no route needs to turn. It needn't have a route.
spec fn is_bystander(routes: [Route], start: Payload, channel: Size) -> Bool {
  opaque
  is_served(start, channel) and every switch: Switch, position: Position {
    if is_on_path(start, channel, switch) and is_wanted(routes, switch, position) {
      start.position_of(switch) == position
    }
  }
}

spec fn powers_bystanders(routes: [Route], start: Payload, now: Payload) -> Bool {
  every channel: Size {
    if is_bystander(routes, start, channel) {
      now.drives.get(channel) is some(:on)
        and amplifier_reached(start, channel) is some(amplifier)
        and now.amplifiers.get(amplifier) is some(:transmitting)
    }
  }
}

spec fn spares_bystanders(routes: [Route], start: Payload, step: Step) -> Bool {
  match step {
    :mute(channel) => not is_bystander(routes, start, channel)
    :standby(station) => every channel: Size {
      if is_bystander(routes, start, channel) { amplifier_reached(start, channel) != station }
    }
    else => true
  }
}

spec fn is_clear_of_bystanders(routes: [Route], start: Payload, switch: Switch) -> Bool {
  every channel: Size {
    if is_bystander(routes, start, channel) { not is_on_path(start, channel, switch) }
  }
}

proof fn no_bystander_passes(routes: [Route], start: Payload, turn: Setting) {
  require is_wanted(routes, turn.switch, turn.position),
    start.position_of(turn.switch) != turn.position
  claim is_clear_of_bystanders(routes, start, turn.switch)
}

proof fn bystander_keeps_path(routes: [Route], start: Payload, now: Payload, station: Size) {
  require now.size() == start.size(), turns_toward(routes, start, now)
  claim if is_bystander(routes, start, station) { keeps_path(start, now, station) }

  channel.path_depends_on_its_switches(start, now, station)
}

proof fn source_is_no_bystander(
  routes: [Route],
  start: Payload,
  now: Payload,
  source: Size,
  switch: Switch,
) {
  require now.size() == start.size(), turns_toward(routes, start, now)
  require is_clear_of_bystanders(routes, start, switch), now.sends_power(source, switch)
  claim spares_bystanders(
    routes,
    start,
    if switch.side is :input { Step.mute(source) } else { Step.standby(source) },
  )

  prove every station: Size {
    if is_bystander(routes, start, station) { keeps_path(start, now, station) }
  } by {
    bystander_keeps_path(routes, start, now, station)
  }
}

proof fn only_the_moved_are_cut(routes: [Route], plan: Plan) {
  require plan.has_no_detours()
  require every state in plan.states { powers_bystanders(routes, plan.start(), state) }
  require every route in routes { are_set(route.settings, plan.end()) }
  claim plan.cuts_only_whom_it_moves()

  prove every station: Size {
    if is_served(plan.start(), station) and keeps_path(plan.start(), plan.end(), station) {
      is_bystander(routes, plan.start(), station)
    }
  } by {
    channel.path_depends_on_its_switches(plan.start(), plan.end(), station)
  }
}

// Every working channel still has its signal, its amplifier and its switches.
spec fn leaves_the_working(start: Payload, now: Payload) -> Bool {
  now.size() == start.size() and every channel: Size {
    if is_served(start, channel) {
      now.drives.get(channel) is some(:on)
        and amplifier_reached(start, channel) is some(amplifier)
        and now.amplifiers.get(amplifier) is some(:transmitting)
        and every switch: Switch {
          if is_on_path(start, channel, switch) {
            now.position_of(switch) == start.position_of(switch)
          }
        }
    }
  }
}

// The plan's first `count` steps have left every working channel alone.
spec fn has_cut_nobody(plan: Plan, count: Int) -> Bool {
  every at, state in plan.states {
    if at <= count { leaves_the_working(plan.start(), state) }
  }
}

spec fn Moves.spares_the_working(self) -> Bool { has_cut_nobody(@plan, @plan.steps.size) }

spec fn Moves.may_warm(self) -> Bool {
  @spares_the_working() and are_ready_routes_finished(@routes, @plan.start(), @plan.end())
}

spec fn cuts_nobody(start: Payload, step: Step) -> Bool {
  match step {
    :mute(channel) => not is_served(start, channel)
    :standby(station) => every channel: Size {
      if is_served(start, channel) { amplifier_reached(start, channel) != station }
    }
    :turn(switch, _) => not carries_service(start, switch)
    else => step is :warm(_) | :transmit(_) | :unmute(_)
  }
}

proof fn working_channels_are_served(start: Payload, now: Payload) {
  claim every station: Size {
    if leaves_the_working(start, now) and is_served(start, station) {
      keeps_path(start, now, station) and is_served(now, station)
    }
  } by {
    if now.size() == start.size() { channel.path_depends_on_its_switches(start, now, station) }
  }
}

proof fn warming_cuts_nobody(plan: Plan) {
  require every at, step in plan.steps {
    if step is :warm(_) { has_cut_nobody(plan, at + 1) }
  }

  claim plan.warms_before_it_cuts()

  prove every state in plan.states {
    every station: Size {
      if leaves_the_working(plan.start(), state) and is_served(plan.start(), station) {
        is_served(state, station)
      }
    }
  } by {
    working_channels_are_served(plan.start(), state)
  }
}
