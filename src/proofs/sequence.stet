part of sequence

spec fn is_wanted(routes: [Route], switch: Switch, position: Position?) -> Bool {
  any route in routes {
    any setting in route.settings { setting.switch == switch and setting.position == position }
  }
}

spec fn are_warm(routes: [Route], payload: Payload) -> Bool {
  every route in routes {
    payload.amplifiers.get(route.amplifier) is some(amplifier) and amplifier.is_warm()
  }
}

spec fn unmutes_none(was: Payload, now: Payload) -> Bool {
  now.size() == was.size() and every station, drive in was.drives {
    now.drives[station] == drive or (drive is :on and now.drives[station] is :muted)
  }
}

// Nothing that happened between two states has set the routes back.
spec fn heads_for(routes: [Route], was: Payload, now: Payload) -> Bool {
  now.size() == was.size()
    and now.jammed == was.jammed
    and now.classes == was.classes
    and turns_toward(routes, was, now)
    and (every station, amplifier in was.amplifiers {
      now.amplifiers[station] == amplifier
        or (amplifier is not :failed and now.amplifiers[station].is_warm())
    })
    and every route in routes { keeps_power(route, was, now) }
}

spec fn turns_toward(routes: [Route], was: Payload, now: Payload) -> Bool {
  every switch: Switch {
    now.position_of(switch) == was.position_of(switch)
      or is_wanted(routes, switch, now.position_of(switch))
  }
}

// Once a route is set, its power is never cut.
spec fn keeps_power(route: Route, was: Payload, now: Payload) -> Bool {
  if are_set(route.settings, was) {
    (was.drives.get(route.channel) is not some(:on) or now.drives.get(route.channel) is some(:on))
      and (was.amplifiers.get(route.amplifier) is not some(:transmitting)
        or now.amplifiers.get(route.amplifier) is some(:transmitting))
  }
}

spec fn Moves.continues(self, earlier: Moves) -> Bool {
  @routes == earlier.routes
    and @plan.start() == earlier.plan.start()
    and heads_for(@routes, earlier.plan.end(), @plan.end())
}

// The steps that a recovery may take.
spec fn is_on_the_way(routes: [Route], payload: Payload, step: Step) -> Bool {
  match step {
    :warm(_) | :transmit(_) | :unmute(_) => true
    :turn(switch, position) => is_wanted(routes, switch, position)
    :mute(channel) => every route in routes {
      route.channel != channel or not are_set(route.settings, payload)
    }
    :standby(station) => every route in routes {
      route.amplifier != station or not are_set(route.settings, payload)
    }
    :off(_) | :fail_amplifier(_) | :repair(_) | :jam(_) | :unjam(_) | :class(_, _) => false
  }
}

proof fn heads_for_itself(routes: [Route], payload: Payload) {
  claim heads_for(routes, payload, payload)
}

proof fn wanted_settings_stay(routes: [Route], was: Payload, now: Payload) {
  require all_agree(routes), turns_toward(routes, was, now)
  claim every route in routes {
    every setting in route.settings {
      if was.position_of(setting.switch) == setting.position {
        now.position_of(setting.switch) == setting.position
      }
    }
  }

  claim every route in routes {
    if are_set(route.settings, was) { are_set(route.settings, now) }
  }
}

proof fn heads_on(routes: [Route], first: Payload, second: Payload, third: Payload) {
  require all_agree(routes), heads_for(routes, first, second), heads_for(routes, second, third)
  claim heads_for(routes, first, third)
}

proof fn finished_routes_stay(routes: [Route], was: Payload, now: Payload) {
  require all_agree(routes), heads_for(routes, was, now)
  require every route in routes { route.is_sound(was.size()) }
  claim every route in routes {
    if is_finished(route, was) { is_finished(route, now) }
  }
}

// A switch only ever turns to the position that it ends in.
proof fn no_detours(routes: [Route], plan: Plan) {
  require every state in plan.states { turns_toward(routes, plan.start(), state) }
  require every route in routes { are_set(route.settings, plan.end()) }
  claim plan.has_no_detours()

  prove every station: Size {
    if keeps_path(plan.start(), plan.end(), station) {
      every state in plan.states { keeps_path(plan.start(), state, station) }
    }
  } by {
    channel.path_depends_on_its_switches(plan.start(), plan.end(), station)
    prove every state in plan.states { keeps_path(plan.start(), state, station) } by {
      channel.path_depends_on_its_switches(plan.start(), state, station)
    }
  }
}

// A channel is *left alone* while it keeps the signal, the amplifier and the switches that it had
// at the start. These three say that of one state, of one step and of every state of a plan.

spec fn state_leaves_alone(start: Payload, now: Payload, channel: Size) -> Bool {
  now.drives.get(channel) is some(:on)
    and amplifier_reached(start, channel) is some(amplifier)
    and now.amplifiers.get(amplifier) is some(:transmitting)
    and every switch: Switch {
      if is_on_path(start, channel, switch) { now.position_of(switch) == start.position_of(switch) }
    }
}

spec fn step_leaves_alone(start: Payload, step: Step, channel: Size) -> Bool {
  match step {
    :mute(muted) => muted != channel
    :standby(station) => amplifier_reached(start, channel) != station
    :turn(switch, _) => not is_on_path(start, channel, switch)
    else => step is :warm(_) | :transmit(_) | :unmute(_)
  }
}

spec fn plan_leaves_alone(plan: Plan, channel: Size) -> Bool {
  every state in plan.states { state_leaves_alone(plan.start(), state, channel) }
}

// The ready channels are back and every amplifier is warm, so nobody who's cut now has to wait for
// either.
spec fn Moves.may_interrupt(self) -> Bool {
  are_ready_routes_finished(@routes, @plan.start(), @plan.end()) and are_warm(@routes, @plan.end())
}

// Every working channel has to be left alone until the plan may interrupt, and a bystander always.
spec fn Moves.must_leave_alone(self, channel: Size) -> Bool {
  is_served(@plan.start(), channel)
    and (not @may_interrupt() or is_bystander(@routes, @plan.start(), channel))
}

// No route needs to turn a switch on this channel's path. It needn't have a route itself.
spec fn is_bystander(routes: [Route], start: Payload, channel: Size) -> Bool {
  every switch: Switch, position: Position {
    if is_on_path(start, channel, switch) and is_wanted(routes, switch, position) {
      start.position_of(switch) == position
    }
  }
}

spec fn Moves.may_turn(self, switch: Switch) -> Bool {
  every channel: Size {
    if @must_leave_alone(channel) { not is_on_path(@plan.start(), channel, switch) }
  }
}

spec fn Moves.may_move(self, route: Route) -> Bool {
  @may_interrupt() or turns_clear_of_service(route, @plan.start())
}

spec fn Moves.may_warm(self) -> Bool {
  not are_warm(@routes, @plan.end())
    and are_ready_routes_finished(@routes, @plan.start(), @plan.end())
}

proof fn Moves.needed_turn_is_allowed(self, route: Route, turn: Setting) {
  require @routes.has(route), route.settings.has(turn), @may_move(route)
  require @plan.end().position_of(turn.switch) != turn.position
  claim @may_turn(turn.switch)
}

proof fn left_alone_is_served(start: Payload, now: Payload) {
  require now.size() == start.size()
  claim every station: Size {
    if is_served(start, station) and state_leaves_alone(start, now, station) {
      keeps_path(start, now, station) and is_served(now, station)
    }
  } by {
    channel.path_depends_on_its_switches(start, now, station)
  }
}

proof fn plan_serves_whom_it_leaves_alone(plan: Plan) {
  claim every state in plan.states {
    every channel: Size {
      if is_served(plan.start(), channel) and plan_leaves_alone(plan, channel) {
        is_served(state, channel)
      }
    }
  } by {
    left_alone_is_served(plan.start(), state)
  }
}

proof fn leaving_all_alone_cuts_nobody(plan: Plan) {
  require every channel: Size {
    if is_served(plan.start(), channel) { plan_leaves_alone(plan, channel) }
  }

  claim plan.warms_before_it_cuts()

  plan_serves_whom_it_leaves_alone(plan)
}

// A working channel that ends on the path that it started on was a bystander.
proof fn only_the_moved_are_cut(routes: [Route], plan: Plan) {
  require every channel: Size {
    if is_served(plan.start(), channel) and is_bystander(routes, plan.start(), channel) {
      plan_leaves_alone(plan, channel)
    }
  }

  require every route in routes { are_set(route.settings, plan.end()) }
  claim plan.cuts_only_whom_it_moves()

  prove every station: Size {
    if keeps_path(plan.start(), plan.end(), station) { is_bystander(routes, plan.start(), station) }
  } by {
    channel.path_depends_on_its_switches(plan.start(), plan.end(), station)
  }

  plan_serves_whom_it_leaves_alone(plan)
}
