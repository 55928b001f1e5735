part of recovery

proof fn who_is_at_stake(payload: Payload, goal: Goal, count: Size) {
  claim at_stake(payload, goal, count).size <= count
  claim every channel: Size {
    at_stake(payload, goal, count).has(channel)
      == (channel < count and (is_served(payload, channel) or is_lost(payload, goal, channel)))
  }

  if count > 0 { who_is_at_stake(payload, goal, count - 1) }
}

proof fn routes_bound_the_harm(was: Payload, now: Payload, channels: [Size], routes: [Route]) {
  require every route in routes {
    is_served(now, route.channel)
      and keeps_path(was, now, route.channel) == are_set(route.settings, was)
  }

  claim harm_of(was, now, channels).is_within(harm_left_by(routes, was, channels))
}

// Otherwise the state that the routes lead to would itself have beaten them.
proof fn all_who_are_served_have_routes(
  was: Payload,
  now: Payload,
  channels: [Size],
  routes: [Route],
) {
  require every channel in channels { channel < was.size() }
  require every route in routes { is_served(now, route.channel) }
  require harm_left_by(routes, was, channels).is_at_most(harm_of(was, now, channels))
  claim every channel in channels {
    if is_served(now, channel) { has_route(routes, channel) }
  }
}

proof fn no_ready_channel_waits(plan: Plan, goal: Goal, routes: [Route]) {
  require every route in routes {
    route.is_sound(plan.start().size()) and are_set(route.settings, plan.end())
  }

  require every channel: Size {
    if is_lost(plan.start(), goal, channel) and is_served(plan.end(), channel) {
      has_route(routes, channel)
    }
  }

  require every at, step in plan.steps {
    if step is :warm(_) {
      are_ready_routes_finished(routes, plan.start(), plan.states[at])
    }
  }

  claim keeps_no_ready_channel_waiting(plan, goal)

  prove every route in routes {
    if is_ready(plan.start(), plan.end(), goal, route.channel) {
      is_ready_route(route, plan.start())
    }
  } by {
    route_decides_path(route, plan.start(), plan.end())
  }
}

// A rival that restored a channel would have beaten routes that restore none.
proof fn nothing_can_be_restored(payload: Payload, goal: Goal, channels: [Size], routes: [Route]) {
  require every route in routes { is_served(payload, route.channel) }
  require every channel: Size {
    if is_lost(payload, goal, channel) { channels.has(channel) }
  }

  require every rival: Payload {
    if is_alternative(payload, rival, goal.may_preempt) {
      harm_left_by(routes, payload, channels).is_at_most(harm_of(payload, rival, channels))
    }
  }

  claim not can_recover(payload, goal)

  prove every rival: Payload {
    if is_alternative(payload, rival, goal.may_preempt) { not restores_some(payload, rival, goal) }
  }
}

// What a preemption gives up and brings back is all in its harm.
proof fn harm_of_preempting(was: Payload, now: Payload, goal: Goal, channels: [Size]) {
  require goal.may_preempt, keeps_service(was, now, true)
  require every channel in channels { is_served(was, channel) or is_lost(was, goal, channel) }

  spec left_out = harm_of(was, now, channels).left_out
  claim left_out.protected + brought_back(was, now, goal, channels)
    == channels.count(channel => is_lost(was, goal, channel))
  claim left_out.standard == 0 and left_out.preemptible == given_up(was, now, channels)
}

proof fn nobody_is_given_up_needlessly(was: Payload, now: Payload, goal: Goal) {
  require keeps_service(was, now, goal.may_preempt), is_unbeaten(was, now, goal)
  claim gives_up_only_at_need(was, now, goal)

  channels = at_stake(was, goal, was.size())
  who_is_at_stake(was, goal, was.size())
  if goal.may_preempt {
    harm_of_preempting(was, now, goal, channels)
    prove every rival: Payload {
      if is_alternative(was, rival, true)
          and given_up(was, rival, channels) < given_up(was, now, channels) {
        brought_back(was, rival, goal, channels) < brought_back(was, now, goal, channels)
      }
    } by {
      if is_alternative(was, rival, true) { harm_of_preempting(was, rival, goal, channels) }
    }
  } else {
    prove given_up(was, now, channels) == 0
  }
}

// A rival that also served `dark`, and lost none of its class or a higher one, would do less harm.
proof fn serving_more_is_better(
  was: Payload,
  now: Payload,
  rival: Payload,
  channels: [Size],
  dark: Size,
) {
  require channels.has(dark), dark < was.size(), is_served(rival, dark), not is_served(now, dark)
  require every other in channels {
    if is_served(now, other) and not outranks(was, dark, other) { is_served(rival, other) }
  }

  claim not harm_of(was, now, channels).is_at_most(harm_of(was, rival, channels))
}

proof fn no_higher_class_is_passed_over(was: Payload, now: Payload, goal: Goal) {
  require is_unbeaten(was, now, goal)
  claim passes_over_no_higher_class(was, now, goal)

  channels = at_stake(was, goal, was.size())
  who_is_at_stake(was, goal, was.size())
  prove every rival: Payload, dark: Size {
    if is_alternative(was, rival, goal.may_preempt)
        and is_lost(was, goal, dark)
        and not is_served(now, dark)
        and is_served(rival, dark) {
      any other in channels {
        is_served(now, other) and not is_served(rival, other) and not outranks(was, dark, other)
      }
    }
  } by {
    if is_lost(was, goal, dark)
        and not is_served(now, dark)
        and is_served(rival, dark)
        and every other in channels {
          if is_served(now, other) and not outranks(was, dark, other) { is_served(rival, other) }
        } {
      serving_more_is_better(was, now, rival, channels, dark)
    }
  }
}
