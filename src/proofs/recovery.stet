part of recovery

proof fn who_is_at_stake(payload: Payload, goal: Goal, count: Size) {
  claim at_stake(payload, goal, count).size <= count
  claim every channel: Size {
    at_stake(payload, goal, count).has(channel)
      == (channel < count and (is_served(payload, channel) or is_lost(payload, goal, channel)))
  }

  if count > 0 { who_is_at_stake(payload, goal, count - 1) }
}

proof fn routes_bound_the_harm(was: Payload, now: Payload, channels: [Size], routes: [Route]) {
  require every route in routes {
    is_served(now, route.channel)
      and keeps_path(was, now, route.channel) == are_set(route.settings, was)
  }

  claim harm_of(was, now, channels).is_within(harm_left_by(routes, was, channels))
}

// A rival that restored a channel would have beaten routes that restore none.
proof fn nothing_can_be_restored(payload: Payload, goal: Goal, channels: [Size], routes: [Route]) {
  require every route in routes { is_served(payload, route.channel) }
  require every channel: Size {
    if is_lost(payload, goal, channel) { channels.has(channel) }
  }

  require every rival: Payload {
    if is_alternative(payload, rival, goal.may_preempt) {
      harm_left_by(routes, payload, channels).is_at_most(harm_of(payload, rival, channels))
    }
  }

  claim not can_recover(payload, goal)

  prove every rival: Payload {
    if is_alternative(payload, rival, goal.may_preempt) { not restores_some(payload, rival, goal) }
  }
}
