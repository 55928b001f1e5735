// Plans a recovery: which channels to bring back, by which routes, and in what order.
part proofs/recovery

import ./channel {
  amplifier_reached, carries_service, channels_of, is_in_service, is_on_path, is_served, keeps_path,
}
import ./harm { harm_of, is_alternative, keeps_service, must_keep }
import ./payload { Class, Payload, Refusal, Switch }
import ./plan { Plan }
import ./route { Route, are_set, route_decides_path }
import ./search { best_routes, harm_left_by, has_route, stays }
import ./sequence { are_ready_routes_finished, is_ready_route, sequence }

// `recover` asks for every lost channel, or `only` one. `preempt` asks for just the protected ones,
// and may give up preemptible channels for them.
pub data Goal { only: Size? = none, may_preempt: Bool = false }

pub type RecoveryRefusal = not_protected | nothing_to_recover | no_route

// An operator wants this channel back.
pub spec fn is_lost(payload: Payload, goal: Goal, channel: Size) -> Bool {
  (goal.only is none or goal.only == channel)
    and (not goal.may_preempt or payload.classes.get(channel) is some(:protected))
    and payload.drives.get(channel) is some(:on)
    and not is_served(payload, channel)
}

// The channels that are working, or that a recovery should bring back, among the first `count`
// stations.
pub spec fn at_stake(payload: Payload, goal: Goal, count: Size) -> [Size] {
  if count == 0 { return [] }
  last = Size(count - 1)
  earlier = at_stake(payload, goal, last)
  if is_served(payload, last) or is_lost(payload, goal, last) { earlier + [last] } else { earlier }
}

pub spec fn restores_some(was: Payload, now: Payload, goal: Goal) -> Bool {
  any channel: Size { is_lost(was, goal, channel) and is_served(now, channel) }
}

pub spec fn can_recover(payload: Payload, goal: Goal) -> Bool {
  any rival: Payload {
    is_alternative(payload, rival, goal.may_preempt) and restores_some(payload, rival, goal)
  }
}

// No other state does less harm to the channels at stake.
pub spec fn is_unbeaten(was: Payload, now: Payload, goal: Goal) -> Bool {
  channels = at_stake(was, goal, was.size())
  every rival: Payload {
    if is_alternative(was, rival, goal.may_preempt) {
      harm_of(was, now, channels).is_at_most(harm_of(was, rival, channels))
    }
  }
}

pub spec fn given_up(was: Payload, now: Payload, channels: [Size]) -> Int {
  channels.count(channel => is_served(was, channel) and not is_served(now, channel))
}

pub spec fn brought_back(was: Payload, now: Payload, goal: Goal, channels: [Size]) -> Int {
  channels.count(channel => is_lost(was, goal, channel) and is_served(now, channel))
}

// Only `preempt` gives up a channel, only a preemptible one, and only if giving up fewer would
// bring back fewer of those that were asked for.
pub spec fn gives_up_only_at_need(was: Payload, now: Payload, goal: Goal) -> Bool {
  channels = at_stake(was, goal, was.size())
  (every channel: Size {
    if is_served(was, channel) and not is_served(now, channel) {
      goal.may_preempt and was.classes.get(channel) is some(:preemptible)
    }
  })
    and every rival: Payload {
      if is_alternative(was, rival, goal.may_preempt)
          and given_up(was, rival, channels) < given_up(was, now, channels) {
        brought_back(was, rival, goal, channels) < brought_back(was, now, goal, channels)
      }
    }
}

spec fn outranks(payload: Payload, one: Size, other: Size) -> Bool {
  match payload.classes.get(one) {
    some(:protected) => payload.classes.get(other) is some(:standard | :preemptible)
    some(:standard) => payload.classes.get(other) is some(:preemptible)
    some(:preemptible) | none => false
  }
}

// Any way to bring back a channel that was passed over would cost one that it doesn't outrank.
pub spec fn passes_over_no_higher_class(was: Payload, now: Payload, goal: Goal) -> Bool {
  every rival: Payload, dark: Size {
    if is_alternative(was, rival, goal.may_preempt)
        and is_lost(was, goal, dark)
        and not is_served(now, dark)
        and is_served(rival, dark) {
      any other: Size {
        is_lost(was, goal, other)
          and is_served(now, other)
          and not is_served(rival, other)
          and not outranks(was, dark, other)
      }
    }
  }
}

// The channel was asked for, and comes back on an amplifier that was warm already. No switch that
// turns for it was on a working channel's path.
pub spec fn is_ready(was: Payload, now: Payload, goal: Goal, channel: Size) -> Bool {
  is_lost(was, goal, channel)
    and is_served(now, channel)
    and amplifier_reached(now, channel) is some(amplifier)
    and was.amplifiers.get(amplifier) is some(:standby | :transmitting)
    and every switch: Switch {
      if is_on_path(now, channel, switch) and now.position_of(switch) != was.position_of(switch) {
        not carries_service(was, switch)
      }
    }
}

// Every ready channel is in service during every warmup.
pub spec fn keeps_no_ready_channel_waiting(plan: Plan, goal: Goal) -> Bool {
  opaque
  every at, step in plan.steps {
    if step is :warm(_) {
      every channel: Size {
        if is_ready(plan.start(), plan.end(), goal, channel) { is_served(plan.states[at], channel) }
      }
    }
  }
}

// A recovery never costs a customer a channel that it must keep, or cuts one that it doesn't move.
// It leaves the same channels muted and in the same classes, and it's the best there is.
pub spec fn is_recovery(plan: Plan, goal: Goal) -> Bool {
  keeps_service(plan.start(), plan.end(), goal.may_preempt)
    and plan.cuts_only_whom_it_moves()
    and plan.warms_before_it_cuts()
    and keeps_no_ready_channel_waiting(plan, goal)
    and plan.end().drives == plan.start().drives
    and plan.end().classes == plan.start().classes
    and restores_some(plan.start(), plan.end(), goal)
    and is_unbeaten(plan.start(), plan.end(), goal)
    and gives_up_only_at_need(plan.start(), plan.end(), goal)
    and passes_over_no_higher_class(plan.start(), plan.end(), goal)
}

// Brings back the lost channels that the goal asks for. A channel that an operator has muted stays
// muted.
pub fn plan_recovery(payload: Payload, goal: Goal) -> Plan {
  claim if succeeds { result.start() == payload and result.has_no_detours() }
  claim if succeeds { is_recovery(result, goal) }

  // An operator gets a plan whenever a channel could be brought back.
  claim succeeds == can_recover(payload, goal)
  claim never panics
  claim terminates

  lost = lost_channels(payload, goal)
  var channels = List<Size>()
  for station in 0..payload.size() {
    invariant channels == at_stake(payload, goal, station)

    if is_in_service(payload, station) or lost.has(station) { channels.push(station) }
  }

  proof who_is_at_stake(payload, goal, payload.size())
  routes = best_routes(payload, channels, goal.may_preempt)
  if not routes.any(route => lost.has(route.channel)) {
    proof nothing_can_be_restored(payload, goal, channels, routes)
    fail RecoveryRefusal.no_route
  }

  plan = sequence(payload, routes)
  prove every route in routes {
    keeps_path(payload, plan.end(), route.channel) == are_set(route.settings, payload)
  } by {
    route_decides_path(route, payload, plan.end())
  }

  prove every channel: Size {
    if must_keep(payload, goal.may_preempt, channel) { has_route(routes, channel) }
  }

  prove keeps_service(payload, plan.end(), goal.may_preempt)
  proof routes_bound_the_harm(payload, plan.end(), channels, routes)
  proof all_who_are_served_have_routes(payload, plan.end(), channels, routes)
  proof no_ready_channel_waits(plan, goal, routes)
  proof nobody_is_given_up_needlessly(payload, plan.end(), goal)
  proof no_higher_class_is_passed_over(payload, plan.end(), goal)
  plan
}

fn lost_channels(payload: Payload, goal: Goal) -> List<Size> {
  claim every channel: Size {
    is_lost(payload, goal, channel) == (succeeds and result.has(channel))
  }

  if goal.only is some(channel) {
    if not payload.has_channel(channel) { fail Refusal.no_such_unit }
    if not goal.admits(payload.classes[channel]) { fail RecoveryRefusal.not_protected }
    if payload.drives[channel] is :muted { fail Refusal.channel_muted }
  }

  lost = channels_of(payload).filter(channel => {
    (goal.only is none or goal.only == channel)
      and goal.admits(payload.classes[channel])
      and payload.drives[channel] is :on
      and not is_in_service(payload, channel)
  })

  if lost.is_empty() { fail RecoveryRefusal.nothing_to_recover }
  lost
}

fn Goal.admits(self, class: Class) -> Bool { not @may_preempt or class is :protected }
