// Plans a recovery: which channels to bring back, by which routes, and in what order.
part proofs/recovery

import ./channel { channels_of, is_in_service, is_served, keeps_path }
import ./harm { harm_of, is_alternative, keeps_service }
import ./payload { Payload, Refusal }
import ./plan { Plan }
import ./route { Route, are_set, route_decides_path }
import ./search { best_routes, harm_left_by, has_route, stays }
import ./sequence { sequence }

pub type RecoveryRefusal = nothing_to_recover | channel_muted | no_route

// An operator wants this channel back.
pub spec fn is_lost(payload: Payload, only: Size?, channel: Size) -> Bool {
  (only is none or only == channel)
    and payload.drives.get(channel) is some(:on)
    and not is_served(payload, channel)
}

// The channels that a recovery has to keep, or should bring back, among the first `count` stations.
pub spec fn at_stake(payload: Payload, only: Size?, count: Size) -> [Size] {
  if count == 0 { return [] }
  last = Size(count - 1)
  earlier = at_stake(payload, only, last)
  if is_served(payload, last) or is_lost(payload, only, last) { earlier + [last] } else { earlier }
}

pub spec fn restores_some(was: Payload, now: Payload, only: Size?) -> Bool {
  any channel: Size { is_lost(was, only, channel) and is_served(now, channel) }
}

pub spec fn can_recover(payload: Payload, only: Size?) -> Bool {
  any rival: Payload {
    is_alternative(payload, rival) and restores_some(payload, rival, only)
  }
}

// No other state does less harm to the channels at stake.
pub spec fn is_unbeaten(was: Payload, now: Payload, only: Size?) -> Bool {
  channels = at_stake(was, only, was.size())
  every rival: Payload {
    if is_alternative(was, rival) {
      harm_of(was, now, channels).is_at_most(harm_of(was, rival, channels))
    }
  }
}

pub spec fn cuts_only_whom_it_moves(plan: Plan) -> Bool {
  every channel: Size {
    if is_served(plan.start(), channel) and keeps_path(plan.start(), plan.end(), channel) {
      every state in plan.states { is_served(state, channel) }
    }
  }
}

// A recovery never costs a customer a channel that was working, or cuts one that it doesn't move.
// It leaves the same channels muted, and it's the best there is.
pub spec fn is_recovery(plan: Plan, only: Size?) -> Bool {
  keeps_service(plan.start(), plan.end())
    and cuts_only_whom_it_moves(plan)
    and plan.end().drives == plan.start().drives
    and restores_some(plan.start(), plan.end(), only)
    and is_unbeaten(plan.start(), plan.end(), only)
}

// Brings back the channels that are out of service, or `only` that one. A channel that an operator
// has muted stays muted.
pub fn plan_recovery(payload: Payload, only: Size?) -> Plan {
  claim if succeeds { result.start() == payload and result.has_no_detours() }
  claim if succeeds { is_recovery(result, only) }
  claim if succeeds {
    every channel in result.interrupted() { result.rerouted().has(channel) }
  }

  // An operator gets a plan whenever a channel could be brought back.
  claim succeeds == can_recover(payload, only)
  claim never panics
  claim terminates

  lost = lost_channels(payload, only)
  var channels = List<Size>()
  for station in 0..payload.size() {
    invariant channels == at_stake(payload, only, station)

    if is_in_service(payload, station) or lost.has(station) { channels.push(station) }
  }

  proof who_is_at_stake(payload, only, payload.size())
  routes = best_routes(payload, channels)
  if not routes.any(route => lost.has(route.channel)) {
    proof nothing_can_be_restored(payload, only, channels, routes)
    fail RecoveryRefusal.no_route
  }

  plan = sequence(payload, routes)
  prove every route in routes {
    keeps_path(payload, plan.end(), route.channel) == are_set(route.settings, payload)
  } by {
    route_decides_path(route, payload, plan.end())
  }

  prove every channel: Size {
    if is_served(payload, channel) { has_route(routes, channel) }
  }

  prove keeps_service(payload, plan.end())
  prove cuts_only_whom_it_moves(plan)
  prove is_alternative(payload, plan.end()) and restores_some(payload, plan.end(), only)
  proof routes_bound_the_harm(payload, plan.end(), channels, routes)
  plan
}

fn lost_channels(payload: Payload, only: Size?) -> List<Size> {
  claim every channel: Size {
    is_lost(payload, only, channel) == (succeeds and result.has(channel))
  }

  if only is some(channel) {
    if not payload.has_channel(channel) { fail Refusal.no_such_unit }
    if payload.drives[channel] is :muted { fail RecoveryRefusal.channel_muted }
  }

  lost = channels_of(payload).filter(channel => {
    (only is none or only == channel)
      and payload.drives[channel] is :on
      and not is_in_service(payload, channel)
  })

  if lost.is_empty() { fail RecoveryRefusal.nothing_to_recover }
  lost
}
