// Plans a recovery: which channels to bring back, by which routes, and in what order.
import ./channel { channels_of, is_in_service, is_served, keeps_path }
import ./harm { keeps_service }
import ./payload { Payload, Refusal }
import ./plan { Plan }
import ./route { are_set, route_decides_path }
import ./search { best_routes, has_route }
import ./sequence { sequence }

pub type RecoveryRefusal = nothing_to_recover | channel_muted | no_route

// Brings back the channels that are out of service, or `only` that one. A channel that an operator
// has muted stays muted.
pub fn plan_recovery(payload: Payload, only: Size?) -> Plan {
  claim if succeeds { result.start() == payload }

  // A recovery never costs a customer a channel that was working, or cuts one that it doesn't move.
  claim if succeeds { keeps_service(payload, result.end()) }
  claim if succeeds {
    every channel in result.interrupted() { result.rerouted().has(channel) }
  }

  claim if succeeds { result.end().drives == payload.drives }
  claim if succeeds { result.has_no_detours() }
  claim never panics
  claim terminates

  lost = lost_channels(payload, only)
  routes = best_routes(
    payload,
    channels_of(payload).filter(channel => is_in_service(payload, channel) or lost.has(channel)),
  )
  if not routes.any(route => lost.has(route.channel)) { fail RecoveryRefusal.no_route }

  plan = sequence(payload, routes)
  prove every route in routes {
    keeps_path(payload, plan.end(), route.channel) == are_set(route.settings, payload)
  } by {
    route_decides_path(route, payload, plan.end())
  }

  prove every channel: Size {
    if is_served(payload, channel) { has_route(routes, channel) }
  }

  prove keeps_service(payload, plan.end())
  prove every channel: Size {
    if is_served(payload, channel) and keeps_path(payload, plan.end(), channel) {
      every state in plan.states { is_served(state, channel) }
    }
  }

  plan
}

fn lost_channels(payload: Payload, only: Size?) -> List<Size> {
  if only is some(channel) {
    if not payload.has_channel(channel) { fail Refusal.no_such_unit }
    if payload.drives[channel] is :muted { fail RecoveryRefusal.channel_muted }
  }

  lost = channels_of(payload).filter(channel => {
    (only is none or only == channel)
      and payload.drives[channel] is :on
      and not is_in_service(payload, channel)
  })

  if lost.is_empty() { fail RecoveryRefusal.nothing_to_recover }
  lost
}
