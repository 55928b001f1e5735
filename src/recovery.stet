// Plans a recovery: the warmup, and the order of the moves that lead to the best routes.
import ./channel { SignalPath, channels_of, is_in_service, path_of }
import ./payload { Payload, Refusal, Step, Switch }
import ./plan { Plan }
import ./route { Route, Setting }
import ./search { best_routes }

pub type RecoveryRefusal = nothing_to_recover | channel_muted | no_route

// Brings back the channels that are out of service, or `only` that one. A channel that an operator
// has muted stays muted.
pub fn plan_recovery(payload: Payload, only: Size?) -> Plan {
  claim if succeeds { result.start() == payload }

  // A recovery never costs a customer a channel that was working, or cuts one that it doesn't move.
  claim if succeeds {
    every channel: Size {
      if is_in_service(payload, channel) { is_in_service(result.end(), channel) }
    }
  }

  claim if succeeds {
    every channel in result.interrupted() { result.rerouted().has(channel) }
  }

  lost = lost_channels(payload, only)
  routes = best_routes(
    payload,
    channels_of(payload).filter(channel => is_in_service(payload, channel) or lost.has(channel)),
  )
  if not routes.any(route => lost.has(route.channel)) { fail RecoveryRefusal.no_route }

  plan = sequence(payload, routes)
  for channel in channels_of(payload) {
    if is_in_service(payload, channel) and not is_in_service(plan.end(), channel) {
      panic("a recovery would drop a working channel")
    }
  }

  rerouted = plan.rerouted()
  if not plan.interrupted().all(channel => rerouted.has(channel)) {
    panic("a recovery would interrupt a channel that it doesn't move")
  }

  plan
}

fn lost_channels(payload: Payload, only: Size?) -> List<Size> {
  if only is some(channel) {
    if not payload.has_channel(channel) { fail Refusal.no_such_unit }
    if payload.drives[channel] is :muted { fail RecoveryRefusal.channel_muted }
  }

  lost = channels_of(payload).filter(channel => {
    (only is none or only == channel)
      and payload.drives[channel] is :on
      and not is_in_service(payload, channel)
  })

  if lost.is_empty() { fail RecoveryRefusal.nothing_to_recover }
  lost
}

// Warms every amplifier before anyone is interrupted, and then moves one channel at a time. A chain
// of channels moves from the spare's end, so that each finds its new amplifier free.
fn sequence(start: Payload, routes: [Route]) -> Plan {
  claim result.start() == start

  var plan = Plan(start)
  for route in routes {
    if start.amplifiers[route.amplifier] is :off { take_step(edit plan, :warm(route.amplifier)) }
  }

  var waiting = routes.filter(route => {
    not (route.is_made(start) and is_in_service(start, route.channel))
  })

  while next_to_move(plan.end(), waiting) is some(at) {
    move_channel(edit plan, waiting.remove(at))
  }

  // A channel that's left out may have been muted so that a switch could turn.
  for channel in channels_of(start) {
    if start.drives[channel] is :on and plan.end().drives[channel] is :muted {
      take_step(edit plan, :unmute(channel))
    }
  }

  plan
}

// Picks the move that interrupts the fewest other channels, and then one that's already off the
// air.
fn next_to_move(payload: Payload, waiting: [Route]) -> Size? {
  served = served_paths(payload)
  waiting.find_min_by(route => {
    turns = turns_for(payload, route)
    others = served.count(((channel, path)) => {
      channel != route.channel and turns.any(turn => path.passes(turn.switch))
    })

    (others, is_in_service(payload, route.channel))
  })
}

// Routes agree on the switches that they share, so no later move disturbs this channel again.
fn move_channel(edit plan: Plan, route: Route) {
  claim plan.start() == old plan.start()

  // The switches that no customer is using turn first, which keeps the outage short.
  served = served_paths(plan.end())
  turns = turns_for(plan.end(), route)
    .sorted_by(turn => served.count(((_, path)) => path.passes(turn.switch)))
  for turn in turns {
    cut_power(edit plan, turn.switch)
    take_step(edit plan, :turn(turn.switch, turn.position))
  }

  if plan.end().amplifiers[route.amplifier] is :standby {
    take_step(edit plan, :transmit(route.amplifier))
  }

  if plan.end().drives[route.channel] is :muted { take_step(edit plan, :unmute(route.channel)) }
}

fn turns_for(payload: Payload, route: Route) -> List<Setting> {
  var turns = List<Setting>()

  // A route that goes all the way around a small ring lists its first switch twice.
  for setting in route.settings {
    if not setting.is_made(payload) { turns.push_unique(setting) }
  }

  turns
}

fn served_paths(payload: Payload) -> List<(Size, SignalPath)> {
  channels_of(payload)
    .filter(channel => is_in_service(payload, channel))
    .map(channel => (channel, path_of(payload, channel)))
}

fn cut_power(edit plan: Plan, switch: Switch) {
  claim plan.start() == old plan.start()

  for source in 0..plan.end().size() {
    if plan.end().powers(source, switch) {
      take_step(edit plan, if switch.side is :input { :mute(source) } else { :standby(source) })
    }
  }
}

fn take_step(edit plan: Plan, step: Step) {
  claim plan.start() == old plan.start()

  plan.add(step) catch refusal { panic("a recovery's step was refused: {refusal.name}") }
}
