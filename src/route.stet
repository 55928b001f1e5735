// The ways that a channel could be served.
part proofs/route

import ./channel {
  Decibels, amplifier_reached, feeds_antenna, hundredths_lost, is_on_path, is_served, keeps_path,
  loss_budget, ring_loss,
}
import ./layout { max_stations }
import ./payload { Payload, Side, Switch }
import ./ring { Position, along, has_leg, hops_from }

pub data Setting { switch: Switch, position: Position }

// A way through one amplifier, with the position of every switch on it.
pub data Route { channel: Size, amplifier: Size, settings: List<Setting>, loss: Decibels }

// The part of a route that's in one ring.
data Leg { amplifier: Size, settings: List<Setting>, loss: Decibels }

pub spec fn are_set(settings: [Setting], payload: Payload) -> Bool {
  every setting in settings { payload.position_of(setting.switch) == setting.position }
}

pub spec fn are_on(settings: [Setting], payload: Payload) -> Bool {
  every setting in settings { setting.switch.station < payload.size() }
}

pub spec fn Route.uses(self, switch: Switch) -> Bool {
  any setting in @settings { setting.switch == switch }
}

pub spec fn Route.agrees_with(self, other: Route) -> Bool {
  every mine in @settings {
    every theirs in other.settings {
      if mine.switch == theirs.switch { mine.position == theirs.position }
    }
  }
}

// The channel's path goes through just this route's switches, to its amplifier and its antenna.
pub spec fn Route.is_followed(self, payload: Payload) -> Bool {
  amplifier_reached(payload, @channel) == @amplifier
    and feeds_antenna(payload, @amplifier, @channel)
    and hundredths_lost(payload, @channel) <= 200
    and every switch: Switch { is_on_path(payload, @channel, switch) == @uses(switch) }
}

// Setting the route's switches is all that it takes, however the others are set.
pub spec fn Route.is_sound(self, size: Int) -> Bool {
  opaque
  every payload: Payload {
    if payload.size() == size and are_set(@settings, payload) { @is_followed(payload) }
  }
}

// It's a sound route, and no fault stands in its way.
pub spec fn Route.is_open(self, payload: Payload) -> Bool {
  @is_sound(payload.size())
    and @agrees_with(self)
    and @channel < payload.size()
    and @amplifier < payload.size()
    and payload.amplifiers.get(@amplifier) is not some(:failed)
    and @settings.size <= 2 * (payload.size() + 1)
    and 0 <= @loss <= loss_budget
    and can_all_be_set(@settings, payload)
}

spec fn can_all_be_set(settings: [Setting], payload: Payload) -> Bool {
  every setting in settings {
    payload.position_of(setting.switch) is some(position)
      and (position == setting.position or not payload.jammed.has(setting.switch))
  }
}

// No way to serve the channel is missing from these routes.
pub spec fn are_all_routes(routes: [Route], payload: Payload, channel: Int) -> Bool {
  every rival: Payload {
    if payload.has_rival(rival) and is_served(rival, channel) {
      any route in routes { are_set(route.settings, rival) }
    }
  }
}

// Every route that's within the loss budget, and needs no failed amplifier or jammed switch to
// turn.
pub fn routes_for(payload: Payload, channel: Size) -> List<Route> {
  proved require channel < payload.size()
  claim every route in result { route.channel == channel and route.is_open(payload) }
  claim are_all_routes(result, payload, channel)
  claim never panics

  var routes = List<Route>()
  inputs = legs_for(payload, :input, channel)
  outputs = legs_for(payload, :output, channel)
  for done, input in inputs {
    // Each input leg so far has been joined to every output leg that suits it.
    invariant every leg in inputs[..done] { has_joins(routes, payload, leg, outputs) }

    amplifier = input.amplifier
    if payload.amplifiers[amplifier] is :failed { continue }
    for tried, output in outputs {
      invariant every leg in inputs[..done] { has_joins(routes, payload, leg, outputs) }
      invariant has_joins(routes, payload, input, outputs[..tried])

      loss = input.loss + output.loss
      if output.amplifier == amplifier and loss <= loss_budget {
        route = Route { channel, amplifier, settings: input.settings + output.settings, loss }
        proof joined_legs_are_open(payload, input, output, route)
        routes.push(route)
      }
    }
  }

  prove are_all_routes(routes, payload, channel) by {
    no_route_is_missed(payload, channel, inputs, outputs, routes)
  }

  routes
}

// The rings are wired alike, so a leg is the same whether it's followed to an amplifier or from it.
fn legs_for(payload: Payload, side: Side, channel: Size) -> List<Leg> {
  proved require channel < payload.size()
  claim every leg in result {
    leg.has_shape(payload.size(), side, channel) and can_all_be_set(leg.settings, payload)
  }

  claim are_all_legs(result, payload, side, channel)
  claim never panics

  var legs: List<Leg> = [leg(payload.size(), side, channel, :straight, 0)]
  for links in 1..payload.size() + 1 {
    invariant every leg in legs { leg.has_shape(payload.size(), side, channel) }
    invariant legs.size == 2 * links - 1
    invariant legs[0].goes(:straight, 0)
    invariant every count in 1..links {
      legs[2 * count - 1].goes(:up, count) and legs[2 * count].goes(:down, count)
    }

    if ring_loss(side, links + 1) > loss_budget { break }
    legs.push(leg(payload.size(), side, channel, :up, links))
    legs.push(leg(payload.size(), side, channel, :down, links))
  }

  open = legs.filter(leg => leg.settings.all(setting => can_set(payload, setting)))
  proof no_leg_is_missed(payload, side, channel, legs, open)
  open
}

// The switches at both ends of a leg are turned its way, and those between them are straight.
fn leg(ring_size: Size, side: Side, channel: Size, direction: Position, links: Size) -> Leg {
  proved require channel < ring_size <= max_stations,
    links <= ring_size,
    (direction is :straight) == (links == 0)
  claim result.has_shape(ring_size, side, channel) and result.goes(direction, links)
  claim never panics

  stride = if direction is :down { -1 } else { 1 }
  settings = List.filled_by(links + 1, link => Setting {
    switch: Switch { side, station: (channel + stride * link).floor_mod(ring_size) },
    position: if link == 0 or link == links { direction } else { :straight },
  })

  Leg { amplifier: settings[links].switch.station, settings, loss: ring_loss(side, links + 1) }
}

fn can_set(payload: Payload, setting: Setting) -> Bool {
  setting.is_made(payload) or not payload.jammed.has(setting.switch)
}

pub fn Setting.is_made(self, payload: Payload) -> Bool { payload.position(@switch) == @position }

// Whether the switches already lead this way.
pub fn Route.is_made(self, payload: Payload) -> Bool {
  proved require are_on(@settings, payload)
  claim result == are_set(@settings, payload)
  claim never panics

  @settings.all(setting => setting.is_made(payload))
}
