part of route

spec fn Leg.goes(self, direction: Position, links: Int) -> Bool {
  @settings.size == links + 1 and @settings.first()?.position == direction
}

spec fn loss_over(side: Side, links: Int) -> Int {
  if side is :input { 20 + 50 * links } else { 5 + 20 * links }
}

spec fn Leg.has_shape(self, size: Int, side: Side, channel: Int) -> Bool {
  direction = @settings.first()?.position else return false
  links = @settings.size - 1
  0 <= channel < size
    and links <= size
    and (direction is :straight) == (links == 0)
    and @amplifier == along(size, channel, direction, links)
    and @loss.units == loss_over(side, links)
    and every link, setting in @settings {
      setting.switch.side == side
        and setting.switch.station == along(size, channel, direction, link)
        and setting.position == if link == 0 or link == links { direction } else { :straight }
    }
}

// Each leg that a rival has, and that's within the budget, is among these.
spec fn are_all_legs(legs: [Leg], payload: Payload, side: Side, channel: Int) -> Bool {
  opaque
  every rival: Payload, direction: Position, links: Size {
    is_within_budget = loss_over(side, links) <= 200
    if payload.has_rival(rival)
        and has_leg(rival.ring(side), channel, direction, links)
        and is_within_budget {
      any leg in legs { leg.goes(direction, links) }
    }
  }
}

// There's a route for each of the output legs that goes with this input leg.
spec fn has_joins(routes: [Route], payload: Payload, input: Leg, outputs: [Leg]) -> Bool {
  payload.amplifiers.get(input.amplifier) is some(:failed) or every output in outputs {
    if output.amplifier == input.amplifier and input.loss.units + output.loss.units <= 200 {
      any route in routes { route.settings == input.settings + output.settings }
    }
  }
}

proof fn leg_is_set(
  payload: Payload,
  side: Side,
  channel: Int,
  leg: Leg,
  direction: Position,
  links: Int,
) {
  require leg.has_shape(payload.size(), side, channel), leg.goes(direction, links)
  claim are_set(leg.settings, payload) == has_leg(payload.ring(side), channel, direction, links)
}

proof fn no_leg_is_missed(payload: Payload, side: Side, channel: Int, legs: [Leg], open: [Leg]) {
  require every leg in legs { leg.has_shape(payload.size(), side, channel) }
  require legs.size > 0 and legs[0].goes(:straight, 0)
  require every links in 1..=payload.size() {
    if loss_over(side, links) <= 200 {
      2 * links < legs.size
        and legs[2 * links - 1].goes(:up, links)
        and legs[2 * links].goes(:down, links)
    }
  }

  require every leg in legs {
    if can_all_be_set(leg.settings, payload) { open.has(leg) }
  }

  claim are_all_legs(open, payload, side, channel)

  prove every rival: Payload, direction: Position, links: Size {
    is_within_budget = loss_over(side, links) <= 200
    if payload.has_rival(rival)
        and has_leg(rival.ring(side), channel, direction, links)
        and is_within_budget {
      any leg in open { leg.goes(direction, links) }
    }
  } by {
    if payload.has_rival(rival)
        and has_leg(rival.ring(side), channel, direction, links)
        and loss_over(side, links) <= 200 {
      found = legs[if direction is :up { 2 * links - 1 } else { 2 * links }]
      leg_is_set(rival, side, channel, found, direction, links)
    }
  }
}

spec fn joins(route: Route, size: Int, input: Leg, output: Leg) -> Bool {
  input.has_shape(size, :input, route.channel)
    and output.has_shape(size, :output, route.channel)
    and route.amplifier == input.amplifier == output.amplifier
    and route.settings == input.settings + output.settings
    and route.loss.units == input.loss.units + output.loss.units <= 200
}

proof fn joined_legs_are_followed(payload: Payload, input: Leg, output: Leg, route: Route) {
  require joins(route, payload.size(), input, output), are_set(route.settings, payload)
  claim route.is_followed(payload)

  links_in = input.settings.size - 1
  links_out = output.settings.size - 1
  leg_is_set(payload, :output, route.channel, output, output.settings[0].position, links_out)
  ring.leg_leads_in(payload.input, route.channel, input.settings[0].position, links_in)
  ring.leg_leads_out(payload.output, route.channel, output.settings[0].position, links_out)
}

proof fn joined_legs_are_open(payload: Payload, input: Leg, output: Leg, route: Route) {
  require joins(route, payload.size(), input, output)
  require can_all_be_set(input.settings, payload), can_all_be_set(output.settings, payload)
  require payload.amplifiers.get(route.amplifier) is not some(:failed)
  claim route.is_open(payload)

  prove every other: Payload {
    if other.size() == payload.size() and are_set(route.settings, other) {
      route.is_followed(other)
    }
  } by {
    joined_legs_are_followed(other, input, output, route)
  }
}

proof fn rival_has_legs(
  payload: Payload,
  rival: Payload,
  channel: Int,
  inputs: [Leg],
  outputs: [Leg],
  routes: [Route],
) {
  require payload.has_rival(rival), is_served(rival, channel)
  require are_all_legs(inputs, payload, :input, channel),
    are_all_legs(outputs, payload, :output, channel)
  require every leg in inputs {
    leg.has_shape(payload.size(), :input, channel) and has_joins(routes, payload, leg, outputs)
  }

  require every leg in outputs { leg.has_shape(payload.size(), :output, channel) }
  claim any route in routes { are_set(route.settings, rival) }

  amplifier = amplifier_reached(rival, channel) else return
  way_in = rival.input[channel]
  way_out = rival.output[amplifier]
  links_in = hops_from(rival.input, channel, :outer).size - 1
  links_out = hops_from(rival.output, amplifier, :amplifier).size - 1
  ring.way_in_is_a_leg(rival.input, channel)
  ring.leg_leads_in(rival.input, channel, way_in, links_in)
  ring.way_out_is_a_leg(rival.output, amplifier, channel)
  input = inputs.first_where(leg => leg.goes(way_in, links_in)) else return
  output = outputs.first_where(leg => leg.goes(way_out, links_out)) else return
  prove any route in routes { route.settings == input.settings + output.settings }
}

proof fn no_route_is_missed(
  payload: Payload,
  channel: Int,
  inputs: [Leg],
  outputs: [Leg],
  routes: [Route],
) {
  require are_all_legs(inputs, payload, :input, channel),
    are_all_legs(outputs, payload, :output, channel)
  require every leg in inputs {
    leg.has_shape(payload.size(), :input, channel) and has_joins(routes, payload, leg, outputs)
  }

  require every leg in outputs { leg.has_shape(payload.size(), :output, channel) }
  claim are_all_routes(routes, payload, channel)

  prove every rival: Payload {
    if payload.has_rival(rival) and is_served(rival, channel) {
      any route in routes { are_set(route.settings, rival) }
    }
  } by {
    rival_has_legs(payload, rival, channel, inputs, outputs, routes)
  }
}

// A channel that ends up on a route has kept its path just if that route was set already.
pub proof fn route_decides_path(route: Route, was: Payload, now: Payload) {
  require now.size() == was.size(), route.is_sound(was.size()), are_set(route.settings, now)
  claim route.is_followed(now)
  claim keeps_path(was, now, route.channel) == are_set(route.settings, was)

  channel.path_depends_on_its_switches(now, was, route.channel)
}
