// The ways that a channel could be served.
import ./channel { Decibels, loss_budget, ring_loss }
import ./payload { Payload, Side, Switch }
import ./ring { Position }

pub data Setting { switch: Switch, position: Position }

// A way through one amplifier, with the position of every switch on it.
pub data Route { channel: Size, amplifier: Size, settings: List<Setting>, loss: Decibels }

// The part of a route that's in one ring.
data Leg { amplifier: Size, settings: List<Setting>, loss: Decibels }

// Every route that's within the loss budget, and needs no failed amplifier or jammed switch to
// turn.
pub fn routes_for(payload: Payload, channel: Size) -> List<Route> {
  var routes = List<Route>()
  outputs = legs_for(payload, :output, channel)
  for input in legs_for(payload, :input, channel) {
    amplifier = input.amplifier
    if payload.amplifiers[amplifier] is :failed { continue }
    for output in outputs {
      loss = input.loss + output.loss
      if output.amplifier == amplifier and loss <= loss_budget {
        routes.push(Route { channel, amplifier, settings: input.settings + output.settings, loss })
      }
    }
  }

  routes
}

// The rings are wired alike, so a leg is the same whether it's followed to an amplifier or from it.
fn legs_for(payload: Payload, side: Side, channel: Size) -> List<Leg> {
  var legs: List<Leg> = [leg(payload.size(), side, channel, :straight, 0)]
  for links in 1..=payload.size() {
    if ring_loss(side, links + 1) > loss_budget { break }
    legs.push(leg(payload.size(), side, channel, :up, links))
    legs.push(leg(payload.size(), side, channel, :down, links))
  }

  legs.filter(leg => leg.settings.all(setting => can_set(payload, setting)))
}

// The switches at both ends of a leg are turned its way, and those between them are straight.
fn leg(ring_size: Size, side: Side, channel: Size, direction: Position, links: Size) -> Leg {
  stride = if direction is :down { -1 } else { 1 }
  settings = List.filled_by(links + 1, link => Setting {
    switch: Switch { side, station: (channel + stride * link).floor_mod(ring_size) },
    position: if link == 0 or link == links { direction } else { :straight },
  })

  Leg { amplifier: settings[links].switch.station, settings, loss: ring_loss(side, links + 1) }
}

fn can_set(payload: Payload, setting: Setting) -> Bool {
  setting.is_made(payload) or not payload.jammed.has(setting.switch)
}

pub fn Setting.is_made(self, payload: Payload) -> Bool { payload.position(@switch) == @position }

// Whether the switches already lead this way.
pub fn Route.is_made(self, payload: Payload) -> Bool {
  @settings.all(setting => setting.is_made(payload))
}
