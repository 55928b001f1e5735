// Finds the best set of routes for a recovery.
//
// Routes can be used together if they agree on each switch that they share. They then can't share a
// link or an amplifier, since a switch never merges two paths.
//
// The search takes the channels in order around the ring. All that the earlier choices mean for the
// later ones is how they set the switches that a later route could use. So it keeps just the
// cheapest choices for each way of setting those, and the loss budget keeps their number small.
import ./channel { Decibels, is_in_service }
import ./payload { Payload, Switch }
import ./ring { Position }
import ./route { Route, routes_for }

// Costs are compared field by field, so each field only breaks ties in those above it.
data Cost {
  left_out: Int = 0,
  disturbed: Int = 0,
  cold_amplifiers: Int = 0,
  turns: Int = 0,
  loss: Decibels = 0,
}

Cost is Ordered

// The position of each switch that a chosen route has fixed, by the switch's `slot`.
type Fixed = List<Position?>

// `picks` has an index into each channel's routes, or none for one that's left out.
data Choices { cost: Cost, picks: List<Size?> }

fn slot(switch: Switch) -> Size { 2 * switch.station + Int(switch.side) }

// Returns a route for each of `channels` that's in service, and for as many of the rest as it can.
// Among the ways to do that, it picks one that moves the fewest that are in service.
pub fn best_routes(payload: Payload, channels: [Size]) -> List<Route> {
  proved require every channel in channels { channel < payload.size() }

  options = channels.map(channel => routes_for(payload, channel))
  last_uses = last_use_of_slots(payload, options)
  var best = Map<Fixed, Choices>()
  best[List.filled(last_uses.size, none)] = Choices { cost: Cost {}, picks: [] }
  for index, routes in options {
    is_working = is_in_service(payload, channels[index])
    var next = Map<Fixed, Choices>()
    for fixed, choices in best {
      for pick, route in routes {
        (with_route, cost) =
          add_route(payload, fixed, choices.cost, route, is_working) else continue
        keep_cheapest(edit next, forget(with_route, last_uses, index), cost, choices, pick)
      }

      if not is_working {
        cost = Cost { ..choices.cost, left_out: choices.cost.left_out + 1 }
        keep_cheapest(edit next, forget(fixed, last_uses, index), cost, choices, none)
      }
    }

    best = next
  }

  // By now every switch is forgotten, so all the choices have competed for one place.
  [winner] = best.values()[..] else panic("the working channels can always stay where they are")
  var chosen = List<Route>()
  for index, pick in winner.picks {
    if pick is some(at) { chosen.push(options[index][at]) }
  }

  chosen
}

// For each slot, the index of the last channel that has a route through its switch.
fn last_use_of_slots(payload: Payload, options: [List<Route>]) -> List<Int> {
  var last_uses = List.filled(2 * payload.size(), 0)
  for index, routes in options {
    for route in routes {
      for setting in route.settings { last_uses[slot(setting.switch)] = index }
    }
  }

  last_uses
}

// Returns none if the route disagrees with one that's already chosen.
fn add_route(
  payload: Payload,
  fixed: Fixed,
  so_far: Cost,
  route: Route,
  is_working: Bool,
) -> (Fixed, Cost)? {
  var with_route = copy fixed, cost = so_far
  for setting in route.settings {
    edit position = with_route[slot(setting.switch)]
    if position is none {
      position = setting.position
      if not setting.is_made(payload) { cost.turns += 1 }
    } else if position != setting.position {
      return none
    }
  }

  if is_working and not route.is_made(payload) { cost.disturbed += 1 }
  if payload.amplifiers[route.amplifier] is :off { cost.cold_amplifiers += 1 }
  cost.loss += route.loss
  (with_route, cost)
}

// Drops the switches that no channel after the one at `index` could use.
fn forget(take fixed: Fixed, last_uses: [Int], index: Int) -> Fixed {
  for at, last_use in last_uses {
    if last_use <= index { fixed[at] = none }
  }

  fixed
}

fn keep_cheapest(
  edit best: Map<Fixed, Choices>,
  take fixed: Fixed,
  cost: Cost,
  earlier: Choices,
  pick: Size?,
) {
  if best.get(fixed) is some(rival) and rival.cost <= cost { return }
  best[fixed] = Choices { cost, picks: earlier.picks + [pick] }
}
