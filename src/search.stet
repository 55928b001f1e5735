// Finds the best set of routes for a recovery.
//
// Routes can be used together if they agree on each switch that they share. They then can't share a
// link or an amplifier, since a switch never merges two paths.
//
// The search takes the channels in order around the ring. All that the earlier choices mean for the
// later ones is how they set the switches that a later route could use. So it keeps just the
// cheapest choices for each way of setting those, and the loss budget keeps their number small.
part proofs/search

import ./channel { Decibels, is_in_service, is_served, keeps_path }
import ./harm { Counts, Harm, count_by_class, harm_of, is_alternative, must_keep }
import ./layout { max_stations }
import ./payload { Class, Payload, Switch }
import ./ring { Position }
import ./route { Route, Setting, are_all_routes, are_set, route_decides_path, routes_for }

// So many channels of each class. One of a higher class outweighs any number of a lower one.
data Tally { protected: Int = 0, standard: Int = 0, preemptible: Int = 0 }

Tally is Ordered

fn Tally.add(edit self, class: Class) {
  match class {
    :protected => @protected += 1
    :standard => @standard += 1
    :preemptible => @preemptible += 1
  }
}

// Costs are compared field by field, so each field only breaks ties in those above it. That's why
// `total_disturbed` is kept beside the tally that it sums: the fewest channels are disturbed first,
// and only then do their classes count.
data Cost {
  left_out: Tally = Tally {},
  total_disturbed: Int = 0,
  disturbed: Tally = Tally {},
  cold_amplifiers: Int = 0,
  turns: Int = 0,
  loss: Decibels = 0,
}

Cost is Ordered

fn Cost.disturb(edit self, class: Class) {
  @total_disturbed += 1
  @disturbed.add(class)
}

// The position of each switch that a chosen route has fixed, by the switch's `slot`.
type Fixed = List<Position?>

// `picks` has an index into each channel's routes, or none for one that's left out.
data Choices { cost: Cost, picks: List<Size?> }

fn slot(switch: Switch) -> Size { 2 * switch.station + Int(switch.side) }

// `options` has each channel's routes.
type Search {
  payload: Payload,
  channels: List<Size>,
  may_preempt: Bool,
  options: List<List<Route>>,
  last_uses: List<Int>,
}
  claim @options.size == @channels.size, @channels.size <= @payload.size()
  claim @last_uses.size == 2 * @payload.size()
  claim every index, routes in @options {
    @channels.get(index) is some(channel)
      and channel < @payload.size()
      and are_all_routes(routes, @payload, channel)
      and every route in routes { route.channel == channel and route.is_open(@payload) }
  }

  claim every index, routes in @options { are_last_used_from(routes, @last_uses, index) }

// The routes can all be set at once, and each of `channels` that must be kept has one.
pub spec fn is_solution(
  routes: [Route],
  payload: Payload,
  channels: [Size],
  may_preempt: Bool,
) -> Bool {
  (every route in routes { route.is_open(payload) and channels.has(route.channel) })
    and all_agree(routes)
    and every channel in channels {
      if must_keep(payload, may_preempt, channel) { has_route(routes, channel) }
    }
}

pub spec fn all_agree(routes: [Route]) -> Bool {
  every one in routes {
    every other in routes { one.agrees_with(other) }
  }
}

pub spec fn has_route(routes: [Route], channel: Size) -> Bool {
  any route in routes { route.channel == channel }
}

// The most harm that setting these routes can leave.
pub spec fn harm_left_by(routes: [Route], payload: Payload, channels: [Size]) -> Harm {
  Harm {
    left_out: count_by_class(payload, channels, channel => not has_route(routes, channel)),
    disturbed: count_by_class(
      payload,
      channels,
      channel => is_served(payload, channel) and not stays(routes, payload, channel),
    ),
  }
}

pub spec fn stays(routes: [Route], payload: Payload, channel: Size) -> Bool {
  any route in routes {
    route.channel == channel and are_set(route.settings, payload)
  }
}

// Returns a route for each of `channels` that's in service, and for as many of the rest as it can,
// by class. Among the ways to do that, it picks one that moves the fewest that are in service. With
// `may_preempt`, a preemptible channel is one of the rest even if it's in service.
pub fn best_routes(payload: Payload, channels: [Size], may_preempt: Bool) -> List<Route> {
  proved require channels.size <= payload.size()
  proved require every channel in channels { channel < payload.size() }
  claim is_solution(result, payload, channels, may_preempt)
  claim every rival: Payload {
    if is_alternative(payload, rival, may_preempt) {
      harm_left_by(result, payload, channels).is_at_most(harm_of(payload, rival, channels))
    }
  }

  claim never panics

  search = Search(payload, channels, may_preempt)
  var best = Map<Fixed, Choices>()
  best[List.filled(search.last_uses.size, none)] = Choices { cost: Cost {}, picks: [] }
  for index in 0..channels.size {
    // Each entry is a solution for the channels so far, and for each rival one is as good.
    invariant every fixed, choices in best { search.is_valid(index, fixed, choices) }
    invariant search.matches_every_rival(index, best)

    best = search.add_channel(index, best)
  }

  // Changing nothing is one of the alternatives, so some choices are left.
  prove is_alternative(payload, payload, may_preempt)
    and search.has_match(channels.size, best, payload)

  // By now every switch is forgotten, so all the choices have competed for one place.
  winner = best.values().min_by(choices => choices.cost)
    else panic("the working channels can always stay where they are")
  prove any fixed, choices in best {
    search.is_valid(channels.size, fixed, choices) and choices == winner
  }

  prove every _, choices in best { winner.cost <= choices.cost }
  prove harm_left_by(search.picked(winner.picks), payload, channels).is_within(winner.cost.harm())
  search.routes_of(winner.picks)
}

fn Search.new(payload: Payload, channels: [Size], may_preempt: Bool) -> Search {
  proved require channels.size <= payload.size()
  proved require every channel in channels { channel < payload.size() }
  claim result.payload == payload
    and result.channels == channels
    and result.may_preempt == may_preempt

  options = channels.map(channel => routes_for(payload, channel))
  Search { payload, channels, may_preempt, options, last_uses: last_use_of_slots(payload, options) }
}

// Extends the best choices for the channels before `index` to the one at `index`.
fn Search.add_channel(self, index: Size, best: Map<Fixed, Choices>) -> Map<Fixed, Choices> {
  proved require index < @channels.size
  proved require every fixed, choices in best { @is_valid(index, fixed, choices) }
  claim every fixed, choices in result { @is_valid(index + 1, fixed, choices) }
  claim if @matches_every_rival(index, best) { @matches_every_rival(index + 1, result) }
  claim never panics

  is_working = is_in_service(@payload, @channels[index])
  var next = Map<Fixed, Choices>()
  for fixed, choices in best {
    invariant every rival: Payload {
      every key, found in best {
        if not _rest.has(key)
            and is_alternative(@payload, rival, @may_preempt)
            and @is_match(index, key, found.cost, rival) {
          @has_match(index + 1, next, rival)
        }
      }
    }

    spec before = next
    @try_options(edit next, index, fixed, choices, is_working)
    proof @matches_are_kept(index + 1, before, next)
  }

  next
}

fn Search.try_options(
  self,
  edit next: Map<Fixed, Choices>,
  index: Size,
  fixed: Fixed,
  choices: Choices,
  is_working: Bool,
) {
  proved require index < @channels.size and is_working == is_served(@payload, @channels[index])
  proved require @is_valid(index, fixed, choices)
  proved require every key, found in next { @is_valid(index + 1, key, found) }
  claim every key, found in next { @is_valid(index + 1, key, found) }
  claim is_no_dearer(next, old next)
  claim every rival: Payload {
    if is_alternative(@payload, rival, @may_preempt)
        and @is_match(index, fixed, choices.cost, rival) {
      @has_match(index + 1, next, rival)
    }
  }

  claim never panics

  for pick, route in @options[index] {
    invariant every key, found in next { @is_valid(index + 1, key, found) }
    invariant every rival: Payload {
      if @is_match(index, fixed, choices.cost, rival)
          and @takes_one_of(@options[index][..pick], index, rival) {
        @has_match(index + 1, next, rival)
      }
    }

    proof @match_is_compatible(index, fixed, choices.cost, route)
    (with_route, cost) = add_route(@payload, fixed, choices.cost, route, is_working) else continue
    spec union = with_route
    kept = forget(with_route, @last_uses, index)
    proof @route_extends(index, fixed, choices, pick, union, kept, cost)
    proof @route_matches(index, fixed, choices.cost, pick, union, kept, cost)
    spec before = next
    spec key = kept
    keep_cheapest(edit next, kept, cost, choices, pick)
    proof @matches_are_kept(index + 1, before, next)
    proof @match_is_added(index + 1, next, key, cost)
  }

  class = @payload.classes[@channels[index]]
  if not is_working or (@may_preempt and class is :preemptible) {
    var cost = choices.cost
    cost.left_out.add(class)
    if is_working { cost.disturb(class) }
    kept = forget(fixed, @last_uses, index)
    proof @leaving_out_extends(index, fixed, choices, kept, cost)
    proof @leaving_out_matches(index, fixed, choices.cost, kept, cost)
    keep_cheapest(edit next, kept, cost, choices, none)
  }
}

fn Search.routes_of(self, picks: [Size?]) -> List<Route> {
  proved require @are_picks(picks)
  claim result == @picked(picks)

  var routes = List<Route>()
  for index, pick in picks {
    if pick is some(at) { routes.push(@options[index][at]) }
  }

  routes
}

// For each slot, the index of the last channel that has a route through its switch.
fn last_use_of_slots(payload: Payload, options: [List<Route>]) -> List<Int> {
  proved require every routes in options {
    every route in routes { route.is_open(payload) }
  }

  claim result.size == 2 * payload.size()
  claim every index, routes in options { are_last_used_from(routes, result, index) }

  var last_uses = List.filled(2 * payload.size(), 0)
  for index, routes in options {
    for done, route in routes {
      for at, setting in route.settings {
        invariant every earlier in 0..index {
          are_last_used_from(options[earlier], last_uses, earlier)
        }

        invariant are_last_used_from(routes[..done], last_uses, index)
        invariant every marked in route.settings[..at] {
          last_uses.get(slot_of(marked.switch)) == index
        }

        last_uses[slot(setting.switch)] = index
      }
    }
  }

  last_uses
}

// Returns none if the route disagrees with one that's already chosen.
fn add_route(
  payload: Payload,
  fixed: Fixed,
  so_far: Cost,
  route: Route,
  is_working: Bool,
) -> (Fixed, Cost)? {
  proved require route.is_open(payload) and fixed.size == 2 * payload.size()
  proved require so_far.fits(max_stations - 1)
  claim (result is not none) == is_compatible(fixed, route.settings)
  claim if result is some((with_route, cost)) {
    is_union(with_route, fixed, route.settings)
      and cost.adds(
        so_far,
        payload.classes[route.channel],
        is_working and not are_set(route.settings, payload),
      )
  }

  claim never panics

  var with_route = copy fixed, cost = so_far
  for setting in route.settings {
    edit position = with_route[slot(setting.switch)]
    if position is none {
      position = setting.position
      if not setting.is_made(payload) { cost.turns += 1 }
    } else if position != setting.position {
      return none
    }
  }

  if is_working and not route.is_made(payload) { cost.disturb(payload.classes[route.channel]) }
  if payload.amplifiers[route.amplifier] is :off { cost.cold_amplifiers += 1 }
  cost.loss += route.loss
  (with_route, cost)
}

// Drops the switches that no channel after the one at `index` could use.
fn forget(take fixed: Fixed, last_uses: [Int], index: Int) -> Fixed {
  proved require fixed.size == last_uses.size
  claim is_remainder(result, old fixed, last_uses, index)

  for at, last_use in last_uses {
    if last_use <= index { fixed[at] = none }
  }

  fixed
}

fn keep_cheapest(
  edit best: Map<Fixed, Choices>,
  take fixed: Fixed,
  cost: Cost,
  earlier: Choices,
  pick: Size?,
) {
  claim every key, found in best {
    (old best).get(key) == found
      or (key == old fixed and found.cost == cost and found.picks == earlier.picks + [pick])
  }

  claim is_no_dearer(best, old best)
  claim best.get(old fixed) is some(found) and found.cost <= cost

  if best.get(fixed) is some(rival) and rival.cost <= cost { return }
  best[fixed] = Choices { cost, picks: earlier.picks + [pick] }
}
