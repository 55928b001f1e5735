part of search

spec fn slot_of(switch: Switch) -> Int {
  2 * switch.station + if switch.side is :input { 0 } else { 1 }
}

spec fn fixed_at(fixed: [Position?], switch: Switch) -> Position? { try fixed.get(slot_of(switch)) }

// No switch of these routes is forgotten before the channel at `index` has had its turn.
spec fn are_last_used_from(routes: [Route], last_uses: [Int], index: Int) -> Bool {
  every route in routes {
    every setting in route.settings {
      last_uses.get(slot_of(setting.switch)) is some(last_use) and last_use >= index
    }
  }
}

spec fn is_compatible(fixed: [Position?], settings: [Setting]) -> Bool {
  every setting in settings {
    fixed_at(fixed, setting.switch) is none or fixed_at(fixed, setting.switch) == setting.position
  }
}

spec fn is_union(union: [Position?], fixed: [Position?], settings: [Setting]) -> Bool {
  union.size == fixed.size
    and (every setting in settings { fixed_at(union, setting.switch) == setting.position })
    and every at, position in fixed {
      union[at] == position
        or (position is none and any setting in settings { slot_of(setting.switch) == at })
    }
}

spec fn is_remainder(kept: [Position?], fixed: [Position?], last_uses: [Int], index: Int) -> Bool {
  kept.size == fixed.size and kept.size == last_uses.size and every at, last_use in last_uses {
    kept[at] == if last_use <= index { none } else { fixed[at] }
  }
}

spec fn Search.are_picks(self, picks: [Size?]) -> Bool {
  picks.size <= @options.size and every index, pick in picks {
    if pick is some(at) { at < @options[index].size }
  }
}

spec fn Search.picked(self, picks: [Size?]) -> [Route] {
  pick = picks.last() else return []
  earlier = @picked(picks[..picks.size - 1])
  at = pick else return earlier
  routes = @options.get(picks.size - 1) else return earlier
  route = routes.get(at) else return earlier
  earlier + [route]
}

// `fixed` has each switch of these routes that a channel from `index` on could use.
spec fn Search.remembers(self, index: Int, fixed: [Position?], routes: [Route]) -> Bool {
  every route in routes {
    every setting in route.settings {
      if @last_uses.get(slot_of(setting.switch)) is some(last_use) and last_use >= index {
        fixed_at(fixed, setting.switch) == setting.position
      }
    }
  }
}

// The picks are a solution for the first `count` channels.
spec fn Search.is_valid(self, count: Int, fixed: [Position?], choices: Choices) -> Bool {
  fixed.size == @last_uses.size
    and choices.picks.size == count
    and @are_picks(choices.picks)
    and @is_partial_solution(count, fixed, @picked(choices.picks))
    and choices.cost.fits(count)
    and @covers(choices.cost, count, @picked(choices.picks))
}

spec fn Tally.counts(self) -> Counts {
  Counts { protected: @protected, standard: @standard, preemptible: @preemptible }
}

spec fn Tally.fits(self, channels: Int) -> Bool {
  0 <= @protected <= channels and 0 <= @standard <= channels and 0 <= @preemptible <= channels
}

spec fn Tally.adds(self, earlier: Tally, class: Class, count: Int) -> Bool {
  @protected == earlier.protected + (if class is :protected { count } else { 0 })
    and @standard == earlier.standard + (if class is :standard { count } else { 0 })
    and @preemptible == earlier.preemptible + (if class is :preemptible { count } else { 0 })
}

spec fn Cost.harm(self) -> Harm {
  Harm { left_out: @left_out.counts(), disturbed: @disturbed.counts() }
}

// The part of a cost that's compared with a rival's harm.
spec fn Cost.rank(self) -> (Int, Int, Int, Int, Int, Int) {
  (
    @left_out.protected,
    @left_out.standard,
    @left_out.preemptible,
    @total_disturbed,
    @disturbed.protected,
    @disturbed.standard,
  )
}

// It's the cost of so many channels, and so is far from overflowing.
spec fn Cost.fits(self, channels: Int) -> Bool {
  @left_out.fits(channels)
    and @disturbed.fits(channels)
    and 0 <= @total_disturbed <= channels
    and @total_disturbed == @disturbed.counts().total()
    and 0 <= @cold_amplifiers <= channels
    and 0 <= @turns <= 2 * (max_stations + 1) * channels
    and 0 <= @loss.units <= 200 * channels
}

// It's an earlier cost plus that of one route.
spec fn Cost.adds(self, earlier: Cost, class: Class, is_disturbed: Bool) -> Bool {
  @left_out == earlier.left_out
    and @total_disturbed == earlier.total_disturbed + (if is_disturbed { 1 } else { 0 })
    and @disturbed.adds(earlier.disturbed, class, if is_disturbed { 1 } else { 0 })
    and 0 <= @cold_amplifiers - earlier.cold_amplifiers <= 1
    and 0 <= @turns - earlier.turns <= 2 * (max_stations + 1)
    and 0 <= @loss.units - earlier.loss.units <= 200
}

spec fn Cost.is_one_more_left_out(self, earlier: Cost, class: Class, is_given_up: Bool) -> Bool {
  disturbed = if is_given_up { 1 } else { 0 }
  @left_out.adds(earlier.left_out, class, 1)
    and @total_disturbed == earlier.total_disturbed + disturbed
    and @disturbed.adds(earlier.disturbed, class, disturbed)
    and @cold_amplifiers == earlier.cold_amplifiers
    and @turns == earlier.turns
    and @loss == earlier.loss
}

// The cost leaves out none of the harm to the first `count` channels.
spec fn Search.covers(self, cost: Cost, count: Int, routes: [Route]) -> Bool {
  opaque
  0 <= count <= @channels.size
    and harm_left_by(routes, @payload, @channels[..count]).is_within(cost.harm())
}

spec fn Search.is_partial_solution(self, count: Int, fixed: [Position?], routes: [Route]) -> Bool {
  opaque
  0 <= count <= @channels.size
    and is_solution(routes, @payload, @channels[..count], @may_preempt)
    and @remembers(count, fixed, routes)
}

proof fn Search.route_extends(
  self,
  index: Size,
  fixed: Fixed,
  choices: Choices,
  pick: Size,
  with_route: Fixed,
  kept: Fixed,
  cost: Cost,
) {
  require index < @options.size and pick < @options[index].size

  spec route = @options[index][pick]

  require @is_valid(index, fixed, choices), is_compatible(fixed, route.settings)
  require cost.adds(
    choices.cost,
    @payload.classes[route.channel],
    is_served(@payload, route.channel) and not are_set(route.settings, @payload),
  )
  require is_union(with_route, fixed, route.settings),
    is_remainder(kept, with_route, @last_uses, index)

  claim every found: Choices {
    if found.cost == cost and found.picks == choices.picks + [some(pick)] {
      @is_valid(index + 1, kept, found)
    }
  }

  routes = @picked(choices.picks)
  prove is_solution(routes, @payload, @channels[..index], @may_preempt)
    and @remembers(index, fixed, routes)
  prove @remembers(index + 1, kept, routes + [route])
  prove is_solution(routes + [route], @payload, @channels[..index + 1], @may_preempt)
  another_route_does_no_harm(routes, route, @payload, @channels[..index])
}

proof fn another_route_does_no_harm(
  routes: [Route],
  route: Route,
  payload: Payload,
  channels: [Size],
) {
  claim harm_left_by(routes + [route], payload, channels)
    .is_within(harm_left_by(routes, payload, channels))
}

proof fn Search.leaving_out_extends(
  self,
  index: Size,
  fixed: Fixed,
  choices: Choices,
  kept: Fixed,
  cost: Cost,
) {
  require index < @channels.size and not must_keep(@payload, @may_preempt, @channels[index])
  require @is_valid(index, fixed, choices), is_remainder(kept, fixed, @last_uses, index)
  require cost.is_one_more_left_out(
    choices.cost,
    @payload.classes[@channels[index]],
    is_served(@payload, @channels[index]),
  )
  claim every found: Choices {
    if found.cost == cost and found.picks == choices.picks + [none] {
      @is_valid(index + 1, kept, found)
    }
  }

  routes = @picked(choices.picks)
  prove @picked(choices.picks + [none]) == routes
}

// Why no rival beats the search. After each channel, some choices are left that set the remembered
// switches as the rival does, and have done no more harm so far. They can take the rival's route
// for the next channel, and only choices that are as cheap can displace them.

spec fn is_set_in(fixed: [Position?], rival: Payload) -> Bool {
  every switch: Switch {
    fixed_at(fixed, switch) is none or fixed_at(fixed, switch) == rival.position_of(switch)
  }
}

spec fn Search.is_match(self, count: Int, fixed: [Position?], cost: Cost, rival: Payload) -> Bool {
  0 <= count <= @channels.size
    and is_set_in(fixed, rival)
    and cost.rank() <= harm_of(@payload, rival, @channels[..count]).rank()
}

spec fn Search.has_match(self, count: Int, best: Map<Fixed, Choices>, rival: Payload) -> Bool {
  any fixed, choices in best { @is_match(count, fixed, choices.cost, rival) }
}

spec fn Search.matches_every_rival(self, count: Int, best: Map<Fixed, Choices>) -> Bool {
  every rival: Payload {
    if is_alternative(@payload, rival, @may_preempt) { @has_match(count, best, rival) }
  }
}

// The rival serves the channel at `index` by one of these routes.
spec fn Search.takes_one_of(self, routes: [Route], index: Int, rival: Payload) -> Bool {
  rival.size() == @payload.size()
    and @channels.get(index) is some(channel)
    and is_served(rival, channel)
    and any route in routes { are_set(route.settings, rival) }
}

spec fn is_no_dearer(now: Map<Fixed, Choices>, was: Map<Fixed, Choices>) -> Bool {
  every fixed, earlier in was { now.get(fixed) is some(found) and found.cost <= earlier.cost }
}

proof fn Search.matches_are_kept(
  self,
  count: Int,
  was: Map<Fixed, Choices>,
  now: Map<Fixed, Choices>,
) {
  require is_no_dearer(now, was)
  claim every rival: Payload {
    if @has_match(count, was, rival) { @has_match(count, now, rival) }
  }
}

proof fn Search.match_is_added(
  self,
  count: Int,
  best: Map<Fixed, Choices>,
  fixed: Fixed,
  cost: Cost,
) {
  require best.get(fixed) is some(found) and found.cost <= cost
  claim every rival: Payload {
    if @is_match(count, fixed, cost, rival) { @has_match(count, best, rival) }
  }
}

proof fn Search.match_is_compatible(self, index: Size, fixed: Fixed, cost: Cost, route: Route) {
  claim every rival: Payload {
    if @is_match(index, fixed, cost, rival) and are_set(route.settings, rival) {
      is_compatible(fixed, route.settings)
    }
  }
}

proof fn Search.route_matches(
  self,
  index: Size,
  fixed: Fixed,
  so_far: Cost,
  pick: Size,
  with_route: Fixed,
  kept: Fixed,
  cost: Cost,
) {
  require index < @options.size and pick < @options[index].size

  spec route = @options[index][pick]

  require is_union(with_route, fixed, route.settings),
    is_remainder(kept, with_route, @last_uses, index)
  require cost.adds(
    so_far,
    @payload.classes[route.channel],
    is_served(@payload, route.channel) and not are_set(route.settings, @payload),
  )

  claim every rival: Payload {
    if @is_match(index, fixed, so_far, rival)
        and rival.size() == @payload.size()
        and is_served(rival, route.channel)
        and are_set(route.settings, rival) {
      @is_match(index + 1, kept, cost, rival)
    }
  } by {
    if @is_match(index, fixed, so_far, rival)
        and rival.size() == @payload.size()
        and is_served(rival, route.channel)
        and are_set(route.settings, rival) {
      route_decides_path(route, @payload, rival)
    }
  }
}

proof fn Search.leaving_out_matches(
  self,
  index: Size,
  fixed: Fixed,
  so_far: Cost,
  kept: Fixed,
  cost: Cost,
) {
  require index < @channels.size,
    is_remainder(kept, fixed, @last_uses, index),
    cost.is_one_more_left_out(
      so_far,
      @payload.classes[@channels[index]],
      is_served(@payload, @channels[index]),
    )
  claim every rival: Payload {
    if @is_match(index, fixed, so_far, rival) and not is_served(rival, @channels[index]) {
      @is_match(index + 1, kept, cost, rival)
    }
  }
}
