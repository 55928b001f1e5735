part of search

spec fn slot_of(switch: Switch) -> Int {
  2 * switch.station + if switch.side is :input { 0 } else { 1 }
}

spec fn fixed_at(fixed: [Position?], switch: Switch) -> Position? { try fixed.get(slot_of(switch)) }

// No switch of these routes is forgotten before the channel at `index` has had its turn.
spec fn are_last_used_from(routes: [Route], last_uses: [Int], index: Int) -> Bool {
  every route in routes {
    every setting in route.settings {
      last_uses.get(slot_of(setting.switch)) is some(last_use) and last_use >= index
    }
  }
}

spec fn is_compatible(fixed: [Position?], settings: [Setting]) -> Bool {
  every setting in settings {
    fixed_at(fixed, setting.switch) is none or fixed_at(fixed, setting.switch) == setting.position
  }
}

spec fn is_union(union: [Position?], fixed: [Position?], settings: [Setting]) -> Bool {
  union.size == fixed.size
    and (every setting in settings { fixed_at(union, setting.switch) == setting.position })
    and every at, position in fixed {
      union[at] == position
        or (position is none and any setting in settings { slot_of(setting.switch) == at })
    }
}

spec fn is_remainder(kept: [Position?], fixed: [Position?], last_uses: [Int], index: Int) -> Bool {
  kept.size == fixed.size and kept.size == last_uses.size and every at, last_use in last_uses {
    kept[at] == if last_use <= index { none } else { fixed[at] }
  }
}

spec fn Search.are_picks(self, picks: [Size?]) -> Bool {
  picks.size <= @options.size and every index, pick in picks {
    if pick is some(at) { at < @options[index].size }
  }
}

spec fn Search.picked(self, picks: [Size?]) -> [Route] {
  pick = picks.last() else return []
  earlier = @picked(picks[..picks.size - 1])
  at = pick else return earlier
  routes = @options.get(picks.size - 1) else return earlier
  route = routes.get(at) else return earlier
  earlier + [route]
}

// `fixed` has each switch of these routes that a channel from `index` on could use.
spec fn Search.remembers(self, index: Int, fixed: [Position?], routes: [Route]) -> Bool {
  every route in routes {
    every setting in route.settings {
      if @last_uses.get(slot_of(setting.switch)) is some(last_use) and last_use >= index {
        fixed_at(fixed, setting.switch) == setting.position
      }
    }
  }
}

// The picks are a solution for the first `count` channels.
spec fn Search.is_valid(self, count: Int, fixed: [Position?], choices: Choices) -> Bool {
  fixed.size == @last_uses.size
    and choices.picks.size == count
    and @are_picks(choices.picks)
    and @is_partial_solution(count, fixed, @picked(choices.picks))
}

spec fn Search.is_partial_solution(self, count: Int, fixed: [Position?], routes: [Route]) -> Bool {
  opaque
  0 <= count <= @channels.size
    and is_solution(routes, @payload, @channels[..count])
    and @remembers(count, fixed, routes)
}

proof fn Search.route_extends(
  self,
  index: Size,
  fixed: Fixed,
  choices: Choices,
  pick: Size,
  with_route: Fixed,
  kept: Fixed,
  cost: Cost,
) {
  require index < @options.size and pick < @options[index].size

  spec route = @options[index][pick]

  require @is_valid(index, fixed, choices), is_compatible(fixed, route.settings)
  require is_union(with_route, fixed, route.settings),
    is_remainder(kept, with_route, @last_uses, index)

  claim every found: Choices {
    if found.cost == cost and found.picks == choices.picks + [some(pick)] {
      @is_valid(index + 1, kept, found)
    }
  }

  routes = @picked(choices.picks)
  prove @picked(choices.picks + [some(pick)]) == routes + [route]
  prove @are_picks(choices.picks + [some(pick)])
  prove is_solution(routes, @payload, @channels[..index]) and @remembers(index, fixed, routes)
  prove are_last_used_from(@options[index], @last_uses, index)
  prove every other in routes { other.agrees_with(route) and route.agrees_with(other) }
  prove all_agree(routes + [route])
  prove @remembers(index + 1, kept, routes + [route])
  prove is_solution(routes + [route], @payload, @channels[..index + 1])
  prove @is_partial_solution(index + 1, kept, routes + [route])
}

proof fn Search.leaving_out_extends(
  self,
  index: Size,
  fixed: Fixed,
  choices: Choices,
  kept: Fixed,
  cost: Cost,
) {
  require index < @channels.size and not is_served(@payload, @channels[index])
  require @is_valid(index, fixed, choices), is_remainder(kept, fixed, @last_uses, index)
  claim every found: Choices {
    if found.cost == cost and found.picks == choices.picks + [none] {
      @is_valid(index + 1, kept, found)
    }
  }

  routes = @picked(choices.picks)
  prove @picked(choices.picks + [none]) == routes
  prove @are_picks(choices.picks + [none])
  prove is_solution(routes, @payload, @channels[..index]) and @remembers(index, fixed, routes)
  prove @is_partial_solution(index + 1, kept, routes)
}
