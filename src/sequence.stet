// The warmup, and the order of the moves that lead to a recovery's routes.
part proofs/sequence

import ./channel {
  SignalPath, amplifier_reached, carries_service, is_in_service, is_in_use, is_on_path, is_served,
  keeps_path, path_of,
}
import ./payload { Payload, Step, Switch, does_just }
import ./plan { Plan }
import ./ring { Position }
import ./route { Route, Setting, are_on, are_set, route_decides_path }
import ./search { all_agree }

// A plan that's on its way to setting all of the routes.
type Moves { plan: Plan, routes: List<Route> }
  claim can_be_set(@routes, @plan.start())
  claim every state in @plan.states { heads_for(@routes, @plan.start(), state) }

  // Each method that takes a step requires that this stays true, as in `may_move` or `may_turn`.
  claim every channel: Size {
    if @must_leave_alone(channel) { plan_leaves_alone(@plan, channel) }
  }

  claim @plan.warms_before_it_cuts()
  claim every at, step in @plan.steps {
    if step is :warm(_) {
      are_ready_routes_finished(@routes, @plan.start(), @plan.states[at])
    }
  }

  claim unmutes_none(@plan.start(), @plan.end())
  claim every method {
    @routes == old @routes and @plan.start() == old @plan.start()
  }
  claim every method { heads_for(@routes, old @plan.end(), @plan.end()) }
  claim every method { @may_interrupt() or not (old self).may_interrupt() }

pub spec fn can_be_set(routes: [Route], start: Payload) -> Bool {
  all_agree(routes) and every route in routes {
    route.is_open(start) and start.drives.get(route.channel) is some(:on)
  }
}

pub spec fn is_finished(route: Route, payload: Payload) -> Bool {
  are_set(route.settings, payload) and is_served(payload, route.channel)
}

// The route would bring back a lost channel with no warmup, and without cutting a working one.
pub spec fn is_ready_route(route: Route, start: Payload) -> Bool {
  not is_served(start, route.channel)
    and start.amplifiers.get(route.amplifier) is some(:standby | :transmitting)
    and turns_clear_of_service(route, start)
}

spec fn turns_clear_of_service(route: Route, start: Payload) -> Bool {
  every setting in route.settings {
    start.position_of(setting.switch) == setting.position
      or not carries_service(start, setting.switch)
  }
}

pub spec fn are_ready_routes_finished(routes: [Route], start: Payload, now: Payload) -> Bool {
  every route in routes {
    if is_ready_route(route, start) { is_finished(route, now) }
  }
}

// Brings back the ready channels, warms every amplifier before anyone is interrupted, and then
// moves the rest, one at a time. A chain of channels moves from the spare's end, so that each finds
// its new amplifier free.
pub fn sequence(start: Payload, routes: [Route]) -> Plan {
  proved require can_be_set(routes, start)
  claim result.start() == start
  claim every route in routes { is_finished(route, result.end()) }

  // A channel that's already in service on its route is never cut.
  claim every route in routes {
    if is_finished(route, start) {
      every state in result.states { is_finished(route, state) }
    }
  }

  // Nor is any other that keeps its path.
  claim result.cuts_only_whom_it_moves()
  claim result.warms_before_it_cuts()
  claim every at, step in result.steps {
    if step is :warm(_) { are_ready_routes_finished(routes, start, result.states[at]) }
  }

  claim result.has_no_detours()
  claim start.has_rival(result.end())

  // Whoever was muted stays muted, and nobody else does.
  claim result.end().drives == start.drives
  claim result.end().classes == start.classes

  // No step is refused.
  claim never panics
  claim terminates

  proof heads_for_itself(routes, start)
  var moves = Moves { plan: Plan(start), routes }
  moves.move_ready_channels()
  moves.warm_amplifiers()
  moves.move_channels()
  spec moved = moves.plan.end()
  moves.unmute_the_rest()
  proof finished_routes_stay(routes, moved, moves.plan.end())
  prove every state in moves.plan.states {
    every route in routes {
      if is_finished(route, start) { is_finished(route, state) }
    }
  } by {
    finished_routes_stay(routes, start, state)
  }

  proof no_detours(routes, moves.plan)
  proof only_the_moved_are_cut(routes, moves.plan)
  moves.plan
}

// The highest class goes first, and the lowest number within a class.
fn Moves.move_ready_channels(edit self) {
  claim are_ready_routes_finished(@routes, @plan.start(), @plan.end())
  claim never panics

  start = copy @plan.start()
  ready = ready_routes(@routes, start)
    .sorted_by(route => (Int(start.classes[route.channel]), route.channel))
  for at, route in ready {
    invariant @continues(old self)
    invariant every done in ready[..at] { is_finished(done, @plan.end()) }

    spec before = @plan.end()
    @move_channel(route)
    proof finished_routes_stay(@routes, before, @plan.end())
    proof heads_on(@routes, old @plan.end(), before, @plan.end())
  }
}

fn ready_routes(routes: [Route], start: Payload) -> List<Route> {
  proved require every route in routes { route.is_open(start) }
  claim every route in result { routes.has(route) and is_ready_route(route, start) }
  claim every route in routes { result.has(route) or not is_ready_route(route, start) }
  claim never panics

  routes.filter(route => {
    not is_in_service(start, route.channel)
      and start.amplifiers[route.amplifier] is :standby | :transmitting
      and turns_for(start, route).all(turn => not is_in_use(start, turn.switch))
  })
}

fn Moves.warm_amplifiers(edit self) {
  proved require are_ready_routes_finished(@routes, @plan.start(), @plan.end())
  claim @may_interrupt()
  claim never panics

  for at in 0..@routes.size {
    invariant are_warm(@routes[..at], @plan.end())
    invariant are_ready_routes_finished(@routes, @plan.start(), @plan.end())

    amplifier = @routes[at].amplifier
    spec before = @plan.end()
    if @plan.end().amplifiers[amplifier] is :off { @take_step(:warm(amplifier)) }
    proof finished_routes_stay(@routes, before, @plan.end())
    proof heads_on(@routes, old @plan.end(), before, @plan.end())
  }
}

fn Moves.move_channels(edit self) {
  proved require @may_interrupt()
  claim every route in @routes { is_finished(route, @plan.end()) }
  claim never panics
  claim terminates

  var waiting = unfinished(@routes, @plan.end())
  while next_to_move(@plan.end(), waiting) is some(at) {
    invariant @continues(old self) and @may_interrupt()
    invariant every route in waiting { @routes.has(route) }
    invariant every route in @routes { waiting.has(route) or is_finished(route, @plan.end()) }
    decreases waiting.size

    spec before = @plan.end()
    @move_channel(waiting.remove(at))
    proof finished_routes_stay(@routes, before, @plan.end())
    proof heads_on(@routes, old @plan.end(), before, @plan.end())
  }
}

fn unfinished(routes: [Route], payload: Payload) -> List<Route> {
  proved require every route in routes { are_on(route.settings, payload) }
  claim every route in result { routes.has(route) }
  claim every route in routes { result.has(route) or is_finished(route, payload) }
  claim never panics

  routes.filter(route => not (route.is_made(payload) and is_in_service(payload, route.channel)))
}

// A channel that's left out may have been muted so that a switch could turn.
fn Moves.unmute_the_rest(edit self) {
  claim @plan.end().drives == @plan.start().drives
  claim never panics

  for channel in 0..@plan.start().size() {
    invariant @continues(old self)
    invariant every done in 0..channel { @plan.end().drives[done] == @plan.start().drives[done] }

    if @plan.start().drives[channel] is :on and @plan.end().drives[channel] is :muted {
      @take_step(:unmute(channel))
    }
  }
}

// Picks the move that interrupts the fewest other channels, and then one that's already off the
// air.
fn next_to_move(payload: Payload, waiting: [Route]) -> Size? {
  proved require every route in waiting { are_on(route.settings, payload) }
  claim if result is some(at) { at < waiting.size } else { waiting.is_empty() }
  claim never panics

  // A channel that's given up has no route, so nobody is kept waiting to put off its cut.
  served = served_paths(payload, waiting)
  waiting.find_min_by(route => {
    turns = turns_for(payload, route)
    others = served.count(((channel, path)) => {
      channel != route.channel and turns.any(turn => path.passes(turn.switch))
    })

    (others, is_in_service(payload, route.channel))
  })
}

// Routes agree on the switches that they share, so no later move disturbs this channel again.
fn Moves.move_channel(edit self, route: Route) {
  proved require @routes.has(route) and are_warm([route], @plan.end())
  proved require @may_move(route)
  claim is_finished(route, @plan.end())
  claim never panics

  @set_switches(route)
  spec set = @plan.end()
  proof route_decides_path(route, set, set)
  if @plan.end().amplifiers[route.amplifier] is :standby { @take_step(:transmit(route.amplifier)) }
  spec transmitting = @plan.end()
  proof heads_on(@routes, old @plan.end(), set, transmitting)
  if @plan.end().drives[route.channel] is :muted { @take_step(:unmute(route.channel)) }
  proof heads_on(@routes, old @plan.end(), transmitting, @plan.end())
  proof route_decides_path(route, set, @plan.end())
}

fn Moves.set_switches(edit self, route: Route) {
  proved require @routes.has(route) and @may_move(route)
  claim are_set(route.settings, @plan.end())
  claim never panics

  // The switches that no customer is using turn first, which keeps the outage short. A channel
  // that's given up has no route, so it doesn't count.
  served = served_paths(@plan.end(), @routes)
  turns = turns_for(@plan.end(), route)
    .sorted_by(turn => served.count(((_, path)) => path.passes(turn.switch)))
  prove every turn in turns { route.settings.has(turn) }
  prove every j in 0..turns.size {
    every i in 0..j { turns[i] != turns[j] }
  }

  prove every j in 0..turns.size {
    every i in 0..j { turns[i].switch != turns[j].switch }
  }

  for at, turn in turns {
    invariant every i, other in turns {
      (@plan.end().position_of(other.switch) == other.position) == (i < at)
    }

    spec before = @plan.end()
    proof @needed_turn_is_allowed(route, turn)
    @turn_switch(turn)
    proof heads_on(@routes, old @plan.end(), before, @plan.end())
  }

  proof wanted_settings_stay(@routes, old @plan.end(), @plan.end())
}

// Stops the power through a switch, and turns it.
fn Moves.turn_switch(edit self, turn: Setting) {
  proved require is_wanted(@routes, turn.switch, turn.position)
    and @plan.end().position_of(turn.switch) != turn.position
  proved require @may_turn(turn.switch)
  claim every switch: Switch {
    @plan.end().position_of(switch)
      == if switch == turn.switch {
        some(turn.position)
      } else {
        (old @plan.end()).position_of(switch)
      }
  }

  claim never panics

  proof wanted_settings_stay(@routes, @plan.start(), @plan.end())
  prove not @plan.end().jammed.has(turn.switch)
  @cut_power(turn.switch)
  spec cut = @plan.end()
  @take_step(:turn(turn.switch, turn.position))
  proof heads_on(@routes, old @plan.end(), cut, @plan.end())
}

fn turns_for(payload: Payload, route: Route) -> List<Setting> {
  proved require are_on(route.settings, payload)
  claim every turn in result {
    route.settings.has(turn) and payload.position_of(turn.switch) != turn.position
  }

  claim every setting in route.settings {
    result.has(setting) or payload.position_of(setting.switch) == setting.position
  }

  claim every j in 0..result.size {
    every i in 0..j { result[i] != result[j] }
  }

  claim never panics

  var turns = List<Setting>()

  // A route that goes all the way around a small ring lists its first switch twice.
  for setting in route.settings {
    if not setting.is_made(payload) { turns.push_unique(setting) }
  }

  turns
}

// The present path of each of these routes' channels that's in service.
fn served_paths(payload: Payload, routes: [Route]) -> List<(Size, SignalPath)> {
  routes
    .map(route => route.channel)
    .filter(channel => is_in_service(payload, channel))
    .map(channel => (channel, path_of(payload, channel)))
}

// Mutes each channel, or stops each amplifier, that sends power through a switch.
fn Moves.cut_power(edit self, switch: Switch) {
  proved require switch.station < @plan.end().size()
  proved require every route in @routes {
    if are_set(route.settings, @plan.end()) { not route.uses(switch) }
  }

  proved require @may_turn(switch)
  claim not @plan.end().carries_power(switch)
  claim @plan.end().input == old @plan.end().input and @plan.end().output == old @plan.end().output
  claim never panics

  for source in 0..@plan.end().size() {
    invariant @may_turn(switch)
    invariant @plan.end().input == old @plan.end().input
      and @plan.end().output == old @plan.end().output
    invariant every earlier in 0..source { not @plan.end().sends_power(earlier, switch) }

    spec before = @plan.end()
    if @plan.end().powers(source, switch) {
      prove every route in @routes {
        if are_set(route.settings, before) {
          route.is_followed(before) and not is_on_path(before, route.channel, switch)
        }
      } by {
        prove are_set(route.settings, old @plan.end())
      }

      proof left_alone_is_served(@plan.start(), before)
      @take_step(if switch.side is :input { :mute(source) } else { :standby(source) })
    }

    proof heads_on(@routes, old @plan.end(), before, @plan.end())
  }
}

fn Moves.take_step(edit self, step: Step) {
  proved require @plan.end().allows(step) and is_on_the_way(@routes, @plan.end(), step)
  proved require if step is :unmute(channel) { @plan.start().drives.get(channel) is some(:on) }
  proved require every channel: Size {
    if @must_leave_alone(channel) { step_leaves_alone(@plan.start(), step, channel) }
  }

  proved require if step is :warm(_) { @may_warm() }
  claim does_just(step, old @plan.end(), @plan.end())
  claim never panics

  @plan.add(step) catch refusal { panic("a recovery's step was refused: {refusal.name}") }
  proof heads_on(@routes, @plan.start(), old @plan.end(), @plan.end())
  proof finished_routes_stay(@routes, old @plan.end(), @plan.end())
  proof if step is :warm(_) { leaving_all_alone_cuts_nobody(@plan) }
}
