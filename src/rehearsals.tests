// Rehearses random failures, and compares each plan and its preview with the plain model.
import random
import ./channel { channels_of }
import ./home { Blocked, plan_home }
import ./layout { Layout, default_layout }
import ./mishaps { draw_classes, fail_amplifiers, fail_some, meddle, random_payload, warm_some }
import ./model {
  Score, best_score, best_score_by_paths, in_class, is_harmful, is_muted_and_unfit, model_home,
  model_lost, model_path, model_ready, model_serves, stations_where, working_paths,
}
import ./order { Order }
import ./payload { Payload, Refusal }
import ./plan { Plan }
import ./preview { preview_lines }
import ./recovery { Goal, plan_recovery }

const preempt = Goal { may_preempt: true }

// The channels that a preview's lines of one kind name.
fn named(preview: [Text], kind: Str) -> List<Int> {
  preview.filter_map(line => {
    name = try (try line.strip_prefix("{kind} C")).words().first()
    (try name.to_int()) - 1
  })
}

fn check_plan(plan: Plan, order: Order) {
  start = plan.start()
  for at in 1..plan.states.size { expect not is_harmful(plan.states[at - 1], plan.states[at]) }

  moved = stations_where(start, channel => {
    path = model_path(start.input, start.output, channel)
    start.drives[channel] is not :no_channel
      and plan.states.any(state => model_path(state.input, state.output, channel) != path)
  })

  cut = stations_where(start, channel => {
    model_serves(start, channel) and plan.states.any(state => not model_serves(state, channel))
  })

  layout = Layout { customers: List.filled(start.size(), "Ann") }
  preview = preview_lines(layout, order, plan, 1h)
  expect named(preview, "reroute") == moved and named(preview, "interrupt") == cut
  expect named(preview, "dark")
    == if order is :recover(_) { model_lost(plan.end(), Goal {}) } else { [] }

  expect named(preview, "strand")
    == moved.filter(channel => is_muted_and_unfit(plan.end(), channel))
  kinds = preview.map(line => line.cut(' ').0)
  expect kinds == ["service", "reroute", "interrupt", "strand", "dark", "step"].flat_map(
    kind => kinds.filter(it => it == kind)
  )

  // A channel that's sent home is muted, even if it has no switch to turn.
  changes = preview.filter(line => not line.starts_with("dark "))
  expect stations_where(start, channel => changes.any(line => line.words().has("C{channel + 1}")))
    == stations_where(start, channel => moved.has(channel) or order == :home(channel))

  // Whoever is cut is cut only once, and not for a warmup. They come back unless they're given up.
  for channel in cut {
    var served = plan.states.map(state => model_serves(state, channel))
    served.dedup()
    expect moved.has(channel)
    for at, step in plan.steps {
      if step is :warm(_) {
        expect plan.states[..at + 2].all(it => model_serves(it, channel))
      }
    }

    may_preempt = order is :recover(goal) and goal.may_preempt
    if may_preempt and start.classes[channel] is :preemptible and served == [true, false] {
      expect preview.has("interrupt C{channel + 1} Ann indefinitely")
    } else {
      expect served == [true, false, true]
      expect plan.outage(channel, 1h) is some(outage) and outage < 1h
    }
  }

  expect plan.end().drives == start.drives and plan.end().classes == start.classes
}

// The ready channels come back one by one, before any warmup and before anyone else's service
// changes, and they stay back.
fn check_ready_channels(plan: Plan, goal: Goal) {
  ready = model_ready(plan.start(), plan.end(), goal)
  var back = 0
  for at, step in plan.steps {
    (was, now) = (plan.states[at], plan.states[at + 1])
    changed = stations_where(was, it => model_serves(was, it) != model_serves(now, it))
    if back == ready.size {
      expect not changed.any(channel => ready.has(channel))
    } else {
      expect step is not :warm(_) and (changed.is_empty() or changed == [ready[back]])
      back += changed.size
    }
  }
}

// Carries out a recovery, and checks its plan against the model. Returns that plan, which has no
// steps if the recovery was refused.
fn recover(edit payload: Payload, goal: Goal) -> Plan {
  plan = plan_recovery(payload, goal) catch _ { Plan(payload) }
  check_plan(plan, :recover(goal))
  check_ready_channels(plan, goal)
  payload = plan.end()
  plan
}

fn score_of(plan: Plan, goal: Goal) -> Score {
  end = plan.end()
  lost = model_lost(plan.start(), goal)
  served = working_paths(end)
    .filter(((channel, _)) => { lost.has(channel) or model_serves(plan.start(), channel) })

  still_lost = lost.filter(channel => not model_serves(end, channel))
  cut = plan.interrupted().map(channel => Int(channel))
  disturbed = cut.filter(channel => model_serves(end, channel))
  Score {
    protected_still_lost: in_class(end, still_lost, :protected),
    standard_still_lost: in_class(end, still_lost, :standard),
    preemptible_still_lost: in_class(end, still_lost, :preemptible),
    given_up: cut.size - disturbed.size,
    disturbed: disturbed.size,
    protected_disturbed: in_class(end, disturbed, :protected),
    standard_disturbed: in_class(end, disturbed, :standard),
    cold_amplifiers: plan.steps.count(step => step is :warm(_)),
    turns: plan.steps.count(step => step is :turn(_, _)),
    loss: served.sum(((_, path)) => path.hundredths()),
  }
}

// Recovers, and expects that no combination of the channels' paths does better. On a ring of up to
// `max_exhaustive_size` stations, no setting of the switches may either. Returns the score.
fn expect_best_recovery(edit payload: Payload, goal: Goal, max_exhaustive_size: Int = 0) -> Score {
  best = best_score_by_paths(payload, goal)
  if payload.size() <= max_exhaustive_size {
    expect best_score(payload, goal, is_mirrored: false) == best
  }

  expect score_of(recover(edit payload, goal), goal) == best
  best
}

// Recovers, and expects that the same order again brings back nobody.
fn expect_complete_recovery(edit payload: Payload, goal: Goal) {
  _ = recover(edit payload, goal)
  lost = model_lost(payload, goal)
  expect score_of(recover(edit payload, goal), goal).still_lost() == lost.size
}

// One goal in four names a station, which may have no channel or one that isn't lost.
fn random_goal(edit rng: random.Rng, payload: Payload, may_preempt: Bool = false) -> Goal {
  Goal { only: if rng.below(4) == 0 { rng.below(payload.size()) } else { none }, may_preempt }
}

test "on a small ring in any state, no setting of the switches beats a recovery" {
  set_time_limit(120s)
  var rng = random.new(1), shuffles = 0
  for round in 0..1200 {
    var payload = random_payload(edit rng, 2 + round % 4)
    for _ in 0..3 {
      meddle(edit rng, edit payload, fewer_than: 6)
      fail_amplifiers(edit rng, edit payload, count: 1)
      goal = random_goal(edit rng, payload)
      best = expect_best_recovery(edit payload, goal, max_exhaustive_size: 5)
      if best.disturbed > 0 { shuffles += 1 }
    }
  }

  expect shuffles >= 10
}

test "on a ring too large for a route to go around, no setting beats a recovery" {
  set_time_limit(120s)
  var rng = random.new(2), shuffles = 0
  for _ in 0..150 {
    var payload = random_payload(edit rng, 9)
    for _ in 0..3 {
      fail_some(edit rng, edit payload, at_most: 2)
      best = best_score(payload, Goal {}, is_mirrored: true)
      expect score_of(recover(edit payload, Goal {}), Goal {}) == best
      if best.disturbed > 0 { shuffles += 1 }
    }
  }

  expect shuffles >= 10
}

fn default_payload() -> Payload {
  Payload(Layout.parse(default_layout) else panic("a bad layout"))
}

test "on the default ring, nothing beats the recovery from any three failures or fewer" {
  set_time_limit(120s)
  for third in 0..15 {
    for second in 0..=third {
      for first in 0..=second {
        var payload = default_payload()
        for station in Set.of([first, second, third]) { payload.apply(:fail_amplifier(station)) }
        _ = expect_best_recovery(edit payload, Goal {})
      }
    }
  }
}

test "on 6 to 16 stations, with jammed and unalike switches, nothing beats a recovery" {
  set_time_limit(120s)
  var rng = random.new(4), awkward_shuffles = 0
  for round in 0..400 {
    var payload = if round % 2 == 0 {
      default_payload()
    } else {
      random_payload(edit rng, 6 + rng.below(11))
    }

    for _ in 0..3 {
      meddle(edit rng, edit payload, fewer_than: 12)
      fail_some(edit rng, edit payload, at_most: 2)
      is_awkward = not payload.jammed.is_empty() and payload.input != payload.output
      goal = random_goal(edit rng, payload)
      best = expect_best_recovery(edit payload, goal)
      if is_awkward and best.disturbed > 0 { awkward_shuffles += 1 }
    }
  }

  expect awkward_shuffles >= 30
}

test "with any classes, on up to 12 stations in any state, nothing beats a recovery" {
  set_time_limit(120s)
  var rng = random.new(5), shuffles = 0, shortages = 0
  for round in 0..600 {
    var payload = random_payload(edit rng, 2 + round % 11)
    for _ in 0..3 {
      draw_classes(edit rng, edit payload)
      meddle(edit rng, edit payload, fewer_than: 6)
      fail_some(edit rng, edit payload, at_most: 2)
      goal = random_goal(edit rng, payload)
      lost = model_lost(payload, goal)
      best = expect_best_recovery(edit payload, goal, max_exhaustive_size: 4)
      if best.disturbed > 0 { shuffles += 1 }
      if 0 < best.still_lost() < lost.size { shortages += 1 }
    }
  }

  expect shuffles >= 30 and shortages >= 100
}

test "with any classes, on up to 10 stations in any state, nothing beats a preemption" {
  set_time_limit(120s)
  var rng = random.new(6), preemptions = 0, shuffles = 0
  for round in 0..1500 {
    var payload = random_payload(edit rng, 2 + round % 9)
    for _ in 0..3 {
      draw_classes(edit rng, edit payload)
      meddle(edit rng, edit payload, fewer_than: 6)
      fail_some(edit rng, edit payload, at_most: 2)
      goal = random_goal(edit rng, payload, may_preempt: true)
      best = expect_best_recovery(edit payload, goal, max_exhaustive_size: 4)
      if best.given_up > 0 { preemptions += 1 }
      if best.given_up > 0 and best.disturbed > 0 { shuffles += 1 }
    }
  }

  expect preemptions >= 100 and shuffles >= 5
}

test "on the default ring, with contracts, nothing beats the recoveries from five failures" {
  set_time_limit(120s)
  var rng = random.new(7), preemptions = 0
  for _ in 0..120 {
    var payload = default_payload(), channels = channels_of(payload)
    rng.shuffle(edit channels)
    for channel in channels[..4] { payload.apply(:class(channel, :protected)) }
    for channel in channels[4..7] { payload.apply(:class(channel, :preemptible)) }
    for _ in 0..5 {
      fail_amplifiers(edit rng, edit payload, count: 1)
      for goal in [Goal {}, preempt] {
        if model_lost(payload, goal).is_empty() { continue }
        best = expect_best_recovery(edit payload, goal)
        if best.given_up > 0 { preemptions += 1 }
      }
    }
  }

  expect preemptions >= 30
}

test "on a ring of any size, a preemption is safe, matches its preview and leaves nothing undone" (
  seed: u32,
) {
  var rng = random.new(seed)
  var payload = random_payload(edit rng, 2 + rng.below(63))
  for _ in 0..2 {
    draw_classes(edit rng, edit payload)
    meddle(edit rng, edit payload, fewer_than: payload.size())
    fail_some(edit rng, edit payload, at_most: payload.size())
    expect_complete_recovery(edit payload, preempt)
  }
}

test "on a ring of any size, a recovery is safe, matches its preview and leaves nothing undone" (
  seed: u32,
) {
  var rng = random.new(seed)
  var payload = random_payload(edit rng, 2 + rng.below(63))
  for round in 0..4 {
    if round >= 2 { draw_classes(edit rng, edit payload) }
    meddle(edit rng, edit payload, fewer_than: payload.size())
    fail_some(edit rng, edit payload, at_most: 3)
    expect_complete_recovery(edit payload, Goal {})
  }
}

test "with some spares warm and some cold, the ready channels come back first" {
  set_time_limit(120s)
  var rng = random.new(11), warmups = 0, shuffles = 0, reorderings = 0, preemptions = 0
  for round in 0..800 {
    var payload = random_payload(edit rng, 4 + round % 17)
    draw_classes(edit rng, edit payload)
    meddle(edit rng, edit payload, fewer_than: payload.size())
    warm_some(edit rng, edit payload)
    fail_amplifiers(edit rng, edit payload, count: payload.size() / 2 + 1)
    goal = Goal { may_preempt: round % 2 == 0 }
    plan = recover(edit payload, goal)
    score = score_of(plan, goal)
    ready = model_ready(plan.start(), plan.end(), goal)
    if ready.is_empty() { continue }
    if score.cold_amplifiers > 0 { warmups += 1 }
    if score.disturbed > 0 { shuffles += 1 }
    if score.given_up > 0 { preemptions += 1 }
    if not ready.is_sorted() { reorderings += 1 }
  }

  expect warmups >= 100 and shuffles >= 20 and reorderings >= 30 and preemptions >= 10
}

// Sends a channel home if it can, and returns what came of that.
fn send_home(edit payload: Payload, channel: Size) -> Text {
  expected = model_home(payload, channel)
  plan = plan_home(payload, channel) catch e {
    refusal: Refusal = match e {
      Refusal(reason) => reason
      Blocked(_) => :switch_powered
    }

    expect expected == :refused(refusal)
    return refusal.name
  }

  expect expected == :planned(plan.steps)
  check_plan(plan, :home(channel))
  payload = plan.end()
  path = model_path(payload.input, payload.output, channel)
  expect model_serves(payload, channel) and path.hundredths() == 25
  expect plan.interrupted().all(cut => cut == channel)
  if plan.rerouted().any(other => other != channel) { "moved another" } else { "moved no other" }
}

test "on up to 16 stations in any state, home does what the model does" {
  set_time_limit(120s)
  var rng = random.new(9), outcomes = Map<Text, Int>()
  for round in 0..900 {
    var payload = random_payload(edit rng, 2 + round % 15)
    for _ in 0..3 {
      fail_some(edit rng, edit payload, at_most: 2)
      _ = recover(edit payload, Goal {})
      meddle(edit rng, edit payload, fewer_than: 4 * payload.size())
      for _ in 0..payload.size() {
        outcomes.increment(send_home(edit payload, rng.below(payload.size() + 1)))
      }
    }
  }

  // That's both kinds of plan, and six refusals.
  expect outcomes.size == 8 and outcomes.all((_, count) => count >= 30)
}
