// Holds a preview to its word, as an operator could: by executing it and polling the telemetry.
import random
import ./mishaps { draw_classes, fail_amplifiers, fail_some, meddle, random_payload }
import ./operator { Operator, operator_of, tick }

// What the telemetry shows of one channel.
data Sighting { channel: Text, is_served: Bool, is_muted: Bool, switches: List<List<Text>> }

fn Operator.look(edit self) -> List<Sighting> {
  var sightings = List<Sighting>()
  for line in @ask("status")[1..] {
    switches = @ask("trace {line[0]}").filter(words => words.has("->"))
    sightings.push(Sighting {
      channel: line[0],
      is_served: line[4] == "in-service",
      is_muted: line[4] == "muted",
      switches,
    })
  }

  sightings
}

fn ticks_as_text(ticks: Int) -> Text { "{ticks / 10}.{ticks % 10}s" }

fn text_as_ticks(text: Str) -> Int {
  text.trim_suffix("s").replace(".", "").to_int() else panic("not a time: {text}")
}

// Returns how many outages it timed.
fn Operator.check_order(edit self, order: Str) -> Int {
  first = @look()
  preview = @ask("arm {order}")
  expect @look() == first
  if preview[0][0] == "error" { return 0 }

  // There's a look for each tick, from the execute until the plan is done.
  var looks = List<List<Sighting>>()
  ticket = preview[0][3]
  due = preview.filter(line => line[0] == "step").map(line => text_as_ticks(line[1]))
  while @ask("execute {ticket}")[0][2] == "running" {
    step = 1 + due.count(ticks => ticks <= looks.size)
    left = ticks_as_text(due[due.size - 1] - looks.size)
    expect @ask("status")[0].join(" ")
      == "ok 1 running {ticket} step {step} of {due.size} {left} left"
    looks.push(@look())
    @now += tick
  }

  last = @look()
  var rerouted = List<Text>(), interrupted = List<(Text, Text)>()
  for at, was in first {
    seen = looks.map(look => look[at]) + [last[at]]
    if seen.any(now => now.switches != was.switches) { rerouted.push(was.channel) }
    ticks_out = seen.count(now => not now.is_served)
    if was.is_served and ticks_out > 0 {
      outage = if last[at].is_served { ticks_as_text(ticks_out) } else { "indefinitely" }
      interrupted.push((was.channel, outage))
    }
  }

  expect preview[1].join(" ")
    == "service {first.count(it => it.is_served)} -> {last.count(it => it.is_served)} of {last.size}"
  expect preview.filter(line => line[0] == "reroute").map(line => line[1]) == rerouted
  expect preview.filter(line => line[0] == "interrupt").map(line => (line[1], line[3]))
    == interrupted
  dark = last.filter(it => order is "recover" | "preempt" and not it.is_served and not it.is_muted)
  expect preview.filter(line => line[0] == "dark").map(line => line[1])
    == dark.map(it => it.channel)
  expect preview[preview.size - 1][1] == ticks_as_text(looks.size)
  interrupted.count(((_, outage)) => outage != "indefinitely")
}

test "the telemetry shows just the reroutes, the outages and the length that were previewed" {
  set_time_limit(120s)
  var rng = random.new(3), outages = 0
  for _ in 0..150 {
    var payload = random_payload(edit rng, 2 + rng.below(14))
    meddle(edit rng, edit payload, fewer_than: payload.size())
    fail_some(edit rng, edit payload, at_most: 3)

    var operator = operator_of(payload, tick * rng.below(4))
    for _ in 0..3 {
      outages += operator.check_order("recover")
      station = 1 + rng.below(payload.size())
      for order in [
        "mute C{station}",
        "turn I{station} up",
        "unmute C{station}",
        "fail A{station}",
      ] {
        _ = operator.check_order(order)
      }
    }
  }

  expect outages >= 50
}

test "the telemetry shows just what a preemption previewed, and the recovery after it" {
  set_time_limit(120s)
  var rng = random.new(8), given_up = 0
  for _ in 0..150 {
    var payload = random_payload(edit rng, 2 + rng.below(14))
    draw_classes(edit rng, edit payload)
    meddle(edit rng, edit payload, fewer_than: payload.size())
    fail_amplifiers(edit rng, edit payload, count: payload.size() / 2 + 1)

    var operator = operator_of(payload, tick * rng.below(4))
    given_up += operator.ask("arm preempt").count(line => line.has("indefinitely"))
    for order in ["preempt", "class C1 protected", "repair A1", "recover"] {
      _ = operator.check_order(order)
    }
  }

  expect given_up >= 15
}

test "the telemetry shows just what a move home previewed" {
  set_time_limit(120s)
  var rng = random.new(10), outages = 0
  for _ in 0..100 {
    var payload = random_payload(edit rng, 2 + rng.below(14))
    meddle(edit rng, edit payload, fewer_than: payload.size())

    var operator = operator_of(payload, tick * rng.below(4))
    failed = 1 + rng.below(payload.size())
    for order in ["fail A{failed}", "recover", "repair A{failed}"] {
      _ = operator.check_order(order)
    }

    for station in 1..=payload.size() { outages += operator.check_order("home C{station}") }
  }

  expect outages >= 30
}
