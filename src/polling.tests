// Holds a preview to its word, as an operator could: by executing it and polling the telemetry.
import random
import ./controller { Controller }
import ./layout { Layout }
import ./mishaps {
  draw_classes, fail_amplifiers, fail_some, meddle, random_payload, take_if_allowed, tangle,
}
import ./model { model_power_lines }
import ./notation { parse_step }
import ./payload { Payload }
import ./plan { Warmup }
import ./protocol { answer }

// Every step takes a whole number of these.
const tick = 100ms

type Operator { layout: Layout, controller: Controller, now: MonotonicTime }

// The reply's lines, each as its words.
fn Operator.ask(edit self, request: Str) -> List<List<Text>> {
  reply = answer(@layout, edit @controller, "1 {request}", @now) else panic("no reply")
  reply.lines().map(line => line.words().map(word => "{word}"))
}

// What the telemetry shows of one channel.
data Sighting { channel: Text, is_served: Bool, is_muted: Bool, switches: List<List<Text>> }

fn Operator.look(edit self) -> List<Sighting> {
  var sightings = List<Sighting>()
  for line in @ask("status")[1..] {
    switches = @ask("trace {line[0]}").filter(words => words.has("->"))
    sightings.push(Sighting {
      channel: line[0],
      is_served: line[4] == "in-service",
      is_muted: line[4] == "muted",
      switches,
    })
  }

  sightings
}

fn ticks_as_text(ticks: Int) -> Text { "{ticks / 10}.{ticks % 10}s" }

fn text_as_ticks(text: Str) -> Int {
  text.trim_suffix("s").replace(".", "").to_int() else panic("not a time: {text}")
}

// Returns how many outages it timed.
fn Operator.check_order(edit self, order: Str) -> Int {
  first = @look()
  preview = @ask("arm {order}")
  expect @look() == first
  if preview[0][0] == "error" { return 0 }

  // There's a look for each tick, from the execute until the plan is done.
  var looks = List<List<Sighting>>()
  ticket = preview[0][3]
  due = preview.filter(line => line[0] == "step").map(line => text_as_ticks(line[1]))
  while @ask("execute {ticket}")[0][2] == "running" {
    step = 1 + due.count(ticks => ticks <= looks.size)
    left = ticks_as_text(due[due.size - 1] - looks.size)
    expect @ask("status")[0].join(" ")
      == "ok 1 running {ticket} step {step} of {due.size} {left} left"
    looks.push(@look())
    @now += tick
  }

  last = @look()
  var rerouted = List<Text>(), interrupted = List<(Text, Text)>()
  for at, was in first {
    seen = looks.map(look => look[at]) + [last[at]]
    if seen.any(now => now.switches != was.switches) { rerouted.push(was.channel) }
    ticks_out = seen.count(now => not now.is_served)
    if was.is_served and ticks_out > 0 {
      outage = if last[at].is_served { ticks_as_text(ticks_out) } else { "indefinitely" }
      interrupted.push((was.channel, outage))
    }
  }

  expect preview[1].join(" ")
    == "service {first.count(it => it.is_served)} -> {last.count(it => it.is_served)} of {last.size}"
  expect preview.filter(line => line[0] == "reroute").map(line => line[1]) == rerouted
  expect preview.filter(line => line[0] == "interrupt").map(line => (line[1], line[3]))
    == interrupted
  dark = last.filter(it => order is "recover" | "preempt" and not it.is_served and not it.is_muted)
  expect preview.filter(line => line[0] == "dark").map(line => line[1])
    == dark.map(it => it.channel)
  expect preview[preview.size - 1][1] == ticks_as_text(looks.size)
  interrupted.count(((_, outage)) => outage != "indefinitely")
}

fn operator_of(payload: Payload, warmup: Warmup) -> Operator {
  customers = payload.drives.map(drive => if drive is :no_channel { "spare" } else { "Ann" })
  Operator {
    layout: Layout.parse(customers.join(",")) else panic("a bad layout"),
    controller: Controller(payload, warmup, 100),
    now: MonotonicTime.distant_past(),
  }
}

test "the telemetry shows just the reroutes, the outages and the length that were previewed" {
  set_time_limit(120s)
  var rng = random.new(3), outages = 0
  for _ in 0..150 {
    var payload = random_payload(edit rng, 2 + rng.below(14))
    meddle(edit rng, edit payload, fewer_than: payload.size())
    fail_some(edit rng, edit payload, at_most: 3)

    var operator = operator_of(payload, tick * rng.below(4))
    for _ in 0..3 {
      outages += operator.check_order("recover")
      station = 1 + rng.below(payload.size())
      for order in [
        "mute C{station}",
        "turn I{station} up",
        "unmute C{station}",
        "fail A{station}",
      ] {
        _ = operator.check_order(order)
      }
    }
  }

  expect outages >= 50
}

test "the telemetry shows just what a preemption previewed, and the recovery after it" {
  set_time_limit(120s)
  var rng = random.new(8), given_up = 0
  for _ in 0..150 {
    var payload = random_payload(edit rng, 2 + rng.below(14))
    draw_classes(edit rng, edit payload)
    meddle(edit rng, edit payload, fewer_than: payload.size())
    fail_amplifiers(edit rng, edit payload, count: payload.size() / 2 + 1)

    var operator = operator_of(payload, tick * rng.below(4))
    given_up += operator.ask("arm preempt").count(line => line.has("indefinitely"))
    for order in ["preempt", "class C1 protected", "repair A1", "recover"] {
      _ = operator.check_order(order)
    }
  }

  expect given_up >= 15
}

test "the telemetry shows just what a move home previewed" {
  set_time_limit(120s)
  var rng = random.new(10), outages = 0
  for _ in 0..100 {
    var payload = random_payload(edit rng, 2 + rng.below(14))
    meddle(edit rng, edit payload, fewer_than: payload.size())

    var operator = operator_of(payload, tick * rng.below(4))
    failed = 1 + rng.below(payload.size())
    for order in ["fail A{failed}", "recover", "repair A{failed}"] {
      _ = operator.check_order(order)
    }

    for station in 1..=payload.size() { outages += operator.check_order("home C{station}") }
  }

  expect outages >= 30
}

// Stops the sources that these `power` lines name, and returns what `order` then gets: "armed", or
// the reason for its refusal.
fn verdict_after_stopping(payload: Payload, lines: [List<Text>], order: Str) -> Text {
  var stopped = copy payload
  for line in lines {
    verb = if line[2].starts_with("C") { "mute" } else { "standby" }
    stopped.apply(parse_step([verb, line[2]]) else panic("not a source: {line[2]}"))
  }

  var operator = operator_of(stopped, tick)
  operator.ask(order)[0][2]
}

test "a blocked move home names just what has to be stopped, and other refusals are one line" {
  set_time_limit(120s)
  var rng = random.new(12), blocked = 0, by_both = 0, by_two_channels = 0, then_jammed = 0
  for round in 0..1500 {
    var payload = random_payload(edit rng, 2 + round % 11)
    if round % 4 == 0 { tangle(edit rng, edit payload) }
    meddle(edit rng, edit payload, fewer_than: 30 * payload.size())

    var operator = operator_of(payload, tick)
    for channel in 0..payload.size() {
      for order in ["turn I{channel + 1} straight", "turn O{channel + 1} straight"] {
        reply = operator.ask("arm {order}")
        expect reply[0][0] == "ok" or reply.size == 1
      }

      order = "arm home C{channel + 1}"
      reply = operator.ask(order)
      if reply[0][2] != "switch-powered" {
        expect reply[0][0] == "ok" or reply.size == 1
        continue
      }

      lines = reply[1..]
      verdict = verdict_after_stopping(payload, lines, order)
      expect verdict is "armed" | "switch-jammed"
      for spared in lines {
        rest = lines.filter(line => line != spared)
        expect verdict_after_stopping(payload, rest, order) != "armed"
      }

      expect lines.map(line => line.join(" ")) == model_power_lines(payload, channel)
      blocked += 1
      channels = lines.count(line => line[2].starts_with("C"))
      if 0 < channels < lines.size { by_both += 1 }
      if channels > 1 { by_two_channels += 1 }
      if verdict == "switch-jammed" { then_jammed += 1 }
    }
  }

  expect blocked >= 200 and by_both >= 10 and by_two_channels >= 10 and then_jammed >= 10
}

// Whether a muted channel is in service once it's unmuted.
fn serves_if_unmuted(payload: Payload, channel: Str) -> Bool {
  var operator = operator_of(payload, tick)
  operator.ask("arm unmute {channel}")[1] is [_, before, _, after, ..] and before != after
}

test "a muted channel that's rerouted has a strand line just if unmuting it doesn't bring it back" {
  set_time_limit(120s)
  var rng = random.new(13), outcomes = Map<(Text, Bool), Int>()
  for round in 0..2500 {
    var payload = random_payload(edit rng, 2 + round % 7)
    draw_classes(edit rng, edit payload)
    if round % 2 == 0 { tangle(edit rng, edit payload) }
    meddle(edit rng, edit payload, fewer_than: 4 * payload.size())
    take_if_allowed(edit payload, :mute(rng.below(payload.size())))

    station = 1 + rng.below(payload.size())
    for order in ["recover", "preempt", "home C{station}", "turn I{station} up"] {
      var operator = operator_of(payload, tick)
      preview = operator.ask("arm {order}")
      if preview[0][0] == "error" { continue }
      _ = operator.ask("execute {preview[0][3]}")
      operator.now += 1h
      _ = operator.ask("status")

      var stranded = List<List<Text>>()
      for line in preview.filter(line => line[0] == "reroute" and line.has("muted")) {
        is_out = not serves_if_unmuted(operator.controller.payload, line[1])
        if is_out and not order.starts_with("turn") { stranded.push(["strand", line[1], line[2]]) }
        outcomes.increment((order.cut(' ').0, is_out))
      }

      expect preview.filter(line => line[0] == "strand") == stranded
    }
  }

  // Each of the four orders has left some muted channels able to serve, and some not.
  expect outcomes.size == 8
}
