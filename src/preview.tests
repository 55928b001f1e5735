// Holds a preview's `strand` lines to their word, by executing the plan and unmuting the channels.
import random
import ./mishaps { draw_classes, meddle, random_payload, take_if_allowed, tangle }
import ./operator { operator_of, tick }

// Whether a muted channel is in service once it's unmuted.
fn serves_if_unmuted(payload: Payload, channel: Str) -> Bool {
  var operator = operator_of(payload, tick)
  operator.ask("arm unmute {channel}")[1] is [_, before, _, after, ..] and before != after
}

test "a muted channel that's rerouted has a strand line just if unmuting it doesn't bring it back" {
  set_time_limit(120s)
  var rng = random.new(13), outcomes = Map<(Text, Bool), Int>()
  for round in 0..2500 {
    var payload = random_payload(edit rng, 2 + round % 7)
    draw_classes(edit rng, edit payload)
    if round % 2 == 0 { tangle(edit rng, edit payload) }
    meddle(edit rng, edit payload, fewer_than: 4 * payload.size())
    take_if_allowed(edit payload, :mute(rng.below(payload.size())))

    station = 1 + rng.below(payload.size())
    for order in ["recover", "preempt", "home C{station}", "turn I{station} up"] {
      var operator = operator_of(payload, tick)
      preview = operator.ask("arm {order}")
      if preview[0][0] == "error" { continue }
      _ = operator.ask("execute {preview[0][3]}")
      operator.now += 1h
      _ = operator.ask("status")

      var stranded = List<List<Text>>()
      for line in preview.filter(line => line[0] == "reroute" and line.has("muted")) {
        is_out = not serves_if_unmuted(operator.controller.payload, line[1])
        if is_out and not order.starts_with("turn") { stranded.push(["strand", line[1], line[2]]) }
        outcomes.increment((order.cut(' ').0, is_out))
      }

      expect preview.filter(line => line[0] == "strand") == stranded
    }
  }

  // Each of the four orders has left some muted channels able to serve, and some not.
  expect outcomes.size == 8
}
