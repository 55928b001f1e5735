// Holds a refusal's `power` lines to their word, by stopping what they name.
import random
import ./mishaps { meddle, random_payload, tangle }
import ./model { model_power_lines }
import ./notation { parse_step }
import ./operator { operator_of, tick }
import ./payload { Payload }

// Stops the sources that these `power` lines name, and returns what `order` then gets: "armed", or
// the reason for its refusal.
fn verdict_after_stopping(payload: Payload, lines: [List<Text>], order: Str) -> Text {
  var stopped = copy payload
  for line in lines {
    verb = if line[2].starts_with("C") { "mute" } else { "standby" }
    stopped.apply(parse_step([verb, line[2]]) else panic("not a source: {line[2]}"))
  }

  var operator = operator_of(stopped, tick)
  operator.ask(order)[0][2]
}

test "a blocked move home names just what has to be stopped, and other refusals are one line" {
  set_time_limit(120s)
  var rng = random.new(12), blocked = 0, by_both = 0, by_two_channels = 0, then_jammed = 0
  for round in 0..1500 {
    var payload = random_payload(edit rng, 2 + round % 11)
    if round % 4 == 0 { tangle(edit rng, edit payload) }
    meddle(edit rng, edit payload, fewer_than: 30 * payload.size())

    var operator = operator_of(payload, tick)
    for channel in 0..payload.size() {
      for order in ["turn I{channel + 1} straight", "turn O{channel + 1} straight"] {
        reply = operator.ask("arm {order}")
        expect reply[0][0] == "ok" or reply.size == 1
      }

      order = "arm home C{channel + 1}"
      reply = operator.ask(order)
      if reply[0][2] != "switch-powered" {
        expect reply[0][0] == "ok" or reply.size == 1
        continue
      }

      lines = reply[1..]
      verdict = verdict_after_stopping(payload, lines, order)
      expect verdict is "armed" | "switch-jammed"
      for spared in lines {
        rest = lines.filter(line => line != spared)
        expect verdict_after_stopping(payload, rest, order) != "armed"
      }

      expect lines.map(line => line.join(" ")) == model_power_lines(payload, channel)
      blocked += 1
      channels = lines.count(line => line[2].starts_with("C"))
      if 0 < channels < lines.size { by_both += 1 }
      if channels > 1 { by_two_channels += 1 }
      if verdict == "switch-jammed" { then_jammed += 1 }
    }
  }

  expect blocked >= 200 and by_both >= 10 and by_two_channels >= 10 and then_jammed >= 10
}
