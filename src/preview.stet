// The lines that show an operator what a plan will do.
import ./channel { channels_of, is_in_service }
import ./layout { Layout }
import ./notation { seconds, step_text }
import ./payload { Payload }
import ./plan { Plan, Warmup }
import ./telemetry { channel_and_customer, channel_state }

pub fn preview_lines(layout: Layout, plan: Plan, warmup: Warmup) -> List<Text> {
  start = plan.start()
  end = plan.end()
  var lines: List<Text> = ["service {served(start)} -> {served(end)} of {channels_of(start).size}"]
  for channel in plan.rerouted() {
    name = channel_and_customer(layout, channel)
    lines.push("reroute {name} {channel_state(start, channel)} -> {channel_state(end, channel)}")
  }

  for channel in plan.interrupted() {
    outage = plan.outage(channel, warmup).map(time => seconds(time)) else "indefinitely"
    lines.push("interrupt {channel_and_customer(layout, channel)} {outage}")
  }

  for at, time in plan.schedule(warmup) {
    lines.push("step {seconds(time)} {step_text(plan.steps[at])}")
  }

  lines
}

fn served(payload: Payload) -> Int {
  channels_of(payload).count(channel => is_in_service(payload, channel))
}
