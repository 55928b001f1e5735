// The lines that show an operator what a plan will do.
part proofs/preview

import ./channel { channels_of, is_in_service, is_served, keeps_path }
import ./layout { Layout }
import ./notation { seconds, step_text }
import ./order { Order }
import ./payload { Payload, Step }
import ./plan { Plan, Warmup }
import ./telemetry { channel_and_customer, channel_state, class_line }

// One of the lines begins with these words, as in "reroute C3 ".
pub spec fn names(lines: [[u8]], kind: [u8], channel: Size) -> Bool {
  any line in lines {
    line.starts_with(kind + " C" + signed_decimal(channel + 1) + " ")
  }
}

// The lines name just the channels whose paths change at any point of the plan, and just those that
// lose their service at any point. A recovery's also name just the unmuted ones that it leaves out.
// A recovery's and a move home's name just the muted ones that it strands.
pub spec fn is_exact_preview(lines: [[u8]], order: Order, plan: Plan) -> Bool {
  every channel: Size {
    is_rerouted = plan.start().has_channel(channel)
      and any state in plan.states { not keeps_path(plan.start(), state, channel) }
    is_interrupted = is_served(plan.start(), channel)
      and any state in plan.states { not is_served(state, channel) }
    is_dark = plan.end().drives.get(channel) is some(:on) and not is_served(plan.end(), channel)
    names(lines, "reroute", channel) == is_rerouted
      and names(lines, "interrupt", channel) == is_interrupted
      and names(lines, "dark", channel) == (is_dark and order is :recover(_))
      and names(lines, "strand", channel) == (plan.strands(channel) and order is not :step(_))
  }
}

pub fn preview_lines(layout: Layout, order: Order, plan: Plan, warmup: Warmup) -> List<Text> {
  claim if plan.has_no_detours() {
    is_exact_preview(result.map(line => line.bytes), order, plan)
  }

  claim every line in result { not line.has('\n') }

  // The outages, the customers, the classes and the steps' times that it shows are the plan's.
  claim every channel in plan.interrupted() {
    result.has(interrupt_line(layout, plan, channel, warmup))
  }

  claim if order is not :step(_) {
    every channel in plan.stranded() { result.has(strand_line(layout, channel)) }
  }

  claim if order is :recover(_) {
    every channel in plan.left_dark() { result.has(dark_line(layout, plan, channel)) }
  }

  claim result.size > plan.steps.size and every at, time in plan.schedule(warmup) {
    result[result.size - plan.steps.size + at] == step_line(time, plan.steps[at])
  }

  rerouted = plan.rerouted()
  interrupted = plan.interrupted()
  stranded: List<Size> = if order is :step(_) { [] } else { plan.stranded() }
  left_dark: List<Size> = if order is :recover(_) { plan.left_dark() } else { [] }
  times = plan.schedule(warmup)
  service = service_line(plan)
  reroutes = rerouted.map(channel => reroute_line(layout, plan, channel))
  interrupts = interrupted.map(channel => interrupt_line(layout, plan, channel, warmup))
  strands = stranded.map(channel => strand_line(layout, channel))
  darks = left_dark.map(channel => dark_line(layout, plan, channel))
  steps = List.filled_by(times.size, at => step_line(times[at], plan.steps[at]))
  proof lines_name_their_channels(
    service, reroutes, interrupts, strands, darks, steps, rerouted, interrupted, stranded,
    left_dark,
  )
  [service] + reroutes + interrupts + strands + darks + steps
}

fn service_line(plan: Plan) -> Text {
  claim result.starts_with("service ") and not result.has('\n')

  "service {served(plan.start())} -> {served(plan.end())} of {channels_of(plan.start()).size}"
}

fn reroute_line(layout: Layout, plan: Plan, channel: Size) -> Text {
  proved require plan.start().has_channel(channel) and plan.end().has_channel(channel)
  claim is_about(result, "reroute", channel) and not result.has('\n')

  name = channel_and_customer(layout, channel)
  "reroute {name} {channel_state(plan.start(), channel)} -> {channel_state(plan.end(), channel)}"
}

fn interrupt_line(layout: Layout, plan: Plan, channel: Size, warmup: Warmup) -> Text {
  claim is_about(result, "interrupt", channel) and not result.has('\n')
  claim layout.customers.get(channel) is some(some(customer))
    and if is_served(plan.end(), channel) {
      time = plan.time_out(channel, warmup, plan.steps.size)
      result == "interrupt C{channel + 1} {customer} {seconds(time)}"
    } else {
      result == "interrupt C{channel + 1} {customer} indefinitely"
    }

  outage = plan.outage(channel, warmup).map(time => seconds(time)) else "indefinitely"
  "interrupt {channel_and_customer(layout, channel)} {outage}"
}

fn strand_line(layout: Layout, channel: Size) -> Text {
  claim is_about(result, "strand", channel) and not result.has('\n')
  claim layout.customers.get(channel) is some(some(customer))
    and result == "strand C{channel + 1} {customer}"

  "strand {channel_and_customer(layout, channel)}"
}

fn dark_line(layout: Layout, plan: Plan, channel: Size) -> Text {
  proved require plan.end().has_channel(channel)
  claim is_about(result, "dark", channel) and not result.has('\n')
  claim layout.customers.get(channel) is some(some(customer))
    and result == "dark C{channel + 1} {customer} {plan.end().classes[channel].name}"

  "dark {class_line(layout, plan.end(), channel)}"
}

fn step_line(time: Duration, step: Step) -> Text {
  claim result.starts_with("step {seconds(time)} ") and not result.has('\n')

  "step {seconds(time)} {step_text(step)}"
}

fn served(payload: Payload) -> Int {
  channels_of(payload).count(channel => is_in_service(payload, channel))
}
