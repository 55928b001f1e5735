// The lines that show an operator what a plan will do.
part proofs/preview

import ./channel { channels_of, is_in_service, is_served, keeps_path }
import ./layout { Layout }
import ./notation { seconds, step_text }
import ./order { Order }
import ./payload { Payload, Step }
import ./plan { Plan, Warmup }
import ./telemetry { channel_and_customer, channel_state }

// The kinds of line that name a channel, in the order that a preview gives them.
pub type Kind = reroute | interrupt | strand | dark

// What one such line tells an operator.
data Notice { kind: Kind, channel: Size }

// Whether an order's preview has lines of this kind.
table shows(order: Order, kind: Kind) -> Bool {
  _                       | :reroute or :interrupt => true
  :recover(_) or :home(_) | :strand                => true
  :recover(_)             | :dark                  => true
  _                       | :strand or :dark       => false
}

// The line begins with these words, as in "reroute C3 ".
pub spec fn is_about(line: [u8], kind: [u8], channel: Size) -> Bool {
  line.starts_with(kind + " C" + signed_decimal(channel + 1) + " ")
}

pub spec fn names(lines: [[u8]], kind: [u8], channel: Size) -> Bool {
  any line in lines { is_about(line, kind, channel) }
}

// A preview of this order owes the channel a line of this kind.
pub spec fn is_due(order: Order, plan: Plan, kind: Kind, channel: Size) -> Bool {
  match kind {
    // Its path changes at some point of the plan.
    :reroute => plan.start().has_channel(channel)
      and any state in plan.states { not keeps_path(plan.start(), state, channel) }

    // It loses its service at some point.
    :interrupt => is_served(plan.start(), channel)
      and any state in plan.states { not is_served(state, channel) }

    // It's muted, and a recovery or a move home leaves it unable to serve.
    :strand => order is :recover(_) | :home(_) and plan.strands(channel)

    // It's unmuted, and a recovery leaves it out of service.
    :dark => order is :recover(_)
      and plan.end().drives.get(channel) is some(:on)
      and not is_served(plan.end(), channel)
  }
}

// Each kind of line names all of the channels that it should, and no other.
pub spec fn is_exact_preview(lines: [[u8]], order: Order, plan: Plan) -> Bool {
  every kind: Kind, channel: Size {
    names(lines, kind.name, channel) == is_due(order, plan, kind, channel)
  }
}

pub fn preview_lines(layout: Layout, order: Order, plan: Plan, warmup: Warmup) -> List<Text> {
  claim if plan.has_no_detours() {
    is_exact_preview(result.map(line => line.bytes), order, plan)
  }

  claim every line in result { not line.has('\n') }

  // The outages, the customers, the classes and the steps' times that it shows are the plan's.
  claim every notice in notices_for(order, plan) {
    result.has(notice_line(layout, plan, notice.kind, notice.channel, warmup))
  }

  claim result.size > plan.steps.size and every at, time in plan.schedule(warmup) {
    result[result.size - plan.steps.size + at] == step_line(time, plan.steps[at])
  }

  service = service_line(plan)
  notices = notices_for(order, plan)
  notice_lines =
    notices.map(notice => notice_line(layout, plan, notice.kind, notice.channel, warmup))
  times = plan.schedule(warmup)
  steps = List.filled_by(times.size, at => step_line(times[at], plan.steps[at]))
  proof lines_name_their_channels(service, notice_lines, steps, notices)
  [service] + notice_lines + steps
}

// They're in the order of `Kind`, and then of their channels.
fn notices_for(order: Order, plan: Plan) -> List<Notice> {
  claim every kind: Kind, channel: Size {
    result.has(Notice { kind, channel }) == channels_due(order, plan, kind).has(channel)
  }

  Kind.all.flat_map(kind => channels_due(order, plan, kind)
    .map(channel => Notice { kind, channel }))
}

fn channels_due(order: Order, plan: Plan, kind: Kind) -> List<Size> {
  claim every channel in result { plan.start().has_channel(channel) }

  // The reroutes are found by comparing the plan's two ends, which would miss a detour.
  claim if kind is not :reroute or plan.has_no_detours() {
    every channel: Size { result.has(channel) == is_due(order, plan, kind, channel) }
  }

  if not shows(order, kind) { return [] }
  match kind {
    :reroute => plan.rerouted()
    :interrupt => plan.interrupted()
    :strand => plan.stranded()
    :dark => plan.left_dark()
  }
}

fn notice_line(layout: Layout, plan: Plan, kind: Kind, channel: Size, warmup: Warmup) -> Text {
  proved require plan.start().has_channel(channel)
  claim is_about(result, kind.name, channel) and not result.has('\n')
  claim layout.customers.get(channel) is some(some(customer)) and match kind {
    :reroute => result.starts_with("reroute C{channel + 1} {customer} ")
    :interrupt => if is_served(plan.end(), channel) {
      time = plan.time_out(channel, warmup, plan.steps.size)
      result == "interrupt C{channel + 1} {customer} {seconds(time)}"
    } else {
      result == "interrupt C{channel + 1} {customer} indefinitely"
    }
    :strand => result == "strand C{channel + 1} {customer}"
    :dark => result == "dark C{channel + 1} {customer} {plan.end().classes[channel].name}"
  }

  head = "{kind.name} {channel_and_customer(layout, channel)}"
  match kind {
    :reroute =>
      "{head} {channel_state(plan.start(), channel)} -> {channel_state(plan.end(), channel)}"
    :interrupt => {
      outage = plan.outage(channel, warmup).map(time => seconds(time)) else "indefinitely"
      "{head} {outage}"
    }
    :strand => head
    :dark => "{head} {plan.end().classes[channel].name}"
  }
}

fn service_line(plan: Plan) -> Text {
  claim result.starts_with("service ") and not result.has('\n')

  (was, now) = (count_in_service(plan.start()), count_in_service(plan.end()))
  "service {was} -> {now} of {channels_of(plan.start()).size}"
}

fn step_line(time: Duration, step: Step) -> Text {
  claim result.starts_with("step {seconds(time)} ") and not result.has('\n')

  "step {seconds(time)} {step_text(step)}"
}

fn count_in_service(payload: Payload) -> Int {
  channels_of(payload).count(channel => is_in_service(payload, channel))
}
