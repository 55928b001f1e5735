// The lines of the replies that report on the payload.
import ./channel { SignalPath, channels_of, condition_of, loss_budget, path_of }
import ./layout { Layout }
import ./notation { amplifier_name, channel_name, hyphenated, switch_name }
import ./payload { Payload, Side, Switch }
import ./ring { Hop }

pub fn channel_lines(layout: Layout, payload: Payload) -> List<Text> {
  channels_of(payload).map(channel => channel_line(layout, payload, channel))
}

fn channel_line(layout: Layout, payload: Payload, channel: Size) -> Text {
  proved require payload.has_channel(channel)

  "{channel_and_customer(layout, channel)} {channel_state(payload, channel)}"
}

pub fn class_lines(layout: Layout, payload: Payload) -> List<Text> {
  channels_of(payload).map(channel => class_line(layout, payload, channel))
}

// Such as "C3 Cobalt protected".
fn class_line(layout: Layout, payload: Payload, channel: Size) -> Text {
  proved require payload.has_channel(channel)
  claim layout.customers.get(channel) is some(some(customer))
    and result == "C{channel + 1} {customer} {payload.classes[channel].name}"
  claim not result.has('\n')

  "{channel_and_customer(layout, channel)} {payload.classes[channel].name}"
}

pub fn channel_and_customer(layout: Layout, channel: Size) -> Text {
  claim layout.customers.get(channel) is some(some(customer))
    and result == "C{channel + 1} {customer}"
  claim not result.has('\n')

  customer = layout.customers[channel] else panic("every channel has a customer")
  "{channel_name(channel)} {customer}"
}

// Such as "A4 0.95dB in-service".
pub fn channel_state(payload: Payload, channel: Size) -> Text {
  proved require payload.has_channel(channel)
  claim not result.has('\n')

  path = path_of(payload, channel)
  amplifier = path.amplifier().map(station => amplifier_name(station)) else "-"
  "{amplifier} {path.loss()}dB {hyphenated(condition_of(payload, channel).name)}"
}

// A line for each station: its input switch, its amplifier and its output switch.
pub fn hardware_lines(payload: Payload) -> List<Text> {
  var lines = List<Text>()
  for station, amplifier in payload.amplifiers {
    input = switch_state(payload, Switch { side: :input, station })
    output = switch_state(payload, Switch { side: :output, station })
    lines.push("{input} | {amplifier_name(station)} {amplifier.name} | {output}")
  }

  lines
}

fn switch_state(payload: Payload, switch: Switch) -> Text {
  var text = "{switch_name(switch)} {payload.position(switch).name}"
  if payload.is_powered(switch) { text.add(" powered") }
  if payload.jammed.has(switch) { text.add(" jammed") }
  text
}

pub fn trace_lines(layout: Layout, payload: Payload, channel: Size) -> List<Text> {
  proved require payload.has_channel(channel)

  path = path_of(payload, channel)
  var lines: List<Text> = [channel_line(layout, payload, channel)]
  for hop in path.input { lines.push(hop_line(:input, hop)) }
  if path.amplifier() is some(station) {
    lines.push("{amplifier_name(station)} {payload.amplifiers[station].name}")
  }

  for hop in path.output { lines.push(hop_line(:output, hop)) }
  lines.push("ends {path_end(payload, path)}")
  lines.push("margin {loss_budget - path.loss()}dB")
  lines
}

fn hop_line(side: Side, hop: Hop) -> Text {
  "{switch_name(Switch { side, station: hop.station })} {hop.entry.name} -> {hop.exit.name}"
}

fn path_end(payload: Payload, path: SignalPath) -> Text {
  proved require path.input.size > 0

  end = path.output.last() else path.input[path.input.size - 1]
  if end.exit is :amplifier { return "amplifier {amplifier_name(end.station)}" }
  match (path.amplifier(), payload.has_channel(end.station)) {
    (some(_), true) => "antenna {channel_name(end.station)}"
    (some(_), false) => "dummy-load"
    (none, true) => "receiver {channel_name(end.station)}"
    (none, false) => "termination"
  }
}
