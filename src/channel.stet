// A channel's path through the payload, its loss, and whether its customer is served.
part proofs/channel

import ./payload { Payload, Side, Switch, passes }
import ./ring { Hop, hops_from, trace }

pub type Decibels = Decimal(2)

// The input ring is coaxial cable, and the output ring is waveguide.
table switch_loss(side: Side) -> Decibels {
  :input  => 0.20
  :output => 0.05
}

table link_loss(side: Side) -> Decibels {
  :input  => 0.30
  :output => 0.15
}

// This lets a channel use an amplifier up to two stations away.
pub const loss_budget: Decibels = 2.00

// The loss along one ring, through so many switches and the links between them.
pub fn ring_loss(side: Side, switches: Int) -> Decibels {
  if switches == 0 {
    0
  } else {
    switch_loss(side) * switches + link_loss(side) * (switches - 1)
  }
}

// The way that the switches lead, whether or not there's power on it. `output` is empty if the
// input ring doesn't lead to an amplifier.
pub data SignalPath { input: List<Hop>, output: List<Hop> }

pub fn path_of(payload: Payload, channel: Size) -> SignalPath {
  require channel < payload.size()
  claim result.input == hops_from(payload.input, channel, :outer)
  claim result.input.last() is some(end)
    and result.output
      == if end.exit is :amplifier {
        hops_from(payload.output, end.station, :amplifier)
      } else {
        []
      }

  claim result.amplifier() == amplifier_reached(payload, channel)
  claim result.loss().units == hundredths_lost(payload, channel)
  claim never panics

  input = trace(payload.input, channel, :outer)
  end = input[input.size - 1]
  if end.exit is not :amplifier { return SignalPath { input, output: [] } }
  SignalPath { input, output: trace(payload.output, end.station, :amplifier) }
}

pub fn SignalPath.amplifier(self) -> Size? { @output.first()?.station }

pub fn SignalPath.passes(self, switch: Switch) -> Bool {
  passes(if switch.side is :input { @input[..] } else { @output[..] }, switch.station)
}

pub fn SignalPath.loss(self) -> Decibels {
  ring_loss(:input, @input.size) + ring_loss(:output, @output.size)
}

// If several things are wrong with a channel, its condition is the first of them.
pub type Condition =
  | muted
  | no_amplifier
  | amplifier_failed
  | amplifier_idle
  | misrouted
  | over_budget
  | in_service

// What "in service" means. A channel's signal goes through a transmitting amplifier to its own
// antenna, and loses at most 2.00 dB.
pub spec fn is_served(payload: Payload, channel: Int) -> Bool {
  payload.drives.get(channel) is some(:on)
    and amplifier_reached(payload, channel) is some(amplifier)
    and payload.amplifiers.get(amplifier) is some(:transmitting)
    and feeds_antenna(payload, amplifier, channel)
    and hundredths_lost(payload, channel) <= 200
}

pub spec fn amplifier_reached(payload: Payload, channel: Int) -> Size? {
  end = try hops_from(payload.input, channel, :outer).last()
  if end.exit is :amplifier { end.station } else { none }
}

pub spec fn feeds_antenna(payload: Payload, amplifier: Int, channel: Int) -> Bool {
  hops_from(payload.output, amplifier, :amplifier).last() is some(end)
    and end.exit is :outer
    and end.station == channel
}

pub spec fn is_on_path(payload: Payload, channel: Int, switch: Switch) -> Bool {
  match switch.side {
    :input => any hop in hops_from(payload.input, channel, :outer) { hop.station == switch.station }
    :output => amplifier_reached(payload, channel) is some(amplifier)
      and any hop in hops_from(payload.output, amplifier, :amplifier) {
        hop.station == switch.station
      }
  }
}

pub spec fn carries_service(payload: Payload, switch: Switch) -> Bool {
  any channel: Size {
    is_served(payload, channel) and is_on_path(payload, channel, switch)
  }
}

pub spec fn keeps_path(was: Payload, now: Payload, channel: Int) -> Bool {
  hops_from(now.input, channel, :outer) == hops_from(was.input, channel, :outer)
    and if amplifier_reached(was, channel) is some(at) {
      hops_from(now.output, at, :amplifier) == hops_from(was.output, at, :amplifier)
    }
}

// These numbers are README.md's, and not the tables above, so that a slip in either is caught.
pub spec fn hundredths_lost(payload: Payload, channel: Int) -> Int {
  inputs = hops_from(payload.input, channel, :outer).size
  input_loss = 20 * inputs + 30 * (inputs - 1)
  amplifier = amplifier_reached(payload, channel) else return input_loss
  outputs = hops_from(payload.output, amplifier, :amplifier).size
  input_loss + 5 * outputs + 15 * (outputs - 1)
}

pub fn condition_of(payload: Payload, channel: Size) -> Condition {
  require payload.has_channel(channel)
  claim (result is :in_service) == is_served(payload, channel)

  // The fault that's reported is really there.
  spec reached = amplifier_reached(payload, channel)
  claim match result {
    :muted => payload.drives[channel] is :muted
    :no_amplifier => reached is none
    :amplifier_failed => reached is some(at) and payload.amplifiers.get(at) is some(:failed)
    :amplifier_idle => reached is some(at) and payload.amplifiers.get(at) is some(:off | :standby)
    :misrouted => reached is some(at) and not feeds_antenna(payload, at, channel)
    :over_budget => hundredths_lost(payload, channel) > 200
    :in_service => true
  }

  // A later fault never hides an earlier one.
  claim if payload.drives[channel] is :muted { result is :muted }
  claim if result is :misrouted | :over_budget {
    reached is some(at)
      and payload.amplifiers.get(at) is some(:transmitting)
      and (result is :over_budget) == feeds_antenna(payload, at, channel)
  }

  if payload.drives[channel] is :muted { return :muted }
  path = path_of(payload, channel)
  amplifier = path.amplifier() else return :no_amplifier
  match payload.amplifiers[amplifier] {
    :failed => return :amplifier_failed
    :off | :standby => return :amplifier_idle
    :transmitting => {}
  }

  // Each antenna's filter passes only its own channel.
  if payload.load_of(amplifier) != channel { return :misrouted }
  if path.loss() > loss_budget { :over_budget } else { :in_service }
}

pub fn is_in_service(payload: Payload, station: Size) -> Bool {
  claim result == is_served(payload, station)
  claim never panics

  payload.has_channel(station) and condition_of(payload, station) is :in_service
}

// Whether the switch is on a working channel's path.
pub fn is_in_use(payload: Payload, switch: Switch) -> Bool {
  claim result == carries_service(payload, switch)
  claim never panics

  channels_of(payload).any(channel => {
    is_in_service(payload, channel) and path_of(payload, channel).passes(switch)
  })
}

pub fn channels_of(payload: Payload) -> List<Size> {
  claim every station in 0..payload.size() { result.has(station) == payload.has_channel(station) }
  claim every channel in result { payload.has_channel(channel) }
  claim result.size <= payload.size()

  var channels = List<Size>()
  channels.reserve(payload.size())
  for station in 0..payload.size() {
    if payload.has_channel(station) { channels.push(station) }
  }

  channels
}
