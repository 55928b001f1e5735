// Plans a channel's move back to its own station's amplifier.
part proofs/home

import ./channel { amplifier_reached, hundredths_lost, is_in_service, is_served, path_of }
import ./payload { Payload, Refusal, Side, Switch }
import ./plan { Plan }
import ./ring { Position }

// A source of power in a switch: a channel in an input switch, or an amplifier in an output switch.
pub data Obstacle { switch: Switch, source: Size }

// A move home is refused until an operator has stopped all of these.
pub data Blocked { obstacles: List<Obstacle> }

pub spec fn can_go_home(payload: Payload, channel: Size) -> Bool {
  payload.drives.get(channel) is some(:on)
    and payload.amplifiers.get(channel) is not some(:failed)
    and not is_home(payload, channel)
    and can_straighten(payload, Switch { side: :input, station: channel })
    and can_straighten(payload, Switch { side: :output, station: channel })
}

spec fn is_home(payload: Payload, channel: Size) -> Bool {
  is_served(payload, channel)
    and payload.input.get(channel) is some(:straight)
    and payload.output.get(channel) is some(:straight)
}

// The switch is straight already, or is free to turn once its channel's own power has stopped.
spec fn can_straighten(payload: Payload, switch: Switch) -> Bool {
  payload.position_of(switch) is some(:straight)
    or (not payload.jammed.has(switch)
      and every source in 0..payload.size() { not is_in_the_way(payload, source, switch) })
}

// A source sends power through a switch that has to turn for that station's channel to go home. It
// isn't the channel itself, its own amplifier or the one that it reaches.
pub spec fn is_in_the_way(payload: Payload, source: Size, switch: Switch) -> Bool {
  payload.position_of(switch) is some(:up | :down)
    and payload.sends_power(source, switch)
    and source != switch.station
    and (switch.side is :input or amplifier_reached(payload, switch.station) != source)
}

pub spec fn is_blocked(payload: Payload, channel: Size) -> Bool {
  any source in 0..payload.size() {
    is_in_the_way(payload, source, Switch { side: :input, station: channel })
      or is_in_the_way(payload, source, Switch { side: :output, station: channel })
  }
}

// The channel ends in service on its own amplifier, at 0.25 dB, and it costs nobody else anything.
pub spec fn is_homecoming(plan: Plan, channel: Size) -> Bool {
  is_served(plan.end(), channel)
    and amplifier_reached(plan.end(), channel) == channel
    and hundredths_lost(plan.end(), channel) == 25
    and mutes_only_once_warm(plan, channel)
    and plan.warms_before_it_cuts()
    and plan.end().drives == plan.start().drives
    and every state in plan.states { leaves_the_rest(plan.start(), state, channel) }
}

// Only this channel is muted, and only once its own amplifier is warm.
spec fn mutes_only_once_warm(plan: Plan, channel: Size) -> Bool {
  every at, step in plan.steps {
    if step is :mute(muted) {
      muted == channel and plan.states[at].amplifiers.get(channel) is some(own) and own.is_warm()
    }
  }
}

// No other customer has lost service, no other station's switch has turned, and no amplifier has
// gone cold.
spec fn leaves_the_rest(was: Payload, now: Payload, channel: Size) -> Bool {
  (every other: Size {
    if other != channel and is_served(was, other) { is_served(now, other) }
  })
    and (every switch: Switch {
      switch.station == channel or now.position_of(switch) == was.position_of(switch)
    })
    and every station, amplifier in was.amplifiers {
      if amplifier.is_warm() {
        now.amplifiers.get(station) is some(:standby | :transmitting)
      }
    }
}

// It stops only the channel's signal, the amplifier that it reaches and its own. So if a switch
// that has to turn carries any other power, or is jammed, the interlocks refuse the whole plan.
pub fn plan_home(payload: Payload, channel: Size) -> Plan fails Refusal | Blocked {
  claim if succeeds { result.start() == payload and result.has_no_detours() }
  claim if succeeds { is_homecoming(result, channel) }
  claim succeeds == can_go_home(payload, channel)
  claim never fails Refusal.switch_powered
  claim if fails Blocked { obstacles } {
    is_blocked(payload, channel) and obstacles == obstacles_to(payload, channel)
  }

  claim never panics
  claim terminates

  if not payload.has_channel(channel) { fail :no_such_unit }
  if payload.drives[channel] is :muted { fail :channel_muted }
  if payload.amplifiers[channel] is :failed { fail :amplifier_failed }
  is_straight = payload.input[channel] is :straight and payload.output[channel] is :straight
  if is_straight and is_in_service(payload, channel) { fail :already_so }

  var plan = Plan(payload)
  if payload.amplifiers[channel] is :off { plan.add(:warm(channel)) }
  plan.add(:mute(channel))
  if path_of(payload, channel).amplifier() is some(reached)
      and payload.amplifiers[reached] is :transmitting {
    plan.add(:standby(reached))
  }

  // Stopping its own amplifier can't cut another customer. If that amplifier serves one, their
  // signal is in the input switch, which then can't turn, and the whole plan is refused.
  if payload.output[channel] is not :straight and plan.end().amplifiers[channel] is :transmitting {
    plan.add(:standby(channel))
  }

  prove every state in plan.states { disturbs_only_its_own(payload, state, channel) }
  straighten(edit plan, Switch { side: :input, station: channel })
  straighten(edit plan, Switch { side: :output, station: channel })
  prove every state in plan.states { disturbs_only_its_own(payload, state, channel) }
  if plan.end().amplifiers[channel] is :standby { plan.add(:transmit(channel)) }
  plan.add(:unmute(channel))
  prove can_go_home(payload, channel)
  prove every state in plan.states { disturbs_only_its_own(payload, state, channel) }
  proof the_rest_are_left(plan, channel)
  plan
}

fn straighten(edit plan: Plan, switch: Switch) fails Refusal | Blocked {
  if plan.end().position(switch) is :straight { return }
  plan.add(:turn(switch, :straight)) catch :switch_powered {
    fail Blocked { obstacles: obstacles_to(plan.start(), switch.station) }
  }
}

// What an operator has to stop before a channel can go home. The channels come first.
pub fn obstacles_to(payload: Payload, channel: Size) -> List<Obstacle> {
  claim every obstacle: Obstacle {
    result.has(obstacle)
      == (obstacle.switch.station == channel
        and is_in_the_way(payload, obstacle.source, obstacle.switch))
  }

  claim never panics

  input = Switch { side: :input, station: channel }
  output = Switch { side: :output, station: channel }
  sources_in_the_way(payload, input).map(source => Obstacle { switch: input, source })
    + sources_in_the_way(payload, output).map(source => Obstacle { switch: output, source })
}

// The lowest comes first.
fn sources_in_the_way(payload: Payload, switch: Switch) -> List<Size> {
  claim every source: Size { result.has(source) == is_in_the_way(payload, source, switch) }
  claim never panics

  var sources = List<Size>()
  if switch.station >= payload.size() or payload.position(switch) is :straight { return sources }
  reached = path_of(payload, switch.station).amplifier()
  for source in 0..payload.size() {
    invariant every other: Size {
      sources.has(other) == (other < source and is_in_the_way(payload, other, switch))
    }

    is_own = source == switch.station or (switch.side is :output and reached == source)
    if not is_own and payload.powers(source, switch) { sources.push(source) }
  }

  sources
}

// Once the sources in the way have stopped, the channel isn't blocked. Until then it can't go home.
pub proof fn stopping_them_clears_the_way(was: Payload, now: Payload, channel: Size) {
  require now.input == was.input, now.output == was.output

  // Nothing else has started meanwhile.
  require every source: Size, switch: Switch {
    if now.sends_power(source, switch) { was.sends_power(source, switch) }
  }

  spec are_stopped = every source: Size, side: Side {
    switch = Switch { side, station: channel }
    if is_in_the_way(was, source, switch) { not now.sends_power(source, switch) }
  }

  claim is_blocked(now, channel) == not are_stopped
  claim if can_go_home(now, channel) { are_stopped }
}
