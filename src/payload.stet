// The payload's hardware, and the interlocks that protect it.
//
// Each station has an amplifier between two switches. The input ring brings it a channel's signal,
// and the output ring takes its power to an antenna. At a spare's station, the outer ports have a
// termination and a dummy load instead. A channel is known by the station where it enters.
import ./layout { Layout, max_stations }
import ./ring { Hop, Position, hops_from, trace }

pub type Side = input | output
pub data Switch { side: Side, station: Size }

// Whether a channel's signal is let into the input ring. A spare's station has no channel.
pub type Drive = on | muted | no_channel

// An amplifier on standby is warm, and gives no power.
pub type Amplifier = off | standby | transmitting | failed

pub spec fn Amplifier.is_warm(self) -> Bool { self is :standby | :transmitting }

// What a channel's customer has been promised, from the most to the least.
pub type Class = protected | standard | preemptible

// One change to the payload. Each number is a station's.
pub type Step =
  | mute(Size)
  | unmute(Size)
  | warm(Size)
  | transmit(Size)
  | standby(Size)
  | off(Size)
  | turn(Switch, Position)
  | fail_amplifier(Size)
  | repair(Size)
  | jam(Switch)
  | unjam(Switch)
  | class(Size, Class)

pub type Refusal =
  | no_such_unit
  | already_so
  | switch_powered
  | switch_jammed
  | no_load
  | amplifier_cold
  | amplifier_failed
  | channel_muted

pub type Payload {
  pub readonly drives: List<Drive>,
  pub readonly amplifiers: List<Amplifier>,
  pub readonly input: List<Position>,
  pub readonly output: List<Position>,
  pub readonly jammed: List<Switch>,
  pub readonly classes: List<Class>,  // A spare's station has one too, which means nothing.
}
  claim @drives.size == @amplifiers.size == @input.size == @output.size == @classes.size
  claim @drives.size <= max_stations

  // An amplifier can't transmit unless its output reaches an antenna or a dummy load.
  claim every station, amplifier in @amplifiers {
    if amplifier is :transmitting { reaches_load(@output, station) }
  }

  // A switch never turns while power is passing through it.
  claim every method { turns_only_cold(old self, self) }

  // A jammed switch never turns.
  claim every method {
    every switch in old @jammed { @position_of(switch) == (old self).position_of(switch) }
  }

  // An amplifier starts to transmit only once it's warm.
  claim every method {
    @amplifiers.size == old @amplifiers.size and every station, amplifier in @amplifiers {
      if amplifier is :transmitting { (old @amplifiers)[station].is_warm() }
    }
  }

// No power passed through a switch that has turned, and none was put on in the same change.
spec fn turns_only_cold(was: Payload, now: Payload) -> Bool {
  now.input.size == was.input.size and every station in 0..was.input.size {
    has_input_turned = now.input[station] != was.input[station]
    has_output_turned = now.output[station] != was.output[station]
    is_input_cold = now.drives == was.drives and not drive_passes(was, station)
    is_output_cold = now.amplifiers == was.amplifiers and not output_passes(was, station)
    (is_input_cold or not has_input_turned) and (is_output_cold or not has_output_turned)
  }
}

// Every outer port of the output ring has an antenna or a dummy load.
spec fn reaches_load(output: [Position], amplifier: Int) -> Bool {
  hops_from(output, amplifier, :amplifier).last() is some(hop) and hop.exit is :outer
}

spec fn drive_passes(payload: Payload, station: Int) -> Bool {
  any channel, drive in payload.drives {
    drive is :on and any hop in hops_from(payload.input, channel, :outer) { hop.station == station }
  }
}

// A transmitting amplifier gives noise power even when nothing drives it.
spec fn output_passes(payload: Payload, station: Int) -> Bool {
  any source, amplifier in payload.amplifiers {
    amplifier is :transmitting
      and any hop in hops_from(payload.output, source, :amplifier) { hop.station == station }
  }
}

// The steps that have to be accepted. It's all of those that are safe and would change something.
pub spec fn Payload.allows(self, step: Step) -> Bool {
  match step {
    :mute(channel) => @drives.get(channel) is some(:on)
    :unmute(channel) => @drives.get(channel) is some(:muted)
    :warm(station) => @amplifiers.get(station) is some(:off)
    :transmit(station) =>
      @amplifiers.get(station) is some(:standby) and reaches_load(@output, station)
    :standby(station) => @amplifiers.get(station) is some(:transmitting)
    :off(station) => @amplifiers.get(station) is some(:standby | :transmitting)
    :turn(switch, position) => switch.station < @size()
      and not @jammed.has(switch)
      and @position_of(switch) != position
      and not @carries_power(switch)
    :fail_amplifier(station) => @amplifiers.get(station) is some(:off | :standby | :transmitting)
    :repair(station) => @amplifiers.get(station) is some(:failed)
    :jam(switch) => switch.station < @size() and not @jammed.has(switch)
    :unjam(switch) => switch.station < @size() and @jammed.has(switch)
    :class(channel, class) =>
      @drives.get(channel) is some(:on | :muted) and @classes.get(channel) != class
  }
}

pub spec fn Payload.carries_power(self, switch: Switch) -> Bool {
  match switch.side {
    :input => drive_passes(self, switch.station)
    :output => output_passes(self, switch.station)
  }
}

pub spec fn Payload.sends_power(self, source: Int, switch: Switch) -> Bool {
  match switch.side {
    :input => @drives.get(source) is some(:on)
      and any hop in hops_from(@input, source, :outer) { hop.station == switch.station }
    :output => @amplifiers.get(source) is some(:transmitting)
      and any hop in hops_from(@output, source, :amplifier) { hop.station == switch.station }
  }
}

// A step changes the one unit that it names, and nothing else.
pub spec fn does_just(step: Step, was: Payload, now: Payload) -> Bool {
  drives = match step {
    :mute(channel) => replaced(was.drives, channel, :muted)
    :unmute(channel) => replaced(was.drives, channel, :on)
    else => was.drives[..]
  }

  amplifiers = match step {
    :warm(station) | :standby(station) => replaced(was.amplifiers, station, :standby)
    :transmit(station) => replaced(was.amplifiers, station, :transmitting)
    :off(station) | :repair(station) => replaced(was.amplifiers, station, :off)
    :fail_amplifier(station) => replaced(was.amplifiers, station, :failed)
    else => was.amplifiers[..]
  }

  jammed = match step {
    :jam(switch) => was.jammed + [switch]
    :unjam(switch) => was.jammed.filter(other => other != switch)
    else => was.jammed[..]
  }

  classes = match step {
    :class(channel, class) => replaced(was.classes, channel, class)
    else => was.classes[..]
  }

  now.drives == drives
    and now.amplifiers == amplifiers
    and now.jammed == jammed
    and now.classes == classes
    and now.input == turned_by(step, :input, was.input)
    and now.output == turned_by(step, :output, was.output)
}

spec fn turned_by(step: Step, side: Side, ring: [Position]) -> [Position] {
  if step is :turn(switch, position) and switch.side == side {
    replaced(ring, switch.station, position)
  } else {
    ring
  }
}

spec fn replaced<T: Exact>(items: [T], at: Size, item: T) -> [T] {
  if at < items.size { items.with_item_at(at, item) } else { items }
}

// Every channel starts as standard on its own amplifier, and the spares start cold.
pub fn Payload.new(layout: Layout) -> Payload {
  size = layout.customers.size
  Payload {
    drives: layout.customers.map(customer => if customer is none { Drive.no_channel } else { :on }),
    amplifiers: layout.customers.map(customer => {
      if customer is none { Amplifier.off } else { :transmitting }
    }),
    input: List.filled(size, Position.straight),
    output: List.filled(size, Position.straight),
    jammed: [],
    classes: List.filled(size, Class.standard),
  }
}

pub fn Payload.size(self) -> Size { @drives.size }

pub fn Payload.has_channel(self, station: Size) -> Bool {
  station < @size() and @drives[station] is not :no_channel
}

pub fn Payload.position(self, switch: Switch) -> Position {
  match switch.side {
    :input => @input[switch.station]
    :output => @output[switch.station]
  }
}

pub spec fn Payload.ring(self, side: Side) -> [Position] {
  if side is :input { @input[..] } else { @output[..] }
}

// None if there's no such switch.
pub spec fn Payload.position_of(self, switch: Switch) -> Position? {
  @ring(switch.side).get(switch.station)
}

// A rival is any state that an operator could hope to reach without clearing a fault.
pub spec fn Payload.has_rival(self, rival: Payload) -> Bool {
  rival.size() == @size()
    and (every switch in @jammed { rival.position_of(switch) == @position_of(switch) })
    and every station, amplifier in @amplifiers {
      if amplifier is :failed { rival.amplifiers.get(station) is some(:failed) }
    }
}

// Whether a station's channel, or for an output switch its amplifier, sends power through a switch.
pub fn Payload.powers(self, source: Size, switch: Switch) -> Bool {
  claim result == @sends_power(source, switch)

  match switch.side {
    :input => @drives[source] is :on and passes(trace(@input, source, :outer), switch.station)
    :output => @amplifiers[source] is :transmitting
      and passes(trace(@output, source, :amplifier), switch.station)
  }
}

pub fn passes(hops: [Hop], station: Size) -> Bool { hops.any(hop => hop.station == station) }

pub fn Payload.is_powered(self, switch: Switch) -> Bool {
  claim result == @carries_power(switch)

  for source in 0..@size() {
    if @powers(source, switch) { return true }
  }

  false
}

// Returns the station whose antenna or dummy load takes an amplifier's output. Returns none if the
// output leads into another amplifier's.
pub fn Payload.load_of(self, amplifier: Size) -> Size? {
  claim (result is not none) == reaches_load(@output, amplifier)

  hops = trace(@output, amplifier, :amplifier)
  end = hops[hops.size - 1]
  if end.exit is :outer { end.station } else { none }
}

// Makes one change, unless an interlock or the hardware's state forbids it.
pub fn Payload.apply(edit self, step: Step) fails Refusal {
  claim if fails { self == old self }
  claim if succeeds and step is :turn(switch, position) { @position(switch) == position }
  claim succeeds == (old self).allows(step)
  claim if succeeds { does_just(step, old self, self) }

  // Only a warmup makes an amplifier warm, and only `unjam` frees a switch.
  claim every station, amplifier in @amplifiers {
    if amplifier.is_warm() {
      (old @amplifiers)[station].is_warm() or step == :warm(station)
    }
  }

  claim every switch in old @jammed { @jammed.has(switch) or step == :unjam(switch) }

  match step {
    :mute(channel) => @set_drive(channel, :muted)
    :unmute(channel) => @set_drive(channel, :on)
    :warm(station) => {
      if @working_amplifier(station) is not :off { fail :already_so }
      @amplifiers[station] = :standby
    }
    :transmit(station) => {
      if @warm_amplifier(station) is :transmitting { fail :already_so }
      if @load_of(station) is none { fail :no_load }
      @amplifiers[station] = :transmitting
    }
    :standby(station) => {
      if @warm_amplifier(station) is :standby { fail :already_so }
      @amplifiers[station] = :standby
    }
    :off(station) => {
      if @working_amplifier(station) is :off { fail :already_so }
      @amplifiers[station] = :off
    }
    :turn(switch, position) => @turn(switch, position)
    :fail_amplifier(station) => {
      if @amplifier(station) is :failed { fail :already_so }
      @amplifiers[station] = :failed
    }
    :repair(station) => {
      if @amplifier(station) is not :failed { fail :already_so }
      @amplifiers[station] = :off
    }
    :jam(switch) => {
      if @is_jammed(switch) { fail :already_so }
      @jammed.push(switch)
    }
    :unjam(switch) => {
      if not @is_jammed(switch) { fail :already_so }
      @jammed.retain(other => other != switch)
    }
    :class(channel, class) => {
      if not @has_channel(channel) { fail :no_such_unit }
      if @classes[channel] == class { fail :already_so }
      @classes[channel] = class
    }
  }
}

fn Payload.set_drive(edit self, channel: Size, drive: Drive) fails Refusal {
  if not @has_channel(channel) { fail :no_such_unit }
  if @drives[channel] == drive { fail :already_so }
  @drives[channel] = drive
}

fn Payload.turn(edit self, switch: Switch, position: Position) fails Refusal {
  if @is_jammed(switch) { fail :switch_jammed }
  if @position(switch) == position { fail :already_so }
  if @is_powered(switch) { fail :switch_powered }

  spec was = @output
  match switch.side {
    :input => @input[switch.station] = position
    :output => {
      @output[switch.station] = position
      prove every station, amplifier in @amplifiers {
        if amplifier is :transmitting { reaches_load(@output, station) }
      } by {
        if amplifier is :transmitting {
          ring.turn_is_local(was, @output, switch.station, station, :amplifier)
        }
      }
    }
  }
}

fn Payload.is_jammed(self, switch: Switch) -> Bool fails Refusal {
  if switch.station >= @size() { fail :no_such_unit }
  @jammed.has(switch)
}

fn Payload.amplifier(self, station: Size) -> Amplifier fails Refusal {
  @amplifiers.get(station) else fail :no_such_unit
}

fn Payload.working_amplifier(self, station: Size) -> Amplifier fails Refusal {
  amplifier = @amplifier(station)
  if amplifier is :failed { fail :amplifier_failed }
  amplifier
}

fn Payload.warm_amplifier(self, station: Size) -> Amplifier fails Refusal {
  amplifier = @working_amplifier(station)
  if amplifier is :off { fail :amplifier_cold }
  amplifier
}

// Returns the payload as a step would leave it, or none if the step would be refused.
pub fn Payload.after(self, step: Step) -> Payload? {
  claim (result is not none) == @allows(step)
  claim if result is some(next) { does_just(step, self, next) }

  var next = copy self
  next.apply(step) catch _ { return none }
  next
}
