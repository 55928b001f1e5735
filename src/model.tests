// A slow, plain model of the payload, written from README.md. It reads a Payload's fields, and
// calls none of the program's code.
import ./payload { Class, Payload, Refusal, Side, Step, Switch }
import ./recovery { Goal }
import ./ring { Position }

// A switch's ports are numbered 0 (outer), 1 (above), 2 (amplifier) and 3 (below).
fn joined_pairs(position: Position) -> [(Int, Int); 2] {
  match position {
    :straight => [(0, 2), (1, 3)]
    :up => [(0, 1), (2, 3)]
    :down => [(0, 3), (1, 2)]
  }
}

fn exit_from(position: Position, port: Int) -> Int {
  for (a, b) in joined_pairs(position) {
    if a == port { return b } else if b == port { return a }
  }

  panic("every port is joined to another")
}

// The station that a link leads to, from port 1 or 3.
fn beyond(size: Int, station: Int, exit: Int) -> Int { (station + 2 - exit + size) % size }

// The switches that a signal passes, and the port by which it leaves the last.
pub data Walk { stations: List<Int> = [], end_port: Int = 0 }

fn walk(ring: [Position], start: Int, start_port: Int) -> Walk {
  var stations = List<Int>(), station = start, port = start_port
  loop {
    stations.push(station)
    exit = exit_from(ring[station], port)
    if exit % 2 == 0 { return Walk { stations, end_port: exit } }
    station = beyond(ring.size, station, exit)
    port = 4 - exit
  }
}

fn Walk.end(self) -> Int { @stations[@stations.size - 1] }

pub data ModelPath { input: Walk, output: Walk }

pub fn model_path(input: [Position], output: [Position], channel: Int) -> ModelPath {
  first = walk(input, channel, 0)
  ModelPath {
    input: first,
    output: if first.end_port == 2 { walk(output, first.end(), 2) } else { Walk {} },
  }
}

// The loss of a path that goes through an amplifier.
pub fn ModelPath.hundredths(self) -> Int {
  50 * @input.stations.size - 30 + 20 * @output.stations.size - 15
}

// Whether the path would serve its channel if its amplifier were transmitting.
fn ModelPath.is_usable(self, payload: Payload, channel: Int) -> Bool {
  @input.end_port == 2
    and @output.end_port == 0
    and @output.end() == channel
    and @hundredths() <= 200
    and payload.amplifiers[@input.end()] is not :failed
}

fn would_serve(payload: Payload, channel: Int) -> Bool {
  path = model_path(payload.input, payload.output, channel)
  path.is_usable(payload, channel) and payload.amplifiers[path.input.end()] is :transmitting
}

pub fn model_serves(payload: Payload, channel: Int) -> Bool {
  payload.drives[channel] is :on and would_serve(payload, channel)
}

pub fn is_muted_and_unfit(payload: Payload, channel: Int) -> Bool {
  payload.drives[channel] is :muted and not would_serve(payload, channel)
}

// Whether going from one state to the next breaks either interlock.
pub fn is_harmful(was: Payload, now: Payload) -> Bool {
  for state in [was, now] {
    for source in 0..state.drives.size {
      drive = walk(state.input, source, 0)
      if state.drives[source] is :on and drive.stations.any(at => was.input[at] != now.input[at]) {
        return true
      }

      power = walk(state.output, source, 2)
      is_turned = power.stations.any(at => was.output[at] != now.output[at])
      if state.amplifiers[source] is :transmitting and (is_turned or power.end_port != 0) {
        return true
      }
    }
  }

  false
}

pub type Homecoming = planned(List<Step>) | refused(Refusal)

pub fn model_home(payload: Payload, channel: Size) -> Homecoming {
  drive = payload.drives.get(channel) else :no_channel
  if drive is :no_channel { return :refused(:no_such_unit) }
  if drive is :muted { return :refused(:channel_muted) }
  own = payload.amplifiers[channel]
  if own is :failed { return :refused(:amplifier_failed) }
  turns = [(Side.input, payload.input), (Side.output, payload.output)].filter(
    ((_, ring)) => ring[channel] is not :straight
  )
  if turns.is_empty() and model_serves(payload, channel) { return :refused(:already_so) }

  var steps: List<Step> = if own is :off { [:warm(channel)] } else { [] }
  var drives = copy payload.drives, amplifiers = copy payload.amplifiers
  steps.push(:mute(channel))
  drives[channel] = :muted
  way_in = walk(payload.input, channel, 0)
  if way_in.end_port == 2 and amplifiers[way_in.end()] is :transmitting {
    steps.push(:standby(way_in.end()))
    amplifiers[way_in.end()] = :standby
  }

  if payload.output[channel] is not :straight and amplifiers[channel] is :transmitting {
    steps.push(:standby(channel))
    amplifiers[channel] = :standby
  }

  for (side, ring) in turns {
    switch = Switch { side, station: channel }
    if payload.jammed.has(switch) { return :refused(:switch_jammed) }
    for source in 0..ring.size {
      (is_on, port) = if side is :input {
        (drives[source] is :on, 0)
      } else {
        (amplifiers[source] is :transmitting, 2)
      }

      if is_on and walk(ring, source, port).stations.has(channel) {
        return :refused(:switch_powered)
      }
    }

    steps.push(:turn(switch, :straight))
  }

  if amplifiers[channel] is not :transmitting { steps.push(:transmit(channel)) }
  :planned(steps + [:unmute(channel)])
}

// The lines that follow a `switch-powered` for `home`.
pub fn model_power_lines(payload: Payload, channel: Size) -> List<Text> {
  var lines = List<Text>()
  for source, drive in payload.drives {
    if payload.input[channel] is :straight or source == channel { continue }
    if drive is :on and walk(payload.input, source, 0).stations.has(channel) {
      lines.push("power I{channel + 1} C{source + 1}")
    }
  }

  way_in = walk(payload.input, channel, 0)
  for source, amplifier in payload.amplifiers {
    is_stopped = source == channel or (way_in.end_port == 2 and way_in.end() == source)
    if payload.output[channel] is :straight or is_stopped { continue }
    if amplifier is :transmitting and walk(payload.output, source, 2).stations.has(channel) {
      lines.push("power O{channel + 1} A{source + 1}")
    }
  }

  lines
}

// Every way to set a ring's switches that leaves the jammed ones where they are.
fn all_settings(ring: [Position], jammed: [Int]) -> List<List<Position>> {
  var settings: List<List<Position>> = [[]]
  for station, position in ring {
    allowed = Position.all.filter(other => other == position or not jammed.has(station))
    settings = settings.flat_map(start => allowed.map(next => start + [next]))
  }

  settings
}

// A ring in which some switches are yet to be set.
type Partial = List<Position?>

// Every way to set the open switches that a signal meets, as it goes on from a port.
fn ways_on(ring: Partial, station: Int, port: Int) -> List<Partial> {
  Position.all.filter(it => ring[station] is none or ring[station] == it).flat_map(position => {
    var next = copy ring
    next[station] = position
    exit = exit_from(position, port)
    if exit % 2 == 0 { [next] } else { ways_on(next, beyond(ring.size, station, exit), 4 - exit) }
  })
}

// Returns none if the two disagree about a switch.
fn merged(one: Partial, other: Partial) -> Partial? {
  for station, position in one {
    if position is not none and other[station] is not none and position != other[station] {
      return none
    }
  }

  List.filled_by(one.size, station => one[station] else other[station])
}

// The open switches stay where they are.
fn completed(ring: Partial, start: [Position]) -> List<Position> {
  List.filled_by(ring.size, station => ring[station] else start[station])
}

fn only_jammed(payload: Payload, side: Side, ring: [Position]) -> Partial {
  List.filled_by(ring.size, station => {
    if payload.jammed.has(Switch { side, station }) { some(ring[station]) } else { none }
  })
}

// Every way to set the switches on a channel's path so that it's usable.
fn ways_to_serve(payload: Payload, channel: Int) -> List<(Partial, Partial)> {
  var ways = List<(Partial, Partial)>()
  for input in ways_on(only_jammed(payload, :input, payload.input), channel, 0) {
    inputs = completed(input, payload.input)
    amplifier = walk(inputs, channel, 0).end()
    for output in ways_on(only_jammed(payload, :output, payload.output), amplifier, 2) {
      path = model_path(inputs, completed(output, payload.output), channel)
      if path.is_usable(payload, channel) { ways.push((input, output)) }
    }
  }

  ways
}

// What README.md compares recoveries by, in its order. The least is the best.
pub data Score {
  protected_still_lost: Int,
  standard_still_lost: Int,
  preemptible_still_lost: Int,
  given_up: Int,
  disturbed: Int,
  protected_disturbed: Int,
  standard_disturbed: Int,
  cold_amplifiers: Int,
  turns: Int,
  loss: Int,
}

Score is Ordered

pub fn Score.still_lost(self) -> Int {
  @protected_still_lost + @standard_still_lost + @preemptible_still_lost
}

pub fn in_class(payload: Payload, channels: [Int], class: Class) -> Int {
  channels.count(channel => payload.classes[channel] == class)
}

pub fn stations_where(payload: Payload, test: fn(Int) -> Bool) -> List<Int> {
  List.filled_by(payload.drives.size, station => Int(station)).filter(station => test(station))
}

// The lost channels that a goal asks for.
pub fn model_lost(payload: Payload, goal: Goal) -> List<Int> {
  stations_where(payload, channel => {
    payload.drives[channel] is :on
      and not model_serves(payload, channel)
      and (goal.only is none or goal.only == channel)
      and (not goal.may_preempt or payload.classes[channel] is :protected)
  })
}

pub fn working_paths(payload: Payload) -> List<(Int, ModelPath)> {
  stations_where(payload, channel => model_serves(payload, channel))
    .map(channel => (channel, model_path(payload.input, payload.output, channel)))
}

// The ready channels of a recovery that leads from `was` to `now`, in the order of their return.
pub fn model_ready(was: Payload, now: Payload, goal: Goal) -> List<Int> {
  working = working_paths(was)
  ready = model_lost(was, goal).filter(channel => {
    path = model_path(now.input, now.output, channel)
    inputs = path.input.stations.filter(at => was.input[at] != now.input[at])
    outputs = path.output.stations.filter(at => was.output[at] != now.output[at])
    model_serves(now, channel)
      and was.amplifiers[path.input.end()] is :standby | :transmitting
      and not working.any(((_, other)) => {
        inputs.any(at => other.input.stations.has(at))
          or outputs.any(at => other.output.stations.has(at))
      })
  })

  [Class.protected, Class.standard, Class.preemptible].flat_map(class => {
    ready.filter(channel => was.classes[channel] == class).sorted()
  })
}

fn may_give_up(payload: Payload, channel: Int, may_preempt: Bool) -> Bool {
  may_preempt and payload.classes[channel] is :preemptible
}

// Returns none if the setting drops a working channel that may not be given up.
fn score(
  payload: Payload,
  lost: [Int],
  working: [(Int, ModelPath)],
  input: [Position],
  output: [Position],
  may_preempt: Bool,
) -> Score? {
  var paths = List<ModelPath>(), still_lost = List<Int>(), disturbed = List<Int>(), turns = 0
  var given_up = 0
  for (channel, was) in working {
    path = model_path(input, output, channel)
    if not path.is_usable(payload, channel) {
      if not may_give_up(payload, channel, may_preempt) { return none }
      given_up += 1
      continue
    }

    if path != was { disturbed.push(channel) }
    paths.push(path)
  }

  for channel in lost {
    path = model_path(input, output, channel)
    if path.is_usable(payload, channel) { paths.push(path) } else { still_lost.push(channel) }
  }

  for station in 0..input.size {
    if input[station] != payload.input[station] { turns += 1 }
    if output[station] != payload.output[station] { turns += 1 }
  }

  Score {
    protected_still_lost: in_class(payload, still_lost, :protected),
    standard_still_lost: in_class(payload, still_lost, :standard),
    preemptible_still_lost: in_class(payload, still_lost, :preemptible),
    given_up,
    disturbed: disturbed.size,
    protected_disturbed: in_class(payload, disturbed, :protected),
    standard_disturbed: in_class(payload, disturbed, :standard),
    cold_amplifiers: paths.count(path => payload.amplifiers[path.input.end()] is :off),
    turns,
    loss: paths.sum(path => path.hundredths()),
  }
}

// The best that any setting of the switches does for the lost channels. With `is_mirrored`, it
// tries only those in which the two rings are set alike, which lets it handle a larger payload.
pub fn best_score(payload: Payload, goal: Goal, is_mirrored: Bool) -> Score {
  (lost, may_preempt) = (model_lost(payload, goal), goal.may_preempt)
  working = working_paths(payload)
  jammed_inputs = payload.jammed.filter(it => it.side is :input).map(it => Int(it.station))
  jammed_outputs = payload.jammed.filter(it => it.side is :output).map(it => Int(it.station))
  outputs = all_settings(payload.output, jammed_outputs)
  var scores = List<Score>()
  for input in all_settings(payload.input, jammed_inputs) {
    if is_mirrored {
      if score(payload, lost, working, input, input, may_preempt) is some(found) {
        scores.push(found)
      }
    } else {
      scores.append(
        outputs.filter_map(output => score(payload, lost, working, input, output, may_preempt))
      )
    }
  }

  scores.min() else panic("the switches can stay as they are")
}

// The same as `best_score`, but it turns only switches that a served channel passes, since turning
// any other gains nothing. It tries every combination of the channels' paths.
pub fn best_score_by_paths(payload: Payload, goal: Goal) -> Score {
  (lost, may_preempt) = (model_lost(payload, goal), goal.may_preempt)
  working = working_paths(payload)
  open: Partial = List.filled(payload.input.size, none)
  var settings: List<(Partial, Partial)> = [(open, open)]
  for channel in 0..payload.drives.size {
    if not lost.has(channel) and not model_serves(payload, channel) { continue }
    var ways = ways_to_serve(payload, channel)
    if lost.has(channel) or may_give_up(payload, channel, may_preempt) { ways.push((open, open)) }
    settings = settings.flat_map(((input, output)) => {
      ways.filter_map(way => (try merged(input, way.0), try merged(output, way.1)))
    })
  }

  scores = settings.filter_map(((input, output)) => {
    score(
      payload,
      lost,
      working,
      completed(input, payload.input),
      completed(output, payload.output),
      may_preempt,
    )
  })

  scores.min() else panic("the switches can stay as they are")
}
