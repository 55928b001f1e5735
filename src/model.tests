// A slow, plain model of the payload, written from README.md. It reads a Payload's fields, and
// calls none of the program's code.
import ./payload { Payload }
import ./ring { Position }

// A switch's ports are numbered 0 (outer), 1 (above), 2 (amplifier) and 3 (below).
fn joined_pairs(position: Position) -> [(Int, Int); 2] {
  match position {
    :straight => [(0, 2), (1, 3)]
    :up => [(0, 1), (2, 3)]
    :down => [(0, 3), (1, 2)]
  }
}

// The switches that a signal passes, and the port by which it leaves the last.
pub data Walk { stations: List<Int> = [], end_port: Int = 0 }

fn walk(ring: [Position], start: Int, start_port: Int) -> Walk {
  var stations = List<Int>(), station = start, port = start_port
  loop {
    stations.push(station)
    var exit = -1
    for (a, b) in joined_pairs(ring[station]) {
      if a == port { exit = b } else if b == port { exit = a }
    }

    if exit % 2 == 0 { return Walk { stations, end_port: exit } }
    station = (station + 2 - exit + ring.size) % ring.size
    port = 4 - exit
  }
}

fn Walk.end(self) -> Int { @stations[@stations.size - 1] }

pub data ModelPath { input: Walk, output: Walk }

pub fn model_path(input: [Position], output: [Position], channel: Int) -> ModelPath {
  first = walk(input, channel, 0)
  ModelPath {
    input: first,
    output: if first.end_port == 2 { walk(output, first.end(), 2) } else { Walk {} },
  }
}

// Whether the path would serve its channel if its amplifier were transmitting.
fn ModelPath.is_usable(self, payload: Payload, channel: Int) -> Bool {
  hundredths = 50 * @input.stations.size - 30 + 20 * @output.stations.size - 15
  @input.end_port == 2
    and @output.end_port == 0
    and @output.end() == channel
    and hundredths <= 200
    and payload.amplifiers[@input.end()] is not :failed
}

pub fn model_serves(payload: Payload, channel: Int) -> Bool {
  path = model_path(payload.input, payload.output, channel)
  payload.drives[channel] is :on
    and path.is_usable(payload, channel)
    and payload.amplifiers[path.input.end()] is :transmitting
}

// Whether going from one state to the next breaks either interlock.
pub fn is_harmful(was: Payload, now: Payload) -> Bool {
  for state in [was, now] {
    for source in 0..state.drives.size {
      drive = walk(state.input, source, 0)
      if state.drives[source] is :on and drive.stations.any(at => was.input[at] != now.input[at]) {
        return true
      }

      power = walk(state.output, source, 2)
      is_turned = power.stations.any(at => was.output[at] != now.output[at])
      if state.amplifiers[source] is :transmitting and (is_turned or power.end_port != 0) {
        return true
      }
    }
  }

  false
}

// Every way to set a ring's switches that leaves the jammed ones where they are.
fn all_settings(ring: [Position], jammed: [Int]) -> List<List<Position>> {
  var settings: List<List<Position>> = [[]]
  for station, position in ring {
    allowed = Position.all.filter(other => other == position or not jammed.has(station))
    settings = settings.flat_map(start => allowed.map(next => start + [next]))
  }

  settings
}

pub data Score { restored: Int, disturbed: Int }

// Returns none if the setting drops a working channel.
fn score(
  payload: Payload,
  lost: [Int],
  working: [(Int, ModelPath)],
  input: [Position],
  output: [Position],
) -> Score? {
  var disturbed = 0
  for (channel, was) in working {
    path = model_path(input, output, channel)
    if not path.is_usable(payload, channel) { return none }
    if path != was { disturbed += 1 }
  }

  restored = lost.count(channel => model_path(input, output, channel).is_usable(payload, channel))
  Score { restored, disturbed }
}

// The best that any setting of the switches does for the lost channels. With `is_mirrored`, it
// tries only those in which the two rings are set alike, which lets it handle a larger payload.
pub fn best_score(payload: Payload, lost: [Int], is_mirrored: Bool) -> Score {
  var working = List<(Int, ModelPath)>()
  for channel in 0..payload.drives.size {
    if model_serves(payload, channel) {
      working.push((channel, model_path(payload.input, payload.output, channel)))
    }
  }

  jammed_inputs = payload.jammed.filter(it => it.side is :input).map(it => Int(it.station))
  jammed_outputs = payload.jammed.filter(it => it.side is :output).map(it => Int(it.station))
  outputs = all_settings(payload.output, jammed_outputs)
  var scores = List<Score>()
  for input in all_settings(payload.input, jammed_inputs) {
    if is_mirrored {
      if score(payload, lost, working, input, input) is some(found) { scores.push(found) }
    } else {
      scores.append(outputs.filter_map(output => score(payload, lost, working, input, output)))
    }
  }

  scores.min_by(it => (-it.restored, it.disturbed)) else panic("the switches can stay as they are")
}
