// Puts payloads in random states.
import random
import ./helpers { input, output, payload_of }
import ./model { is_harmful }
import ./payload { Class, Payload, Step }
import ./ring { Position }

pub fn random_payload(edit rng: random.Rng, size: Size) -> Payload {
  payload_of(List.filled_by(size, _ => if rng.below(3) == 0 { "." } else { "c" }).join(""))
}

// A step that's allowed has to be one that the model finds harmless.
pub fn take_if_allowed(edit payload: Payload, step: Step) {
  next = payload.after(step) else return
  expect not is_harmful(payload, next)
  payload = next
}

// Makes a random number of tries at what an operator might do by hand, wisely or not.
pub fn meddle(edit rng: random.Rng, edit payload: Payload, fewer_than: Int) {
  for _ in 0..rng.below(fewer_than) {
    for step in random_move(edit rng, payload.size()) { take_if_allowed(edit payload, step) }
  }
}

fn random_move(edit rng: random.Rng, size: Size) -> List<Step> {
  station = rng.below(size)
  switch = if rng.below(2) == 0 { input(station) } else { output(station) }
  turn = Step.turn(switch, Position.all[rng.below(3)])
  choices: List<List<Step>> = [
    [turn],
    [:mute(station), turn, :unmute(station)],
    [:standby(station), turn, :transmit(station)],
    [:warm(station), :transmit(station)],
    [:mute(station)],
    [:unmute(station)],
    [:off(station)],
    [:repair(station)],
    [:jam(switch)],
    [:unjam(switch)],
  ]
  choices[rng.below(choices.size)]
}

// Stops all power, turns every switch at random, and starts whatever can be started.
pub fn tangle(edit rng: random.Rng, edit payload: Payload) {
  var stops = List<Step>(), turns = List<Step>(), starts = List<Step>()
  for station in 0..payload.size() {
    stops.append([:mute(station), :standby(station)])
    for switch in [input(station), output(station)] {
      turns.push(:turn(switch, Position.all[rng.below(3)]))
    }

    starts.append([:unmute(station), :transmit(station)])
  }

  for step in stops + turns + starts { take_if_allowed(edit payload, step) }
}

// Picks an amplifier so many times, and fails it unless it has failed already.
pub fn fail_amplifiers(edit rng: random.Rng, edit payload: Payload, count: Int) {
  for _ in 0..count {
    station = rng.below(payload.size())
    take_if_allowed(edit payload, :fail_amplifier(station))
  }
}

// The same, from once to `at_most` times.
pub fn fail_some(edit rng: random.Rng, edit payload: Payload, at_most: Int) {
  count = 1 + rng.below(at_most)
  fail_amplifiers(edit rng, edit payload, count)
}

// Warms about half of the cold amplifiers.
pub fn warm_some(edit rng: random.Rng, edit payload: Payload) {
  for station in 0..payload.size() {
    if rng.below(2) == 0 { take_if_allowed(edit payload, :warm(station)) }
  }
}

pub fn draw_classes(edit rng: random.Rng, edit payload: Payload) {
  for station in 0..payload.size() {
    take_if_allowed(edit payload, :class(station, Class.all[rng.below(3)]))
  }
}
