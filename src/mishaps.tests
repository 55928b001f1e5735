// Puts payloads in random states.
import random
import ./helpers { input, output, payload_of }
import ./model { is_harmful }
import ./payload { Class, Payload, Step }
import ./ring { Position }

pub fn random_payload(edit rng: random.Rng, size: Size) -> Payload {
  payload_of(List.filled_by(size, _ => if rng.below(3) == 0 { "." } else { "c" }).join(""))
}

// Tries what an operator might do by hand, wisely or not.
pub fn meddle(edit rng: random.Rng, edit payload: Payload) {
  station = rng.below(payload.size())
  switch = if rng.below(2) == 0 { input(station) } else { output(station) }
  turn = Step.turn(switch, Position.all[rng.below(3)])
  choices: List<List<Step>> = [
    [turn],
    [:mute(station), turn, :unmute(station)],
    [:standby(station), turn, :transmit(station)],
    [:warm(station), :transmit(station)],
    [:mute(station)],
    [:unmute(station)],
    [:off(station)],
    [:repair(station)],
    [:jam(switch)],
    [:unjam(switch)],
  ]
  for step in choices[rng.below(choices.size)] {
    next = payload.after(step) else continue
    expect not is_harmful(payload, next)
    payload = next
  }
}

// Stops all power, turns every switch at random, and starts whatever can be started.
pub fn tangle(edit rng: random.Rng, edit payload: Payload) {
  var stops = List<Step>(), turns = List<Step>(), starts = List<Step>()
  for station in 0..payload.size() {
    stops.append([:mute(station), :standby(station)])
    for switch in [input(station), output(station)] {
      turns.push(:turn(switch, Position.all[rng.below(3)]))
    }

    starts.append([:unmute(station), :transmit(station)])
  }

  for step in stops + turns + starts {
    if payload.after(step) is some(next) { payload = next }
  }
}

pub fn fail_one(edit rng: random.Rng, edit payload: Payload) {
  if payload.after(:fail_amplifier(rng.below(payload.size()))) is some(next) { payload = next }
}

pub fn draw_classes(edit rng: random.Rng, edit payload: Payload) {
  for station in 0..payload.size() {
    if payload.after(:class(station, Class.all[rng.below(3)])) is some(next) { payload = next }
  }
}
