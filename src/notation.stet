// How the protocol spells the payload's parts. Operators count stations from 1, and the code
// from 0.
import ./payload { Class, Step, Switch }
import ./ring { Position }

pub fn channel_name(station: Size) -> Text { "C{station + 1}" }

pub fn amplifier_name(station: Size) -> Text { "A{station + 1}" }

pub fn switch_name(switch: Switch) -> Text {
  match switch.side {
    :input => "I{switch.station + 1}"
    :output => "O{switch.station + 1}"
  }
}

// Spells a case's name as one of the protocol's words.
pub fn hyphenated(name: Str) -> Text { name.replace("_", "-") }

// Rounds up to a tenth of a second.
pub fn seconds(time: Duration) -> Text {
  claim not result.has('\n')

  tenths = time.micros().ceil_div(100_000)
  "{tenths / 10}.{tenths % 10}s"
}

// A preview spells each step as the order that would do the same by hand.
pub fn step_text(step: Step) -> Text {
  claim not result.has('\n')

  match step {
    :mute(channel) => "mute {channel_name(channel)}"
    :unmute(channel) => "unmute {channel_name(channel)}"
    :warm(station) => "warm {amplifier_name(station)}"
    :transmit(station) => "transmit {amplifier_name(station)}"
    :standby(station) => "standby {amplifier_name(station)}"
    :off(station) => "off {amplifier_name(station)}"
    :turn(switch, position) => "turn {switch_name(switch)} {position.name}"
    :fail_amplifier(station) => "fail {amplifier_name(station)}"
    :repair(station) => "repair {amplifier_name(station)}"
    :jam(switch) => "jam {switch_name(switch)}"
    :unjam(switch) => "unjam {switch_name(switch)}"
    :class(channel, class) => "class {channel_name(channel)} {class.name}"
  }
}

pub fn parse_step(words: [Str]) -> Step? {
  match words {
    ["mute", channel] => :mute(try parse_channel(channel))
    ["unmute", channel] => :unmute(try parse_channel(channel))
    ["warm", amplifier] => :warm(try parse_amplifier(amplifier))
    ["transmit", amplifier] => :transmit(try parse_amplifier(amplifier))
    ["standby", amplifier] => :standby(try parse_amplifier(amplifier))
    ["off", amplifier] => :off(try parse_amplifier(amplifier))
    ["turn", switch, position] => :turn(try parse_switch(switch), try Position.from_name(position))
    ["fail", amplifier] => :fail_amplifier(try parse_amplifier(amplifier))
    ["repair", amplifier] => :repair(try parse_amplifier(amplifier))
    ["jam", switch] => :jam(try parse_switch(switch))
    ["unjam", switch] => :unjam(try parse_switch(switch))
    ["class", channel, class] => :class(try parse_channel(channel), try Class.from_name(class))
    else => none
  }
}

pub fn parse_channel(word: Str) -> Size? { parse_station(word, "C") }

fn parse_amplifier(word: Str) -> Size? { parse_station(word, "A") }

fn parse_switch(word: Str) -> Switch? {
  if parse_station(word, "I") is some(station) { return Switch { side: :input, station } }
  Switch { side: :output, station: try parse_station(word, "O") }
}

fn parse_station(word: Str, letter: Str) -> Size? {
  number = try (try word.strip_prefix(letter)).parse_digits(10)
  if number == 0 { none } else { Size.of(number - 1) }
}

test "a step reads back as it was written" (step: Step) {
  expect parse_step(step_text(step).words().list()) == step
}

expect seconds(1ms) == "0.1s" and seconds(3m) == "180.0s"
expect parse_channel("C12") == 11
expect parse_channel(each("C0", "C", "C-1", "C+1", "A1", "1", "C99999999999999999999")) is none
