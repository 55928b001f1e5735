// How the protocol spells the payload's parts. Operators count stations from 1, and the code
// from 0.
import ./payload { Switch }

pub fn channel_name(station: Size) -> Text { "C{station + 1}" }

pub fn amplifier_name(station: Size) -> Text { "A{station + 1}" }

pub fn switch_name(switch: Switch) -> Text {
  match switch.side {
    :input => "I{switch.station + 1}"
    :output => "O{switch.station + 1}"
  }
}

// Spells a case's name as one of the protocol's words.
pub fn hyphenated(name: Str) -> Text { name.replace("_", "-") }

pub fn parse_channel(word: Str) -> Size? { parse_station(word, "C") }

fn parse_station(word: Str, letter: Str) -> Size? {
  number = try (try word.strip_prefix(letter)).parse_digits(10)
  if number == 0 { none } else { Size.of(number - 1) }
}

expect parse_channel("C12") == 11
expect parse_channel(each("C0", "C", "C-1", "C+1", "A1", "1", "C99999999999999999999")) is none
