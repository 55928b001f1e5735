import ./layout { Layout }
import ./payload { Payload, Step, Switch }

// Builds a payload from a picture such as "cc.", with a `c` for a channel and a dot for a spare.
pub fn payload_of(picture: Str, steps: [Step] = []) -> Payload {
  names = picture.bytes.map(byte => if byte == 'c' { "Ann" } else { "spare" })
  var payload = Payload(Layout.parse(names.join(",")) else panic("a bad picture"))
  for step in steps { payload.apply(step) }
  payload
}

pub fn input(station: Size) -> Switch { Switch { side: :input, station } }

pub fn output(station: Size) -> Switch { Switch { side: :output, station } }
