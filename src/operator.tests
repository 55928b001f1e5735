// Sends requests straight to `answer`, with no socket, so that a test can start from any payload.
import ./controller { Controller }
import ./layout { Layout }
import ./payload { Payload }
import ./plan { Warmup }
import ./protocol { answer }

// Every step takes a whole number of these.
pub const tick = 100ms

pub data Operator { layout: Layout, controller: Controller, now: MonotonicTime }

pub fn operator_of(payload: Payload, warmup: Warmup) -> Operator {
  customers = payload.drives.map(drive => if drive is :no_channel { "spare" } else { "Ann" })
  Operator {
    layout: Layout.parse(customers.join(",")) else panic("a bad layout"),
    controller: Controller(payload, warmup, 100),
    now: MonotonicTime.distant_past(),
  }
}

// The reply's lines, each as its words.
pub fn Operator.ask(edit self, request: Str) -> List<List<Text>> {
  reply = answer(@layout, edit @controller, "1 {request}", @now) else panic("no reply")
  reply.lines().map(line => line.words().map(word => "{word}"))
}
