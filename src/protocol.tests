import ./helpers { payload_of }
import ./model { model_serves }
import ./notation { step_text }
import ./payload { Class, Step }

type Station = u8 where it <= 4
type RecentTicket = u8 where it < 8

// What a network of careless operators might deliver next.
type Event =
  | arm(Step)
  | arm_failure(Station)
  | arm_recovery(Station?)
  | arm_preemption(Station?)
  | arm_home(Station)
  | arm_class(Station, Class)
  | execute(RecentTicket)
  | cancel(RecentTicket)
  | trace(Station)
  | noise(Text)
  | pause(milliseconds: u16)

fn words_of(event: Event) -> Text {
  match event {
    :arm(step) => "arm {step_text(step)}"
    :arm_failure(station) => "arm fail A{station + 1}"
    :arm_recovery(some(station)) => "arm recover C{station + 1}"
    :arm_recovery(none) => "arm recover"
    :arm_preemption(some(station)) => "arm preempt C{station + 1}"
    :arm_preemption(none) => "arm preempt"
    :arm_home(station) => "arm home C{station + 1}"
    :arm_class(station, class) => "arm class C{station + 1} {class.name}"
    :execute(ticket) => "execute {ticket}"
    :cancel(ticket) => "cancel {ticket}"
    :trace(station) => "trace C{station + 1}"
    :noise(text) => text
    :pause(_) => "hardware"
  }
}

test "every request is answered, a repeat changes nothing, and status is true" (
  events: List<Event>,
) {
  layout = Layout.parse("Ann,Bob,spare,Cy") else panic("a bad layout")
  var controller = Controller(payload_of("cc.c"), 1s, 0), now = MonotonicTime.distant_past()
  for event in events {
    if event is :pause(milliseconds) { now += Duration.from_ms(milliseconds) }
    datagram = "5 {words_of(event)}"
    reply = answer(layout, edit controller, datagram, now) else panic("no reply")
    expect reply.starts_with("ok 5 ") or reply.starts_with("error 5 ")

    status = answer(layout, edit controller, "6 status", now) else panic("no reply")
    expect answer(layout, edit controller, datagram, now) == reply
    expect answer(layout, edit controller, "6 status", now) == status
    for at, channel in [0, 1, 3] {
      is_reported_served = status.lines()[at + 1].ends_with(" in-service")
      expect is_reported_served == model_serves(controller.payload, channel)
    }
  }
}
