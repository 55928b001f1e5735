// Turns a request's datagram into its reply.
import ./controller { CommandRefusal, Controller, Ticket }
import ./layout { Layout }
import ./notation { hyphenated, seconds }
import ./payload { Refusal }
import ./preview { preview_lines }
import ./recovery { RecoveryRefusal }
import ./request { Request, parse_request }
import ./telemetry

// Returns none for a datagram that doesn't begin with a number. No reply begins with one, so two
// servers can't keep answering each other.
pub fn answer(
  layout: Layout,
  edit controller: Controller,
  datagram: [u8],
  now: MonotonicTime,
) -> Text? {
  words = (try datagram.utf8()).words().list()
  tag = try words.first()
  _ = try tag.to_u64()
  request = parse_request(words[1..]) else return "error {tag} bad-request\n"
  controller.advance(now)
  lines = carry_out(layout, edit controller, request, now) catch e {
    reason = match e {
      Refusal(refusal) => refusal.name
      RecoveryRefusal(refusal) => refusal.name
      CommandRefusal(refusal) => refusal.name
    }

    return "error {tag} {hyphenated(reason)}\n"
  }

  "ok {tag} {lines.join("\n")}\n"
}

fn carry_out(
  layout: Layout,
  edit controller: Controller,
  request: Request,
  now: MonotonicTime,
) -> List<Text> {
  match request {
    :status => {
      [activity(controller, now)] + telemetry.channel_lines(layout, controller.payload)
    }
    :hardware => ["hardware"] + telemetry.hardware_lines(controller.payload)
    :trace(channel) => {
      if not controller.payload.has_channel(channel) { fail Refusal.no_such_unit }
      ["trace"] + telemetry.trace_lines(layout, controller.payload, channel)
    }
    :arm(order) => {
      armed = controller.arm(order)
      ["armed {Int(armed.ticket)}"] + preview_lines(layout, armed.plan, controller.warmup)
    }
    :execute(ticket) => {
      controller.execute(ticket, now)
      controller.advance(now)  // A fault takes no time, so it's done already.
      [progress(controller, ticket, now)]
    }
    :cancel(ticket) => {
      controller.cancel(ticket)
      [progress(controller, ticket, now)]
    }
  }
}

fn progress(controller: Controller, ticket: Ticket, now: MonotonicTime) -> Text {
  match controller.progress(ticket) {
    :running => activity(controller, now)
    :done => "done {Int(ticket)}"
    :canceled => "canceled {Int(ticket)}"
  }
}

fn activity(controller: Controller, now: MonotonicTime) -> Text {
  run = controller.run else return "idle"
  times = run.plan.schedule(controller.warmup)
  left = times[times.size - 1] - (now - run.began)
  "running {Int(run.ticket)} step {run.taken + 1} of {times.size} {seconds(left)} left"
}
