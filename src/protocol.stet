// Turns a request's datagram into its reply.
part proofs/protocol

import ./controller { Armed, CommandRefusal, Controller, Run, Ticket, ticket_after }
import ./home { Blocked, obstacles_to }
import ./layout { Layout }
import ./notation { seconds }
import ./payload { Refusal }
import ./preview { is_exact_preview, preview_lines }
import ./recovery { RecoveryRefusal }
import ./refusal { blocked_lines, power_lines, reason_lines }
import ./request { Message, Request, leading_number, parse_message }
import ./telemetry

// The reply gives the ticket in its first line, and exactly previews that ticket's plan.
pub spec fn is_preview_of(reply: [u8], tag: [u8], armed: Armed) -> Bool {
  lines = reply.parts('\n')
  lines.first() == "ok " + tag + " armed " + signed_decimal(Int(armed.ticket))
    and is_exact_preview(lines, armed.order, armed.plan)
}

// These are the reply's lines, after its first.
pub spec fn has_body(reply: [u8], lines: [Text]) -> Bool {
  parts = reply.parts('\n')
  parts.size > 0 and parts[1..] == lines.map(line => line.bytes) + [[]]
}

// What a request does to the plans and the payload.
pub spec fn is_effect_of(
  request: Request,
  was: Controller,
  controller: Controller,
  now: MonotonicTime,
) -> Bool {
  canceled: Ticket? = if request is :cancel(ticket) { ticket } else { none }
  if request is :execute(ticket) and was.armed_as(ticket) is some(armed) {
    controller.has_followed(Run { ticket, plan: armed.plan, began: now, taken: 0 }, now)
  } else if was.run is some(run) {
    controller.has_followed(run, now)
      or (canceled == run.ticket and run.taken == 0 and controller.is_idle_at(was.payload))
  } else {
    controller.is_idle_at(was.payload) and controller.keeps_armed(was, canceled)
  }
}

// Returns none for a datagram that's ignored.
pub fn answer(
  layout: Layout,
  edit controller: Controller,
  datagram: [u8],
  now: MonotonicTime,
) -> Text? {
  spec message = parse_message(datagram)
  spec was = old controller

  // Just the datagrams that begin with a number get a reply, and it repeats that number.
  claim match leading_number(datagram) {
    some(number) => result is some(reply)
      and (reply.starts_with("ok " + number + " ") or reply.starts_with("error " + number + " "))
    none => result is none
  }

  // An order that's possible gets a ticket and a preview, and that ticket stands for that plan.
  claim if message is some(Message { tag, request: some(:arm(order)) }) {
    result is some(reply)
      and if controller.run is none and order.is_possible(controller.payload) {
        controller.armed_for(order) is some(armed)
          and controller.armed_as(armed.ticket) == armed
          and is_preview_of(reply, tag, armed)
          and has_body(reply, preview_lines(layout, armed.order, armed.plan, controller.warmup))
      } else {
        reply.starts_with("error ")
      }
  }

  // A `home` that gets `switch-powered` goes on to name what's in the way.
  claim if message is some(Message { tag, request: some(:arm(:home(channel))) })
      and result is some(reply)
      and reply.starts_with("error " + tag + " switch-powered") {
    reply.parts('\n').first() == "error " + tag + " switch-powered"
      and has_body(reply, power_lines(obstacles_to(controller.payload, channel)))
  }

  claim controller.honors_tickets_of(was)

  // Executing an armed ticket starts its plan. Nothing else starts one, or changes an idle payload.
  // A plan then keeps to its schedule, and only a cancel of its own ticket stops it.
  claim match message?.request {
    some(request) => is_effect_of(request, was, controller, now)
    none => controller == was
  }

  // A cancel reaches its ticket. Every request sees the steps that are due by now, and no later
  // one.
  claim if message?.request is some(:cancel(ticket)) {
    controller.armed_as(ticket) is none
      and if controller.run is some(run) { run.ticket != ticket or run.taken > 0 }
  }

  claim before Controller.advance(_, time) { time == now }
  claim before carry_out(_, _, _, _) { Controller.advance called }

  // The exceptions are running out of tickets, and a layout that isn't this payload's.
  claim never panics except [ticket_after, telemetry.channel_and_customer]

  Message { tag, request: parsed } = try parse_message(datagram)
  request = parsed else return reply_text("error", tag, ["bad-request"])
  controller.advance(now)
  lines = carry_out(layout, edit controller, request, now) catch e {
    return reply_text("error", tag, match e {
      Refusal(refusal) => reason_lines(refusal.name)
      RecoveryRefusal(refusal) => reason_lines(refusal.name)
      CommandRefusal(refusal) => reason_lines(refusal.name)
      Blocked(blocked) => blocked_lines(blocked.obstacles)
    })
  }

  reply = reply_text("ok", tag, lines)
  proof if request is :arm(order) and controller.armed_for(order) is some(armed) {
    reply_shows_preview(reply, tag, lines, armed)
  }

  reply
}

// The verdict is "ok" or "error". It and the tag go before the first line.
fn reply_text(verdict: Str, tag: Str, lines: [Text]) -> Text {
  spec prefix = verdict.bytes + " " + tag.bytes + " "
  spec can_split = not prefix.has('\n') and lines.size > 0 and are_lines(lines)
  claim if can_split {
    result.parts('\n') == [prefix + lines[0].bytes] + lines[1..].map(line => line.bytes) + [[]]
  }

  var text = "{verdict} {tag} "
  for at, line in lines {
    invariant text.bytes == if at == 0 { prefix } else { prefix + lines[..at].join("\n") + "\n" }

    text.add(line)
    text.push('\n')
  }

  proof if can_split { framed_lines_split(prefix, lines) }
  text
}

fn carry_out(
  layout: Layout,
  edit controller: Controller,
  request: Request,
  now: MonotonicTime,
) -> List<Text> {
  proved require controller.has_steps_left()
  claim controller.honors_tickets_of(old controller)
  claim if request is :arm(order) {
    succeeds == (controller.run is none and order.is_possible(controller.payload))
      and if succeeds {
        controller.armed_for(order) is some(armed)
          and controller.armed_as(armed.ticket) == armed
          and is_armed_reply(result, armed)
          and result[1..] == preview_lines(layout, armed.order, armed.plan, controller.warmup)
      }
  }

  claim if request is :arm(:home(channel)) {
    not fails Refusal.switch_powered
      and if fails Blocked { obstacles } { obstacles == obstacles_to(controller.payload, channel) }
  }

  match request {
    :status => {
      [activity(controller, now)] + telemetry.channel_lines(layout, controller.payload)
    }
    :hardware => ["hardware"] + telemetry.hardware_lines(controller.payload)
    :classes => ["classes"] + telemetry.class_lines(layout, controller.payload)
    :trace(channel) => {
      if not controller.payload.has_channel(channel) { fail Refusal.no_such_unit }
      ["trace"] + telemetry.trace_lines(layout, controller.payload, channel)
    }
    :arm(order) => {
      armed = controller.arm(order)
      ["armed {Int(armed.ticket)}"]
        + preview_lines(layout, armed.order, armed.plan, controller.warmup)
    }
    :execute(ticket) => {
      controller.execute(ticket, now)
      controller.advance(now)  // A fault takes no time, so it's done already.
      [progress(controller, ticket, now)]
    }
    :cancel(ticket) => {
      controller.cancel(ticket)
      [progress(controller, ticket, now)]
    }
  }
}

fn progress(controller: Controller, ticket: Ticket, now: MonotonicTime) -> Text {
  proved require controller.has_steps_left()

  match controller.progress(ticket) {
    :running => activity(controller, now)
    :done => "done {Int(ticket)}"
    :canceled => "canceled {Int(ticket)}"
  }
}

fn activity(controller: Controller, now: MonotonicTime) -> Text {
  proved require controller.has_steps_left()
  claim never panics

  run = controller.run else return "idle"
  times = run.plan.schedule(controller.warmup)
  left = times[times.size - 1] - (now - run.began)
  "running {Int(run.ticket)} step {run.taken + 1} of {times.size} {seconds(left)} left"
}
