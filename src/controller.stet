// The satellite's command handler. Arming an order previews its plan and gives it a ticket, and
// executing that ticket runs the plan. Datagrams are lost and repeated, so all of it can be asked
// for twice.
import ./order { Order, plan_for }
import ./payload { Payload }
import ./plan { Plan, Warmup }

const max_remembered = 1000

pub type Ticket = distinct Int

pub data Armed { ticket: Ticket, order: Order, plan: Frozen<Plan> }

// `taken` counts the steps that have taken effect.
pub data Run { ticket: Ticket, plan: Frozen<Plan>, began: MonotonicTime, taken: Size }

pub type Progress = running | done | canceled
pub type CommandRefusal = busy | not_armed | too_late

data Ended { ticket: Ticket, progress: Progress }

pub type Controller {
  pub readonly payload: Payload,
  pub readonly warmup: Warmup,
  pub readonly run: Run? = none,
  armed: List<Armed> = [],
  next_ticket: Ticket,
  ended: Deque<Ended> = Deque(),
}
  // A preview is never out of date while its plan can be executed.
  claim every armed in @armed { armed.plan.start() == @payload }

  // Each plan does what was ordered.
  claim every armed in @armed {
    armed.order.is_carried_out_by(armed.plan) and armed.order.is_possible(@payload)
  }

  // No channel's path changes on the way, unless its preview lists it as rerouted.
  claim every armed in @armed { armed.plan.has_no_detours() }

  // A running plan has the payload to itself, and the payload is where the preview said it would
  // be.
  claim if @run is some(run) {
    @armed.is_empty()
      and run.taken < run.plan.states.size
      and @payload == run.plan.states[run.taken]
  }

  // Only a running plan changes the payload.
  claim every method except [advance] { @payload == old @payload }

  claim every method { @warmup == old @warmup }

  // A ticket always stands for the same plan, and once it's no longer armed it never is again.
  claim every armed in @armed { armed.ticket < @next_ticket }
  claim every one in @armed {
    every other in @armed { one.ticket != other.ticket or one == other }
  }

  claim every method { @honors_tickets_of(old self) }

// What executing this ticket would start, if anything.
pub spec fn Controller.armed_as(self, ticket: Ticket) -> Armed? {
  @armed.first_where(armed => armed.ticket == ticket)
}

pub spec fn Controller.armed_for(self, order: Order) -> Armed? {
  @armed.first_where(armed => armed.order == order)
}

pub spec fn Controller.has_steps_left(self) -> Bool {
  if @run is some(run) { run.taken < run.plan.steps.size }
}

// No ticket that had been given out has gained a plan, or changed its plan.
pub spec fn Controller.honors_tickets_of(self, earlier: Controller) -> Bool {
  @next_ticket >= earlier.next_ticket and every armed in @armed {
    earlier.armed.has(armed) or armed.ticket >= earlier.next_ticket
  }
}

// The run has gone on to take all of its steps that are due by now, and no later one.
pub spec fn Controller.has_followed(self, was: Run, now: MonotonicTime) -> Bool {
  times = was.plan.schedule(@warmup)
  taken = @run?.taken else times.size
  taken >= was.taken
    and was.plan.states.get(taken) == @payload
    and (every at in was.taken..taken { times[at] <= now - was.began })
    and if @run is some(run) {
      run == Run { ..was, taken } and taken < times.size and times[taken] > now - was.began
    }
}

pub spec fn Controller.is_idle_at(self, payload: Payload) -> Bool {
  @run is none and @payload == payload
}

// Every plan that was armed still is, apart from the one with this ticket.
pub spec fn Controller.keeps_armed(self, earlier: Controller, withdrawn: Ticket?) -> Bool {
  every armed in earlier.armed { armed.ticket == withdrawn or @armed.has(armed) }
}

pub fn Controller.new(payload: Payload, warmup: Warmup, first_ticket: Ticket) -> Controller {
  Controller { payload, warmup, next_ticket: first_ticket }
}

// An order that's already armed keeps its ticket, so there's at most one plan for each order.
pub fn Controller.arm(edit self, order: Order) -> Armed {
  claim @run == old @run and @keeps_armed(old self, none)
  claim if succeeds { @armed.has(result) and result.order == order }
  claim if succeeds {
    @armed_for(order) == result and @armed_as(result.ticket) == result
  }

  claim if succeeds { result.plan.has_no_detours() }
  claim succeeds == (@run is none and order.is_possible(@payload))

  if @run is not none { fail CommandRefusal.busy }
  if @armed.first_where(armed => armed.order == order) is some(armed) { return armed }
  armed = Armed { ticket: @next_ticket, order, plan: Frozen.of(plan_for(@payload, order)) }
  @next_ticket = ticket_after(@next_ticket)
  @armed.push(armed)
  armed
}

// This is a function so that `answer` can claim that no other part of arming panics.
pub fn ticket_after(ticket: Ticket) -> Ticket { ticket + 1 }

// Starts a ticket's plan, if it's armed. That disarms the rest, whose previews would go stale.
pub fn Controller.execute(edit self, ticket: Ticket, now: MonotonicTime) {
  claim match (old self).armed_as(ticket) {
    some(armed) => @armed.is_empty()
      and @run == Run { ticket, plan: armed.plan, began: now, taken: 0 }
    none => @run == old @run and @armed == old @armed
  }

  armed = @armed.first_where(armed => armed.ticket == ticket) else return
  @run = Run { ticket, plan: armed.plan, began: now, taken: 0 }
  @armed.clear()
}

// Withdraws a plan, unless one of its steps has taken effect. A plan that stopped halfway would
// leave customers cut off.
pub fn Controller.cancel(edit self, ticket: Ticket) fails CommandRefusal {
  claim @run == old @run or (@run is none and old @run is some(run) and run.taken == 0)

  // It works whenever it's in time, and on that ticket alone.
  spec is_in_time = (old self).armed_as(ticket) is not none
    or (old @run is some(run) and run.ticket == ticket and run.taken == 0)
  claim if is_in_time { succeeds }
  claim if succeeds { @armed_as(ticket) is none and @run?.ticket != ticket }
  claim @run == old @run or (old @run)?.ticket == ticket
  claim @keeps_armed(old self, ticket)

  if @armed.any(armed => armed.ticket == ticket) {
    @armed.retain(armed => armed.ticket != ticket)
  } else if @run is some(run) and run.ticket == ticket and run.taken == 0 {
    @run = none
  } else {
    if @progress(ticket) is :canceled { return }
    fail :too_late
  }

  remember(edit @ended, Ended { ticket, progress: :canceled })
}

// Takes the running plan's steps that are due. Nothing can see the payload between two requests,
// so it's enough to call this for each of them.
pub fn Controller.advance(edit self, now: MonotonicTime) {
  // Each step takes effect at the time that its preview gave, neither sooner nor later.
  claim match old @run {
    none => @run is none and @payload == old @payload
    some(was) => @has_followed(was, now)
  }

  claim @armed == old @armed and @has_steps_left()

  // A cold amplifier can't be ready to transmit until a whole warmup after the execute.
  claim every station, amplifier in @payload.amplifiers {
    if amplifier.is_warm() and not was_warm(old @payload, station) {
      old @run is some(was) and now - was.began >= @warmup
    }
  }

  claim never panics

  run = copy @run else return
  times = run.plan.schedule(@warmup)
  var taken = run.taken, payload = copy @payload
  while taken < times.size and times[taken] <= now - run.began {
    // The real payload follows the rehearsal, state by state.
    invariant run.taken <= taken <= times.size and payload == run.plan.states[taken]

    payload = payload.after(run.plan.steps[taken]) else panic("the step passed its rehearsal")
    taken += 1
  }

  @payload = payload
  if taken < times.size {
    @run = Run { ..run, taken }
  } else {
    @run = none
    remember(edit @ended, Ended { ticket: run.ticket, progress: :done })
  }
}

spec fn was_warm(payload: Payload, station: Int) -> Bool {
  payload.amplifiers.get(station) is some(amplifier) and amplifier.is_warm()
}

// What has become of a ticket that was executed or canceled.
pub fn Controller.progress(self, ticket: Ticket) -> Progress fails CommandRefusal {
  if @run?.ticket == ticket { return :running }
  for ended in @ended {
    if ended.ticket == ticket { return ended.progress }
  }

  fail :not_armed
}

fn remember(edit history: Deque<Ended>, ended: Ended) {
  if history.size == max_remembered { _ = history.pop_front() }
  history.push_back(ended)
}
