// What an operator can arm, and the plan that carries it out.
import ./home { can_go_home, is_homecoming, plan_home }
import ./payload { Payload, Step }
import ./plan { Plan }
import ./recovery { Goal, can_recover, is_recovery, plan_recovery }

pub type Order = step(Step) | recover(Goal) | home(channel: Size)

pub spec fn Order.is_possible(self, payload: Payload) -> Bool {
  match self {
    :step(step) => payload.allows(step)
    :recover(goal) => can_recover(payload, goal)
    :home(channel) => can_go_home(payload, channel)
  }
}

pub spec fn Order.is_carried_out_by(self, plan: Plan) -> Bool {
  opaque
  match self {
    :step(step) => plan.steps == [step]
    :recover(goal) => is_recovery(plan, goal)
    :home(channel) => is_homecoming(plan, channel)
  }
}

pub fn plan_for(payload: Payload, order: Order) -> Plan {
  claim if succeeds { result.start() == payload and result.has_no_detours() }
  claim succeeds == order.is_possible(payload)
  claim if succeeds { order.is_carried_out_by(result) }
  claim never panics
  claim terminates

  match order {
    :step(step) => {
      var plan = Plan(payload)
      plan.add(step)
      plan
    }
    :recover(goal) => plan_recovery(payload, goal)
    :home(channel) => plan_home(payload, channel)
  }
}
