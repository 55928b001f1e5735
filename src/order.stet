// What an operator can arm, and the plan that carries it out.
import ./payload { Payload, Step }
import ./plan { Plan }
import ./recovery { plan_recovery }

pub type Order = step(Step) | recover(only: Size?)

pub fn plan_for(payload: Payload, order: Order) -> Plan {
  claim if succeeds { result.start() == payload and result.has_no_detours() }
  claim never panics
  claim terminates

  match order {
    :step(step) => {
      var plan = Plan(payload)
      plan.add(step)
      plan
    }
    :recover(only) => plan_recovery(payload, only)
  }
}
