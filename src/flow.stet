// A flow is a route's shape as the administrator wrote it, with its conditions still undecided.
import ./condition { Condition }
import ./plan { Plan }
import ./proposal { Proposal }

pub type Flow =
  | step(Size)
  | sequence(List<Flow>)
  | parallel(List<Flow>)
  | branch(Condition, then: Flow, otherwise: Flow)

// Returns the route that this version of the proposal takes.
pub fn Flow.plan_for(self, proposal: Proposal) -> Plan {
  match self {
    :step(index) => :step(index)
    :sequence(parts) => :sequence(parts.map(part => part.plan_for(proposal)))
    :parallel(parts) => :parallel(parts.map(part => part.plan_for(proposal)))
    :branch(condition, then, otherwise) => if condition.holds(proposal) {
      then.plan_for(proposal)
    } else {
      otherwise.plan_for(proposal)
    }
  }
}

// Returns whether there's a step on the way, however each condition comes out.
pub fn Flow.always_has_step(self) -> Bool {
  match self {
    :step(_) => true
    :sequence(parts) | :parallel(parts) => parts.any(part => part.always_has_step())
    :branch(_, then, otherwise) => then.always_has_step() and otherwise.always_has_step()
  }
}
