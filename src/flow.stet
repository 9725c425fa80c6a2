// A flow is a route's shape as the administrator wrote it, with its conditions still undecided.
import ./condition { Condition }
import ./plan { Plan }
import ./proposal { Proposal }
import ./step { Step }

pub type Flow =
  | step(Size)
  | sequence(List<Flow>)
  | parallel(List<Flow>)
  | branch(Condition, then: Flow, otherwise: Flow)

// A version needs a step if each condition around that step comes out its way.
pub spec fn Flow.needs(self, proposal: Proposal, step: Int) -> Bool {
  match self {
    :step(index) => index == step
    :sequence(parts) | :parallel(parts) => any part in parts { part.needs(proposal, step) }
    :branch(condition, then, otherwise) => if condition.is_met(proposal) {
      then.needs(proposal, step)
    } else {
      otherwise.needs(proposal, step)
    }
  }
}

// A step is open if the version needs it, it's incomplete, and each step that the version needs
// before it in a sequence is complete.
pub spec fn Flow.is_open(self, proposal: Proposal, complete: [Bool], step: Int) -> Bool {
  match self {
    :step(index) => index == step and complete.get(step) == false
    :parallel(parts) => any part in parts { part.is_open(proposal, complete, step) }
    :sequence(parts) => any at in 0..parts.size {
      parts[at].is_open(proposal, complete, step) and every earlier in 0..at {
        every other: Int {
          not parts[earlier].needs(proposal, other) or complete.get(other) == true
        }
      }
    }
    :branch(condition, then, otherwise) => if condition.is_met(proposal) {
      then.is_open(proposal, complete, step)
    } else {
      otherwise.is_open(proposal, complete, step)
    }
  }
}

// Returns the route that this version of the proposal takes.
pub fn Flow.plan_for(self, proposal: Proposal) -> Plan {
  // It has each step that the version needs and no other, in the order that was written.
  claim every step: Int { result.includes(step) == @needs(proposal, step) }
  claim every complete: List<Bool> {
    every step: Int {
      result.is_open(complete, step) == @is_open(proposal, complete, step)
    }
  }

  match self {
    :step(index) => :step(index)
    :sequence(parts) => :sequence(parts.map(part => part.plan_for(proposal)))
    :parallel(parts) => :parallel(parts.map(part => part.plan_for(proposal)))
    :branch(condition, then, otherwise) => if condition.holds(proposal) {
      then.plan_for(proposal)
    } else {
      otherwise.plan_for(proposal)
    }
  }
}

// Whatever a proposal's values are, it needs some step.
pub spec fn Flow.is_never_empty(self) -> Bool {
  every proposal: Proposal {
    any step: Size { @needs(proposal, step) }
  }
}

// Returns whether there's a step on the way, however each condition comes out.
pub fn Flow.always_has_step(self) -> Bool {
  claim if result { @is_never_empty() }

  match self {
    :step(_) => true
    :sequence(parts) | :parallel(parts) => parts.any(part => part.always_has_step())
    :branch(_, then, otherwise) => then.always_has_step() and otherwise.always_has_step()
  }
}

// Returns the fields that some step on the way covers, however each condition comes out.
pub fn Flow.always_covered(self, steps: [Step]) -> Set<Text> {
  // No version's route leaves one of them uncovered.
  claim every proposal: Proposal, field: Text {
    if result.has(field) {
      any index, step in steps { @needs(proposal, index) and step.covers.has(field) }
    }
  }

  match self {
    :step(index) => Set.of(steps[index].covers)
    :sequence(parts) | :parallel(parts) => {
      var covered = Set<Text>()
      for part in parts { covered.add_all(part.always_covered(steps)) }

      covered
    }
    :branch(_, then, otherwise) =>
      then.always_covered(steps).intersection(otherwise.always_covered(steps))
  }
}
