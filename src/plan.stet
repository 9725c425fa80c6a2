// A plan is the route that one version of a proposal takes, with every condition decided. It names
// each step by its position in the route's list of steps.

pub type Plan = step(Size) | sequence(List<Plan>) | parallel(List<Plan>)

pub spec fn Plan.includes(self, step: Int) -> Bool {
  match self {
    :step(index) => index == step
    :sequence(parts) | :parallel(parts) => any part in parts { part.includes(step) }
  }
}

pub spec fn Plan.is_finished(self, complete: [Bool]) -> Bool {
  every step: Int { not @includes(step) or complete.get(step) == true }
}

// A step is open if it's incomplete, and all that comes before it in a sequence is finished.
pub spec fn Plan.is_open(self, complete: [Bool], step: Int) -> Bool {
  claim if result { @includes(step) }

  match self {
    :step(index) => index == step and complete.get(step) == false
    :parallel(parts) => any part in parts { part.is_open(complete, step) }
    :sequence(parts) => any at in 0..parts.size {
      parts[at].is_open(complete, step)
        and every earlier in 0..at { parts[earlier].is_finished(complete) }
    }
  }
}

// Returns the steps in the order in which they were written.
pub fn Plan.steps(self) -> List<Size> {
  claim every step: Size { result.has(step) == @includes(step) }

  match self {
    :step(index) => [index]
    :sequence(parts) | :parallel(parts) => parts.flat_map(part => part.steps())
  }
}

// Returns the steps that the sheet is waiting at. `complete` has an item for each of the route's.
pub fn Plan.open_steps(self, complete: [Bool]) -> List<Size> {
  claim result.is_empty() == @is_finished(complete)
  claim every step in result { @is_open(complete, step) and complete.get(step) == false }

  // No part that could have the sheet is passed over.
  claim every step: Size { result.has(step) or not @is_open(complete, step) }

  match self {
    :step(index) => if complete[index] { [] } else { [index] }
    :sequence(parts) => {
      for part in parts {
        open = part.open_steps(complete)
        if not open.is_empty() { return open }
      }

      []
    }
    :parallel(parts) => {
      var open = List<Size>()
      for part in parts { open.append(part.open_steps(complete)) }
      open
    }
  }
}
