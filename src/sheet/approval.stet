// Which steps have the sheet, and whether it's approved.
part of sheet

fn Sheet.completeness(self) -> List<Bool> { @boxes.map(box => box.is_complete()) }

// It's this step's turn, by the route as it was written.
pub spec fn Sheet.is_open(self, step: Int) -> Bool {
  0 <= step < @boxes.size and @flow.is_open(@proposal.value, @completeness(), step)
}

pub fn Sheet.open_steps(self) -> List<Size> {
  claim every step: Size { result.has(step) == @is_open(step) }

  @plan.open_steps(@completeness())
}

pub fn Sheet.is_approved(self) -> Bool {
  // It's approved exactly when each step that this version needs has its quorum and no objection.
  claim result == every step: Int {
    not @flow.needs(@proposal.value, step)
      or (@boxes.get(step) is some(box)
        and box.stamps.size >= box.step.quorum
        and box.holding.objections.is_empty())
  }

  // Nothing is approved without a stamp at a step on its route.
  claim if result {
    any step, box in @boxes {
      @flow.needs(@proposal.value, step) and not box.stamps.is_empty()
    }
  }

  // No step on the route lets through values that were objected to there, unless the objection was
  // withdrawn or a stamp stands in its seat.
  claim every step, box in @boxes {
    every objection in box.unwithdrawn {
      if result and @flow.needs(@proposal.value, step) and @proposal.has_all(objection.about) {
        any stamp in box.stamps { stamp.seat == objection.seat }
      }
    }
  }

  @open_steps().is_empty()
}
