// An impasse is a step that can't have its quorum without the recused drafter. A version with one
// on its route would end up on nobody's desk. So `ImpasseCheck` rejects such a version as the
// history is read, and `assert_no_impasse` lets the sheet's proofs rely on that.
import ./plan { Plan }
import ./proposal { Proposal, Value }
import ./route { Route }
import ./stamp_box { StampBox }
import ./step { Step }

pub fn is_impasse(step: Step, recused: Text?) -> Bool {
  step.quorum == step.members.size and recused is some(person) and step.members.has(person)
}

pub data Impasse { message: Text }

// It keeps a proposal of its own, since the history is checked before there's any sheet.
pub type ImpasseCheck { route: read Route, drafter: Text, proposal: Proposal }

pub fn ImpasseCheck.new(route: Route, drafter: Str) -> ImpasseCheck {
  ImpasseCheck { route, drafter, proposal: Proposal { version: 0, values: Map() } }
}

// Takes the values that were submitted, and then those of each revision in turn.
pub fn ImpasseCheck.add_version(edit self, values: Map<Text, Value>) {
  if not @route.recuses_drafter { return }
  @proposal.revise(values)
  step = find_impasse(@route, @drafter, @proposal) else return
  fail Impasse {
    message: "{@route.steps[step].name} can't have its quorum without {@drafter},"
      + " who is the drafter, and is recused",
  }
}

// Returns an impasse on this version's route, if there is one.
fn find_impasse(route: Route, recused: Text?, proposal: Proposal) -> Size? {
  claim (result is not none) == any index, step in route.steps {
    route.flow.needs(proposal, index) and is_impasse(step, recused)
  }

  claim if result is some(index) {
    route.flow.needs(proposal, index) and is_impasse(route.steps[index], recused)
  }

  route.flow.plan_for(proposal)
    .steps()
    .first_where(index => is_impasse(route.steps[index], recused))
}

pub fn assert_no_impasse(plan: Plan, boxes: [StampBox]) {
  claim every index, box in boxes {
    not (plan.includes(index) and is_impasse(box.step, box.recused))
  }

  if plan.steps().any(index => is_impasse(boxes[index].step, boxes[index].recused)) {
    panic("`ImpasseCheck` rejects a version with an impasse before it's played")
  }
}
