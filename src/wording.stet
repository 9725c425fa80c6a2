// Puts the parts of a sheet into words.
import ./calendar
import ./diary { Notice }
import ./objection { Objection }
import ./plan { Plan }
import ./proposal { Change }
import ./sheet { Actor, Hindrance, Refusal, Sheet }
import ./stamp_box { Lapse, StampBox }
import ./step { Step }

pub fn signature(person: Str, seat: Str) -> Text {
  if person == seat { person } else { "{person} for {seat}" }
}

pub fn change(change: Change) -> Text {
  "{change.field} changed from {change.before.spelling()} to {change.after.spelling()}"
}

// Tells what lapsed the stamp, and then how the version that's to be stamped differs from that one.
pub fn lapse_reason(lapse: Lapse, covers: [Text], sheet: Sheet) -> Text {
  first = lapse.stamp.seen.changes(lapse.cause.value, covers).map(change)
  since = lapse.cause.changes(sheet.proposal.value, covers)
    .map(each => "{change(each)} by version {sheet.changed_in[each.field]}")
  reason = first.join(", ") + " in version {lapse.cause.version}"
  if since.is_empty() { reason } else { "{reason}; then " + since.join(", ") }
}

pub fn objection(objection: Objection) -> Text {
  fields = objection.fields()
  about = if fields.is_empty() { "" } else { "on " + fields.join(", ") + ": " }
  about + proposal.Value.text(objection.reason).spelling()
}

pub fn notice(notice: Notice) -> Text {
  match notice {
    :date(day) => "the date is {calendar.spelling(day)}"
    :away(person, until) => "{person} is away until {calendar.spelling(until)}"
    :back(person) => "{person} is back"
  }
}

// Returns the current route, as in "section -> (finance & legal) -> president".
pub fn route(sheet: Sheet) -> Text { outline(sheet.plan, sheet.boxes).text }

// `joint` is what joins the text's outermost parts, or is empty if there's only one.
data Outline { text: Text, joint: Text = "" }

fn outline(plan: Plan, boxes: [StampBox]) -> Outline {
  match plan {
    :step(index) => Outline { text: boxes[index].step.name }
    :sequence(parts) => joined(parts.map(part => outline(part, boxes)), " -> ")
    :parallel(parts) => joined(parts.map(part => outline(part, boxes)), " & ")
  }
}

fn joined(outlines: [Outline], joint: Str) -> Outline {
  parts = outlines.filter(part => not part.text.is_empty())
  if parts is [only] { return only }
  texts = parts.map(part => if part.joint.is_empty() or part.joint == joint {
    part.text
  } else {
    "({part.text})"
  })

  Outline { text: texts.join(joint), joint }
}

pub fn refusal(refusal: Refusal, actor: Actor, sheet: Sheet) -> Text {
  match refusal {
    :recused => "{sheet.drafter} is the drafter, and is recused"
    :no_seat => missing_seat(actor, sheet)
    :several_steps(steps) =>
      "say which step, with " + steps.map(step => "'at {sheet.boxes[step].step.name}'").join(" or ")
    :not_on_desk(hindrances) =>
      hindrances.map(((step, each)) => hindrance(each, actor, sheet.boxes[step].step)).join("; ")
  }
}

fn missing_seat(actor: Actor, sheet: Sheet) -> Text {
  place = if actor.step is some(step) { sheet.boxes[step].step.name } else { "any step" }
  if actor.person != actor.principal {
    return "{actor.person} isn't a deputy for {actor.principal} at {place}"
  }

  is_deputy = sheet.boxes.any(box => box.step.deputies.any(deputy => deputy.person == actor.person))
  hint = if is_deputy { ", and a deputy has to say 'for' whom" } else { "" }
  "{actor.person} has no seat at {place}{hint}"
}

fn hindrance(hindrance: Hindrance, actor: Actor, place: Step) -> Text {
  step = place.name
  match hindrance {
    :off_route => "{step} isn't on this version's route"
    :not_reached => "the sheet isn't at {step} yet"
    :complete => "{step} already has its quorum"
    :obstacle(:no_authority) => panic("`Step.seat_for` only gives a seat that the person may fill")
    :obstacle(:recused) => panic("a line that names a recused drafter is refused for that alone")
    :obstacle(:counted_already(stamp)) =>
      "{stamp.person} has stamped {step} already, and counts once"
    :obstacle(:seat_taken(stamp)) =>
      "{signature(stamp.person, stamp.seat)} has stamped {step} already"
    :obstacle(:seat_objects(held)) =>
      "a deputy can't overrule the objection by {signature(held.person, held.seat)} at {step}"
    :wrong_time => {
      deputy = place.deputies.first_where(each => each.is_pair(actor.person, actor.principal))
        else panic("only a deputy has to wait for their time")
      "{deputy.person} may stand in for {deputy.principal} at {step}"
        + " only when {deputy.principal} is {deputy.when.words}"
    }
  }
}
