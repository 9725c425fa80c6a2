// Why a line was refused.
part of sheet

// Why a stamp or an objection changed nothing.
pub type Refusal =
  | recused
  | no_seat
  | several_steps(List<Size>)
  | not_on_desk(List<(Size, Hindrance)>)

// Why the sheet isn't on someone's desk at a step that names them.
pub type Hindrance = off_route | not_reached | complete | obstacle(Obstacle) | wrong_time

spec fn Sheet.is_hindered(self, actor: Actor, step: Int, hindrance: Hindrance) -> Bool {
  box = @boxes.get(step) else return false
  match hindrance {
    :off_route => not @flow.needs(@proposal.value, step)
    :not_reached =>
      @flow.needs(@proposal.value, step) and not box.is_complete() and not @is_open(step)
    :complete => box.is_complete()
    :obstacle(obstacle) => box.is_blocked_by(obstacle, actor.person, actor.seat_at(box.step))
    :wrong_time => @is_open(step)
      and box.admits(actor.person, actor.seat_at(box.step))
      and not @is_allowed_now(step, actor.person, actor.seat_at(box.step))
  }
}

// Explains why `actor` fits no open step. `steps` are the open steps that the line allows.
fn Sheet.refusal(self, actor: Actor, steps: [Size]) -> Refusal {
  proved require every step: Size { steps.has(step) == (@is_open(step) and actor.allows(step)) }
  proved require every step in 0..@boxes.size { not @fits_now(actor, step) }
  claim result is not :recused | :several_steps(_)
  claim (result is :no_seat) == every step in 0..@boxes.size { not @could_mean(actor, step) }
  claim if result is :not_on_desk(hindrances) {
    every entry in hindrances {
      @could_mean(actor, entry.0) and @is_hindered(actor, entry.0, entry.1)
    }
  }

  on_route = Set.of(@plan.steps())
  open = Set.of(steps)
  var hindrances = List<(Size, Hindrance)>()
  for step, box in @boxes {
    invariant hindrances.is_empty() == every earlier in 0..step { not @could_mean(actor, earlier) }

    if not actor.allows(step) { continue }
    member = box.step.seat_for(actor.person, actor.principal) else continue
    hindrance: Hindrance = if not on_route.has(step) {
      :off_route
    } else if box.obstacle(actor.person, member) is some(obstacle) {
      :obstacle(obstacle)
    } else if box.is_complete() {
      :complete
    } else if not open.has(step) {
      :not_reached
    } else {
      :wrong_time
    }

    hindrances.push((step, hindrance))
  }

  if hindrances.is_empty() { :no_seat } else { :not_on_desk(hindrances) }
}
