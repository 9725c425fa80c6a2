// Which step a `stamp` or `object` line means, and which seat it fills there.
part of sheet

// Who a line says is acting. `principal` is the name after `for`, or else the person's own, and
// `step` is the one after `at`. `Sheet.accepts` says when a line can do without that.
pub data Actor { person: Text, principal: Text, step: Size? = none }

pub data Seat { step: Size, member: Text }

// A line with `at` allows only that step, and any other allows them all.
fn Actor.allows(self, step: Size) -> Bool { @step is none or @step == step }

// A member fills their own seat, and a deputy from outside the step fills the one that they named.
pub spec fn Actor.seat_at(self, step: Step) -> Text {
  if step.members.has(@person) { @person } else { @principal }
}

// The next five functions state the rule, and each asks more than the one before. `find_seat` is
// the code that follows it.

// The actor may act at this step for the member that they named, and named no other step.
spec fn Sheet.could_mean(self, actor: Actor, step: Int) -> Bool {
  @boxes.get(step) is some(box)
    and box.step.may_act(actor.person, actor.principal)
    and (if actor.step is some(named) { named == step } else { true })
}

// The step is also open, and its box admits the actor. Only a deputy's `when` could keep them out.
pub spec fn Sheet.is_candidate(self, actor: Actor, step: Int) -> Bool {
  @is_open(step)
    and @could_mean(actor, step)
    and @boxes[step].admits(actor.person, actor.seat_at(@boxes[step].step))
}

// No `when` keeps them out at this moment.
pub spec fn Sheet.fits_now(self, actor: Actor, step: Int) -> Bool {
  @is_candidate(actor, step)
    and @is_allowed_now(step, actor.person, actor.seat_at(@boxes[step].step))
}

// The actor fits this step and no other.
pub spec fn Sheet.is_only_fit(self, actor: Actor, step: Int) -> Bool {
  @fits_now(actor, step)
    and every other in 0..@boxes.size { other == step or not @fits_now(actor, other) }
}

// The actor names nobody who is recused, and exactly one step fits them. If that's in their own
// seat, no other step would fit at another time either.
pub spec fn Sheet.accepts(self, actor: Actor) -> Bool {
  @recused != actor.person and @recused != actor.principal and any step in 0..@boxes.size {
    @is_only_fit(actor, step)
      and (actor.seat_at(@boxes[step].step) != actor.person
        or every other in 0..@boxes.size { other == step or not @is_candidate(actor, other) })
  }
}

// A stamp or an objection by `actor` would be accepted, and go in their own seat at this step.
spec fn Sheet.fills_own_seat(self, actor: Actor, step: Int) -> Bool {
  @accepts(actor) and @fits_now(actor, step) and actor.seat_at(@boxes[step].step) == actor.person
}

// Whether a line fills my own seat never depends on who is away or late.
pub proof fn own_seat_is_timeless(sheet: Sheet, other: Sheet, actor: Actor, step: Int) {
  require identical(other, Sheet { ..sheet, diary: other.diary })
  claim sheet.fills_own_seat(actor, step) == other.fills_own_seat(actor, step)
}

// Returns the one seat in which `actor` can act now. It never guesses among several, since a stamp
// in the wrong box would approve fields that its owner didn't mean to.
fn Sheet.find_seat(self, actor: Actor) -> Seat {
  claim if succeeds {
    @fits_now(actor, result.step) and result.member == actor.seat_at(@boxes[result.step].step)
  }

  claim succeeds == @accepts(actor)

  // It names the steps that fit, and if that's just one, those that only a `when` rules out too.
  claim if fails Refusal.several_steps(listed) {
    fits_one = any step in 0..@boxes.size { @is_only_fit(actor, step) }
    every step: Size {
      listed.has(step) == if fits_one { @is_candidate(actor, step) } else { @fits_now(actor, step) }
    }
  }

  // Recusal is the reason just when the line names a recused drafter, whatever else is wrong.
  claim (fails Refusal.recused) == (@recused == actor.person or @recused == actor.principal)

  if @recused == actor.person or @recused == actor.principal { fail Refusal.recused }
  steps = @open_steps().filter(step => actor.allows(step))
  meanings = @possible_meanings(actor, steps)
  seat = meanings.first() else fail @refusal(actor, steps)
  if meanings.any(other => other.step != seat.step) {
    fail Refusal.several_steps(meanings.map(each => each.step))
  }

  prove @is_only_fit(actor, seat.step)
  seat
}

// Returns the seats that fit now. If that's just the person's own, it returns all the candidates,
// since they may have meant to stand in where it's the wrong time. `steps` are the open steps that
// the line allows.
fn Sheet.possible_meanings(self, actor: Actor, steps: [Size]) -> List<Seat> {
  proved require every step: Size { steps.has(step) == (@is_open(step) and actor.allows(step)) }
  spec fits_just_own_seat = any step in 0..@boxes.size {
    @is_only_fit(actor, step) and actor.seat_at(@boxes[step].step) == actor.person
  }

  claim every seat in result {
    @is_candidate(actor, seat.step)
      and seat.member == actor.seat_at(@boxes[seat.step].step)
      and (fits_just_own_seat or @fits_now(actor, seat.step))
  }

  claim every step in 0..@boxes.size {
    if @fits_now(actor, step) or (fits_just_own_seat and @is_candidate(actor, step)) {
      any seat in result { seat.step == step }
    }
  }

  candidates = @candidate_seats(actor, steps)
  fitting = candidates.filter(seat => @is_time_for(seat.step, actor.person, seat.member))
  first = fitting.first() else return []
  if first.member != actor.person or fitting.any(seat => seat.step != first.step) { return fitting }

  prove @is_only_fit(actor, first.step)
  candidates
}

fn Sheet.candidate_seats(self, actor: Actor, steps: [Size]) -> List<Seat> {
  proved require every step: Size { steps.has(step) == (@is_open(step) and actor.allows(step)) }
  claim every seat in result {
    @is_candidate(actor, seat.step) and seat.member == actor.seat_at(@boxes[seat.step].step)
  }

  claim every step in 0..@boxes.size {
    not @is_candidate(actor, step) or any seat in result { seat.step == step }
  }

  steps.filter_map(step => @candidate_seat(actor, step))
}

// Returns the seat that `actor` would fill at `step`, if nothing but a `when` could keep them out.
fn Sheet.candidate_seat(self, actor: Actor, step: Size) -> Seat? {
  box = @boxes[step]
  member = try box.step.seat_for(actor.person, actor.principal)
  if box.obstacle(actor.person, member) is none { Seat { step, member } } else { none }
}
