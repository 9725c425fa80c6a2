// The traveling sheet: a proposal, the route that its current version takes, and its stamps.
// This file has the events that change it, and each part answers one question about it.
import ./diary { Diary, Duty, Notice, Task }
import ./flow { Flow }
import ./objection { Objection }
import ./plan { Plan }
import ./proposal { Proposal, Value }
import ./stamp_box { Lapse, Obstacle, Stamp, StampBox }
import ./step { Step }

part sheet/approval, sheet/dates, sheet/desks

// A step that a revision takes off the route keeps its box, in case a later one brings it back.
pub type Sheet {
  pub readonly drafter: Text,
  pub readonly recused: Text?,  // The drafter, if the route recuses them.
  pub readonly flow: Flow,
  pub readonly proposal: Frozen<Proposal>,
  pub readonly changed_in: Map<Text, Int> = Map(),  // The last version that changed each field.
  pub readonly plan: Plan,
  pub readonly boxes: List<StampBox>,
  pub readonly diary: Diary?,  // An undated history has none.
}
  // Every version needs some step.
  claim @flow.is_never_empty()
  // The route is always the one for the current version.
  claim @plan == @flow.plan_for(@proposal.value)
  claim every step: Int { @plan.includes(step) == @flow.needs(@proposal.value, step) }
  claim every complete: List<Bool> {
    every step: Int {
      @plan.is_open(complete, step) == @flow.is_open(@proposal.value, complete, step)
    }
  }
  // Every stamp is judged against the current version, even on a step that's off the route.
  claim every box in @boxes { identical(box.proposal, @proposal) }
  // Only the drafter is ever recused, and then at every step.
  claim @recused is none or @recused == @drafter
  claim every box in @boxes { box.recused == @recused }
  // No step on the route is left short of members by that.
  claim every step, box in @boxes { box.can_meet_quorum() or not @plan.includes(step) }
  // No event rewrites the route or its steps, or changes whose proposal this is or who is recused.
  claim every method {
    identical(@flow, old @flow)
      and @boxes.map(box => box.step) == (old @boxes).map(box => box.step)
      and @drafter == old @drafter
      and @recused == old @recused
  }

// Someone who stamps or objects. `principal` is the person themself unless they act as a deputy,
// and `step` is needed only if the sheet is on their desk at several.
pub data Actor { person: Text, principal: Text, step: Size? = none }

pub data Seat { step: Size, member: Text }

// Why a stamp or an objection changed nothing.
pub type Refusal =
  | recused
  | no_seat
  | several_steps(List<Size>)
  | not_on_desk(List<(Size, Hindrance)>)

// Why the sheet isn't on someone's desk at a step that names them.
pub type Hindrance = off_route | not_reached | complete | obstacle(Obstacle) | wrong_time

pub fn Sheet.new(
  steps: [Step],
  flow: Flow,
  drafter: Str,
  is_recused: Bool,
  values: Map<Text, Value>,
  diary: Diary? = none,
) -> Sheet {
  proved require flow.is_never_empty()
  claim result.drafter == drafter and identical(result.flow, flow)
  claim (result.recused is not none) == is_recused
  claim identical(result.proposal.value, Proposal { version: 1, values })
  claim result.boxes.map(box => box.step) == steps
  claim every box in result.boxes {
    box.stamps.is_empty() and box.lapses.is_empty() and box.unwithdrawn.is_empty()
  }

  claim result.is_dated_from(diary, result.proposal.value)

  proposal = Frozen.of(Proposal { version: 1, values })
  recused: Text? = if is_recused { drafter } else { none }
  boxes = steps.map(step => StampBox.new(step, recused, proposal))
  plan = flow.plan_for(proposal.value)
  if is_recused { assert_quorums(plan, boxes) }
  var sheet = Sheet { drafter, recused, flow, proposal, plan, boxes, diary }
  sheet.update_diary()
  sheet
}

fn assert_quorums(plan: Plan, boxes: [StampBox]) {
  claim every step, box in boxes { box.can_meet_quorum() or not plan.includes(step) }

  if not plan.steps().all(step => boxes[step].can_meet_quorum()) {
    panic("`history.parse` rejects a version whose route can't do without its recused drafter")
  }
}

// Returns the seat that `actor` would fill at `step`, if nothing but a `when` could keep them out.
fn Sheet.candidate_seat(self, actor: Actor, step: Size) -> Seat? {
  box = @boxes[step]
  member = try box.step.seat_for(actor.person, actor.principal)
  if box.obstacle(actor.person, member) is none { Seat { step, member } } else { none }
}

// `steps` are the open steps, or just the one of them that the actor named.
fn Sheet.candidate_seats(self, actor: Actor, steps: [Size]) -> List<Seat> {
  proved require every step: Size { steps.has(step) == (@is_open(step) and actor.allows(step)) }
  claim every seat in result {
    @is_candidate(actor, seat.step) and seat.member == actor.seat_at(@boxes[seat.step].step)
  }

  claim every step in 0..@boxes.size {
    not @is_candidate(actor, step) or any seat in result { seat.step == step }
  }

  steps.filter_map(step => @candidate_seat(actor, step))
}

// The actor may act at this step for the member that they named, and named no other step.
spec fn Sheet.could_mean(self, actor: Actor, step: Int) -> Bool {
  @boxes.get(step) is some(box)
    and box.step.may_act(actor.person, actor.principal)
    and (if actor.step is some(named) { named == step } else { true })
}

spec fn Sheet.is_hindered(self, actor: Actor, step: Int, hindrance: Hindrance) -> Bool {
  box = @boxes.get(step) else return false
  match hindrance {
    :off_route => not @flow.needs(@proposal.value, step)
    :not_reached =>
      @flow.needs(@proposal.value, step) and not box.is_complete() and not @is_open(step)
    :complete => box.is_complete()
    :obstacle(obstacle) => box.is_blocked_by(obstacle, actor.person, actor.seat_at(box.step))
    :wrong_time => @is_open(step)
      and box.admits(actor.person, actor.seat_at(box.step))
      and not @is_allowed_now(step, actor.person, actor.seat_at(box.step))
  }
}

// Explains why `actor` fits no open step. `steps` is as for `candidate_seats`.
fn Sheet.refusal(self, actor: Actor, steps: [Size]) -> Refusal {
  proved require every step: Size { steps.has(step) == (@is_open(step) and actor.allows(step)) }
  proved require every step in 0..@boxes.size { not @fits_now(actor, step) }
  claim result is not :recused | :several_steps(_)
  claim (result is :no_seat) == every step in 0..@boxes.size { not @could_mean(actor, step) }
  claim if result is :not_on_desk(hindrances) {
    every entry in hindrances {
      @could_mean(actor, entry.0) and @is_hindered(actor, entry.0, entry.1)
    }
  }

  on_route = Set.of(@plan.steps())
  open = Set.of(steps)
  var hindrances = List<(Size, Hindrance)>()
  for step, box in @boxes {
    invariant hindrances.is_empty() == every earlier in 0..step { not @could_mean(actor, earlier) }

    if not actor.allows(step) { continue }
    member = box.step.seat_for(actor.person, actor.principal) else continue
    hindrance: Hindrance = if not on_route.has(step) {
      :off_route
    } else if box.obstacle(actor.person, member) is some(obstacle) {
      :obstacle(obstacle)
    } else if box.is_complete() {
      :complete
    } else if not open.has(step) {
      :not_reached
    } else {
      :wrong_time
    }

    hindrances.push((step, hindrance))
  }

  if hindrances.is_empty() { :no_seat } else { :not_on_desk(hindrances) }
}

fn Actor.allows(self, step: Size) -> Bool { @step is none or @step == step }

// A member fills their own seat, and a deputy from outside the step fills the one that they named.
pub spec fn Actor.seat_at(self, step: Step) -> Text {
  if step.members.has(@person) { @person } else { @principal }
}

// It's this step's turn, the actor may act there at some times, and their seat is free.
pub spec fn Sheet.is_candidate(self, actor: Actor, step: Int) -> Bool {
  @is_open(step)
    and @could_mean(actor, step)
    and @boxes[step].admits(actor.person, actor.seat_at(@boxes[step].step))
}

// It's this step's turn, the actor may act there now, and their seat is free.
pub spec fn Sheet.fits_now(self, actor: Actor, step: Int) -> Bool {
  @is_candidate(actor, step)
    and @is_allowed_now(step, actor.person, actor.seat_at(@boxes[step].step))
}

// The actor fits this step and no other.
pub spec fn Sheet.is_only_fit(self, actor: Actor, step: Int) -> Bool {
  @fits_now(actor, step)
    and every other in 0..@boxes.size { other == step or not @fits_now(actor, other) }
}

// The actor names nobody who is recused, and exactly one step fits them. If that's in their own
// seat, no other step would fit at another time either.
pub spec fn Sheet.accepts(self, actor: Actor) -> Bool {
  @recused != actor.person and @recused != actor.principal and any step in 0..@boxes.size {
    @is_only_fit(actor, step)
      and (actor.seat_at(@boxes[step].step) != actor.person
        or every other in 0..@boxes.size { other == step or not @is_candidate(actor, other) })
  }
}

// A stamp or an objection by `actor` would be accepted, and go in their own seat at this step.
spec fn Sheet.fills_own_seat(self, actor: Actor, step: Int) -> Bool {
  @accepts(actor) and @fits_now(actor, step) and actor.seat_at(@boxes[step].step) == actor.person
}

// Whether a line fills my own seat never depends on who is away or late.
pub proof fn own_seat_is_timeless(sheet: Sheet, other: Sheet, actor: Actor, step: Int) {
  require identical(other, Sheet { ..sheet, diary: other.diary })
  claim sheet.fills_own_seat(actor, step) == other.fills_own_seat(actor, step)
}

// Returns the one seat in which `actor` can act now. It never guesses among several, since a stamp
// in the wrong box would approve fields that its owner didn't mean to.
fn Sheet.find_seat(self, actor: Actor) -> Seat {
  claim if succeeds {
    @fits_now(actor, result.step) and result.member == actor.seat_at(@boxes[result.step].step)
  }

  claim succeeds == @accepts(actor)

  // It names the steps that fit, and if that's just one, those that only a `when` rules out too.
  claim if fails Refusal.several_steps(listed) {
    fits_one = any step in 0..@boxes.size { @is_only_fit(actor, step) }
    every step: Size {
      listed.has(step) == if fits_one { @is_candidate(actor, step) } else { @fits_now(actor, step) }
    }
  }

  // Recusal is the reason just when the line names a recused drafter, whatever else is wrong.
  claim (fails Refusal.recused) == (@recused == actor.person or @recused == actor.principal)

  if @recused == actor.person or @recused == actor.principal { fail Refusal.recused }
  steps = @open_steps().filter(step => actor.allows(step))
  free = @candidate_seats(actor, steps)
  seats = free.filter(seat => @is_time_for(seat.step, actor.person, seat.member))
  first = seats.first() else fail @refusal(actor, steps)
  if seats.any(seat => seat.step != first.step) {
    fail Refusal.several_steps(seats.map(seat => seat.step))
  }

  prove @is_only_fit(actor, first.step)

  // Someone who names a member may have meant a step where it's the wrong time to stand in.
  if first.member == actor.person and free.any(seat => seat.step != first.step) {
    fail Refusal.several_steps(free.map(seat => seat.step))
  }

  first
}

// A member may withdraw any objection in their seat, and a deputy their own while they may act
// there.
pub spec fn Sheet.may_withdraw(self, step: Size, person: Text, objection: Objection) -> Bool {
  person == objection.seat
    or (person == objection.person and @is_allowed_now(step, person, objection.seat))
}

// Withdraws the objections that a stamp by `person` at `step` takes back.
fn Sheet.withdraw_objections(edit self, step: Size, person: Text) {
  proved require step < @boxes.size
  spec box = (old @boxes)[step]
  claim @boxes[step].holding.objections
    == box.holding.objections.filter(each => not (old self).may_withdraw(step, person, each))
  claim @boxes[step].unwithdrawn == box.unwithdrawn.filter(
    each => not box.holding.objections.has(each) or not (old self).may_withdraw(step, person, each)
  )

  // Nothing else changes.
  claim identical(self, Sheet { ..old self, boxes: (old @boxes).with_item_at(step, @boxes[step]) })
  claim identical(@boxes[step].stamps, box.stamps) and identical(@boxes[step].lapses, box.lapses)

  // Each seat is asked about once, since that's slow and it may have thousands of objections.
  theirs = @boxes[step].holding.objections.filter(each => each.belongs_to(person))
  seats = Set.of(theirs.map(each => each.seat))
  allowed = Set.of(seats.keys().filter(seat => @is_time_for(step, person, seat)))
  @boxes[step].withdraw(each => each.belongs_to(person) and allowed.has(each.seat))

  // The rest is proof that this test agrees with `may_withdraw` on the objections that held.
  prove every each in box.holding.objections { not each.belongs_to(person) or seats.has(each.seat) }
  proof same_withdrawals(
    box,
    each => each.belongs_to(person) and allowed.has(each.seat),
    each => (old self).may_withdraw(step, person, each),
  )
}

// Two tests that agree on the objections that hold withdraw the same ones from both lists.
proof fn same_withdrawals(
  box: StampBox,
  first: fn(Objection) -> Bool,
  second: fn(Objection) -> Bool,
) {
  spec held = box.holding.objections

  require every each in held { first(each) == second(each) }

  claim held.filter(each => not first(each)) == held.filter(each => not second(each))
  claim box.unwithdrawn.filter(each => not (held.has(each) and first(each)))
    == box.unwithdrawn.filter(each => not held.has(each) or not second(each))

  filter_same(held, each => not first(each), each => not second(each))
  filter_same(
    box.unwithdrawn,
    each => not (held.has(each) and first(each)),
    each => not held.has(each) or not second(each),
  )
}

pub fn Sheet.stamp(edit self, actor: Actor) -> Seat {
  // A stamp goes in one box, at a step that the sheet has reached, and in the actor's seat there.
  claim if succeeds {
    (old self).fits_now(actor, result.step)
      and result.member == actor.seat_at(@boxes[result.step].step)
      and identical(
        @boxes[result.step].stamps,
        (old @boxes)[result.step].stamps + [
          Stamp { person: actor.person, seat: result.member, seen: @proposal, day: @diary?.today },
        ],
      )
      and identical(@boxes, (old @boxes).with_item_at(result.step, @boxes[result.step]))
  }

  // Nobody ends an objection in my seat, even an answered one, unless they may act there at that
  // moment.
  claim every step, box in old @boxes {
    every objection in box.unwithdrawn {
      (old self).is_allowed_now(step, actor.person, objection.seat)
        or (@boxes[step].unwithdrawn.has(objection)
          and @boxes[step].holding.objections.has(objection)
            == box.holding.objections.has(objection))
    }
  }

  // It withdraws just these objections at that step, and adds none.
  claim if succeeds {
    @boxes[result.step].holding.objections == (old @boxes)[result.step].holding.objections.filter(
      each => not (old self).may_withdraw(result.step, actor.person, each)
    )
  }

  // It withdraws none that's answered at the time.
  claim if succeeds {
    @boxes[result.step].unwithdrawn == (old @boxes)[result.step].unwithdrawn.filter(
      each => not (old @boxes)[result.step].holding.objections.has(each)
        or not (old self).may_withdraw(result.step, actor.person, each)
    )
  }

  // It ends the actor's own lapse as a member, and any deputy's in its seat, and no other.
  claim if succeeds {
    identical(
      @boxes[result.step].lapses,
      (old @boxes)[result.step].lapses.filter(
        lapse => lapse.stamp.seat
          != (if lapse.stamp.is_by_deputy() { result.member } else { actor.person })
      ),
    )
  }

  // A deputy stamps in my seat only at a time that their lines allow.
  claim if succeeds {
    (old self).is_allowed_now(result.step, actor.person, result.member)
  }

  claim if succeeds { @is_dated_from(old @diary, (old @proposal).value) }

  // It's accepted if one step fits, and refused if none or several do, or it names someone recused.
  claim succeeds == (old self).accepts(actor)
  claim if fails { identical(self, old self) }

  seat = @find_seat(actor)
  @withdraw_objections(seat.step, actor.person)
  @boxes[seat.step].stamp(actor.person, seat.member, @diary?.today)
  @update_diary()
  seat
}

// The objection is about `fields`, or if that's none, about those that the step covers.
pub fn Sheet.object(edit self, actor: Actor, reason: Str, fields: List<Text>?) -> Seat {
  // An objection holds up its step, and costs nobody their stamp.
  claim if succeeds { not @boxes[result.step].holding.objections.is_empty() }
  claim @boxes.size == (old @boxes).size
  claim every step, box in old @boxes {
    @boxes[step].step == box.step
      and identical(@boxes[step].stamps, box.stamps)
      and identical(@boxes[step].lapses, box.lapses)
      and box.holding.objections.is_prefix_of(@boxes[step].holding.objections)
  }

  // It goes in one box, as a stamp would, with the objector's name and reason, and the values
  // that its fields have now.
  claim if succeeds {
    (old self).fits_now(actor, result.step)
      and result.member == actor.seat_at(@boxes[result.step].step)
      and @boxes[result.step].holding.objections
        == (old @boxes)[result.step].holding.objections + [
          Objection {
            person: actor.person,
            seat: result.member,
            reason,
            about: @proposal.settings(fields else @boxes[result.step].step.covers),
          },
        ]
      and identical(@boxes, (old @boxes).with_item_at(result.step, @boxes[result.step]))
  }

  // It goes on record too.
  claim if succeeds {
    @boxes[result.step].holding.objections.last() is some(made)
      and @boxes[result.step].unwithdrawn == (old @boxes)[result.step].unwithdrawn + [made]
  }

  // A deputy objects in my seat only at a time that their lines allow.
  claim if succeeds {
    (old self).is_allowed_now(result.step, actor.person, result.member)
  }

  claim if succeeds { @is_dated_from(old @diary, (old @proposal).value) }

  claim succeeds == (old self).accepts(actor)
  claim if fails { identical(self, old self) }

  seat = @find_seat(actor)
  edit box = @boxes[seat.step]
  about = @proposal.settings(fields else box.step.covers)
  box.object(Objection { person: actor.person, seat: seat.member, reason, about })
  @update_diary()
  seat
}

pub fn Sheet.revise(edit self, edits: Map<Text, Value>) {
  claim @proposal.value == (old @proposal).revised(edits)
  claim every field: Text {
    @proposal.values.get(field)
      == if edits.has(field) { edits.get(field) } else { (old @proposal).values.get(field) }
  }

  claim every step, box in old @boxes { @boxes.get(step)?.step == box.step }
  claim @boxes.size == (old @boxes).size

  // A field is dated by this version just if its value is new.
  claim every field: Text {
    @changed_in.get(field)
      == if @proposal.values.get(field) == (old @proposal).values.get(field) {
        (old @changed_in).get(field)
      } else {
        some(@proposal.version)
      }
  }

  // A step's stamps survive if the fields that it covers are the same, and otherwise all lapse,
  // with the new version as their cause.
  claim every step, box in old @boxes {
    if (old @proposal).agrees_with(@proposal.value, box.step.covers) {
      identical(@boxes[step].stamps, box.stamps) and identical(@boxes[step].lapses, box.lapses)
    } else {
      @boxes[step].stamps.is_empty()
        and identical(
          @boxes[step].lapses,
          box.lapses + box.stamps.map(stamp => Lapse { stamp, cause: @proposal }),
        )
    }
  }

  // An objection is answered exactly when a field that it's about changes.
  claim every step, box in old @boxes {
    every objection in box.holding.objections {
      @boxes[step].holding.objections.has(objection) == @proposal.has_all(objection.about)
    }
  }

  // The drafter can neither wipe out an objection nor add one.
  claim every step, box in old @boxes { @boxes[step].unwithdrawn == box.unwithdrawn }

  claim @is_dated_from(old @diary, (old @proposal).value)

  next = Frozen.of(@proposal.revised(edits))
  for field, value in edits {
    if @proposal.values.get(field) != value { @changed_in[field] = next.version }
  }

  for edit box in @boxes { box.revise(next) }
  @plan = @flow.plan_for(next.value)
  if @recused is not none { assert_quorums(@plan, @boxes) }
  before = replace(edit @proposal, next)
  @update_diary(revised: before)
}

pub fn Sheet.take_notice(edit self, notice: Notice) {
  // Time never changes a stamp, an objection or whether the proposal is approved.
  claim identical(@boxes, old @boxes) and identical(@proposal, old @proposal)
  claim @is_approved() == (old self).is_approved()
  claim old @diary is some(then) and @diary is some(now) and now.is_after(then, notice)

  edit diary = @diary else panic("only a dated history has notices")
  diary.take_notice(notice)
}
