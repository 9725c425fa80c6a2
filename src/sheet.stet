// The traveling sheet: a proposal, the route that its current version takes, and its stamps.
// This file has the events that change it, and each part answers one question about it.
import ./diary { Diary, Duty, Notice, Task }
import ./flow { Flow }
import ./objection { Objection }
import ./plan { Plan }
import ./proposal { Proposal, Value }
import ./recusal { assert_no_impasse, is_impasse }
import ./stamp_box { Lapse, Obstacle, Stamp, StampBox }
import ./step { Step }

part sheet/approval, sheet/dates, sheet/desks, sheet/refusals, sheet/seats, sheet/withdrawal

// A step that a revision takes off the route keeps its box, in case a later one brings it back.
pub type Sheet {
  pub readonly drafter: Text,
  pub readonly recused: Text?,  // The drafter, if the route recuses them.
  pub readonly flow: Flow,
  pub readonly proposal: Frozen<Proposal>,
  pub readonly changed_in: Map<Text, Int> = Map(),  // The last version that changed each field.
  pub readonly plan: Plan,
  pub readonly boxes: List<StampBox>,
  pub readonly diary: Diary?,  // An undated history has none.
}
  // Every version needs some step.
  claim @flow.is_never_empty()
  // The route is always the one for the current version.
  claim @plan == @flow.plan_for(@proposal.value)
  claim every step: Int { @plan.includes(step) == @flow.needs(@proposal.value, step) }
  claim every complete: List<Bool> {
    every step: Int {
      @plan.is_open(complete, step) == @flow.is_open(@proposal.value, complete, step)
    }
  }
  // Every stamp is judged against the current version, even on a step that's off the route.
  claim every box in @boxes { identical(box.proposal, @proposal) }
  // Only the drafter is ever recused, and then at every step.
  claim @recused is none or @recused == @drafter
  claim every box in @boxes { box.recused == @recused }
  // No step on the route is left short of members by that.
  claim every step, box in @boxes {
    not (@plan.includes(step) and is_impasse(box.step, box.recused))
  }
  // No event rewrites the route or its steps, or changes whose proposal this is or who is recused.
  claim every method {
    identical(@flow, old @flow)
      and @boxes.map(box => box.step) == (old @boxes).map(box => box.step)
      and @drafter == old @drafter
      and @recused == old @recused
  }

pub fn Sheet.new(
  steps: [Step],
  flow: Flow,
  drafter: Str,
  is_recused: Bool,
  values: Map<Text, Value>,
  diary: Diary? = none,
) -> Sheet {
  proved require flow.is_never_empty()
  claim result.drafter == drafter and identical(result.flow, flow)
  claim (result.recused is not none) == is_recused
  claim identical(result.proposal.value, Proposal { version: 1, values })
  claim result.boxes.map(box => box.step) == steps
  claim every box in result.boxes {
    box.stamps.is_empty() and box.lapses.is_empty() and box.unwithdrawn.is_empty()
  }

  claim result.is_dated_from(diary, result.proposal.value)

  proposal = Frozen.of(Proposal { version: 1, values })
  recused: Text? = if is_recused { drafter } else { none }
  boxes = steps.map(step => StampBox.new(step, recused, proposal))
  plan = flow.plan_for(proposal.value)
  if is_recused { assert_no_impasse(plan, boxes) }
  var sheet = Sheet { drafter, recused, flow, proposal, plan, boxes, diary }
  sheet.update_diary()
  sheet
}

pub fn Sheet.stamp(edit self, actor: Actor) -> Seat {
  // A stamp goes in one box, at a step that the sheet has reached, and in the actor's seat there.
  claim if succeeds {
    (old self).fits_now(actor, result.step)
      and result.member == actor.seat_at(@boxes[result.step].step)
      and identical(
        @boxes[result.step].stamps,
        (old @boxes)[result.step].stamps + [
          Stamp { person: actor.person, seat: result.member, seen: @proposal, day: @diary?.today },
        ],
      )
      and identical(@boxes, (old @boxes).with_item_at(result.step, @boxes[result.step]))
  }

  // Nobody ends an objection in my seat, even an answered one, unless they may act there at that
  // moment.
  claim every step, box in old @boxes {
    every objection in box.unwithdrawn {
      (old self).is_allowed_now(step, actor.person, objection.seat)
        or (@boxes[step].unwithdrawn.has(objection)
          and @boxes[step].holding.objections.has(objection)
            == box.holding.objections.has(objection))
    }
  }

  // It withdraws just these objections at that step, and adds none.
  claim if succeeds {
    @boxes[result.step].holding.objections == (old @boxes)[result.step].holding.objections.filter(
      each => not (old self).may_withdraw(result.step, actor.person, each)
    )
  }

  // It withdraws none that's answered at the time.
  claim if succeeds {
    @boxes[result.step].unwithdrawn == (old @boxes)[result.step].unwithdrawn.filter(
      each => not (old @boxes)[result.step].holding.objections.has(each)
        or not (old self).may_withdraw(result.step, actor.person, each)
    )
  }

  // It ends the actor's own lapse as a member, and any deputy's in its seat, and no other.
  claim if succeeds {
    identical(
      @boxes[result.step].lapses,
      (old @boxes)[result.step].lapses.filter(
        lapse => lapse.stamp.seat
          != (if lapse.stamp.is_by_deputy() { result.member } else { actor.person })
      ),
    )
  }

  // A deputy stamps in my seat only at a time that their lines allow.
  claim if succeeds {
    (old self).is_allowed_now(result.step, actor.person, result.member)
  }

  claim if succeeds { @is_dated_from(old @diary, (old @proposal).value) }

  // It's accepted if one step fits, and refused if none or several do, or it names someone recused.
  claim succeeds == (old self).accepts(actor)
  claim if fails { identical(self, old self) }

  seat = @find_seat(actor)
  @withdraw_objections(seat.step, actor.person)
  @boxes[seat.step].stamp(actor.person, seat.member, @diary?.today)
  @update_diary()
  seat
}

// The objection is about `fields`, or if that's none, about those that the step covers.
pub fn Sheet.object(edit self, actor: Actor, reason: Str, fields: List<Text>?) -> Seat {
  // An objection holds up its step, and costs nobody their stamp.
  claim if succeeds { not @boxes[result.step].holding.objections.is_empty() }
  claim @boxes.size == (old @boxes).size
  claim every step, box in old @boxes {
    @boxes[step].step == box.step
      and identical(@boxes[step].stamps, box.stamps)
      and identical(@boxes[step].lapses, box.lapses)
      and box.holding.objections.is_prefix_of(@boxes[step].holding.objections)
  }

  // It goes in one box, as a stamp would, with the objector's name and reason, and the values
  // that its fields have now.
  claim if succeeds {
    (old self).fits_now(actor, result.step)
      and result.member == actor.seat_at(@boxes[result.step].step)
      and @boxes[result.step].holding.objections
        == (old @boxes)[result.step].holding.objections + [
          Objection {
            person: actor.person,
            seat: result.member,
            reason,
            about: @proposal.settings(fields else @boxes[result.step].step.covers),
          },
        ]
      and identical(@boxes, (old @boxes).with_item_at(result.step, @boxes[result.step]))
  }

  // It's kept among the unwithdrawn ones too, so it can come back after it's answered.
  claim if succeeds {
    @boxes[result.step].holding.objections.last() is some(made)
      and @boxes[result.step].unwithdrawn == (old @boxes)[result.step].unwithdrawn + [made]
  }

  // A deputy objects in my seat only at a time that their lines allow.
  claim if succeeds {
    (old self).is_allowed_now(result.step, actor.person, result.member)
  }

  claim if succeeds { @is_dated_from(old @diary, (old @proposal).value) }

  claim succeeds == (old self).accepts(actor)
  claim if fails { identical(self, old self) }

  seat = @find_seat(actor)
  edit box = @boxes[seat.step]
  about = @proposal.settings(fields else box.step.covers)
  box.object(Objection { person: actor.person, seat: seat.member, reason, about })
  @update_diary()
  seat
}

pub fn Sheet.revise(edit self, edits: Map<Text, Value>) {
  claim @proposal.value == (old @proposal).revised(edits)
  claim every field: Text {
    @proposal.values.get(field)
      == if edits.has(field) { edits.get(field) } else { (old @proposal).values.get(field) }
  }

  claim every step, box in old @boxes { @boxes.get(step)?.step == box.step }
  claim @boxes.size == (old @boxes).size

  // A field is dated by this version just if its value is new.
  claim every field: Text {
    @changed_in.get(field)
      == if @proposal.values.get(field) == (old @proposal).values.get(field) {
        (old @changed_in).get(field)
      } else {
        some(@proposal.version)
      }
  }

  // A step's stamps survive if the fields that it covers are the same, and otherwise all lapse,
  // with the new version as their cause.
  claim every step, box in old @boxes {
    if (old @proposal).agrees_with(@proposal.value, box.step.covers) {
      identical(@boxes[step].stamps, box.stamps) and identical(@boxes[step].lapses, box.lapses)
    } else {
      @boxes[step].stamps.is_empty()
        and identical(
          @boxes[step].lapses,
          box.lapses + box.stamps.map(stamp => Lapse { stamp, cause: @proposal }),
        )
    }
  }

  // An objection is answered exactly when a field that it's about changes.
  claim every step, box in old @boxes {
    every objection in box.holding.objections {
      @boxes[step].holding.objections.has(objection) == @proposal.has_all(objection.about)
    }
  }

  // The drafter can neither wipe out an objection nor add one.
  claim every step, box in old @boxes { @boxes[step].unwithdrawn == box.unwithdrawn }

  claim @is_dated_from(old @diary, (old @proposal).value)

  next = Frozen.of(@proposal.revised(edits))
  for field, value in edits {
    if @proposal.values.get(field) != value { @changed_in[field] = next.version }
  }

  for edit box in @boxes { box.revise(next) }
  @plan = @flow.plan_for(next.value)
  if @recused is not none { assert_no_impasse(@plan, @boxes) }
  before = replace(edit @proposal, next)
  @update_diary(revised: before)
}

pub fn Sheet.take_notice(edit self, notice: Notice) {
  // Time never changes a stamp, an objection or whether the proposal is approved.
  claim identical(@boxes, old @boxes) and identical(@proposal, old @proposal)
  claim @is_approved() == (old self).is_approved()
  claim old @diary is some(then) and @diary is some(now) and now.is_after(then, notice)

  edit diary = @diary else panic("only a dated history has notices")
  diary.take_notice(notice)
}
