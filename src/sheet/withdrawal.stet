// Which objections a stamp withdraws.
part of sheet

// A member may withdraw any objection in their seat, and a deputy their own while they may act
// there.
pub spec fn Sheet.may_withdraw(self, step: Size, person: Text, objection: Objection) -> Bool {
  person == objection.seat
    or (person == objection.person and @is_allowed_now(step, person, objection.seat))
}

// Withdraws the objections that a stamp by `person` at `step` takes back.
fn Sheet.withdraw_objections(edit self, step: Size, person: Text) {
  proved require step < @boxes.size
  spec box = (old @boxes)[step]
  claim @boxes[step].holding.objections
    == box.holding.objections.filter(each => not (old self).may_withdraw(step, person, each))
  claim @boxes[step].unwithdrawn == box.unwithdrawn.filter(
    each => not box.holding.objections.has(each) or not (old self).may_withdraw(step, person, each)
  )

  // Nothing else changes.
  claim identical(self, Sheet { ..old self, boxes: (old @boxes).with_item_at(step, @boxes[step]) })
  claim identical(@boxes[step].stamps, box.stamps) and identical(@boxes[step].lapses, box.lapses)

  // Each seat is asked about once, since that's slow and it may have thousands of objections.
  theirs = @boxes[step].holding.objections.filter(each => each.belongs_to(person))
  seats = Set.of(theirs.map(each => each.seat))
  allowed = Set.of(seats.keys().filter(seat => @is_time_for(step, person, seat)))
  @boxes[step].withdraw(each => each.belongs_to(person) and allowed.has(each.seat))

  // The rest is proof that this test agrees with `may_withdraw` on the objections that held.
  prove every each in box.holding.objections { not each.belongs_to(person) or seats.has(each.seat) }
  proof same_withdrawals(
    box,
    each => each.belongs_to(person) and allowed.has(each.seat),
    each => (old self).may_withdraw(step, person, each),
  )
}

// Two tests that agree on the objections that hold withdraw the same ones from both lists.
proof fn same_withdrawals(
  box: StampBox,
  first: fn(Objection) -> Bool,
  second: fn(Objection) -> Bool,
) {
  spec held = box.holding.objections

  require every each in held { first(each) == second(each) }

  claim held.filter(each => not first(each)) == held.filter(each => not second(each))
  claim box.unwithdrawn.filter(each => not (held.has(each) and first(each)))
    == box.unwithdrawn.filter(each => not held.has(each) or not second(each))

  filter_same(
    box.unwithdrawn,
    each => not (held.has(each) and first(each)),
    each => not held.has(each) or not second(each),
  )
}
