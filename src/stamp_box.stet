// The part of the sheet that holds one step's stamps and objections.
import ./calendar { Day }
import ./objection { Holding, Objection }
import ./proposal { Proposal, Setting }
import ./recusal { is_impasse }
import ./step { Step }

// `seen` is the version that was in front of `person` when they stamped. `day` is none if the
// history is undated.
pub data Stamp { person: Text, seat: Text, seen: Frozen<Proposal>, day: Day? }

pub fn Stamp.is_by_deputy(self) -> Bool { @person != @seat }

// A stamp that no longer counts, and the version that changed what it had approved.
pub data Lapse { stamp: Stamp, cause: Frozen<Proposal> }

// A member's lapse is kept until they stamp again themselves, and a deputy's until anyone stamps in
// that seat.
fn Lapse.outlasts(self, person: Str, seat: Str) -> Bool {
  @stamp.seat != seat or (person != seat and not @stamp.is_by_deputy())
}

// An objection that hasn't been withdrawn holds whenever the proposal has all of its values and no
// stamp stands in its seat.
spec fn holds(objection: Objection, now: Proposal, stamps: [Stamp]) -> Bool {
  now.has_all(objection.about) and every stamp in stamps { stamp.seat != objection.seat }
}

// Why a person can't stamp or object in a seat.
pub type Obstacle =
  | no_authority
  | recused
  | counted_already(Stamp)
  | seat_taken(Stamp)
  | seat_objects(Objection)

pub type StampBox {
  pub readonly step: Step,
  pub readonly recused: Text?,  // The drafter, if the route recuses them.
  pub readonly proposal: Frozen<Proposal>,
  pub readonly stamps: List<Stamp> = [],
  pub readonly lapses: List<Lapse> = [],           // In the order in which they lapsed.
  pub readonly unwithdrawn: List<Objection> = [],  // The objections, even answered ones.
  pub readonly holding: Holding = Holding(),       // Those of them that hold now.

  // What has ever been objected to, so that a revision to other values needn't search for any.
  disputed_fields: Set<List<Text>> = Set(),
  disputed_values: Set<List<Setting>> = Set(),
}
  claim every each in @unwithdrawn {
    @disputed_fields.has(each.fields()) and @disputed_values.has(each.about)
  }
  // The objections that hold are in the order in which they were first made.
  claim @holding.objections == @unwithdrawn.filter(each => holds(each, @proposal.value, @stamps))
  // No stamp counts for a value that its owner didn't see.
  claim every stamp in @stamps {
    every field in @step.covers { stamp.seen.values.get(field) == @proposal.values.get(field) }
  }
  // Only members and their deputies have stamped.
  claim every stamp in @stamps { @step.may_act(stamp.person, stamp.seat) }
  claim every lapse in @lapses { @step.may_act(lapse.stamp.person, lapse.stamp.seat) }
  // Nobody who is recused has stamped or objected, and nobody has in their seat.
  claim every stamp in @stamps { @recused != stamp.person and @recused != stamp.seat }
  claim every each in @unwithdrawn { @recused != each.person and @recused != each.seat }
  // A member's stamp is in their own seat.
  claim every stamp in @stamps {
    stamp.seat == stamp.person or not @step.members.has(stamp.person)
  }
  // No person and no seat is counted twice.
  claim every stamp in @stamps { @stamps.count(other => other.person == stamp.person) == 1 }
  claim every stamp in @stamps { @stamps.count(other => other.seat == stamp.seat) == 1 }
  // Only members and their deputies have objected, and nobody has stamped over an objection.
  claim every objection in @unwithdrawn { @step.may_act(objection.person, objection.seat) }
  claim every objection in @holding.objections {
    every stamp in @stamps { stamp.seat != objection.seat }
  }
  // A lapse always has a reason: its cause differs from what was seen, in a covered field.
  claim every lapse in @lapses {
    any field in @step.covers {
      lapse.stamp.seen.values.get(field) != lapse.cause.values.get(field)
    }
  }
  // No lapse is kept after a stamp that ends it, so a seat has at most its member's and one
  // deputy's.
  claim every lapse in @lapses {
    every stamp in @stamps { lapse.outlasts(stamp.person, stamp.seat) }
  }
  claim every lapse in @lapses {
    @lapses.count(
      other => other.stamp.seat == lapse.stamp.seat
        and other.stamp.is_by_deputy() == lapse.stamp.is_by_deputy()
    ) == 1
  }
  // What a member last stamped is never forgotten, whatever anyone else does.
  claim every method {
    every stamp: Stamp {
      if stamp.person == stamp.seat and (old self).remembers(stamp) {
        @remembers(stamp)
          or (@stamps.size > (old @stamps).size and @stamps.last()?.person == stamp.person)
      }
    }
  }

// The stamp stands here, or is kept as a lapse.
spec fn StampBox.remembers(self, stamp: Stamp) -> Bool {
  (any each in @stamps { identical(each, stamp) })
    or any lapse in @lapses { identical(lapse.stamp, stamp) }
}

pub fn StampBox.new(step: Step, recused: Text?, proposal: Frozen<Proposal>) -> StampBox {
  StampBox { step, recused, proposal }
}

pub fn StampBox.is_complete(self) -> Bool {
  // My step is never complete on values that I objected to, unless the objection was withdrawn or
  // a stamp stands in its seat.
  claim every objection in @unwithdrawn {
    if result and @proposal.has_all(objection.about) {
      any stamp in @stamps { stamp.seat == objection.seat }
    }
  }

  @stamps.size >= @step.quorum and @holding.objections.is_empty()
}

// A member may use their own seat, and anyone else the seat of a member whose deputy they are.
// Neither the person nor the seat may be recused or have a stamp yet, and a deputy can't act over
// an objection that someone else made in that seat.
pub spec fn StampBox.admits(self, person: Str, seat: Str) -> Bool {
  @step.may_act(person, seat)
    and (person == seat or not @step.members.has(person))
    and (@recused != person and @recused != seat)
    and (every stamp in @stamps { stamp.person != person and stamp.seat != seat })
    and (person == seat
      or every each in @holding.objections { each.seat != seat or each.person == person })
}

pub spec fn StampBox.is_blocked_by(self, obstacle: Obstacle, person: Str, seat: Str) -> Bool {
  match obstacle {
    :no_authority =>
      not @step.may_act(person, seat) or (person != seat and @step.members.has(person))
    :recused => @recused == person or @recused == seat
    :counted_already(own) => own.person == person and any stamp in @stamps { identical(stamp, own) }
    :seat_taken(other) => other.seat == seat and any stamp in @stamps { identical(stamp, other) }
    :seat_objects(held) => @holding.objections.has(held)
      and held.seat == seat
      and held.person != person
      and person != seat
  }
}

// Returns what keeps `person` from stamping or objecting in `seat`, if anything does.
pub fn StampBox.obstacle(self, person: Str, seat: Str) -> Obstacle? {
  claim (result is none) == @admits(person, seat)
  claim if result is some(obstacle) { @is_blocked_by(obstacle, person, seat) }

  if @step.seat_for(person, seat) != seat { return :no_authority }
  if @recused == person or @recused == seat { return :recused }
  if @stamps.first_where(stamp => stamp.person == person) is some(own) {
    return :counted_already(own)
  }

  if @stamps.first_where(stamp => stamp.seat == seat) is some(other) { return :seat_taken(other) }
  if person == seat { return none }  // A member may overrule any objection in their own seat.
  if @holding.objections.first_where(each => each.seat == seat and each.person != person)
      is some(held) {
    return :seat_objects(held)
  }

  none
}

// A member's stamp would help if they aren't recused, their seat is empty, and either the step is
// short of its quorum or there's an objection in that seat.
pub spec fn StampBox.awaits(self, member: Str) -> Bool {
  opaque

  (any each in @step.members { each == member })
    and @recused != member
    and (every stamp in @stamps { stamp.seat != member })
    and (@stamps.size < @step.quorum
      or any objection in @holding.objections { objection.seat == member })
}

// Returns the members whose stamps would help to complete the step.
pub fn StampBox.awaited(self) -> List<Text> {
  proved require not is_impasse(@step, @recused)
  claim every member: Text { result.has(member) == @awaits(member) }

  // An incomplete step is never stuck: it waits for someone who may stamp.
  claim result.is_empty() == @is_complete()
  claim every member in result { @obstacle(member, member) is none }

  filled = Set.of(@stamps.map(stamp => stamp.seat))
  vacant = @step.members.filter(member => not filled.has(member) and @recused != member)
  prove if vacant.is_empty() { @step.quorum <= @stamps.size } by {
    seats = @stamps.map(stamp => stamp.seat)
    if @recused is some(person) and @step.members.has(person) {
      pigeonhole(@step.members, member => member, seats + [person])
    } else {
      pigeonhole(@step.members, member => member, seats)
    }
  }

  if @stamps.size < @step.quorum { return vacant }

  // An objection that holds is in a vacant seat, so the step waits for that member.
  prove if @holding.objections.first() is some(first) {
    vacant.has(first.seat) and @holding.has_seat(first.seat)
  }

  vacant.filter(member => @holding.has_seat(member))
}

// Returns the lapses in the seats that the step is waiting for.
pub fn StampBox.lapses_to_collect(self) -> List<Lapse> {
  proved require not is_impasse(@step, @recused)
  claim identical(result, @lapses.filter(lapse => @awaits(lapse.stamp.seat)))

  // Whoever is asked to stamp is told of each lapse in their seat.
  claim every lapse in @lapses {
    if @awaits(lapse.stamp.seat) {
      any told in result { identical(told, lapse) }
    }
  }

  awaited = Set.of(@awaited())
  @lapses.filter(lapse => awaited.has(lapse.stamp.seat))
}

// Withdraws, for good, each objection that holds and that `picks` is true of.
pub fn StampBox.withdraw(edit self, picks: fn(Objection) -> Bool) {
  claim @holding.objections == (old @holding).objections.filter(each => not picks(each))

  // An objection that's answered at the time stays, and may hold again.
  claim @unwithdrawn
    == (old @unwithdrawn).filter(each => not ((old @holding).objections.has(each) and picks(each)))

  withdrawn = Set.of(@holding.objections.filter(picks))
  if withdrawn.is_empty() { return }
  @holding.retain(each => not picks(each))

  // `picks` comes first only because it's quicker than hashing each objection.
  @unwithdrawn.retain(each => not (picks(each) and withdrawn.has(each)))

  // This shows that the box's claim on its two lists still holds.
  proof removal_keeps_lists_in_step(
    old @unwithdrawn,
    @proposal.value,
    @stamps,
    picks,
    each => not (picks(each) and withdrawn.has(each)),
  )
}

// Any objection in the seat has to be withdrawn first.
pub fn StampBox.stamp(edit self, person: Str, seat: Str, day: Day? = none) {
  proved require @admits(person, seat) and not @holding.has_seat(seat)
  claim if succeeds {
    identical(@stamps, old @stamps + [Stamp { person, seat, seen: @proposal, day }])
  }

  claim identical(@holding, old @holding) and @unwithdrawn == old @unwithdrawn

  // It ends the person's own lapse as a member, and any deputy's in this seat, and no other.
  claim identical(
    @lapses,
    (old @lapses).filter(
      lapse => lapse.stamp.seat != (if lapse.stamp.is_by_deputy() { seat } else { person })
    ),
  )

  @stamps.push(Stamp { person, seat, seen: @proposal, day })
  @lapses.retain(lapse => lapse.outlasts(person, seat))

  // The same objections hold as before, since none of them is in this seat.
  proof filter_same(
    @unwithdrawn,
    each => holds(each, @proposal.value, old @stamps),
    each => holds(each, @proposal.value, @stamps),
  )
}

pub fn StampBox.object(edit self, objection: Objection) {
  proved require @obstacle(objection.person, objection.seat) is none
  proved require @proposal.has_all(objection.about)
  claim @unwithdrawn == old @unwithdrawn + [objection]
  claim @holding.objections == old @holding.objections + [objection]
  claim identical(@stamps, old @stamps)

  @unwithdrawn.push(objection)
  @holding.add(objection)
  _ = @disputed_fields.add(objection.fields())
  _ = @disputed_values.add(objection.about)
}

// Moves on to the version `next`.
pub fn StampBox.revise(edit self, next: Frozen<Proposal>) {
  claim identical(@proposal, next)

  // Every stamp lapses if a covered field changes, and survives otherwise.
  claim if @step.covers.any(field => (old @proposal).values.get(field) != next.values.get(field)) {
    @stamps.is_empty()
  } else {
    identical(@stamps, old @stamps)
  }

  // An objection is answered exactly when a field that it's about changes, and none is withdrawn.
  claim every objection in old @holding.objections {
    @holding.objections.has(objection) == next.has_all(objection.about)
  }

  claim @unwithdrawn == old @unwithdrawn

  // Each stamp that's lost is kept as a lapse, with this version as its cause.
  claim identical(
    @lapses,
    old @lapses
      + if (old @proposal).agrees_with(next, @step.covers) {
        []
      } else {
        (old @stamps).map(stamp => Lapse { stamp, cause: next })
      },
  )

  stamps_lapse = not @stamps.is_empty() and not @proposal.agrees_with(next, @step.covers)
  if stamps_lapse {
    @lapses.append(@stamps.map(stamp => Lapse { stamp, cause: next }))
    @stamps.clear()
  }

  // An objection comes back only when its values return or its seat is emptied.
  may_bring_back = @disputed_fields.any(
    fields => (stamps_lapse or not @proposal.agrees_with(next, fields))
      and @disputed_values.has(next.settings(fields))
  )

  // Either way, the proof step shows that just the objections that should hold are left.
  if may_bring_back {
    filled = Set.of(@stamps.map(stamp => stamp.seat))
    @holding.replace(
      @unwithdrawn.filter(each => next.has_all(each.about) and not filled.has(each.seat))
    )
    proof filter_same(
      @unwithdrawn,
      each => next.has_all(each.about) and not filled.has(each.seat),
      each => holds(each, next.value, @stamps),
    )
  } else {
    @holding.retain(each => next.has_all(each.about))
    proof filter_twice(
      @unwithdrawn,
      each => holds(each, @proposal.value, old @stamps),
      each => next.has_all(each.about),
      each => holds(each, next.value, @stamps),
    )
  }

  @proposal = next
}

// Two filters in a row are one filter by both tests.
proof fn filter_twice<T: Exact>(
  items: [T],
  first: fn(T) -> Bool,
  second: fn(T) -> Bool,
  both: fn(T) -> Bool,
) {
  require every item in items { both(item) == (first(item) and second(item)) }
  claim identical(items.filter(first).filter(second), items.filter(both))
}

// Removing the same objections from both lists leaves `holding` as those of the rest that hold.
// `stays` is the test that `unwithdrawn` was filtered by.
proof fn removal_keeps_lists_in_step(
  unwithdrawn: [Objection],
  now: Proposal,
  stamps: [Stamp],
  picks: fn(Objection) -> Bool,
  stays: fn(Objection) -> Bool,
) {
  require every each in unwithdrawn {
    stays(each) == not (picks(each) and holds(each, now, stamps))
  }

  claim unwithdrawn.filter(each => holds(each, now, stamps)).filter(each => not picks(each))
    == unwithdrawn.filter(stays).filter(each => holds(each, now, stamps))

  filter_twice(
    unwithdrawn,
    each => holds(each, now, stamps),
    each => not picks(each),
    each => holds(each, now, stamps) and not picks(each),
  )
  filter_twice(
    unwithdrawn,
    stays,
    each => holds(each, now, stamps),
    each => holds(each, now, stamps) and not picks(each),
  )
}
