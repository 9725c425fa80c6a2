// The part of the sheet that holds one step's stamps and objections.
import ./proposal { Proposal, Value }
import ./step { Step }

// `seen` is the version that was in front of `person` when they stamped.
pub data Stamp { person: Text, seat: Text, seen: Frozen<Proposal> }

// A stamp that no longer counts, and the version that changed what it had approved.
pub data Lapse { stamp: Stamp, cause: Frozen<Proposal> }

// A change to any of `fields` answers the objection.
pub data Objection { person: Text, seat: Text, reason: Text, fields: List<Text> }

// Why a person can't stamp or object in a seat.
pub type Obstacle =
  | no_authority
  | counted_already(Stamp)
  | seat_taken(Stamp)
  | seat_objects(Objection)

// Returns whether a stamp by `person` takes this objection back. A member can overrule their
// deputy, but a deputy can't overrule the member or another deputy.
fn Objection.yields_to(self, person: Str) -> Bool { person == @person or person == @seat }

// Some next version would end this objection.
pub spec fn Objection.can_be_answered(self, now: Proposal) -> Bool {
  any next: Proposal { not now.agrees_with(next, @fields) }
}

// Returns a version in which `field` has another value. Only the proof below calls this.
fn differing(now: Proposal, field: Text) -> Proposal {
  var values = Map<Text, Value>()
  values[field] = :flag(now.values.get(field) != Value.flag(true))
  Proposal { version: now.version, values }
}

// It's about none if the proposal has none, and then only a stamp can end it.
pub fn Objection.is_about_a_field(self) -> Bool {
  claim every now: Proposal { result == @can_be_answered(now) } by {
    if @fields.first() is some(field) { prove not now.agrees_with(differing(now, field), @fields) }
  }

  not @fields.is_empty()
}

pub type StampBox {
  pub readonly step: Step,
  pub readonly proposal: Frozen<Proposal>,
  pub readonly stamps: List<Stamp> = [],
  pub readonly lapses: List<Lapse> = [],  // Only those whose seats haven't been stamped again.
  pub readonly objections: List<Objection> = [],
}
  // No stamp counts for a value that its owner didn't see.
  claim every stamp in @stamps {
    every field in @step.covers { stamp.seen.values.get(field) == @proposal.values.get(field) }
  }
  // Only members and their deputies have stamped.
  claim every stamp in @stamps { @step.may_act(stamp.person, stamp.seat) }
  // A member's stamp is in their own seat.
  claim every stamp in @stamps {
    stamp.seat == stamp.person or not @step.members.has(stamp.person)
  }
  // No person and no seat is counted twice.
  claim every stamp in @stamps { @stamps.count(other => other.person == stamp.person) == 1 }
  claim every stamp in @stamps { @stamps.count(other => other.seat == stamp.seat) == 1 }
  // Only members and their deputies have objected, and nobody has stamped over an objection.
  claim every objection in @objections { @step.may_act(objection.person, objection.seat) }
  claim every objection in @objections {
    every stamp in @stamps { stamp.seat != objection.seat }
  }
  // A lapse always has a reason: its cause differs from what was seen, in a covered field.
  claim every lapse in @lapses {
    any field in @step.covers {
      lapse.stamp.seen.values.get(field) != lapse.cause.values.get(field)
    }
  }
  // A stamp isn't asked for again once its seat has another, and no seat is asked twice.
  claim every lapse in @lapses {
    every stamp in @stamps { stamp.seat != lapse.stamp.seat }
  }
  claim every lapse in @lapses {
    @lapses.count(other => other.stamp.seat == lapse.stamp.seat) == 1
  }

pub fn StampBox.new(step: Step, proposal: Frozen<Proposal>) -> StampBox {
  StampBox { step, proposal }
}

pub fn StampBox.is_complete(self) -> Bool {
  @stamps.size >= @step.quorum and @objections.is_empty()
}

// A member may use their own seat, and anyone else the seat of a member whose deputy they are.
// Neither the person nor the seat may have a stamp yet, and a deputy can't act over an objection
// that someone else made in that seat.
pub spec fn StampBox.is_free(self, person: Str, seat: Str) -> Bool {
  @step.may_act(person, seat)
    and (person == seat or not @step.members.has(person))
    and (every stamp in @stamps { stamp.person != person and stamp.seat != seat })
    and (person == seat or every each in @objections { each.seat != seat or each.person == person })
}

pub spec fn StampBox.is_blocked_by(self, obstacle: Obstacle, person: Str, seat: Str) -> Bool {
  match obstacle {
    :no_authority =>
      not @step.may_act(person, seat) or (person != seat and @step.members.has(person))
    :counted_already(own) => own.person == person and any stamp in @stamps { identical(stamp, own) }
    :seat_taken(other) => other.seat == seat and any stamp in @stamps { identical(stamp, other) }
    :seat_objects(held) =>
      @objections.has(held) and held.seat == seat and held.person != person and person != seat
  }
}

// Returns what keeps `person` from stamping or objecting in `seat`, if anything does.
pub fn StampBox.obstacle(self, person: Str, seat: Str) -> Obstacle? {
  claim (result is none) == @is_free(person, seat)
  claim if result is some(obstacle) { @is_blocked_by(obstacle, person, seat) }

  if @step.seat_for(person, seat) != seat { return :no_authority }
  if @stamps.first_where(stamp => stamp.person == person) is some(own) {
    return :counted_already(own)
  }

  if @stamps.first_where(stamp => stamp.seat == seat) is some(other) { return :seat_taken(other) }
  if @objections.first_where(each => each.seat == seat and not each.yields_to(person))
      is some(held) {
    return :seat_objects(held)
  }

  none
}

// A member's stamp would help if their seat is empty, and either the step is short of its quorum or
// there's an objection in that seat.
pub spec fn StampBox.awaits(self, member: Str) -> Bool {
  opaque

  (any each in @step.members { each == member })
    and (every stamp in @stamps { stamp.seat != member })
    and (@stamps.size < @step.quorum or any objection in @objections { objection.seat == member })
}

// Returns the members whose stamps would help to complete the step.
pub fn StampBox.awaited(self) -> List<Text> {
  claim every member: Text { result.has(member) == @awaits(member) }

  // An incomplete step is never stuck: it waits for someone who is free to stamp.
  claim result.is_empty() == @is_complete()
  claim every member in result { @obstacle(member, member) is none }

  filled = Set.of(@stamps.map(stamp => stamp.seat))
  vacant = @step.members.filter(member => not filled.has(member))
  prove if vacant.is_empty() { @step.members.size <= @stamps.size } by {
    pigeonhole(@step.members, member => member, @stamps.map(stamp => stamp.seat))
  }

  if @stamps.size < @step.quorum { return vacant }
  objecting = Set.of(@objections.map(objection => objection.seat))
  vacant.filter(member => objecting.has(member))
}

pub fn StampBox.stamp(edit self, person: Str, seat: Str) {
  proved require @obstacle(person, seat) is none
  claim if succeeds {
    @stamps == old @stamps + [Stamp { person, seat, seen: @proposal }]
  }

  // An objection holds, whoever else stamps.
  claim every objection in old @objections {
    person == objection.person or person == objection.seat or @objections.has(objection)
  }

  // The person's own objections and their deputies' are withdrawn, and none is added.
  claim @objections
    == (old @objections).filter(each => each.person != person and each.seat != person)

  // A lapse is kept until its own seat is stamped again.
  claim identical(@lapses, (old @lapses).filter(lapse => lapse.stamp.seat != seat))

  @stamps.push(Stamp { person, seat, seen: @proposal })
  @lapses.retain(lapse => lapse.stamp.seat != seat)
  @objections.retain(objection => not objection.yields_to(person))
}

pub fn StampBox.object(edit self, objection: Objection) {
  proved require @obstacle(objection.person, objection.seat) is none
  claim @objections == old @objections + [objection]
  claim identical(@stamps, old @stamps)

  @objections.push(objection)
}

// Moves on to the version `next`.
pub fn StampBox.revise(edit self, next: Frozen<Proposal>) {
  // Every stamp lapses if a covered field changes, and survives otherwise.
  claim if @step.covers.any(field => (old @proposal).values.get(field) != next.values.get(field)) {
    @stamps.is_empty()
  } else {
    identical(@stamps, old @stamps)
  }

  // An objection holds exactly until a field that it's about changes.
  claim every objection in old @objections {
    @objections.has(objection) == (old @proposal).agrees_with(next, objection.fields)
  }

  // Each stamp that's lost is kept as a lapse, with this version as its cause.
  claim identical(
    @lapses,
    old @lapses
      + if (old @proposal).agrees_with(next, @step.covers) {
        []
      } else {
        (old @stamps).map(stamp => Lapse { stamp, cause: next })
      },
  )

  @objections.retain(objection => @proposal.agrees_with(next, objection.fields))
  if not @proposal.agrees_with(next, @step.covers) {
    @lapses.append(@stamps.map(stamp => Lapse { stamp, cause: next }))
    @stamps.clear()
  }

  @proposal = next
}
