// The part of the sheet that holds one step's stamps.
import ./proposal { Proposal }
import ./step { Step }

// `seen` is the version that was in front of `person` when they stamped.
pub data Stamp { person: Text, seat: Text, seen: Frozen<Proposal> }

// A stamp that no longer counts, and the version that changed what it had approved.
pub data Lapse { stamp: Stamp, cause: Frozen<Proposal> }

// Why a person can't fill a seat.
pub type Obstacle = no_authority | counted_already(Stamp) | seat_taken(Stamp)

pub type StampBox {
  pub readonly step: Step,
  pub readonly proposal: Frozen<Proposal>,
  pub readonly stamps: List<Stamp> = [],
  pub readonly lapses: List<Lapse> = [],  // Only those whose seats haven't been stamped again.
}
  // No stamp counts for a value that its owner didn't see.
  claim every stamp in @stamps {
    every field in @step.covers { stamp.seen.values.get(field) == @proposal.values.get(field) }
  }
  // Only members and their deputies have stamped.
  claim every stamp in @stamps { @step.may_act(stamp.person, stamp.seat) }
  // No person and no seat is counted twice.
  claim every stamp in @stamps { @stamps.count(other => other.person == stamp.person) == 1 }
  claim every stamp in @stamps { @stamps.count(other => other.seat == stamp.seat) == 1 }

pub fn StampBox.new(step: Step, proposal: Frozen<Proposal>) -> StampBox {
  StampBox { step, proposal }
}

pub fn StampBox.is_complete(self) -> Bool { @stamps.size >= @step.quorum }

// Returns what keeps `person` from stamping in `seat`, if anything does.
pub fn StampBox.obstacle(self, person: Str, seat: Str) -> Obstacle? {
  if not @step.may_act(person, seat) { return :no_authority }
  if @stamps.first_where(stamp => stamp.person == person) is some(own) {
    return :counted_already(own)
  }

  if @stamps.first_where(stamp => stamp.seat == seat) is some(other) { return :seat_taken(other) }
  none
}

pub fn StampBox.stamp(edit self, person: Str, seat: Str) {
  claim succeeds == ((old self).obstacle(person, seat) is none)
  claim if succeeds {
    @stamps == old @stamps + [Stamp { person, seat, seen: @proposal }]
  }

  claim if fails { identical(self, old self) }

  if @obstacle(person, seat) is some(obstacle) { fail obstacle }
  @stamps.push(Stamp { person, seat, seen: @proposal })
  @lapses.retain(lapse => lapse.stamp.seat != seat)
}

// Moves on to the version `next`.
pub fn StampBox.revise(edit self, next: Frozen<Proposal>) {
  // Every stamp lapses if a covered field changes, and survives otherwise.
  claim if @step.covers.any(field => (old @proposal).values.get(field) != next.values.get(field)) {
    @stamps.is_empty()
  } else {
    identical(@stamps, old @stamps)
  }

  if not @proposal.agrees_with(next, @step.covers) {
    @lapses.append(@stamps.map(stamp => Lapse { stamp, cause: next }))
    @stamps.clear()
  }

  @proposal = next
}
