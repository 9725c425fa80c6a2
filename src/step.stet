// A step is one decision on a route: who makes it, how many of them have to agree, and which of the
// proposal's fields it's about.

// The times at which a deputy may stand in.
pub table When | words: Str {
  always       | "at any time"
  away         | "away"
  late         | "late"
  away_or_late | "away or late"
}

// `is_away` and `is_late` are about the member.
pub fn When.allows(self, is_away: Bool, is_late: Bool) -> Bool {
  match self {
    :always => true
    :away => is_away
    :late => is_late
    :away_or_late => is_away or is_late
  }
}

fn When.plus(self, other: When) -> When {
  if self == other { return self }
  if self is :always or other is :always { :always } else { :away_or_late }
}

pub data Deputy { person: Text, principal: Text, when: When = :always }

pub fn Deputy.is_pair(self, person: Str, principal: Str) -> Bool {
  @person == person and @principal == principal
}

pub type WorkingDays = Int where 1 <= it <= 365

// Each member has one seat, which is known by the member's name.
pub data Step {
  name: Text,
  members: List<Text>,
  quorum: Int,
  covers: List<Text>,
  within: WorkingDays? = none,
  deputies: List<Deputy> = [],
}
  where 1 <= quorum <= members.size and every j in 0..members.size {
    every i in 0..j { members[i] != members[j] }
  }

// Returns whether `person` may stand in for a member who is, or isn't, away and late.
pub fn Step.lets_stand_in(self, person: Str, member: Str, is_away: Bool, is_late: Bool) -> Bool {
  @deputies.any(each => each.is_pair(person, member) and each.when.allows(is_away, is_late))
}

// Adds a `deputy` line. Those for the same pair share one entry.
pub fn Step.appoint(edit self, line: Deputy) {
  // It allows what the line says, as well as what was allowed before, and nothing else.
  claim every person: Text, member: Text, is_away: Bool, is_late: Bool {
    @lets_stand_in(person, member, is_away, is_late)
      == ((old self).lets_stand_in(person, member, is_away, is_late)
        or (line.is_pair(person, member) and line.when.allows(is_away, is_late)))
  }

  if @deputies.find_where(each => each.is_pair(line.person, line.principal)) is some(at) {
    @deputies[at].when = @deputies[at].when.plus(line.when)
  } else {
    @deputies.push(line)
  }
}

// Returns whether `person` holds this seat, or is a deputy of the member who does, even if only at
// some times. A deputy's own deputy isn't one.
pub fn Step.may_act(self, person: Str, seat: Str) -> Bool {
  claim result
    == (@members.has(seat)
      and (person == seat
        or any each in @deputies { each.person == person and each.principal == seat }))

  @members.any(member => member == seat)
    and (person == seat or @deputies.any(each => each.is_pair(person, seat)))
}

// Returns the seat that `person` fills by acting for `principal`, or none if they may not.
//
// A member always fills their own seat, even when acting as a deputy. They count only once, so in
// another seat they would leave their own empty for good, and the quorum might never be met.
pub fn Step.seat_for(self, person: Str, principal: Str) -> Text? {
  claim (result is not none) == @may_act(person, principal)
  claim if result is some(seat) {
    @may_act(person, seat) and seat == if @may_act(person, person) { person } else { principal }
  }

  if not @may_act(person, principal) { return none }
  if @may_act(person, person) { person } else { principal }
}
