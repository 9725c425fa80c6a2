// A step is one decision on a route: who makes it, how many of them have to agree, and which of the
// proposal's fields it's about.

pub data Deputy { person: Text, principal: Text }

pub type WorkingDays = Int where 1 <= it <= 365

// Each member has one seat, which is known by the member's name.
pub data Step {
  name: Text,
  members: List<Text>,
  quorum: Int,
  covers: List<Text>,
  within: WorkingDays? = none,
  deputies: List<Deputy> = [],
}
  where 1 <= quorum <= members.size and every j in 0..members.size {
    every i in 0..j { members[i] != members[j] }
  }

// Returns whether `person` holds this seat, or is a deputy of the member who does. A deputy's own
// deputy isn't one.
pub fn Step.may_act(self, person: Str, seat: Str) -> Bool {
  claim result
    == (@members.has(seat)
      and (person == seat or @deputies.has(Deputy { person, principal: seat })))

  @members.any(member => member == seat)
    and (person == seat or @deputies.any(each => each.person == person and each.principal == seat))
}

// Returns the seat that `person` fills by acting for `principal`, or none if they may not.
//
// A member always fills their own seat, even when acting as a deputy. They count only once, so in
// another seat they would leave their own empty for good, and the quorum might never be met.
pub fn Step.seat_for(self, person: Str, principal: Str) -> Text? {
  claim (result is not none) == @may_act(person, principal)
  claim if result is some(seat) {
    @may_act(person, seat) and seat == if @may_act(person, person) { person } else { principal }
  }

  if not @may_act(person, principal) { return none }
  if @may_act(person, person) { person } else { principal }
}
