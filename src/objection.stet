// An objection to some of a proposal's values.
import ./proposal { Proposal, Setting, Value }

// `about` has the values that were objected to. A change to any of them answers the objection.
pub data Objection { person: Text, seat: Text, reason: Text, about: List<Setting> }

pub fn Objection.fields(self) -> List<Text> { @about.map(each => each.field) }

// An objection belongs to whoever made it, and to the member whose seat it's in.
pub fn Objection.belongs_to(self, person: Str) -> Bool { person == @person or person == @seat }

// Some version would answer this objection.
pub spec fn Objection.can_be_answered(self) -> Bool {
  any next: Proposal { not next.has_all(@about) }
}

// Returns a version in which the field has another value. Only the proof below calls this.
fn differing(setting: Setting) -> Proposal {
  var values = Map<Text, Value>()
  values[setting.field] = :flag(setting.value != Value.flag(true))
  Proposal { version: 1, values }
}

// It's about none if the proposal has none, and then only a stamp can end it.
pub fn Objection.is_about_a_field(self) -> Bool {
  claim result == @can_be_answered() by {
    if @about.first() is some(setting) { prove not differing(setting).has_all(@about) }
  }

  not @about.is_empty()
}

// The objections that hold at one step. The desks ask which seats they're in after every event, so
// each seat's count is kept beside them.
pub type Holding { pub readonly objections: List<Objection> = [], by_seat: Map<Text, Int> = Map() }
  claim every seat: Text {
    (@by_seat.get(seat) else 0) == @objections.count(each => each.seat == seat)
  }

pub fn Holding.new() -> Holding { Holding {} }

// Returns whether any of them is in this seat.
pub fn Holding.has_seat(self, seat: Text) -> Bool {
  claim result == any each in @objections { each.seat == seat }

  (@by_seat.get(seat) else 0) > 0
}

pub fn Holding.add(edit self, take objection: Objection) {
  claim @objections == old @objections + [old objection]

  @by_seat.increment(objection.seat)
  @objections.push(objection)
}

pub fn Holding.retain(edit self, keeps: fn(Objection) -> Bool) {
  claim @objections == (old @objections).filter(keeps)

  first_lost = @objections.find_where(each => not keeps(each)) else return
  rest = @objections.split_off(first_lost)
  spec all = old @objections
  for at, each in take rest {
    invariant @objections == all[..first_lost + at].filter(keeps)
    invariant every seat: Text {
      (@by_seat.get(seat) else 0)
        == @objections.count(other => other.seat == seat)
          + all[first_lost + at..].count(other => other.seat == seat)
    }

    if keeps(each) { @objections.push(each) } else { @by_seat[each.seat] -= 1 }
  }
}

pub fn Holding.replace(edit self, take objections: List<Objection>) {
  claim @objections == old objections

  for _, edit count in @by_seat { count = 0 }
  for each in objections { @by_seat.increment(each.seat) }
  @objections = objections
}
