// Conditions on a proposal's fields, which decide the way that it takes through a route.
import ./proposal { Proposal, Value }

pub table Relation | symbol: Str | needs_order: Bool {
  equal            | "=="        | false
  unequal          | "!="        | false
  at_most          | "<="        | true
  at_least         | ">="        | true
  below            | "<"         | true
  above            | ">"         | true
}

pub type Operand = field(Text) | value(Value)

pub type Condition =
  | comparison(field: Text, Relation, Operand)
  | negation(Condition)
  | all_of(List<Condition>)
  | any_of(List<Condition>)

// What a condition means. Dates are in the calendar's order, and other values that aren't numbers
// have none.
pub spec fn Condition.is_met(self, proposal: Proposal) -> Bool {
  match self {
    :comparison(field, relation, operand) => {
      left = proposal.values.get(field) else return false
      match operand {
        :value(right) => relation.relates(left, right)
        :field(other) => proposal.values.get(other) is some(right) and relation.relates(left, right)
      }
    }
    :negation(inner) => not inner.is_met(proposal)
    :all_of(parts) => every part in parts { part.is_met(proposal) }
    :any_of(parts) => any part in parts { part.is_met(proposal) }
  }
}

spec fn Relation.relates(self, left: Value, right: Value) -> Bool {
  match self {
    :equal => left == right
    :unequal => left != right
    :at_most => precedes(left, right) or left == right
    :at_least => precedes(right, left) or left == right
    :below => precedes(left, right)
    :above => precedes(right, left)
  }
}

spec fn precedes(left: Value, right: Value) -> Bool {
  match (left, right) {
    (:number(a), :number(b)) => a < b
    (:date(a), :date(b)) => (a.year, a.month, a.day) < (b.year, b.month, b.day)
    else => false
  }
}

fn is_below(left: Value, right: Value) -> Bool {
  match (left, right) {
    (:number(a), :number(b)) => a < b
    (:date(a), :date(b)) => a < b
    else => panic("a route only puts two numbers or two dates in order")
  }
}

fn Relation.holds(self, left: Value, right: Value) -> Bool {
  match self {
    :equal => left == right
    :unequal => left != right
    :at_most => not is_below(right, left)
    :at_least => not is_below(left, right)
    :below => is_below(left, right)
    :above => is_below(right, left)
  }
}

pub fn Condition.holds(self, proposal: Proposal) -> Bool {
  claim result == @is_met(proposal)

  match self {
    :comparison(field, relation, :value(value)) => relation.holds(proposal.values[field], value)
    :comparison(field, relation, :field(other)) =>
      relation.holds(proposal.values[field], proposal.values[other])
    :negation(inner) => not inner.holds(proposal)
    :all_of(parts) => parts.all(part => part.holds(proposal))
    :any_of(parts) => parts.any(part => part.holds(proposal))
  }
}
