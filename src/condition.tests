import ./samples { draft }

fn amount(relation: Relation, limit: Int) -> Condition {
  :comparison("amount", relation, :value(:number(limit)))
}

// Returns the symbols of the relations that an amount has to 100.
fn relations_to_100(given: Int) -> List<Str> {
  Relation.all
    .filter(each => amount(each, 100).holds(draft(amount: given)))
    .map(each => each.symbol)
}

test "each relation, on both sides of a limit and at it" {
  expect relations_to_100(99) == ["!=", "<=", "<"]
  expect relations_to_100(100) == ["==", "<=", ">="]
  expect relations_to_100(101) == ["!=", ">=", ">"]
}

test "conditions combine" {
  yes = amount(:equal, 100)
  no = Condition.negation(yes)
  expect Condition.any_of([no, yes]).holds(draft())
    and not Condition.any_of([no, no]).holds(draft())
  expect Condition.all_of([yes, yes]).holds(draft())
  expect not Condition.all_of([yes, no]).holds(draft())
}
