import scan
import time { Date }
import ./proposal { Proposal }

const declared: List<(Text, Kind, Value)> = [
  ("amount", :number, :number(100)),
  ("budget", :number, :number(80)),
  ("title", :text, :text("Desks")),
  ("kind", :choice(Set.of(["goods", "service"])), :text("goods")),
  ("due", :date, :date(Date { year: 2027, month: 4, day: 1 })),
  ("urgent", :flag, :flag(false)),
]

// Returns "true" or "false", or what's wrong with the condition.
fn decide(source: Str) -> Text {
  var input = Tokens.new(source)
  condition = read_condition(edit input, Map.of(declared, row => (row.0, row.1))) catch e {
    return match e {
      scan.ParseError(error) => error.message
      TooDeep(_) => "too deep"
    }
  }

  input.end_line()
  "{condition.holds(Proposal { version: 1, values: Map.of(declared, row => (row.0, row.2)) })}"
}

test "conditions that hold" {
  expect decide(
    each(
      "amount > budget",
      "not urgent",
      "urgent == no",
      `kind != "service" and title == "Desks"`,
      "due < 2027-04-02",
      "amount == 100 or urgent and urgent",
    )
  ) == "true"
}

test "conditions that don't hold" {
  expect decide(
    each(
      "urgent",
      "due > 2027-04-01",
      "not urgent and urgent",
      "(amount == 100 or urgent) and urgent",
    )
  ) == "false"
}

test "a condition has to fit its fields" {
  expect decide("amont > 1") == "no field named 'amont' has been declared"
  expect decide("amount") == "expected a comparison such as == or >=, but found the end of the file"
  expect decide("amount > due") == "expected a whole number for amount, but found 'due'"
  expect decide(`title < "M"`) == "'<' compares numbers or dates, and title is neither"
  expect decide(`kind >= "goods"`) == "'>=' compares numbers or dates, and kind is neither"
  expect decide("urgent > no") == "'>' compares numbers or dates, and urgent is neither"
  expect decide(`kind == "good"`)
    == `expected one of "goods", "service" for kind, but found '"good"'`
  expect decide("(".repeat(100_000)) == "too deep"
}

test "a value reads back as it's spelled" (value: Value) {
  if value is :text(text) and text.char_list().any(c => c.is_unsafe_to_print()) { return }
  kind: Kind = match value {
    :text(_) => :text
    :number(_) => :number
    :date(_) => :date
    :flag(_) => :flag
  }

  spelling = value.spelling()
  var input = Tokens.new(spelling)
  expect read_value(edit input, "it", kind) == value
}
