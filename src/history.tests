import ./samples { draft }

fn sample_route() -> Route {
  route.parse("field amount: number\nfield vendor: text\npeople ito, ueda\nroute \{ chief: ito }")
}

const submit = "submit ueda: amount = 100,\n  vendor = \"Acme\"\n"

test "each kind of event, with its line" {
  history = parse(
    submit + """
      stamp ito

      # A comment.
      stamp ueda for ito at chief
      object ito: "no"
      object ito on vendor: "not them"
      revise amount = 90
      """,
    sample_route(),
  )

  ito = Actor { person: "ito", principal: "ito" }
  expect history.submission == Submission { line: 1, drafter: "ueda", values: draft().values }
  expect history.events == [
    Event { line: 3, action: :stamp(ito) },
    Event { line: 6, action: :stamp(Actor { person: "ueda", principal: "ito", step: 0 }) },
    Event { line: 7, action: :objection(ito, "no", none) },
    Event { line: 8, action: :objection(ito, "not them", ["vendor"]) },
    Event { line: 9, action: :revision(Map.of_pairs([("amount", :number(90))])) },
  ]
}

fn problem(source: Str) -> Text {
  _ = parse(source, sample_route()) catch e { return "{e.line}:{e.column}: {e.message}" }
  "none"
}

test "a history begins with one whole proposal" {
  expect problem("") == "1:1: expected 'submit', but found the end of the file"
  expect problem("submit ito") == "1:11: the proposal has no value for amount, vendor"
  expect problem("submit ito amount = 1") == "1:12: expected ':', but found 'amount'"
  expect problem(submit + submit) == "3:1: expected stamp, object or revise, but found 'submit'"
}

test "an event has to fit the route's declarations" {
  expect problem(submit + "stamp itou") == "3:7: no person named 'itou' has been declared"
  expect problem(submit + "stamp ito at boss") == "3:14: there's no step named 'boss'"
  expect problem(submit + "stamp ito ueda")
    == "3:11: expected the end of the line, but found 'ueda'"
  expect problem(submit + "object ito:")
    == "3:12: expected a reason in quotes, but found the end of the file"
  expect problem(submit + "revise cost = 1") == "3:8: no field named 'cost' has been declared"
  expect problem(submit + "revise amount = 1, amount = 2") == "3:20: 'amount' is listed twice"
  expect problem(submit + "revise amount = 1,000")
    == "3:19: expected the name of a field, but found '000'"
  expect problem(submit + "revise amount = no")
    == "3:17: expected a whole number for amount, but found 'no'"
}

test "a dated history begins with one date, just before its proposal" {
  expect problem("# A comment.\non 2027-06-07\n\n" + submit + "on 2027-06-07") == "none"
  expect problem("on 2027-06-07\non 2027-06-08\n" + submit)
    == "2:1: expected 'submit', but found 'on'"
  expect problem("on 2027-06-07 " + submit)
    == "1:15: expected the end of the line, but found 'submit'"
  expect problem("on 7\n" + submit) == "1:4: expected a date, but found '7'"
}

test "a date is compared with the latest one" {
  expect problem("on 2027-06-07\n" + submit + "on 2027-07-01\non 2027-06-30")
    == "5:4: this is earlier than the current day, 2027-07-01"
}

test "an absence needs a dated history, a declared person and a day that hasn't passed" {
  dated = "on 2027-06-07\n" + submit
  expect problem(dated + "away ito until 2027-06-07\nback ito\nback ueda") == "none"
  expect problem(dated + "away ito until 2027-06-06")
    == "4:16: this is earlier than the current day, 2027-06-07"
  expect problem(dated + "away ito") == "4:9: expected 'until', but found the end of the file"
  expect problem(dated + "back itou") == "4:6: no person named 'itou' has been declared"
  expect problem(dated + "gone ito")
    == "4:1: expected stamp, object, revise, on, away or back, but found 'gone'"

  notice = each("away ito until 2027-06-07\n", "back ito\n")
  expect problem(submit + notice).starts_with("3:1: this history is undated")
  expect problem(notice + dated).starts_with("1:1: this history is undated")
}
