import ./history
import ./samples { draft }

const header = "field amount: number\nfield vendor: text\npeople ito, kato,\n  mori, ueda\n"

test "steps get their quorums, fields and deputies" {
  route = parse(
    header + """
      deputy ueda for ito at board
      route \{
        chief: ito  # This covers everything.
        board: 2 of ito, kato, mori covers amount
        audit: any of kato, mori covers vendor, amount
        last: all of mori, ueda covers all
      }
      deputy ito for kato
      """
  )
  expect route.steps.map(step => "{step.quorum}/{step.members.size} " + step.covers.join("+"))
    == ["1/1 amount+vendor", "2/3 amount", "1/2 vendor+amount", "2/2 amount+vendor"]
  expect route.steps.map(step => step.deputies.map(deputy => deputy.person).join("+"))
    == ["", "ueda+ito", "ito", ""]
}

test "blocks nest, and the body of an if is a sequence even among parallel parts" {
  route = parse(
    header + """
      route \{
        parallel \{
          sequence \{ a: ito }
          if amount > 100 \{
            b: ito
            c: ito
          } else if amount > 10 \{ d: ito } else \{ e: ito }
        }
      }
      """
  )
  expect route.flow.plan_for(draft(amount: 101)).open_steps([false; 5]) == [0, 1]
  expect route.flow.plan_for(draft(amount: 101)).steps() == [0, 1, 2]
  expect route.flow.plan_for(draft(amount: 100)).steps() == [0, 3]
  expect route.flow.plan_for(draft(amount: 10)).steps() == [0, 4]
}

// Returns the column of the mistake in `rest`, and its message.
fn problem(rest: Str) -> Text {
  _ = parse(header + rest) catch e { return "{e.column}: {e.message}" }
  "none"
}

test "mistakes in declarations" {
  expect problem("") == "1: expected 'route', but found the end of the file"
  expect problem("step") == "1: expected field, people, deputy, holidays or route, but found 'step'"
  expect problem("field amount: text") == "7: there's already a field named 'amount'"
  expect problem("field a: money")
    == "10: expected text, number, date, flag or 'one of', but found 'money'"
  expect problem("people Ito") == "8: there's already a person named 'ito'"
  expect problem("people Émile, émile") == "15: there's already a person named 'Émile'"
  expect problem("people all") == "8: 'all' is a reserved word, so it can't name a person"
  expect problem("deputy ito for ito") == "8: ito can't be their own deputy"

  route = "route \{ a: ito }\n"
  expect problem(route + route) == "1: a file can have only one route"
  expect problem(route + "field b: flag") == "1: fields have to come before the route"
  expect problem(route + "deputy ito for kato at b") == "24: there's no step named 'b'"
  expect problem(route + "deputy ito for kato at a") == "24: kato has no seat at a"
}

test "mistakes in a route" {
  expect problem(`route { a: Ito }`) == "12: no person named 'Ito' has been declared"
  expect problem(`route { a: ito covers cost }`) == "23: no field named 'cost' has been declared"
  expect problem(`route { a: 2 of ito, ito }`) == "22: 'ito' is listed twice"
  expect problem("route \{ a: {each(0, 3)} of ito, kato }")
    == "12: this quorum has to be from 1 to 2"
  expect problem(`route { a: ito, kato }`)
    == "12: say how many have to stamp, with 'all of', 'any of' or '2 of'"
  expect problem("route \{ a: ito\na: kato }") == "1: there's already a step named 'a'"
  expect problem(`route { a: ito`) == "15: expected '}', but found the end of the file"
  expect problem("route \{ if amount > 1 \{ a: ito }\nelse \{ b: ito } }")
    == "1: 'else' goes on the same line as the '}' before it"
  expect problem("route \{" + "parallel \{".repeat(10_000)).ends_with("this is nested too deeply")
}

test "a route can't approve anything without a stamp" {
  expect problem(each(`route { }`, `route { if amount > 1 { a: ito } }`))
    == "1: this route needs a step on every way through its conditions"
}

test "two fields that list the same choices in another order can be compared" {
  expect problem("""
    field payer: one of "sales", "legal"
    field user: one of "legal", "sales"
    route \{ if payer == user \{ a: ito } else \{ b: kato } }
    """)
    == "none"
}

type Department = sales | legal | audit

test "two fields can be compared just if they allow the same choices, however those are listed" (
  left: (Department, List<Department>),
  right: (Department, List<Department>),
) {
  lists = [[left.0] + left.1, [right.0] + right.1]
  var source = ""
  for index, choices in lists {
    source.add("field f{index}: one of " + choices.map(each => "\"{each.name}\"").join(", ") + "\n")
  }

  source.add("route \{ if f0 == f1 \{ a: ito } else \{ b: kato } }")
  expect (problem(source) == "none")
    == (lists.all(choices => Set.of(choices).size >= 2)
      and Department.all.all(each => lists[0].has(each) == lists[1].has(each)))
}

// Each row has one letter in its different cases, widths and encodings.
const letters: List<List<Text>> = [
  ["k", "K", "ｋ", "Ｋ"],
  ["é", "É", "ｅ\u{301}", "Ｅ\u{301}"],
  ["e", "E", "ｅ", "Ｅ"],
  ["カ", "ｶ"],
  ["ガ", "カ\u{3099}", "ｶﾞ", "カﾞ"],
  ["か"],
  ["1", "１"],
  ["・", "･"],
]

test "two people are refused just if their names differ only in case or width" {
  names = letters.map(row => row.map(letter => "林{letter}子"))
  for first_row in names {
    for first in first_row {
      for second in names.flat_map(row => row) {
        found = problem("people {first}\npeople {second}\nroute \{ a: 2 of {first}, {second} }")
        expect found
          == if first_row.has(second) {
            "8: there's already a person named '{unicode.nfc(first)}'"
          } else {
            "none"
          }
      }
    }
  }
}

test "a name has to be written as it was declared" {
  (declared, other) = each(("サトウ", "ｻﾄｳ"), ("ｻﾄｳ", "サトウ"), ("Ａｂｅ", "abe"))
  unknown = "no person named '{other}' has been declared"
  expect problem("people {declared}\nroute \{ a: {other} }") == "12: {unknown}"

  route = parse("people {declared}\nroute \{ a: {declared} }")
  expect history.parse("submit {declared}", route) succeeds
  expect history.parse("submit {other}", route) fails _
}

test "a field is accepted just if a revision could change it, whichever choice it has" (
  first: Department,
  rest: List<Department>,
) {
  choices = ([first] + rest).map(each => "\"{each.name}\"")
  can_change = choices.all(now => choices.any(next => next != now))
  expect problem("field f: one of " + choices.join(", ") + "\nroute \{ a: ito }")
    == if can_change { "none" } else { "10: 'one of' needs at least two choices that differ" }
}

test "a choice that's repeated counts once, in either encoding" {
  again = each("\u{30ac}ス", "カ\u{3099}ス")
  expect problem("field f: one of \"\u{30ac}ス\", \"{again}\"").contains("two choices")
}

test "a deadline is from 1 to 365 days" {
  route =
    parse(header + "route \{ a: ito within 1 day\nb: ito covers all within 365 days\nc: ito }")
  expect route.steps.map(step => step.within) == [1, 365, none]
  expect problem("route \{ a: ito within {each(-1, 0, 366)} days }")
    == "23: a deadline has to be from 1 to 365 days"
  expect problem(`route { a: ito within days }`)
    == "23: expected a number of days, but found 'days'"
  expect problem(`route { a: ito within 2 }`) == "25: expected 'days', but found '}'"
}

test "holidays add up, wherever they're declared" {
  route = parse(
    header
      + "holidays 2027-05-04,\n  2027-05-03\nroute \{ a: ito }\nholidays 2027-05-03, 2027-04-29"
  )
  expect route.holidays.keys().sorted().map(calendar.spelling)
    == ["2027-04-29", "2027-05-03", "2027-05-04"]
  expect problem("holidays 2027") == "10: expected a date, but found '2027'"
}

test "a deputy's lines add up, in any order" {
  (first, second, sum) = each(
    (" when away", " when away", When.away),
    (" when late", " when late", :late),
    (" when away", " when late", :away_or_late),
    (" when late", " when away or late", :away_or_late),
    (" when away or late", "", :always),
  )
  lines = ["deputy ueda for ito{first}\n", "deputy ueda for ito at a{second}\n"]
  route = parse(header + each(lines[0] + lines[1], lines[1] + lines[0]) + `route { a: ito }`)
  expect route.steps[0].deputies == [Deputy { person: "ueda", principal: "ito", when: sum }]
}

test "mistakes in a deputy's times" {
  expect problem("deputy ueda for ito when ill")
    == "26: expected 'away', 'late' or 'away or late', but found 'ill'"
  expect problem("deputy ueda for ito when away or ill") == "34: expected 'late', but found 'ill'"
  expect problem("deputy ueda for ito when late at a")
    == "31: expected the end of the line, but found 'at'"
}

test "the drafter is recused by a line before or after the route, which may be repeated" {
  (before, after) = (each(0..3), each(0..3))
  line = "recuse drafter\n"
  route = parse(header + line.repeat(before) + "route \{ a: ito }\n" + line.repeat(after))
  expect route.recuses_drafter == (before + after > 0)
}

test "only the drafter can be recused" {
  expect problem("recuse ito") == "8: expected 'drafter', but found 'ito'"
  expect problem("recuse\ndrafter") == "7: expected 'drafter', but found the end of the line"
  expect problem("recuse drafter, ito") == "15: expected 'drafter' alone, but found ','"
}
