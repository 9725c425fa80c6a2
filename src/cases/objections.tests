// How an objection holds up a step, is answered, and comes back.
import server/scenarios { CommandResult }
import ../main { finance_route, play, play_along, play_in_full, with_tool }

test "an objection to a proposal that has no fields holds until the objector stamps"
    with scenarios {
  route = "people p, q\nroute \{ s: any of p, q }"
  objected = "submit p\nobject q: \"no\"\nstamp p\n"
  with_tool(() => {
    sheet = play_along(route, objected).stdout
    expect sheet.starts_with("NOT APPROVED") and sheet.contains("\nObjections\n  s  q  \"no\"\n")
    expect play_along(route, objected + "stamp q").stdout.starts_with("APPROVED")
  })
}

test "the drafter isn't asked to revise a proposal that has no fields" with scenarios {
  with_tool(() => {
    output = play_in_full("people d, p\nroute \{ s: p }", "submit d\nobject p: \"no\"").stdout
    expect output.contains("\nOn the desk of\n  p  s  to stamp after all\n\n")
    expect not output.contains("on the desk of d")
  })
}

test "an objection that comes back takes an approval away, each time" with scenarios {
  approved = """
    submit hayashi: item = "Laptops", amount = 900
    object mori on item: "Wrong model"
    revise item = "Tablets"
    stamp ito
    stamp kato

    """
  (back, away) = ("revise item = \"Laptops\"\n", "revise item = \"Tablets\"\n")
  events = approved + (back + away).repeat(each(0, 2))
  with_tool(() => {
    sheet = play_along(finance_route, events).stdout
    expect sheet.starts_with("APPROVED") and not sheet.contains("mori")
    expect play_along(finance_route, events + back).stdout.starts_with("NOT APPROVED")
    expect play_along(finance_route, events + back + "stamp tanaka for mori").exit_code == 1
    expect play_along(finance_route, events + back + "stamp mori").stdout.starts_with("APPROVED")
  })
}

test "an objection holds again when its values come back" with scenarios {
  events = """
    submit hayashi: item = "Laptops", amount = 900
    object mori: "Too dear"
    revise amount = 800
    revise amount = 900
    stamp ito
    stamp kato
    """
  stdout = """
    History
      line 1  hayashi submits version 1
                route: finance
                on the desk of ito, kato, mori
      line 2  mori objects at finance on amount: "Too dear"
                on the desk of hayashi, ito, kato, mori
      line 3  hayashi revises it to version 2
                amount changed from 900 to 800
                the objection by mori at finance is answered
                on the desk of ito, kato, mori
      line 4  hayashi revises it to version 3
                amount changed from 800 to 900
                the objection by mori at finance holds again
                on the desk of hayashi, ito, kato, mori
      line 5  ito stamps finance
                on the desk of hayashi, kato, mori
      line 6  kato stamps finance
                on the desk of hayashi, mori

    NOT APPROVED: version 3 of the proposal by hayashi

    Proposal
      item    "Laptops"
      amount  900

    Route: finance
      finance  objected  2 of 2

    Fields that no step on the route covers
      item

    On the desk of
      hayashi  finance  to answer with a revision
      mori     finance  to stamp after all

    Objections
      finance  mori  on amount: "Too dear"

    Stamps that stand
      finance  ito   version 3  amount = 900
      finance  kato  version 3  amount = 900

    """
  with_tool(() => {
    expect play_in_full(finance_route, events) == CommandResult { stdout }
  })
}

test "a stamp on other values doesn't withdraw an answered objection" with scenarios {
  events = """
    submit hayashi: item = "Laptops", amount = 900
    object tanaka for mori: "Too dear"
    revise amount = 800
    stamp mori
    object ito: "Warranty is missing"
    revise amount = 900
    """
  stdout = """
    History
      line 1  hayashi submits version 1
                route: finance
                on the desk of ito, kato, mori
      line 2  tanaka for mori objects at finance on amount: "Too dear"
                on the desk of hayashi, ito, kato, mori
      line 3  hayashi revises it to version 2
                amount changed from 900 to 800
                the objection by tanaka for mori at finance is answered
                on the desk of ito, kato, mori
      line 4  mori stamps finance
                on the desk of ito, kato
      line 5  ito objects at finance on amount: "Warranty is missing"
                on the desk of hayashi, ito, kato
      line 6  hayashi revises it to version 3
                amount changed from 800 to 900
                the stamp by mori at finance lapses
                the objection by ito at finance is answered
                the objection by tanaka for mori at finance holds again
                on the desk of hayashi, ito, kato, mori

    NOT APPROVED: version 3 of the proposal by hayashi

    Proposal
      item    "Laptops"
      amount  900

    Route: finance
      finance  objected  0 of 2

    Fields that no step on the route covers
      item

    On the desk of
      hayashi  finance  to answer with a revision
      ito      finance  to stamp
      kato     finance  to stamp
      mori     finance  to stamp after all, or tanaka as deputy

    Objections
      finance  tanaka for mori  on amount: "Too dear"

    Stamps to collect again
      finance  mori  version 2  amount changed from 800 to 900 in version 3

    """
  with_tool(() => {
    expect play_in_full(finance_route, events) == CommandResult { stdout }
  })
}

test "an objection comes back only with all of its values, and never once it's withdrawn"
    with scenarios {
  events = """
    submit hayashi: item = "Laptops", amount = 900
    object mori on item, amount: "Not at this price"
    revise item = "Tablets", amount = 800
    revise amount = 900
    revise item = "Laptops"
    stamp mori
    revise amount = 800
    revise amount = 900
    """
  stdout = """
    History
      line 1  hayashi submits version 1
                route: finance
                on the desk of ito, kato, mori
      line 2  mori objects at finance on item, amount: "Not at this price"
                on the desk of hayashi, ito, kato, mori
      line 3  hayashi revises it to version 2
                item changed from "Laptops" to "Tablets"
                amount changed from 900 to 800
                the objection by mori at finance is answered
                on the desk of ito, kato, mori
      line 4  hayashi revises it to version 3
                amount changed from 800 to 900
      line 5  hayashi revises it to version 4
                item changed from "Tablets" to "Laptops"
                the objection by mori at finance holds again
                on the desk of hayashi, ito, kato, mori
      line 6  mori stamps finance
                the objection by mori at finance is withdrawn
                on the desk of ito, kato
      line 7  hayashi revises it to version 5
                amount changed from 900 to 800
                the stamp by mori at finance lapses
                on the desk of ito, kato, mori
      line 8  hayashi revises it to version 6
                amount changed from 800 to 900

    NOT APPROVED: version 6 of the proposal by hayashi

    Proposal
      item    "Laptops"
      amount  900

    Route: finance
      finance  open  0 of 2

    Fields that no step on the route covers
      item

    On the desk of
      ito   finance  to stamp
      kato  finance  to stamp
      mori  finance  to stamp, or tanaka as deputy

    Stamps to collect again
      finance  mori  version 4  amount changed from 900 to 800 in version 5; then amount changed from 800 to 900 by version 6

    """
  with_tool(() => {
    expect play_in_full(finance_route, events) == CommandResult { stdout }
  })
}

test "a stamp in its seat keeps an objection from coming back, until it lapses" with scenarios {
  events = """
    submit hayashi: item = "Laptops", amount = 900
    object mori on item: "Wrong model"
    revise item = "Tablets"
    stamp mori
    stamp ito
    revise item = "Laptops"
    revise amount = 950
    """
  stdout = """
    History
      line 1  hayashi submits version 1
                route: finance
                on the desk of ito, kato, mori
      line 2  mori objects at finance on item: "Wrong model"
                on the desk of hayashi, ito, kato, mori
      line 3  hayashi revises it to version 2
                item changed from "Laptops" to "Tablets"
                the objection by mori at finance is answered
                on the desk of ito, kato, mori
      line 4  mori stamps finance
                on the desk of ito, kato
      line 5  ito stamps finance
                version 2 is approved
      line 6  hayashi revises it to version 3
                item changed from "Tablets" to "Laptops"
                version 3 is approved
      line 7  hayashi revises it to version 4
                amount changed from 900 to 950
                the stamp by mori at finance lapses
                the stamp by ito at finance lapses
                the objection by mori at finance holds again
                on the desk of hayashi, ito, kato, mori

    NOT APPROVED: version 4 of the proposal by hayashi

    Proposal
      item    "Laptops"
      amount  950

    Route: finance
      finance  objected  0 of 2

    Fields that no step on the route covers
      item

    On the desk of
      hayashi  finance  to answer with a revision
      ito      finance  to stamp
      kato     finance  to stamp
      mori     finance  to stamp after all

    Objections
      finance  mori  on item: "Wrong model"

    Stamps to collect again
      finance  mori  version 2  amount changed from 900 to 950 in version 4
      finance  ito   version 2  amount changed from 900 to 950 in version 4

    """
  with_tool(() => {
    expect play_in_full(finance_route, events) == CommandResult { stdout }
  })
}

test "objections come back by step and then as first made, off the route too" with scenarios {
  route = """
    field n: number
    field f: flag
    people d, p, q, r
    route \{ parallel \{ if f \{ a: r }
      b: any of p, q } }
    """
  events = """
    submit d: n = 1, f = yes
    object q on n: "first"
    object r on n: "second"
    object p on n: "third"
    revise n = 2
    object q on n: "first"
    revise n = 1, f = no
    """
  with_tool(() => {
    output = play_in_full(route, events).stdout
    expect output.cut_text("\n\n").0.lines().last_items(6).map(line => line.trim()) == [
      "the objection by q at b is answered",
      "the objection by r at a holds again",
      "the objection by q at b holds again",
      "the objection by p at b holds again",
      "route: b",
      "on the desk of d, p, q",
    ]
    expect output.ends_with("off the route\n  a  r  on n: \"second\"\n")
  })
}

// Nothing else shows that a version was approved although someone objects to it.
test "an objection that a revision takes off the route is shown, and holds when its step is back"
    with scenarios {
  events: List<Str> = [
    "revise overseas = yes",
    "stamp sato",
    "stamp ito",
    "stamp kato",
    `object abe on vendor: "Kite is barred"`,
    "revise overseas = no",
  ]
  objection = `  legal  abe  on vendor: "Kite is barred"` + "\n"
  with_tool(() => {
    past = play(events).stdout
    expect past.lines().has("APPROVED: version 3 of the proposal by hayashi")
    expect past.ends_with("\nObjections kept at steps that are off the route\n{objection}")

    back = play(events + ["revise overseas = yes"]).stdout
    expect back.lines().has("NOT APPROVED: version 4 of the proposal by hayashi")
    expect back.contains("\nObjections\n{objection}") and not back.contains("Objections kept")

    answered = play(events + [`revise vendor = "Bolt"`]).stdout
    expect answered.contains("the objection by abe at legal is answered\n")
    expect not answered.contains("\nObjections")
  })
}

test "an objection to a proposal that has no fields leaves the sheet on the same desks"
    with scenarios {
  route = """
    people hayashi, ito, kato
    route \{ board: any of ito, kato }
    """
  events = """
    submit hayashi
    object kato: "Not this year"
    """
  stdout = """
    History
      line 1  hayashi submits version 1
                route: board
                on the desk of ito, kato
      line 2  kato objects at board "Not this year"

    NOT APPROVED: version 1 of the proposal by hayashi

    Route: board
      board  objected  0 of 1

    On the desk of
      ito   board  to stamp
      kato  board  to stamp after all

    Objections
      board  kato  "Not this year"

    """
  with_tool(() => {
    expect play_in_full(route, events) == CommandResult { stdout }
  })
}

test "a version is approved past an objection whose step has left the route" with scenarios {
  route = """
    field vendor: text
    field overseas: flag
    people hayashi, sato, abe
    route \{
      section: sato covers vendor
      if overseas \{ legal: abe covers vendor }
    }
    """
  events = """
    submit hayashi: vendor = "Kite", overseas = yes
    stamp sato
    object abe: "Kite is barred"
    revise overseas = no
    revise overseas = no
    """
  stdout = """
    History
      line 1  hayashi submits version 1
                route: section -> legal
                on the desk of sato
      line 2  sato stamps section
                on the desk of abe
      line 3  abe objects at legal on vendor: "Kite is barred"
                on the desk of hayashi, abe
      line 4  hayashi revises it to version 2
                overseas changed from yes to no
                route: section
                version 2 is approved
      line 5  hayashi revises it to version 3
                no field changed
                version 3 is approved

    APPROVED: version 3 of the proposal by hayashi

    Proposal
      vendor    "Kite"
      overseas  no

    Route: section
      section  complete  1 of 1

    Fields that no step on the route covers
      overseas

    Stamps that stand
      section  sato  version 1  vendor = "Kite"

    Objections kept at steps that are off the route
      legal  abe  on vendor: "Kite is barred"

    """
  with_tool(() => {
    expect play_in_full(route, events) == CommandResult { stdout }
  })
}
