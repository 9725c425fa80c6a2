// How the History tells of events, and how a sheet shows its route and its desks.
import server/scenarios { CommandResult }
import ../main { play, play_along, play_in_full, with_tool }

test "the history tells of an objection that's withdrawn, and of an approval that's lost"
    with scenarios {
  with_tool(() => {
    result = play([
      `object tanaka for sato: "Which pens?"`,
      "stamp sato",
      "stamp ito",
      "stamp mori",
      "revise amount = 5",
      "revise delivery = 2027-05-01",
    ])
    expect result.stdout.cut_text("\n\n").0 == """
      History
        line 1  hayashi submits version 1
                  route: section -> finance
                  on the desk of sato
        line 2  tanaka for sato objects at section on item, delivery: "Which pens?"
                  on the desk of hayashi, sato
        line 3  sato stamps section
                  the objection by tanaka for sato at section is withdrawn
                  on the desk of ito, kato, mori
        line 4  ito stamps finance
                  on the desk of kato, mori
        line 5  mori stamps finance
                  version 1 is approved
        line 6  hayashi revises it to version 2
                  no field changed
                  version 2 is approved
        line 7  hayashi revises it to version 3
                  delivery changed from 2027-04-01 to 2027-05-01
                  the stamp by sato at section lapses
                  on the desk of sato
      """
  })
}

test "a route is shown with parentheses just where sequences and parallel parts meet"
    with scenarios {
  (body, shown) = each(
    ("parallel \{ a: p\nsequence \{ b: p\nc: p } }", "a & (b -> c)"),
    ("a: p\nif f \{ parallel \{ b: p\nc: p } }", "a -> (b & c)"),
    ("parallel \{ a: p\nparallel \{ b: p\nc: p } }", "a & b & c"),
    ("a: p\nparallel \{ if not f \{ b: p }\nsequence \{ c: p\nd: p } }", "a -> c -> d"),
  )
  with_tool(() => {
    sheet = play_along("field f: flag\npeople p\nroute \{ {body} }", "submit p: f = yes").stdout
    expect sheet.lines().has("Route: {shown}")
  })
}

test "a sheet warns of the fields that nobody on its current route approves" with scenarios {
  with_tool(() => {
    expect play([]).stdout.contains("no step on the route covers\n  vendor\n  overseas\n\n")
    expect not play(["revise overseas = yes"]).stdout.contains("no step on the route covers")
  })
}

test "the desks list the drafter's answers first, and the History names each person once"
    with scenarios {
  route = """
    field amount: number
    field vendor: text
    people ito, kato, abe, tanaka
    deputy tanaka for kato
    route \{
      parallel \{
        finance: all of kato, ito covers amount
        legal: any of abe, kato covers vendor
      }
    }
    """
  events = """
    submit ito: amount = 900, vendor = "Kite"
    object abe: "No contract"
    object tanaka for kato at finance: "Too dear"
    stamp kato at legal
    """
  stdout = """
    History
      line 1  ito submits version 1
                route: finance & legal
                on the desk of kato, ito, abe
      line 2  abe objects at legal on vendor: "No contract"
                on the desk of ito, kato, abe
      line 3  tanaka for kato objects at finance on amount: "Too dear"
      line 4  kato stamps legal

    NOT APPROVED: version 1 of the proposal by ito

    Proposal
      amount  900
      vendor  "Kite"

    Route: finance & legal
      finance  objected  0 of 2
      legal    objected  1 of 1

    On the desk of
      ito   finance  to answer with a revision
      ito   legal    to answer with a revision
      kato  finance  to stamp after all, or tanaka as deputy
      ito   finance  to stamp
      abe   legal    to stamp after all

    Objections
      finance  tanaka for kato  on amount: "Too dear"
      legal    abe              on vendor: "No contract"

    Stamps that stand
      legal  kato  version 1  vendor = "Kite"

    """
  with_tool(() => {
    expect play_in_full(route, events) == CommandResult { stdout }
  })
}
