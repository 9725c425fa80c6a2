// What the report tells of the stamps that have to be collected again.
import server/scenarios { CommandResult }
import ../main { play_along, with_tool }

test "someone who is asked to stamp again is told of the changes after the lapse too"
    with scenarios {
  route = "field item: text\nfield amount: number\npeople p, d\nroute \{ s: p }"
  lapsed = """
    submit d: item = "Pen", amount = 5
    stamp p
    revise item = "Pens"

    """
  cause = `  s  p  version 1  item changed from "Pen" to "Pens" in version 2`
  (later, told) = each(
    ("revise amount = 9_000", "amount changed from 5 to 9_000 by version 3"),
    (`revise item = "Pen"`, `item changed from "Pens" to "Pen" by version 3`),
    (
      "revise amount = 8_999\nrevise amount = 9_000\nrevise amount = 9_000",
      "amount changed from 5 to 9_000 by version 4",
    ),
  )
  with_tool(() => {
    expect play_along(route, lapsed + later).stdout.cut_text("to collect again\n").1
      == "{cause}; then {told}\n"
  })
}

test "a member is told of the changes since their own stamp, though a deputy has stamped since"
    with scenarios {
  route = """
    field amount: number
    field item: text
    people hayashi, sato, tanaka
    deputy tanaka for sato
    route \{ section: sato }
    """
  events = """
    submit hayashi: amount = 900, item = "Pens"
    stamp sato
    revise amount = 9_000
    stamp tanaka for sato
    revise item = "Ink"
    """
  stdout = """
    NOT APPROVED: version 3 of the proposal by hayashi

    Proposal
      amount  9_000
      item    "Ink"

    Route: section
      section  open  0 of 1

    On the desk of
      sato  section  to stamp, or tanaka as deputy

    Stamps to collect again
      section  sato             version 1  amount changed from 900 to 9_000 in version 2; then item changed from "Pens" to "Ink" by version 3
      section  tanaka for sato  version 2  item changed from "Pens" to "Ink" in version 3

    """
  with_tool(() => { expect play_along(route, events) == CommandResult { stdout } })
}

test "a seat keeps its member's last lapsed stamp and a deputy's, and shows none while filled"
    with scenarios {
  route = """
    field amount: number
    people hayashi, sato, tanaka, ito, abe, kato, mori
    deputy tanaka for sato
    deputy abe for ito
    deputy mori for kato
    route \{ board: all of sato, ito, kato }
    """
  events = """
    submit hayashi: amount = 100
    stamp sato
    stamp ito
    stamp kato
    revise amount = 200
    stamp tanaka for sato
    stamp abe for ito
    revise amount = 300
    stamp tanaka for sato
    stamp ito
    revise amount = 400
    stamp mori for kato
    """
  stdout = """
    NOT APPROVED: version 4 of the proposal by hayashi

    Proposal
      amount  400

    Route: board
      board  open  1 of 3

    On the desk of
      sato  board  to stamp, or tanaka as deputy
      ito   board  to stamp, or abe as deputy

    Stamps that stand
      board  mori for kato  version 4  amount = 400

    Stamps to collect again
      board  sato             version 1  amount changed from 100 to 200 in version 2; then amount changed from 200 to 400 by version 4
      board  tanaka for sato  version 3  amount changed from 300 to 400 in version 4
      board  ito              version 3  amount changed from 300 to 400 in version 4

    """
  with_tool(() => { expect play_along(route, events) == CommandResult { stdout } })
}

test "a lapsed stamp isn't asked for once its step has a quorum, though another seat objects"
    with scenarios {
  route = "field n: number\npeople p, q, r\nroute \{ s: any of p, q, r }"
  lapsed = "submit p: n = 1\nstamp p\nrevise n = 2\nobject q: \"no\"\n"
  with_tool(() => {
    expect play_along(route, lapsed).stdout
      .ends_with("to collect again\n  s  p  version 1  n changed from 1 to 2 in version 2\n")
    expect play_along(route, lapsed + "stamp r").stdout
      .ends_with("Stamps that stand\n  s  r  version 2  n = 2\n")
  })
}

test "an objector is told what changed since their stamp, though the step has its quorum"
    with scenarios {
  route = """
    field amount: number
    field vendor: text
    people hayashi, ito, kato, mori, abe
    route \{ finance: 2 of ito, kato, mori, abe covers amount }
    """
  events = """
    submit hayashi: amount = 900, vendor = "Kite"
    object ito on vendor: "Banned"
    revise vendor = "Other"
    stamp ito
    stamp abe
    revise amount = 9_000
    stamp kato
    stamp mori
    revise vendor = "Kite"
    """
  stdout = """
    NOT APPROVED: version 4 of the proposal by hayashi

    Proposal
      amount  9_000
      vendor  "Kite"

    Route: finance
      finance  objected  2 of 2

    Fields that no step on the route covers
      vendor

    On the desk of
      hayashi  finance  to answer with a revision
      ito      finance  to stamp after all

    Objections
      finance  ito  on vendor: "Banned"

    Stamps that stand
      finance  kato  version 3  amount = 9_000
      finance  mori  version 3  amount = 9_000

    Stamps to collect again
      finance  ito  version 2  amount changed from 900 to 9_000 in version 3

    """
  with_tool(() => { expect play_along(route, events) == CommandResult { stdout } })
}
