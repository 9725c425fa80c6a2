// Routes that recuse the drafter.
import server/scenarios { CommandResult, run_command }
import ../main { play_along, play_in_full, with_tool }

fn office_route(declarations: Str) -> Text {
  """
    field item: text
    field amount: number
    people hayashi, sato, tanaka, endo, ito, kato, mori
    {declarations}
    route \{
      section: sato covers item
      finance: 2 of ito, kato, mori covers amount
    }

    """
}

fn impasse(line: Int, step: Str, drafter: Str) -> CommandResult {
  reason = "{step} can't have its quorum without {drafter}, who is the drafter, and is recused"
  CommandResult { exit_code: 2, stderr: "ringi: -:{line}:1: {reason}\n" }
}

test "the drafter may stamp on a route that doesn't recuse them" with scenarios {
  route = office_route("")
  events = """
    submit ito: item = "Laptops", amount = 900_000
    stamp sato
    stamp ito
    stamp kato
    """
  stdout = """
    APPROVED: version 1 of the proposal by ito

    Proposal
      item    "Laptops"
      amount  900_000

    Route: section -> finance
      section  complete  1 of 1
      finance  complete  2 of 2

    Stamps that stand
      section  sato  version 1  item = "Laptops"
      finance  ito   version 1  amount = 900_000
      finance  kato  version 1  amount = 900_000

    """
  with_tool(() => { expect play_along(route, events) == CommandResult { stdout } })
}

test "a route can't recuse someone by name" with scenarios {
  with_tool(() => {
    expect run_command("-", input: office_route("recuse ito")) == CommandResult {
      exit_code: 2,
      stderr: "ringi: -:4:8: expected 'drafter', but found 'ito'\n",
    }
  })
}

test "a recused drafter can't stamp or object, and the quorum stays as it is" with scenarios {
  route = office_route("recuse drafter")
  events = """
    submit ito: item = "Laptops", amount = 900_000
    stamp ito
    stamp sato
    stamp ito at finance
    object ito: "Too dear"
    stamp kato
    """
  stdout = """
    History
      line 1  ito submits version 1
                route: section -> finance
                on the desk of sato
      line 2  a stamp by ito is REFUSED
                ito is the drafter, and is recused
      line 3  sato stamps section
                on the desk of kato, mori
      line 4  a stamp by ito is REFUSED
                ito is the drafter, and is recused
      line 5  an objection by ito is REFUSED
                ito is the drafter, and is recused
      line 6  kato stamps finance
                on the desk of mori

    NOT APPROVED: version 1 of the proposal by ito

    Proposal
      item    "Laptops"
      amount  900_000

    Route: section -> finance
      section  complete  1 of 1
      finance  open      1 of 2

    On the desk of
      mori  finance  to stamp

    Stamps that stand
      section  sato  version 1  item = "Laptops"
      finance  kato  version 1  amount = 900_000

    Refused
      line 2  ito is the drafter, and is recused
      line 4  ito is the drafter, and is recused
      line 5  ito is the drafter, and is recused

    """
  with_tool(() => {
    expect play_in_full(route, events) == CommandResult { exit_code: 1, stdout }
  })
}

test "a recused drafter can't stand in as a deputy, and isn't shown as one" with scenarios {
  route = office_route("deputy tanaka for sato\ndeputy endo for sato") + "recuse drafter"
  events = """
    submit tanaka: item = "Laptops", amount = 900_000
    stamp tanaka for sato
    stamp tanaka
    """
  stdout = """
    NOT APPROVED: version 1 of the proposal by tanaka

    Proposal
      item    "Laptops"
      amount  900_000

    Route: section -> finance
      section  open   0 of 1
      finance  later  0 of 2

    On the desk of
      sato  section  to stamp, or endo as deputy

    Refused
      line 2  tanaka is the drafter, and is recused
      line 3  tanaka is the drafter, and is recused

    """
  with_tool(() => {
    expect play_along(route, events) == CommandResult { exit_code: 1, stdout }
  })
}

test "nobody acts for a recused drafter, who still answers objections" with scenarios {
  route = office_route("recuse drafter\ndeputy endo for ito\ndeputy kato for ito")
  events = """
    submit ito: item = "Laptops", amount = 900_000
    stamp sato
    stamp endo for ito
    stamp kato for ito
    stamp kato
    object mori: "Too dear"
    revise amount = 800_000
    stamp mori
    stamp kato
    """
  stdout = """
    History
      line 1  ito submits version 1
                route: section -> finance
                on the desk of sato
      line 2  sato stamps section
                on the desk of kato, mori
      line 3  a stamp by endo for ito is REFUSED
                ito is the drafter, and is recused
      line 4  a stamp by kato for ito is REFUSED
                ito is the drafter, and is recused
      line 5  kato stamps finance
                on the desk of mori
      line 6  mori objects at finance on amount: "Too dear"
                on the desk of ito, mori
      line 7  ito revises it to version 2
                amount changed from 900_000 to 800_000
                the stamp by kato at finance lapses
                the objection by mori at finance is answered
                on the desk of kato, mori
      line 8  mori stamps finance
                on the desk of kato
      line 9  kato stamps finance
                version 2 is approved

    APPROVED: version 2 of the proposal by ito

    Proposal
      item    "Laptops"
      amount  800_000

    Route: section -> finance
      section  complete  1 of 1
      finance  complete  2 of 2

    Stamps that stand
      section  sato  version 1  item = "Laptops"
      finance  mori  version 2  amount = 800_000
      finance  kato  version 2  amount = 800_000

    Refused
      line 3  ito is the drafter, and is recused
      line 4  ito is the drafter, and is recused

    """
  with_tool(() => {
    expect play_in_full(route, events) == CommandResult { exit_code: 1, stdout }
  })
}

test "being away or late lets nobody stand in for a recused drafter, nor the drafter for them"
    with scenarios {
  route = office_route("""
    recuse drafter
    deputy ito for kato when late
    deputy tanaka for kato when late
    deputy endo for ito when away or late
    """)
    .replace("covers amount", "covers amount within 2 days")
  events = """
    on 2027-04-05
    submit ito: item = "Laptops", amount = 900_000
    stamp sato
    on 2027-04-06
    object mori: "Too dear"
    away ito until 2027-04-09
    on 2027-04-08
    stamp endo for ito
    """
  stdout = """
    NOT APPROVED: version 1 of the proposal by ito, as of 2027-04-08

    Proposal
      item    "Laptops"
      amount  900_000

    Route: section -> finance
      section  complete  1 of 1
      finance  objected  0 of 2

    On the desk of
      ito   finance  to answer with a revision      since 2027-04-06, away until 2027-04-09
      kato  finance  to stamp, or tanaka as deputy  since 2027-04-05, due 2027-04-07, LATE
      mori  finance  to stamp after all             since 2027-04-06

    Objections
      finance  mori  on amount: "Too dear"

    Stamps that stand
      section  sato  version 1 on 2027-04-05  item = "Laptops"

    Refused
      line 8  ito is the drafter, and is recused

    """
  with_tool(() => {
    expect play_along(route, events) == CommandResult { exit_code: 1, stdout }
  })
}

test "a proposal can't be submitted if a step on its route can't do without the recused drafter"
    with scenarios {
  members = each("ito", "any of ito", "all of kato, ito", "2 of ito, kato")
  route = """
    people sato, endo, ito, kato
    deputy endo for ito
    route \{
      section: sato
      finance: {members}
    }

    """
  with_tool(() => {
    expect play_along(route + "recuse drafter", "submit ito") == impasse(1, "finance", "ito")
    expect play_along(route + "recuse drafter", "submit endo").exit_code == 0
    expect play_along(route, "submit ito").exit_code == 0
  })
}

test "a step that can't do without the recused drafter is harmless until a version needs it"
    with scenarios {
  route = """
    field amount: number
    field overseas: flag
    people sato, yamada
    recuse drafter
    route \{
      section: sato covers amount
      if amount >= 1_000 and overseas \{ president: yamada }
    }
    """
  events = "submit yamada: amount = 5, overseas = no\nrevise amount = 1_000\nstamp sato\n"
  with_tool(() => {
    expect play_along(route, events).stdout.starts_with("APPROVED: version 2 ")
    expect play_along(route, events + "revise overseas = yes\n" + each("", "revise amount = 5"))
      == impasse(4, "president", "yamada")
  })
}

test "a version that can't do without the recused drafter is reported before a later mistake"
    with scenarios {
  route = """
    field amount: number
    field overseas: flag
    people sato, yamada
    recuse drafter
    route \{
      section: sato
      if amount >= 1_000 and overseas \{ president: yamada }
    }
    """
  events = """
    submit yamada: amount = 5, overseas = no
    revise amount = 1_000
    revise overseas = yes
    revise amount = 5
    stamp nobody
    """
  with_tool(() => {
    expect play_along(route, events) == impasse(3, "president", "yamada")
  })
}
