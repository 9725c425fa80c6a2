// When a deputy may withdraw an objection that they made for a member.
import server/scenarios { CommandResult }
import ../main { deadline_route, play_along, play_in_full, with_tool }
import ../printed { rows }

test "a deputy's objection outlasts the absence, and only a task to stamp is ever due"
    with scenarios {
  route = """
    field amount: number
    field vendor: text
    people hayashi, ito, kato, tanaka, abe
    deputy tanaka for kato when away
    route \{
      parallel \{
        finance: all of ito, kato covers amount within 2 days
        legal: abe covers vendor within 2 days
      }
    }
    """
  events = """
    on 2027-06-01
    submit hayashi: amount = 900, vendor = "Kite"
    away kato until 2027-06-02
    on 2027-06-02
    object tanaka for kato: "Too dear"
    object abe on amount: "Over the contract"
    on 2027-06-03
    stamp tanaka for kato
    on 2027-06-05
    stamp abe
    away hayashi until 2027-06-30
    on 2027-06-21
    """
  stdout = """
    NOT APPROVED: version 1 of the proposal by hayashi, as of 2027-06-21

    Proposal
      amount  900
      vendor  "Kite"

    Route: finance & legal
      finance  objected  0 of 2
      legal    complete  1 of 1

    On the desk of
      hayashi  finance  to answer with a revision  since 2027-06-02, away until 2027-06-30
      ito      finance  to stamp                   since 2027-06-01, due 2027-06-03, LATE
      kato     finance  to stamp after all         since 2027-06-02

    Objections
      finance  tanaka for kato  on amount: "Too dear"

    Stamps that stand
      legal  abe  version 1 on 2027-06-05  vendor = "Kite"

    Refused
      line 8  tanaka may stand in for kato at finance only when kato is away

    """
  with_tool(() => {
    expect play_along(route, events) == CommandResult { exit_code: 1, stdout }
  })
}

test "a deputy who objects for a late member can't withdraw it, since the member is no longer late"
    with scenarios {
  route = deadline_route + "people tanaka\ndeputy tanaka for sato when late"
  late = "on 2027-06-07\nsubmit hayashi: amount = 900\non 2027-06-10\n"
  with_tool(() => {
    expect rows(play_along(route, late).stdout, "On the desk of")
      == ["sato section to stamp, or tanaka as deputy since 2027-06-07, due 2027-06-09, LATE"]
    expect play_along(route, late + "object tanaka for sato: \"no\"\nstamp tanaka for sato").stdout
      .ends_with("line 5  tanaka may stand in for sato at section only when sato is late\n")
  })
}

test "a deputy can't clear an objection through another seat once its member isn't late"
    with scenarios {
  route = """
    field amount: number
    people hayashi, ito, kato, tanaka
    deputy tanaka for ito when late
    deputy tanaka for kato when late
    route \{ finance: any of ito, kato within 1 day }
    """
  events = """
    on 2027-01-11
    submit hayashi: amount = 900
    on 2027-01-13
    object tanaka for ito: "Too dear"
    stamp tanaka for ito
    stamp tanaka for kato
    """
  stdout = """
    History
      line 1  the date is 2027-01-11
      line 2  hayashi submits version 1
                route: finance
                on the desk of ito, kato
      line 3  the date is 2027-01-13
      line 4  tanaka for ito objects at finance on amount: "Too dear"
                on the desk of hayashi, ito, kato
      line 5  a stamp by tanaka for ito is REFUSED
                tanaka may stand in for ito at finance only when ito is late
      line 6  tanaka for kato stamps finance
                on the desk of hayashi, ito

    NOT APPROVED: version 1 of the proposal by hayashi, as of 2027-01-13

    Proposal
      amount  900

    Route: finance
      finance  objected  1 of 1

    On the desk of
      hayashi  finance  to answer with a revision  since 2027-01-13
      ito      finance  to stamp after all         since 2027-01-13

    Objections
      finance  tanaka for ito  on amount: "Too dear"

    Stamps that stand
      finance  tanaka for kato  version 1 on 2027-01-13  amount = 900

    Refused
      line 5  tanaka may stand in for ito at finance only when ito is late

    """
  with_tool(() => {
    expect play_in_full(route, events) == CommandResult { exit_code: 1, stdout }
  })
}

test "a deputy's objection outlasts their stamp in another seat once its member is back"
    with scenarios {
  route = """
    field amount: number
    people hayashi, ito, kato, tanaka
    deputy tanaka for ito when away
    deputy tanaka for kato
    route \{ finance: any of ito, kato }
    """
  events = """
    on 2027-01-11
    submit hayashi: amount = 900
    away ito until 2027-01-12
    object tanaka for ito: "Too dear"
    on 2027-01-13
    stamp tanaka for kato
    on 2027-01-14
    stamp ito
    """
  stdout = """
    History
      line 1  the date is 2027-01-11
      line 2  hayashi submits version 1
                route: finance
                on the desk of ito, kato
      line 3  ito is away until 2027-01-12
      line 4  tanaka for ito objects at finance on amount: "Too dear"
                on the desk of hayashi, ito, kato
      line 5  the date is 2027-01-13
      line 6  tanaka for kato stamps finance
                on the desk of hayashi, ito
      line 7  the date is 2027-01-14
      line 8  ito stamps finance
                the objection by tanaka for ito at finance is withdrawn
                version 1 is approved

    APPROVED: version 1 of the proposal by hayashi, on 2027-01-14

    Proposal
      amount  900

    Route: finance
      finance  complete  2 of 1

    Stamps that stand
      finance  tanaka for kato  version 1 on 2027-01-13  amount = 900
      finance  ito              version 1 on 2027-01-14  amount = 900

    """
  with_tool(() => {
    expect play_in_full(route, events) == CommandResult { stdout }
  })
}

test "a deputy's stamp in another seat withdraws their objection while its member is away"
    with scenarios {
  route = """
    field amount: number
    people hayashi, ito, kato, tanaka
    deputy tanaka for ito when away
    deputy tanaka for kato
    route \{ finance: any of ito, kato }
    """
  events = """
    on 2027-01-11
    submit hayashi: amount = 900
    away ito until 2027-01-12
    object tanaka for ito: "Too dear"
    on 2027-01-12
    stamp tanaka for kato
    """
  stdout = """
    History
      line 1  the date is 2027-01-11
      line 2  hayashi submits version 1
                route: finance
                on the desk of ito, kato
      line 3  ito is away until 2027-01-12
      line 4  tanaka for ito objects at finance on amount: "Too dear"
                on the desk of hayashi, ito, kato
      line 5  the date is 2027-01-12
      line 6  tanaka for kato stamps finance
                the objection by tanaka for ito at finance is withdrawn
                version 1 is approved

    APPROVED: version 1 of the proposal by hayashi, on 2027-01-12

    Proposal
      amount  900

    Route: finance
      finance  complete  1 of 1

    Stamps that stand
      finance  tanaka for kato  version 1 on 2027-01-12  amount = 900

    """
  with_tool(() => {
    expect play_in_full(route, events) == CommandResult { stdout }
  })
}

test "a deputy who has stamped in another seat can't withdraw their objection later"
    with scenarios {
  route = """
    field amount: number
    people hayashi, ito, kato, tanaka
    deputy tanaka for ito when away
    deputy tanaka for kato
    route \{ finance: any of ito, kato }
    """
  events = """
    on 2027-01-11
    submit hayashi: amount = 900
    away ito until 2027-01-11
    object tanaka for ito: "Too dear"
    on 2027-01-12
    stamp tanaka for kato
    away ito until 2027-01-15
    stamp tanaka for ito
    """
  stdout = """
    NOT APPROVED: version 1 of the proposal by hayashi, as of 2027-01-12

    Proposal
      amount  900

    Route: finance
      finance  objected  1 of 1

    On the desk of
      hayashi  finance  to answer with a revision  since 2027-01-11
      ito      finance  to stamp after all         since 2027-01-11, away until 2027-01-15

    Objections
      finance  tanaka for ito  on amount: "Too dear"

    Stamps that stand
      finance  tanaka for kato  version 1 on 2027-01-12  amount = 900

    Refused
      line 8  tanaka has stamped finance already, and counts once

    """
  with_tool(() => {
    expect play_along(route, events) == CommandResult { exit_code: 1, stdout }
  })
}
