// When a deputy may stand in, and how they count.
import server/scenarios { CommandResult }
import ../main { play, play_along, play_in_full, with_tool }

test "a deputy who is also a member counts once, whichever stamp comes first" with scenarios {
  (first, second) = each(("stamp ito", "stamp ito for kato"), ("stamp ito for kato", "stamp ito"))
  with_tool(() => {
    twice = play(["stamp sato", first, second])
    expect twice.exit_code == 1 and twice.stdout.contains("NOT APPROVED")
    expect twice.stdout.ends_with("line 4  ito has stamped finance already, and counts once\n")
    expect play(["stamp sato", first, "stamp kato"]).stdout
      .lines()
      .has("APPROVED: version 1 of the proposal by hayashi")
  })
}

test "a deputy stands in while the member is away, and deadlines skip holidays" with scenarios {
  route = """
    field item: text
    field amount: number
    people hayashi, sato, tanaka, ito, kato, mori, abe
    holidays 2027-04-29
    holidays 2027-05-03, 2027-05-04, 2027-05-05
    deputy tanaka for sato when away
    deputy ito for kato when away
    route \{
      section: sato covers item within 2 days
      parallel \{
        finance: 2 of ito, kato, mori covers amount within 3 days
        legal: abe covers item within 1 day
      }
    }
    """
  events = """
    on 2027-04-27
    submit hayashi: item = "Laptops", amount = 900_000
    stamp tanaka for sato
    on 2027-04-28
    away sato until 2027-05-07
    stamp tanaka for sato
    back sato
    stamp ito for kato
    away mori until 2027-05-31
    away mori until 2027-05-12
    on 2027-05-07
    """
  stdout = """
    History
      line 1   the date is 2027-04-27
      line 2   hayashi submits version 1
                 route: section -> (finance & legal)
                 on the desk of sato
      line 3   a stamp by tanaka for sato is REFUSED
                 tanaka may stand in for sato at section only when sato is away
      line 4   the date is 2027-04-28
      line 5   sato is away until 2027-05-07
      line 6   tanaka for sato stamps section
                 on the desk of ito, kato, mori, abe
      line 7   sato is back
      line 8   ito stamps finance
                 ito has a seat there and counts once, so this isn't for kato
                 on the desk of kato, mori, abe
      line 9   mori is away until 2027-05-31
      line 10  mori is away until 2027-05-12
      line 11  the date is 2027-05-07

    NOT APPROVED: version 1 of the proposal by hayashi, as of 2027-05-07

    Proposal
      item    "Laptops"
      amount  900_000

    Route: section -> (finance & legal)
      section  complete  1 of 1
      finance  open      1 of 2
      legal    open      0 of 1

    On the desk of
      kato  finance  to stamp  since 2027-04-28, due 2027-05-07
      mori  finance  to stamp  since 2027-04-28, due 2027-05-07, away until 2027-05-12
      abe   legal    to stamp  since 2027-04-28, due 2027-04-30, LATE

    Stamps that stand
      section  tanaka for sato  version 1 on 2027-04-28  item = "Laptops"
      finance  ito              version 1 on 2027-04-28  amount = 900_000

    Refused
      line 3  tanaka may stand in for sato at section only when sato is away

    """
  with_tool(() => {
    expect play_in_full(route, events) == CommandResult { exit_code: 1, stdout }
  })
}

test "a deputy stands in just at the steps where the member is late" with scenarios {
  route = """
    field amount: number
    people hayashi, sato, tanaka, yamada, abe
    deputy tanaka for sato when late
    deputy abe for yamada when away
    deputy abe for yamada at president when late
    route \{
      parallel \{
        section: sato within 1 day
        safety: sato within 5 days
      }
      president: yamada within 2 days
    }
    """
  events = """
    on 2027-06-05
    submit hayashi: amount = 900
    stamp abe for yamada
    on 2027-06-07
    object tanaka for sato at section: "Wait"
    on 2027-06-08
    stamp tanaka for sato
    away sato until 2027-06-18
    stamp tanaka for sato at safety
    stamp sato
    on 2027-06-10
    stamp abe for yamada
    on 2027-06-11
    stamp abe for yamada
    on 2027-06-30
    """
  stdout = """
    APPROVED: version 1 of the proposal by hayashi, on 2027-06-11

    Proposal
      amount  900

    Route: (section & safety) -> president
      section    complete  1 of 1
      safety     complete  1 of 1
      president  complete  1 of 1

    Stamps that stand
      section    tanaka for sato  version 1 on 2027-06-08  amount = 900
      safety     sato             version 1 on 2027-06-08  amount = 900
      president  abe for yamada   version 1 on 2027-06-11  amount = 900

    Refused
      line 3   the sheet isn't at president yet
      line 5   tanaka may stand in for sato at section only when sato is late
      line 9   tanaka may stand in for sato at safety only when sato is late
      line 12  abe may stand in for yamada at president only when yamada is away or late

    """
  with_tool(() => {
    expect play_along(route, events) == CommandResult { exit_code: 1, stdout }
  })
}

test "a deputy is told of the wrong time only at a step where nothing else is in the way"
    with scenarios {
  route = """
    field f: flag
    people d, p, q, t
    deputy t for p when away
    route \{
      met: any of p, q
      parallel \{
        objected: p
        taken: all of p, q
        open: p
        if f \{ off: p }
      }
      later: p
    }
    """
  events =
    "submit d: f = no\nstamp q\nobject p at objected: \"no\"\nstamp p at taken\nstamp t for p"
  with_tool(() => {
    expect play_along(route, events).stdout.cut_text("\nRefused\n  line 5  ").1
      == [
        "met already has its quorum",
        "a deputy can't overrule the objection by p at objected",
        "p has stamped taken already",
        "t may stand in for p at open only when p is away",
        "off isn't on this version's route",
        "the sheet isn't at later yet\n",
      ].join("; ")
  })
}
