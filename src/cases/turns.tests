// Which step a stamp or an objection is for, and why one is refused.
import server/scenarios { CommandResult }
import ../main { play, play_along, with_tool }

test "each refusal is explained, and the history goes on" with scenarios {
  with_tool(() => {
    result = play([
      "stamp ito",
      "stamp abe",
      "stamp tanaka",
      "stamp hayashi at section",
      "stamp abe for sato",
      `object sato: "no"`,
      "stamp tanaka for sato",
      "stamp sato",
      "stamp tanaka for sato",
      "stamp ito",
      "stamp kato",
      `object mori: "too late"`,
    ])
    expect result.exit_code == 1
    expect result.stdout.cut_text("\nRefused\n").1 == """
        line 2   the sheet isn't at finance yet
        line 3   legal isn't on this version's route
        line 4   tanaka has no seat at any step, and a deputy has to say 'for' whom
        line 5   hayashi has no seat at section
        line 6   abe isn't a deputy for sato at any step
        line 8   a deputy can't overrule the objection by sato at section
        line 10  sato has stamped section already
        line 13  finance already has its quorum

      """
  })
}

test "a refusal names every step that it's about, and --quiet keeps its exit code" with scenarios {
  with_tool(() => {
    result = play_along(
      "people p, q\nroute \{ first: q\nparallel \{ a: p\nb: p } }",
      "submit p\nstamp p\nstamp q\nstamp p",
    )
    expect result.exit_code == 1
    expect result.stdout.cut_text("\nRefused\n").1 == """
        line 2  the sheet isn't at a yet; the sheet isn't at b yet
        line 4  say which step, with 'at a' or 'at b'

      """
  })
}

test "a line for an absent member doesn't fill its person's own seat once the absence is over"
    with scenarios {
  route = """
    field amount: number
    field vendor: text
    people hayashi, ito, kato
    deputy ito for kato when away
    route \{
      parallel \{
        finance: any of ito, kato covers amount
        legal: kato covers vendor
      }
    }
    """
  events = """
    on 2027-01-11
    submit hayashi: amount = 900, vendor = "Kite"
    away kato until 2027-01-11
    on 2027-01-12
    stamp ito for kato
    object ito for kato: "No contract"
    stamp ito for kato at legal
    stamp kato at legal
    on 2027-01-13
    stamp ito for kato
    """
  stdout = """
    APPROVED: version 1 of the proposal by hayashi, on 2027-01-13

    Proposal
      amount  900
      vendor  "Kite"

    Route: finance & legal
      finance  complete  1 of 1
      legal    complete  1 of 1

    Stamps that stand
      finance  ito   version 1 on 2027-01-13  amount = 900
      legal    kato  version 1 on 2027-01-12  vendor = "Kite"

    Refused
      line 5  say which step, with 'at finance' or 'at legal'
      line 6  say which step, with 'at finance' or 'at legal'
      line 7  ito may stand in for kato at legal only when kato is away

    """
  with_tool(() => {
    expect play_along(route, events) == CommandResult { exit_code: 1, stdout }
  })
}

test "a line with 'for' needs 'at' just when its own seat may not be the one that's meant"
    with scenarios {
  declarations = """
    people d, p, q
    deputy p for q when away
    deputy p for q at always
    route \{
      parallel \{
        away: q
        own: any of p, q
        also_own: any of p, q
        always: q
      }
      later: q
    }
    """
  (events, reason) = each(
    // A step that only a `when` rules out is named, in its place on the route.
    ("stamp q at also_own\nstamp q at always", "say which step, with 'at away' or 'at own'"),
    // It isn't if the line already fits several.
    ("stamp q at always", "say which step, with 'at own' or 'at also_own'"),
    // The line is accepted if more than the `when` is in the way, or if it fills the member's seat.
    ("stamp q at also_own\nstamp q at always\nobject q at away: \"no\"", ""),
    ("stamp q at also_own\nstamp q at own", ""),
  )
  with_tool(() => {
    result = play_along(declarations, "submit d\n{events}\nstamp p for q")
    if reason.is_empty() {
      expect result.exit_code == 0
    } else {
      expect result.exit_code == 1 and result.stdout.ends_with("  {reason}\n")
    }
  })
}

test "each kind of refusal is listed under a sheet that's approved all the same" with scenarios {
  route = """
    field amount: number
    people hayashi, sato, tanaka, ito, kato, yamada
    deputy tanaka for sato
    route \{
      section: sato
      finance: any of ito, kato
      if amount >= 1_000 \{ president: yamada }
    }
    """
  events = """
    submit hayashi: amount = 900
    stamp yamada
    stamp tanaka
    stamp ito for sato
    object sato: "Which model?"
    stamp tanaka for sato
    stamp sato
    stamp tanaka for sato
    stamp ito
    object kato: "Too dear"
    """
  stdout = """
    APPROVED: version 1 of the proposal by hayashi

    Proposal
      amount  900

    Route: section -> finance
      section  complete  1 of 1
      finance  complete  1 of 1

    Stamps that stand
      section  sato  version 1  amount = 900
      finance  ito   version 1  amount = 900

    Refused
      line 2   president isn't on this version's route
      line 3   tanaka has no seat at any step, and a deputy has to say 'for' whom
      line 4   ito isn't a deputy for sato at any step
      line 6   a deputy can't overrule the objection by sato at section
      line 8   sato has stamped section already
      line 10  finance already has its quorum

    """
  with_tool(() => {
    expect play_along(route, events) == CommandResult { exit_code: 1, stdout }
  })
}

test "a line without 'at' that's entered twice can stamp the next step too" with scenarios {
  route = """
    field amount: number
    people hayashi, sato, ito
    route \{
      section: sato
      finance: any of sato, ito
    }
    """
  events = """
    submit hayashi: amount = 900
    stamp sato
    stamp sato at section
    stamp sato
    """
  stdout = """
    APPROVED: version 1 of the proposal by hayashi

    Proposal
      amount  900

    Route: section -> finance
      section  complete  1 of 1
      finance  complete  1 of 1

    Stamps that stand
      section  sato  version 1  amount = 900
      finance  sato  version 1  amount = 900

    Refused
      line 3  sato has stamped section already, and counts once

    """
  with_tool(() => {
    expect play_along(route, events) == CommandResult { exit_code: 1, stdout }
  })
}
