// Dated histories: the current day, absences and deadlines.
import server/scenarios { CommandResult }
import ../main { deadline_route, finance_route, play_along, section_route, with_tool }
import ../printed { rows }

test "a date can't be earlier than the current day" with scenarios {
  events = """
    on 2027-06-07
    submit hayashi: amount = 900
    on 2027-06-07
    on 2027-06-04
    stamp sato
    """
  with_tool(() => {
    expect play_along(deadline_route, events) == CommandResult {
      exit_code: 2,
      stderr: "ringi: -:4:4: this is earlier than the current day, 2027-06-07\n",
    }
  })
}

test "an undated history can't have a date" with scenarios {
  events = "submit hayashi: amount = 900\non 2027-06-07\nstamp sato\n"
  with_tool(() => {
    expect play_along(deadline_route, events) == CommandResult {
      exit_code: 2,
      stderr: "ringi: -:2:1: this history is undated, since it doesn't begin with 'on' and a date\n",
    }
  })
}

test "the verdict has the day on which the current version became approved" with scenarios {
  stamped =
    "on 2027-06-07\nsubmit hayashi: amount = 900\non 2027-06-08\nstamp sato\non 2027-06-09\n"
  (later, verdict) = each(
    ("stamp sato", "APPROVED: version 1 of the proposal by hayashi, on 2027-06-08"),
    ("revise amount = 900", "APPROVED: version 2 of the proposal by hayashi, on 2027-06-09"),
    ("revise amount = 800", "NOT APPROVED: version 2 of the proposal by hayashi, as of 2027-06-10"),
  )
  with_tool(() => {
    sheet = play_along(section_route, "{stamped}{later}\non 2027-06-10").stdout
    expect sheet.lines()[0] == verdict
    expect sheet.contains("  section  sato  version 1 on 2027-06-08  amount ")
  })
}

test "a revision restarts only the rows that are to stamp its fields" with scenarios {
  events = """
    on 2027-06-07
    submit hayashi: item = "Laptops", amount = 900
    on 2027-06-08
    object kato on item: "Wrong model"
    on 2027-06-09

    """
  (revision, since) = each(
    ("revise amount = 900", "2027-06-07"),
    ("revise amount = 800", "2027-06-09"),
    ("revise amount = 800\nrevise amount = 900", "2027-06-09"),
  )
  with_tool(() => {
    expect rows(play_along(finance_route, events + revision).stdout, "On the desk of") == [
      "hayashi finance to answer with a revision since 2027-06-08",
      "ito finance to stamp since {since}",
      "kato finance to stamp after all since 2027-06-08",
      "mori finance to stamp, or tanaka as deputy since {since}",
    ]
  })
}

test "a task that comes back on the same day starts again" with scenarios {
  events = """
    on 2027-06-07
    submit hayashi: item = "Laptops", amount = 900
    on 2027-06-08
    object kato on item: "Wrong model"
    revise item = "Tablets"
    """
  with_tool(() => {
    expect rows(play_along(finance_route, events).stdout, "On the desk of")[..2]
      == ["ito finance to stamp since 2027-06-07", "kato finance to stamp since 2027-06-08"]
  })
}

test "an absence lasts through its day, unless another replaces it or its person is back"
    with scenarios {
  events = "on 2027-06-07\nsubmit hayashi: amount = 900\naway sato until 2027-06-09\n"
  (later, dates) = each(
    ("on 2027-06-09", "since 2027-06-07, away until 2027-06-09"),
    ("on 2027-06-10", "since 2027-06-07"),
    ("back sato", "since 2027-06-07"),
    ("away sato until 2027-06-07\non 2027-06-08", "since 2027-06-07"),
    ("on 2027-06-08\nstamp sato\nrevise amount = 1", "since 2027-06-08, away until 2027-06-09"),
  )
  with_tool(() => {
    expect rows(play_along(section_route, events + later).stdout, "On the desk of")
      == ["sato section to stamp {dates}"]
  })
}

test "a task is due some working days after it last began, or its fields last changed"
    with scenarios {
  route = """
    field item: text
    field amount: number
    field vendor: text
    people hayashi, sato, ito, kato, abe, mori, yamada
    route \{
      parallel \{
        finance: all of ito, kato covers amount within 3 days
        legal: abe covers vendor within 4 days
        sequence \{
          section: sato covers item
          stores: mori covers vendor within 2 days
        }
        if amount < 1000 \{
          petty: yamada covers vendor
        }
      }
    }
    """
  events = """
    on 2027-06-07
    submit hayashi: item = "Desk", amount = 900, vendor = "Kite"
    stamp ito
    stamp sato
    on 2027-06-08
    stamp yamada
    revise item = "Desks"
    on 2027-06-09
    stamp sato
    on 2027-06-10
    revise amount = 1800
    on 2027-06-12
    revise amount = 1800, vendor = "Kite"
    """
  stdout = """
    NOT APPROVED: version 4 of the proposal by hayashi, as of 2027-06-12

    Proposal
      item    "Desks"
      amount  1_800
      vendor  "Kite"

    Route: finance & legal & (section -> stores)
      finance  open      0 of 2
      legal    open      0 of 1
      section  complete  1 of 1
      stores   open      0 of 1

    On the desk of
      ito   finance  to stamp  since 2027-06-10, due 2027-06-15
      kato  finance  to stamp  since 2027-06-10, due 2027-06-15
      abe   legal    to stamp  since 2027-06-07, due 2027-06-11, LATE
      mori  stores   to stamp  since 2027-06-09, due 2027-06-11, LATE

    Stamps that stand
      section  sato  version 2 on 2027-06-09  item = "Desks"

    Stamps to collect again
      finance  ito  version 1 on 2027-06-07  amount changed from 900 to 1_800 in version 3

    Stamps kept at steps that are off the route
      petty  yamada  version 1 on 2027-06-08  vendor = "Kite"

    """
  with_tool(() => { expect play_along(route, events) == CommandResult { stdout } })
}

test "a task is late from the calendar day after it's due, even for someone who's away"
    with scenarios {
  events = "on 2027-06-09\nsubmit hayashi: amount = 900\naway sato until 2027-06-30\n"
  (today, late) = each(("2027-06-11", ""), ("2027-06-12", ", LATE"))
  with_tool(() => {
    expect rows(play_along(deadline_route, "{events}on {today}").stdout, "On the desk of")
      == ["sato section to stamp since 2027-06-09, due 2027-06-11{late}, away until 2027-06-30"]
  })
}
