// Names and texts in several scripts and encodings, and words that aren't reserved.
import server/scenarios { CommandResult, run_command }
import ../main { play_along, with_tool }

test "everyday Japanese names are read" with scenarios {
  route = """
    field 第１期: number
    people 林, ジョン・スミス, ﾒｱﾘ･ﾘｰ
    route \{
      営業１課: any of ジョン・スミス, ﾒｱﾘ･ﾘｰ
    }
    """
  events = "submit 林: 第１期 = 500\nstamp ジョン・スミス at 営業１課\n"
  with_tool(() => {
    expect play_along(route, events) == CommandResult {
      stdout: """
        APPROVED: version 1 of the proposal by 林

        Proposal
          第１期  500

        Route: 営業１課
          営業１課  complete  1 of 1

        Stamps that stand
          営業１課  ジョン・スミス  version 1  第１期 = 500

        """,
    }
  })
}

test "one person can't be declared in two widths" with scenarios {
  route = "people 林, サトウ, ｻﾄｳ\nroute \{\n  役員会: 2 of サトウ, ｻﾄｳ\n}\n"
  with_tool(() => {
    expect run_command("-", input: route) == CommandResult {
      exit_code: 2,
      stderr: "ringi: -:1:16: there's already a person named 'サトウ'\n",
    }
  })
}

test "two encodings of one text take the same branch, and lapse no stamp" with scenarios {
  (one, other) = each(("\u{30ac}ス", "カ\u{3099}ス"), ("カ\u{3099}ス", "\u{30ac}ス"))
  with_tool(() => {
    sheet = play_along(
      "field item: text\npeople p\nroute \{ a: p\nif item == \"{one}\" \{ safety: p } }",
      "submit p: item = \"{one}\"\nstamp p\nrevise item = \"{other}\"",
    ).stdout
    expect sheet.contains("Route: a -> safety\n  a       complete  1 of 1\n  safety  open  ")
  })
}

test "the calendar reserves no word, and nobody is away or late in an undated history"
    with scenarios {
  route = """
    field days: number
    field within: text
    people away, back, when, late
    deputy when for late when away or late
    deputy back for late
    route \{
      holidays: late covers days, within within 2 days
    }
    """
  events = """
    submit away: days = 3, within = "Japan"
    stamp when for late
    """
  stdout = """
    NOT APPROVED: version 1 of the proposal by away

    Proposal
      days    3
      within  "Japan"

    Route: holidays
      holidays  open  0 of 1

    On the desk of
      late  holidays  to stamp, or back as deputy

    Refused
      line 2  when may stand in for late at holidays only when late is away or late

    """
  with_tool(() => {
    expect play_along(route, events) == CommandResult { exit_code: 1, stdout }
  })
}

test "names that only look alike are different people" with scenarios {
  route = """
    field amount: number
    people hayashi, kato, k\u{430}to  # The last has a Cyrillic letter.
    route \{ board: 2 of kato, k\u{430}to }
    """
  events = """
    submit hayashi: amount = 900
    stamp kato
    stamp k\u{430}to
    """
  stdout = """
    APPROVED: version 1 of the proposal by hayashi

    Proposal
      amount  900

    Route: board
      board  complete  2 of 2

    Stamps that stand
      board  kato  version 1  amount = 900
      board  k\u{430}to  version 1  amount = 900

    """
  with_tool(() => { expect play_along(route, events) == CommandResult { stdout } })
}
