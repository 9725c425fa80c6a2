// These tests run the real main on a simulated machine. This file tests the command line and its
// files. The tests of the rules are in cases/, by subject, and share the helpers below.
import server/scenarios { CommandResult, run_command, start_command }

const purchase: [u8] = embed "../examples/purchase.route"
const laptops: [u8] = embed "../examples/laptops.history"
const laptops_output: [u8] = embed "../examples/laptops.out"

const submit =
  `submit hayashi: item = "Pens", amount = 5, vendor = "Kite", overseas = no, delivery = 2027-04-01`

pub const finance_route = """
  field item: text
  field amount: number
  people hayashi, ito, kato, mori, tanaka
  deputy tanaka for mori
  route \{
    finance: 2 of ito, kato, mori covers amount
  }
  """

pub const section_route =
  "field amount: number\npeople hayashi, sato\nroute \{\n  section: sato\n}\n"

pub const deadline_route = section_route.replace("section: sato", "section: sato within 2 days")

pub fn with_tool(scene: fn()) {
  scenarios.run(
    main,
    autostart: false,
    files: [("purchase", purchase), ("laptops", laptops)],
    scene,
  )
}

// Plays these events along the purchase route, after `submit`, which is line 1.
pub fn play(events: [Str]) -> CommandResult {
  run_command("purchase -", input: "{submit}\n" + events.join("\n"))
}

// Plays `events` along `route`. The output is the History, and then the sheet.
pub fn play_in_full(route: Str, events: Str) -> CommandResult {
  run_along("route -", route, events)
}

// Plays `events` along `route`. The output is just the sheet.
pub fn play_along(route: Str, events: Str) -> CommandResult {
  run_along("--quiet route -", route, events)
}

fn run_along(arguments: Str, route: Str, events: Str) -> CommandResult {
  scenarios.write_file("route", route)
  run_command(arguments, input: events)
}

test "the example" with scenarios {
  with_tool(() => {
    expect run_command("purchase laptops") == CommandResult { stdout: laptops_output.utf8_lossy() }
  })
}

test "input that can't be read stops everything" with scenarios {
  with_tool(() => {
    expect run_command("purchase x")
      == CommandResult { exit_code: 2, stderr: "ringi: x: no such file or folder\n" }
    expect run_command("laptops purchase") == CommandResult {
      exit_code: 2,
      stderr: "ringi: laptops:1:1: expected field, people, deputy, holidays or route, but found 'submit'\n",
    }

    expect play(["stamp sato", "revise amont = 6"]) == CommandResult {
      exit_code: 2,
      stderr: "ringi: -:3:8: no field named 'amont' has been declared\n",
    }

    expect run_command("purchase -", input: [0xff])
      == CommandResult { exit_code: 2, stderr: "ringi: -: this isn't UTF-8 text\n" }
  })
}

test "a revision isn't lost in a comment that ends with a soft line break" with scenarios {
  with_tool(() => {
    result = play(["stamp sato", "stamp ito", "stamp kato", "# Oops.\u{2028}revise amount = 9_000"])
    expect result == CommandResult {
      exit_code: 2,
      stderr: "ringi: -:5:8: end this comment with an ordinary line break, and not with U+2028\n",
    }
  })
}

test "a reader that goes away ends the tool with 141" with scenarios {
  with_tool(() => {
    process = start_command("purchase laptops")
    process.close_output()
    expect process.wait_for_exit(1m) == 141
  })
}

test "--quiet leaves out the history" with scenarios {
  with_tool(() => {
    sheet = run_command("--quiet purchase laptops").stdout
    expect sheet.starts_with("NOT APPROVED") and laptops_output.ends_with(sheet)
  })
}

test "the history tells of an objection that's withdrawn, and of an approval that's lost"
    with scenarios {
  with_tool(() => {
    result = play([
      `object tanaka for sato: "Which pens?"`,
      "stamp sato",
      "stamp ito",
      "stamp mori",
      "revise amount = 5",
      "revise delivery = 2027-05-01",
    ])
    expect result.stdout.cut_text("\n\n").0 == """
      History
        line 1  hayashi submits version 1
                  route: section -> finance
                  on the desk of sato
        line 2  tanaka for sato objects at section on item, delivery: "Which pens?"
                  on the desk of hayashi, sato
        line 3  sato stamps section
                  the objection by tanaka for sato at section is withdrawn
                  on the desk of ito, kato, mori
        line 4  ito stamps finance
                  on the desk of kato, mori
        line 5  mori stamps finance
                  version 1 is approved
        line 6  hayashi revises it to version 2
                  no field changed
                  version 2 is approved
        line 7  hayashi revises it to version 3
                  delivery changed from 2027-04-01 to 2027-05-01
                  the stamp by sato at section lapses
                  on the desk of sato
      """
  })
}

test "a sheet warns of the fields that nobody on its current route approves" with scenarios {
  with_tool(() => {
    expect play([]).stdout.contains("no step on the route covers\n  vendor\n  overseas\n\n")
    expect not play(["revise overseas = yes"]).stdout.contains("no step on the route covers")
  })
}

test "a route is shown with parentheses just where sequences and parallel parts meet"
    with scenarios {
  (body, shown) = each(
    ("parallel \{ a: p\nsequence \{ b: p\nc: p } }", "a & (b -> c)"),
    ("a: p\nif f \{ parallel \{ b: p\nc: p } }", "a -> (b & c)"),
    ("parallel \{ a: p\nparallel \{ b: p\nc: p } }", "a & b & c"),
    ("a: p\nparallel \{ if not f \{ b: p }\nsequence \{ c: p\nd: p } }", "a -> c -> d"),
  )
  with_tool(() => {
    sheet = play_along("field f: flag\npeople p\nroute \{ {body} }", "submit p: f = yes").stdout
    expect sheet.lines().has("Route: {shown}")
  })
}

test "two encodings of one text take the same branch, and lapse no stamp" with scenarios {
  (one, other) = each(("\u{30ac}ス", "カ\u{3099}ス"), ("カ\u{3099}ス", "\u{30ac}ス"))
  with_tool(() => {
    sheet = play_along(
      "field item: text\npeople p\nroute \{ a: p\nif item == \"{one}\" \{ safety: p } }",
      "submit p: item = \"{one}\"\nstamp p\nrevise item = \"{other}\"",
    ).stdout
    expect sheet.contains("Route: a -> safety\n  a       complete  1 of 1\n  safety  open  ")
  })
}

test "a wrong command line exits with 2" with scenarios {
  with_tool(() => {
    result = run_command(each("", "--loud purchase", "purchase laptops laptops"))
    expect result.exit_code == 2 and result.stdout.is_empty()
  })
}

test "everyday Japanese names are read" with scenarios {
  route = """
    field 第１期: number
    people 林, ジョン・スミス, ﾒｱﾘ･ﾘｰ
    route \{
      営業１課: any of ジョン・スミス, ﾒｱﾘ･ﾘｰ
    }
    """
  events = "submit 林: 第１期 = 500\nstamp ジョン・スミス at 営業１課\n"
  with_tool(() => {
    expect play_along(route, events) == CommandResult {
      stdout: """
        APPROVED: version 1 of the proposal by 林

        Proposal
          第１期  500

        Route: 営業１課
          営業１課  complete  1 of 1

        Stamps that stand
          営業１課  ジョン・スミス  version 1  第１期 = 500

        """,
    }
  })
}

test "one person can't be declared in two widths" with scenarios {
  route = "people 林, サトウ, ｻﾄｳ\nroute \{\n  役員会: 2 of サトウ, ｻﾄｳ\n}\n"
  with_tool(() => {
    expect run_command("-", input: route) == CommandResult {
      exit_code: 2,
      stderr: "ringi: -:1:16: there's already a person named 'サトウ'\n",
    }
  })
}

test "both files can't be standard input" with scenarios {
  with_tool(() => {
    expect run_command("- -", input: finance_route) == CommandResult {
      exit_code: 2,
      stderr: "ringi: only one of the files can be standard input\n",
    }
  })
}

test "where the files come from changes nothing, unless both are standard input" with scenarios {
  options = each("", "--quiet ")
  route = each("purchase", "-")
  history = each("laptops", "-")
  with_tool(() => {
    command = "{options}{route} {history}"
    if route == history {
      for input in [purchase, laptops, concat([purchase, laptops])[..], "".bytes] {
        result = run_command(command, input: input)
        expect result.exit_code == 2 and result.stdout.is_empty()
        expect result.stderr.contains("standard input")
      }
    } else {
      expect run_command(command, input: if route == "-" { purchase } else { laptops })
        == run_command("{options}purchase laptops")
    }
  })
}

test "the calendar reserves no word, and nobody is away or late in an undated history"
    with scenarios {
  route = """
    field days: number
    field within: text
    people away, back, when, late
    deputy when for late when away or late
    deputy back for late
    route \{
      holidays: late covers days, within within 2 days
    }
    """
  events = """
    submit away: days = 3, within = "Japan"
    stamp when for late
    """
  stdout = """
    NOT APPROVED: version 1 of the proposal by away

    Proposal
      days    3
      within  "Japan"

    Route: holidays
      holidays  open  0 of 1

    On the desk of
      late  holidays  to stamp, or back as deputy

    Refused
      line 2  when may stand in for late at holidays only when late is away or late

    """
  with_tool(() => {
    expect play_along(route, events) == CommandResult { exit_code: 1, stdout }
  })
}
