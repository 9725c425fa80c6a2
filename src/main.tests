// These tests run the real main on a simulated machine. This file tests the command line and its
// files. The tests of the rules are in cases/, by subject, and share the helpers below.
import server/scenarios { CommandResult, run_command, start_command }

const purchase: [u8] = embed "../examples/purchase.route"
const laptops: [u8] = embed "../examples/laptops.history"
const laptops_output: [u8] = embed "../examples/laptops.out"

const submit =
  `submit hayashi: item = "Pens", amount = 5, vendor = "Kite", overseas = no, delivery = 2027-04-01`

pub const finance_route = """
  field item: text
  field amount: number
  people hayashi, ito, kato, mori, tanaka
  deputy tanaka for mori
  route \{
    finance: 2 of ito, kato, mori covers amount
  }
  """

pub const section_route =
  "field amount: number\npeople hayashi, sato\nroute \{\n  section: sato\n}\n"

pub const deadline_route = section_route.replace("section: sato", "section: sato within 2 days")

pub fn with_tool(scene: fn()) {
  scenarios.run(
    main,
    autostart: false,
    files: [("purchase", purchase), ("laptops", laptops)],
    scene,
  )
}

// Plays these events along the purchase route, after `submit`, which is line 1.
pub fn play(events: [Str]) -> CommandResult {
  run_command("purchase -", input: "{submit}\n" + events.join("\n"))
}

// Plays `events` along `route`. The output is the History, and then the sheet.
pub fn play_in_full(route: Str, events: Str) -> CommandResult {
  run_along("route -", route, events)
}

// Plays `events` along `route`. The output is just the sheet.
pub fn play_along(route: Str, events: Str) -> CommandResult {
  run_along("--quiet route -", route, events)
}

fn run_along(arguments: Str, route: Str, events: Str) -> CommandResult {
  scenarios.write_file("route", route)
  run_command(arguments, input: events)
}

test "the example" with scenarios {
  with_tool(() => {
    expect run_command("purchase laptops") == CommandResult { stdout: laptops_output.utf8_lossy() }
  })
}

test "input that can't be read stops everything" with scenarios {
  with_tool(() => {
    expect run_command("purchase x")
      == CommandResult { exit_code: 2, stderr: "ringi: x: no such file or folder\n" }
    expect run_command("laptops purchase") == CommandResult {
      exit_code: 2,
      stderr: "ringi: laptops:1:1: expected field, people, deputy, holidays or route, but found 'submit'\n",
    }

    expect play(["stamp sato", "revise amont = 6"]) == CommandResult {
      exit_code: 2,
      stderr: "ringi: -:3:8: no field named 'amont' has been declared\n",
    }

    expect run_command("purchase -", input: [0xff])
      == CommandResult { exit_code: 2, stderr: "ringi: -: this isn't UTF-8 text\n" }
  })
}

test "a revision isn't lost in a comment that ends with a soft line break" with scenarios {
  with_tool(() => {
    result = play(["stamp sato", "stamp ito", "stamp kato", "# Oops.\u{2028}revise amount = 9_000"])
    expect result == CommandResult {
      exit_code: 2,
      stderr: "ringi: -:5:8: end this comment with an ordinary line break, and not with U+2028\n",
    }
  })
}

test "a reader that goes away ends the tool with 141" with scenarios {
  with_tool(() => {
    process = start_command("purchase laptops")
    process.close_output()
    expect process.wait_for_exit(1m) == 141
  })
}

test "--quiet leaves out the history" with scenarios {
  with_tool(() => {
    sheet = run_command("--quiet purchase laptops").stdout
    expect sheet.starts_with("NOT APPROVED") and laptops_output.ends_with(sheet)
  })
}

test "a wrong command line exits with 2" with scenarios {
  with_tool(() => {
    result = run_command(each("", "--loud purchase", "purchase laptops laptops"))
    expect result.exit_code == 2 and result.stdout.is_empty()
  })
}

test "both files can't be standard input" with scenarios {
  with_tool(() => {
    expect run_command("- -", input: finance_route) == CommandResult {
      exit_code: 2,
      stderr: "ringi: only one of the files can be standard input\n",
    }
  })
}

test "where the files come from changes nothing, unless both are standard input" with scenarios {
  options = each("", "--quiet ")
  route = each("purchase", "-")
  history = each("laptops", "-")
  with_tool(() => {
    command = "{options}{route} {history}"
    if route == history {
      for input in [purchase, laptops, concat([purchase, laptops])[..], "".bytes] {
        result = run_command(command, input: input)
        expect result.exit_code == 2 and result.stdout.is_empty()
        expect result.stderr.contains("standard input")
      }
    } else {
      expect run_command(command, input: if route == "-" { purchase } else { laptops })
        == run_command("{options}purchase laptops")
    }
  })
}
