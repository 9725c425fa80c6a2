// These tests run the real main on a simulated machine.
import server/scenarios { CommandResult, run_command, start_command, write_file }

const purchase: [u8] = embed "../examples/purchase.route"
const laptops: [u8] = embed "../examples/laptops.history"
const laptops_output: [u8] = embed "../examples/laptops.out"

const submit =
  `submit hayashi: item = "Pens", amount = 5, vendor = "Kite", overseas = no, delivery = 2027-04-01`

fn with_tool(scene: fn()) {
  scenarios.run(
    main,
    autostart: false,
    files: [("purchase", purchase), ("laptops", laptops)],
    scene,
  )
}

// Plays these events after `submit`, which is line 1.
fn play(events: [Str]) -> CommandResult {
  run_command("purchase -", input: "{submit}\n" + events.join("\n"))
}

test "the example" with scenarios {
  with_tool(() => {
    expect run_command("purchase laptops") == CommandResult { stdout: laptops_output.utf8_lossy() }
  })
}

test "a deputy who is also a member counts once, whichever stamp comes first" with scenarios {
  (first, second) = each(("stamp ito", "stamp ito for kato"), ("stamp ito for kato", "stamp ito"))
  with_tool(() => {
    twice = play(["stamp sato", first, second])
    expect twice.exit_code == 1 and twice.stdout.contains("NOT APPROVED")
    expect twice.stdout.ends_with("line 4  ito has stamped finance already, and counts once\n")
    expect play(["stamp sato", first, "stamp kato"]).stdout
      .lines()
      .has("APPROVED: version 1 of the proposal by hayashi")
  })
}

test "each refusal is explained, and the history goes on" with scenarios {
  with_tool(() => {
    result = play([
      "stamp ito",
      "stamp abe",
      "stamp tanaka",
      "stamp hayashi at section",
      "stamp abe for sato",
      `object sato: "no"`,
      "stamp tanaka for sato",
      "stamp sato",
      "stamp tanaka for sato",
      "stamp ito",
      "stamp kato",
      `object mori: "too late"`,
    ])
    expect result.exit_code == 1
    expect result.stdout.cut_text("\nRefused\n").1 == """
        line 2   the sheet isn't at finance yet
        line 3   legal isn't on this version's route
        line 4   tanaka has no seat at any step, and a deputy has to say 'for' whom
        line 5   hayashi has no seat at section
        line 6   abe isn't a deputy for sato at any step
        line 8   a deputy can't overrule the objection by sato at section
        line 10  sato has stamped section already
        line 13  finance already has its quorum

      """
  })
}

test "input that can't be read stops everything" with scenarios {
  with_tool(() => {
    expect run_command("purchase x")
      == CommandResult { exit_code: 2, stderr: "ringi: x: no such file or folder\n" }
    expect run_command("laptops purchase") == CommandResult {
      exit_code: 2,
      stderr: "ringi: laptops:1:1: expected field, people, deputy or route, but found 'submit'\n",
    }

    expect play(["stamp sato", "revise amont = 6"]) == CommandResult {
      exit_code: 2,
      stderr: "ringi: -:3:8: no field named 'amont' has been declared\n",
    }

    expect run_command("purchase -", input: [0xff])
      == CommandResult { exit_code: 2, stderr: "ringi: -: this isn't UTF-8 text\n" }
  })
}

test "a reader that goes away ends the tool with 141" with scenarios {
  with_tool(() => {
    process = start_command("purchase laptops")
    process.close_output()
    expect process.wait_for_exit(1m) == 141
  })
}
