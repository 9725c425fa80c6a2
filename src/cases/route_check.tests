// What checking a route prints.
import server/scenarios { CommandResult, run_command }
import ../main { with_tool }

test "with no history, the route is checked and listed" with scenarios {
  route = "field a: flag\nfield b: flag\npeople x, y, z\ndeputy z for y\nroute \{ s: any of x, y covers a }"
  with_tool(() => {
    expect run_command("-", input: route) == CommandResult {
      stdout: """
        The route is valid.

        Steps
          s  1 of x, y  covers a

        Deputies
          s  z for y

        Fields that no step on the route covers
          b

        """,
    }
  })
}

test "a route's check lists its deadlines, and when each deputy may act" with scenarios {
  route = """
    field amount: number
    people sato, tanaka, ito, kato, abe
    holidays 2027-04-29
    deputy tanaka for sato when away
    deputy tanaka for sato at closing
    deputy abe for ito when late
    deputy abe for kato when away or late
    route \{
      section: sato within 1 day
      finance: any of ito, kato covers amount within 3 days
      closing: sato
    }
    """
  stdout = """
    The route is valid.

    Steps
      section  1 of sato       covers amount; within 1 day
      finance  1 of ito, kato  covers amount; within 3 days
      closing  1 of sato       covers amount

    Deputies
      section  tanaka for sato when away
      finance  abe for ito when late
      finance  abe for kato when away or late
      closing  tanaka for sato

    """
  with_tool(() => {
    expect run_command("-", input: route) == CommandResult { stdout }
  })
}

test "a route's check says that the drafter is recused, which reserves no word" with scenarios {
  route = """
    field recuse: number
    people drafter, recuse, ito
    recuse drafter
    route \{
      recuse: 2 of drafter, recuse, ito
    }
    recuse drafter
    """
  stdout = """
    The route is valid.
    The drafter is recused.

    Steps
      recuse  2 of drafter, recuse, ito  covers recuse

    """
  with_tool(() => {
    expect run_command("-", input: route) == CommandResult { stdout }
  })
}

test "a route's check warns of the fields that only its conditional steps cover" with scenarios {
  with_tool(() => {
    expect run_command("purchase").stdout.cut_text("  finance  ito for kato\n").1
      == "\nFields that some ways through the route don't cover\n  vendor\n  overseas\n"
  })
}

test "a route's check lists the fields that some ways through it don't cover" with scenarios {
  route = """
    field item: text
    field amount: number
    field vendor: text
    field overseas: flag
    field delivery: date
    field memo: text
    people sato, ito, kato, abe, mori
    route \{
      parallel \{
        section: sato covers item
        if overseas \{ legal: abe covers overseas, vendor, item }
      }
      if amount >= 1_000 \{
        finance: ito covers amount, delivery
      } else if amount >= 100 \{
        accounts: kato covers amount, delivery
      } else \{
        cashier: mori covers amount
      }
    }
    """
  stdout = """
    The route is valid.

    Steps
      section   1 of sato  covers item
      legal     1 of abe   covers overseas, vendor, item
      finance   1 of ito   covers amount, delivery
      accounts  1 of kato  covers amount, delivery
      cashier   1 of mori  covers amount

    Fields that no step on the route covers
      memo

    Fields that some ways through the route don't cover
      vendor
      overseas
      delivery

    """
  with_tool(() => {
    expect run_command("-", input: route) == CommandResult { stdout }
  })
}

test "a field with a single choice is refused" with scenarios {
  route = "field currency: one of \"JPY\"\npeople hayashi, ito\nroute \{\n  finance: ito\n}\n"
  with_tool(() => {
    expect run_command("-", input: route) == CommandResult {
      exit_code: 2,
      stderr: "ringi: -:1:17: 'one of' needs at least two choices that differ\n",
    }
  })
}
