import random { Rng }
import ./model { Entry, Expected, Model }
import ./printed { played, rows }

// Draws a history from each of the first `seeds` seeds, and checks it after each of its `rounds`.
fn check_histories<E>(
  seeds: u64,
  rounds: Int,
  events_per_round: Int,
  new_model: fn(edit Rng) -> Model,
  check: fn(Model) fails E,
) {
  for seed in 0..seeds {
    var rng = random.new(seed)
    var model = new_model(edit rng)
    for _ in 0..rounds {
      model.add_events(edit rng, events_per_round)
      check(model)
    }
  }
}

// Returns the History's entries, without what the model doesn't know: why an event was refused, and
// what joins the route's steps.
fn entries(output: Str) -> List<Entry> {
  var found = List<Entry>()
  for row in rows(output, "History") {
    if row.starts_with("line ") {
      found.push(Entry { headline: row, notes: [] })
      continue
    }

    edit entry = found[found.size - 1]
    if entry.headline.ends_with("REFUSED") { continue }
    entry.notes.push(row.replace(" ->", "").replace(" &", "").replace("(", "").replace(")", ""))
    entry.notes.sort()
  }

  found
}

fn expect_agreement(model: Model) {
  if model.hopeless_line is some(line) {
    _ = played(model.route, model.history) catch e {
      expect e.line == line and e.message.contains("can't have its quorum without a,")
      return
    }

    panic("line {line} should have been an error")
  }

  playback = played(model.route, model.history)
  output = playback.text()
  expect playback.refused.map(each => each.line) == model.refused_lines
  expect playback.refused
      .filter(each => each.reason == "a is the drafter, and is recused")
      .map(each => each.line)
    == model.recused_lines
  expect playback.refused
      .filter(each => each.reason.starts_with("say which step"))
      .map(each => "{each.line} {each.reason}")
    == model.unclear_lines
  expect entries(output) == model.entries
  expect model.expected() == Expected {
    is_approved: output.contains("\nAPPROVED: "),
    verdict: (output.cut_text("APPROVED: ").1 else panic("there's a verdict")).cut('\n').0,
    values: rows(output, "Proposal"),
    progress: rows(output, "Route"),
    uncovered: rows(output, "Fields that no step on the route covers"),
    desks: rows(output, "On the desk of").sorted(),
    objections: rows(output, "Objections"),
    stamps: rows(output, "Stamps that stand"),
    lapses: rows(output, "Stamps to collect again"),
    kept_stamps: rows(output, "Stamps kept at steps that are off the route"),
    kept_objections: rows(output, "Objections kept at steps that are off the route"),
  }
}

test "the output matches a plain model's, all through a history" (seed: u64) {
  var rng = random.new(seed)
  var model = Model.new(edit rng, is_dated: each(false, true), is_recused: each(false, true))
  for _ in 0..6 {
    count = rng.below(16)
    model.add_events(edit rng, count)
    expect_agreement(model)
  }
}

// Other histories seldom have one deputy act in two seats of a step.
test "the output matches the model's when one deputy stands in for everyone" {
  check_histories(
    seeds: 200,
    rounds: 1,
    events_per_round: 40,
    new_model: (edit rng) => Model.with_general_deputy(edit rng),
    check: model => expect_agreement(model),
  )
}

// This doesn't ask the model what a row should say. Whoever reads only their own row has to be able
// to get from the values that they stamped to those that they're asked to stamp.
test "the changes that a lapse tells of lead from what was stamped to the current version" (
  seed: u64,
) {
  var rng = random.new(seed)
  var model = Model.new(edit rng, is_dated: false)
  model.add_events(edit rng, 60)

  playback = played(model.route, model.history)
  for row in rows(playback.text(), "Stamps to collect again") {
    box = playback.sheet.boxes.first_where(box => row.starts_with("{box.step.name} "))
      else panic("a row begins with its step")
    lapse = box.lapses.first_where(
      each => row.starts_with(
        "{box.step.name} {wording.signature(each.stamp.person, each.stamp.seat)} version "
      )
    ) else panic("a row names its stamp")

    for field in box.step.covers {
      var known = lapse.stamp.seen.values[field].spelling()
      for told in row.split_text(" {field} changed from ").list()[1..] {
        expect told.starts_with("{known} to ")
        known = (told.words().get(2) else panic("it has a new value")).trim_suffix(",")
      }

      expect known == playback.sheet.proposal.values[field].spelling()
    }
  }
}

// This goes by the desks that are printed, and only asks the model who last stamped what.
fn expect_told_of_changes(model: Model) {
  output = played(model.route, model.history).text()
  told = rows(output, "Stamps to collect again")
  for desk in rows(output, "On the desk of") {
    [member, step, "to", task, ..] = desk.words().list() else panic("a desk has a task")
    if task == "answer" { continue }
    for (field, value) in model.outdated(member, step) {
      expect told.any(
        row => row.starts_with("{step} {member} version ")
          and row.contains(" {field} changed from {value} to ")
      )
    }
  }
}

test "whoever is asked to stamp is told of each field that differs from their own last stamp" {
  check_histories(
    seeds: 100,
    rounds: 60,
    events_per_round: 1,
    new_model: (edit rng) => Model.new(edit rng, is_dated: false),
    check: model => expect_told_of_changes(model),
  )
}

fn sample_outputs(is_dated: Bool, is_recused: Bool = false) -> Text {
  var all = ""
  check_histories(
    seeds: 100,
    rounds: 1,
    events_per_round: 40,
    new_model: (edit rng) => Model.new(edit rng, is_dated, is_recused),
    check: model => {
      expect_agreement(model)
      all.add(played(model.route, model.history).text() catch e {
        "error on line {e.line}: {e.message}\n"
      })
    },
  )

  all
}

test "the model's histories reach every section of the report" {
  all = sample_outputs(is_dated: false)
  for part in [
    "\nAPPROVED",
    "\nObjections\n",
    "collect again",
    "; then ",
    "Stamps kept",
    "as deputy",
    "can't overrule",
    "say which step",
    "is withdrawn",
    "is answered",
    "holds again",
    "has a seat there",
    "Objections kept",
    "no step on the route covers",
    " objected ",
  ] {
    expect all.contains(part)
  }
}

test "the model's dated histories reach all that's said about time" {
  all = sample_outputs(is_dated: true)
  for part in [
    "the date is", ", on 2028", ", as of 2028", "version 2 on 2028", "since 2028", ", due 2028",
    ", LATE", ", away until", "is back", "is away\n", "is late\n", "is away or late\n",
  ] {
    expect all.contains(part)
  }
}

test "the model's histories with a recused drafter reach approvals, refusals and errors" {
  all = sample_outputs(is_dated: false, is_recused: true)
  for part in [
    "\nAPPROVED",
    "a stamp by a is REFUSED",
    "an objection by a is REFUSED",
    " for a is REFUSED",
    "to answer with a revision",
    "as deputy",
    "error on line 1: ",
  ] {
    expect all.contains(part)
  }

  // Some of the errors are in revisions.
  expect all.count("error on line ") > all.count("error on line 1: ")
}
