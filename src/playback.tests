import random
import ./model { Expected, Model }

fn played(route_text: Str, history_text: Str) -> Playback {
  rules = route.parse(route_text)
  play(rules, history.parse(history_text, rules), keeps_journal: true)
}

// Returns the rows under a title in the output, with one space between words.
fn rows(output: Str, title: Str) -> List<Text> {
  rest = output.cut_text("\n{title}\n").1 else return []
  rest.cut_text("\n\n").0.lines().map(line => line.words().list().join(" "))
}

fn expect_agreement(model: Model) {
  playback = played(model.route, model.history)
  output = playback.text()
  expect playback.refused.map(each => each.line) == model.refused_lines
  expect model.expected() == Expected {
    is_approved: output.contains("\nAPPROVED: "),
    desks: rows(output, "On the desk of").sorted(),
    objections: rows(output, "Objections"),
    stamps: rows(output, "Stamps that stand"),
    lapses: rows(output, "Stamps to collect again"),
    kept_stamps: rows(output, "Stamps kept at steps that are off the route"),
  }
}

test "the output matches a plain model's, all through a history" (seed: u64) {
  var rng = random.new(seed)
  var model = Model.new(edit rng)
  for _ in 0..6 {
    for _ in 0..rng.below(16) { model.add_event(edit rng) }
    expect_agreement(model)
  }
}

test "the model's histories reach every section of the report" {
  var all = ""
  for seed in 0..40 {
    var rng = random.new(seed)
    var model = Model.new(edit rng)
    for _ in 0..40 { model.add_event(edit rng) }
    all.add(played(model.route, model.history).text())
  }

  for part in [
    "\nAPPROVED", "\nObjections\n", "collect again", "Stamps kept", "as deputy", "can't overrule",
    "say which step", "is withdrawn", "is answered",
  ] {
    expect all.contains(part)
  }
}
