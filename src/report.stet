// Describes a route, or a sheet as it stands: whose desk it's on, which stamps stand and which have
// lapsed.
import unicode
import ./calendar
import ./diary { Diary, Duty }
import ./recusal { is_impasse }
import ./route { Route }
import ./sheet { Sheet }
import ./stamp_box { Stamp, StampBox }
import ./step { Step }
import ./wording { signature }

pub type Rows = List<List<Text>>

// Returns a title over an indented table, or nothing if there are no rows.
pub fn section(title: Str, rows: Rows) -> Text {
  if rows.is_empty() { return "" }
  var text = "\n{title}\n"
  for line in unicode.format_table(rows, []).lines() { text.add("  {line}\n") }
  text
}

pub fn describe_route(route: Route) -> Text {
  steps: Rows =
    route.steps.map(step => [step.name, "{step.quorum} of " + step.members.join(", "), terms(step)])
  var deputies: Rows = []
  for step in route.steps {
    for deputy in step.deputies {
      when = if deputy.when is :always { "" } else { " when {deputy.when.words}" }
      deputies.push([step.name, signature(deputy.person, deputy.principal) + when])
    }
  }

  fields = route.fields.keys()
  covered = Set.of(route.steps.flat_map(step => step.covers))
  always_covered = route.flow.always_covered(route.steps)
  at_risk = fields.filter(field => covered.has(field) and not always_covered.has(field))

  "The route is valid.\n"
    + (if route.recuses_drafter { "The drafter is recused.\n" } else { "" })
    + section("Steps", steps)
    + section("Deputies", deputies)
    + uncovered(fields, covered)
    + section("Fields that some ways through the route don't cover", at_risk.map(field => [field]))
}

fn terms(step: Step) -> Text {
  covers = if step.covers.is_empty() { "nothing" } else { step.covers.join(", ") }
  days = step.within else return "covers {covers}"
  "covers {covers}; within " + days.with_noun("day", "days")
}

// Warns of the fields that can be revised without asking anyone again.
fn uncovered(fields: [Text], covered: Set<Text>) -> Text {
  section(
    "Fields that no step on the route covers",
    fields.filter(field => not covered.has(field)).map(field => [field]),
  )
}

pub fn describe_sheet(sheet: Sheet) -> Text {
  claim result.starts_with(if sheet.is_approved() { "APPROVED: " } else { "NOT APPROVED: " })

  steps = Set.of(sheet.plan.steps())
  var on_route = List<StampBox>(), off_route = List<StampBox>()
  for step, box in sheet.boxes {
    invariant every each in on_route { not is_impasse(each.step, each.recused) }

    if steps.has(step) { on_route.push(box) } else { off_route.push(box) }
  }

  verdict = if sheet.is_approved() { "APPROVED" } else { "NOT APPROVED" }
  [
    "{verdict}: version {sheet.proposal.version} of the proposal by {sheet.drafter}",
    "{verdict_date(sheet)}\n",
    section("Proposal", sheet.proposal.values.map((field, value) => [field, value.spelling()])),
    section("Route: {wording.route(sheet)}", progress(sheet)),
    uncovered(sheet.proposal.values.keys(), Set.of(on_route.flat_map(box => box.step.covers))),
    section("On the desk of", sheet.duties().map(duty => desk(sheet, duty))),
    section("Objections", on_route.flat_map(objections)),
    section("Stamps that stand", on_route.flat_map(stamps)),
    section("Stamps to collect again", on_route.flat_map(box => lapses(box, sheet))),
    section("Stamps kept at steps that are off the route", off_route.flat_map(stamps)),
    section("Objections kept at steps that are off the route", off_route.flat_map(objections)),
  ].join("")
}

// An approved version takes no more stamps or objections, so the last action is what approved it.
fn verdict_date(sheet: Sheet) -> Text {
  diary = sheet.diary else return ""
  if sheet.is_approved() { return ", on {calendar.spelling(diary.last_action)}" }
  ", as of {calendar.spelling(diary.today)}"
}

fn progress(sheet: Sheet) -> Rows {
  open = Set.of(sheet.open_steps())
  sheet.plan.steps().map(step => {
    box = sheet.boxes[step]
    state = if box.is_complete() {
      "complete"
    } else if not box.holding.objections.is_empty() {
      "objected"
    } else if open.has(step) {
      "open"
    } else {
      "later"
    }

    [box.step.name, state, "{box.stamps.size} of {box.step.quorum}"]
  })
}

fn desk(sheet: Sheet, duty: Duty) -> List<Text> {
  box = sheet.boxes[duty.step]
  deputies = if duty.task is :answer { "" } else { stand_ins(sheet, duty.step, duty.person) }
  var row: List<Text> = [duty.person, box.step.name, duty.task.words + deputies]
  if sheet.diary is some(diary) { row.push(dates(diary, duty, box.step)) }
  row
}

fn dates(diary: Diary, duty: Duty, step: Step) -> Text {
  var text = "since {calendar.spelling(diary.since[duty])}"
  if diary.due(duty, step.within) is some(day) { text.add(", due {calendar.spelling(day)}") }
  if diary.is_late(duty, step.within) { text.add(", LATE") }
  if diary.away_until(duty.person) is some(day) {
    text.add(", away until {calendar.spelling(day)}")
  }

  text
}

fn stand_ins(sheet: Sheet, step: Size, member: Str) -> Text {
  box = sheet.boxes[step]
  box.step.deputies
    .filter(deputy => deputy.principal == member and box.obstacle(deputy.person, member) is none)
    .filter(deputy => sheet.is_time_for(step, deputy.person, member))
    .map(deputy => ", or {deputy.person} as deputy")
    .join("")
}

fn objections(box: StampBox) -> Rows {
  box.holding.objections.map(each => [
    box.step.name,
    signature(each.person, each.seat),
    wording.objection(each),
  ])
}

fn version(stamp: Stamp) -> Text {
  date = if stamp.day is some(day) { " on {calendar.spelling(day)}" } else { "" }
  "version {stamp.seen.version}{date}"
}

fn stamps(box: StampBox) -> Rows {
  box.stamps.map(stamp => [
    box.step.name,
    signature(stamp.person, stamp.seat),
    version(stamp),
    box.step.covers.map(field => "{field} = {stamp.seen.values[field].spelling()}").join(", "),
  ])
}

fn lapses(box: StampBox, sheet: Sheet) -> Rows {
  proved require not is_impasse(box.step, box.recused)

  box.lapses_to_collect().map(lapse => [
    box.step.name,
    signature(lapse.stamp.person, lapse.stamp.seat),
    version(lapse.stamp),
    wording.lapse_reason(lapse, box.step.covers, sheet),
  ])
}
