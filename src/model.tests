// A slow, plain version of the rules, which makes up routes and histories to try them on. It calls
// none of the program's code. It keeps no boxes and no tree: it logs every version and every mark,
// and works each answer out again from the whole log.
import random { Rng }
import time { Date }
import ./model_fields { Question, Ranks, declarations, fields, random_rank, spellings }

const people: List<Text> = ["a", "b", "c", "d", "e"]

// A step is on the route if each of its guards' questions has that answer.
data Guard { question: Question, answer: Bool }

data Stage {
  name: Text,
  members: List<Text>,
  quorum: Int,
  covers: List<Text>,
  within: Int?,
  after: List<Int>,
  guards: List<Guard>,
  deputy_lines: List<DeputyLine> = [],
}

// `ending` is the line's `when` as it's written, and is empty if there's none.
data DeputyLine { deputy: Text, principal: Text, ending: Text }

// Returns those who stand in for `principal` here at some time, each once.
fn Stage.deputies_of(self, principal: Str) -> List<Text> {
  Set.of(@deputy_lines.filter(line => line.principal == principal).map(line => line.deputy)).keys()
}

// A `stamp` or an `object` line. `at` is the stage that it names, and `on` has the fields.
data Attempt { is_stamp: Bool, person: Text, principal: Text, at: Int?, on: List<Text> }

// An attempt that was accepted. `version` counts from 0.
data Mark {
  is_stamp: Bool,
  stage: Int,
  person: Text,
  seat: Text,
  version: Int,
  about: List<Text>,
  date: Date?,
  stands_in_for: List<Text>,  // The members for whom the person could act there just before it.
}

// How things stood after a line of the history.
data Snapshot { date: Date?, version: Int, is_approved: Bool, jobs: List<Job> }

// The first three columns of a desk's row, without its deputies.
data Job { person: Text, stage: Int, words: Text }

// What the report's History says of one event. The notes are sorted.
pub data Entry { headline: Text, notes: List<Text> }

pub type Model {
  pub readonly route: Text = declarations + "people a, b, c, d, e\n",
  pub readonly history: Text = "",
  pub readonly refused_lines: List<Int> = [],
  pub readonly recused_lines: List<Int> = [],   // Those of them that name a recused drafter.
  pub readonly unclear_lines: List<Text> = [],  // Those that need an `at`, each with its reason.
  pub readonly hopeless_line: Int? = none,      // The first version that can't do without them.
  pub readonly entries: List<Entry> = [],
  is_recused: Bool,  // The drafter is always a.
  general_deputy: Text? = none,
  stages: List<Stage> = [],
  versions: List<Ranks> = [],
  marks: List<Mark> = [],
  holidays: List<Date> = [],
  today: Date? = none,
  snapshots: List<Snapshot> = [],
  days_off: Set<(Text, Date)> = Set(),  // Each person and day of an absence.
}

fn pick(edit rng: Rng, names: [Text]) -> Text { names[rng.below(names.size)] }

// It's near the end of February in a leap year.
const first_date = Date { year: 2028, month: 2, day: 18 }

fn later(date: Date, days: Int) -> Date { date.plus_days(days) else panic("9999 is far off") }

pub fn Model.new(edit rng: Rng, is_dated: Bool, is_recused: Bool = false) -> Model {
  var model = Model { is_recused }
  if is_recused { model.route.add("recuse drafter\n") }
  model.route.add("route \{\n")
  first = model.add_part(edit rng, 3, [], [])
  _ = model.add_stage(edit rng, first, [])
  model.route.add("}\n")
  for _ in 0..rng.below(8) { model.add_deputy(edit rng, "") }
  for _ in 0..rng.below(if is_dated { 16 } else { 3 }) {
    model.add_deputy(edit rng, pick(edit rng, [" when away", " when late", " when away or late"]))
  }

  for _ in 0..rng.below(4) { model.add_holidays(edit rng) }
  if is_dated { model.add_date(later(first_date, rng.below(7))) }
  model.add_version("submit a:", fields, random_version(edit rng))
  model.add_entry("a submits version 1", [model.route_note(), model.desk_note()])
  model
}

// Returns a dated model in which one person stands in for all the others, each on terms of their
// own, and makes many of the stamps and objections.
pub fn Model.with_general_deputy(edit rng: Rng) -> Model {
  var model = Model.new(edit rng, is_dated: true)
  deputy = pick(edit rng, people)
  for principal in people.filter(person => person != deputy) {
    ending = pick(edit rng, ["", " when away", " when late", " when away or late"])
    model.appoint(deputy, principal, [], ending)
  }

  model.general_deputy = deputy
  model
}

fn Model.add_holidays(edit self, edit rng: Rng) {
  dates = List.filled_by(1 + rng.below(6), _ => later(first_date, rng.below(40)))
  @route.add("holidays " + dates.map(date => "{date}").join(", ") + "\n")
  @holidays.append(dates)
}

fn Model.add_deputy(edit self, edit rng: Rng, ending: Str) {
  [deputy, principal] = rng.sample(people, 2) else panic("two were asked for")
  seats = @stages.filter(stage => stage.members.has(principal)).map(stage => stage.name)
  @appoint(deputy, principal, rng.sample(seats, min(rng.below(3), seats.size)), ending)
}

fn Model.appoint(edit self, deputy: Text, principal: Text, only_at: [Text], ending: Str) {
  limit = if only_at.is_empty() { "" } else { " at " + only_at.join(", ") }
  @route.add("deputy {deputy} for {principal}{limit}{ending}\n")
  for edit stage in @stages {
    if only_at.is_empty() or only_at.has(stage.name) {
      stage.deputy_lines.push(DeputyLine { deputy, principal, ending })
    }
  }
}

fn setting(field: Str, version: Ranks) -> Text { "{field} = {spelled(field, version)}" }
fn spelled(field: Str, version: Ranks) -> Text { spellings(field)[version[field]] }

fn random_version(edit rng: Rng) -> Ranks {
  Map.of(fields, field => (field, random_rank(edit rng, field)))
}

fn Model.add_version(edit self, verb: Str, edited: [Text], values: Ranks) {
  var next = copy @versions.last() else Ranks()
  for field in edited { next[field] = values[field] }
  @history.add("{verb} " + edited.map(field => setting(field, next)).join(", ") + "\n")
  @versions.push(next)
  if @hopeless_line is none
      and @all_stages().any(
        stage => @is_on_route(stage)
          and @lacks_members(@stages[stage].members, @stages[stage].quorum)
      ) {
    @hopeless_line = @history.count("\n")
  }
}

fn Model.recuses(self, person: Str) -> Bool { @is_recused and person == "a" }

fn Model.lacks_members(self, members: [Text], quorum: Int) -> Bool {
  members.count(member => not @recuses(member)) < quorum
}

// Adds a part that comes after some stages, and returns the stages in it.
fn Model.add_part(
  edit self,
  edit rng: Rng,
  depth: Int,
  after: [Int],
  guards: [Guard],
) -> List<Int> {
  if depth == 0 or rng.chance(0.3) { return @add_stage(edit rng, after, guards) }
  shape = pick(edit rng, ["sequence", "parallel", "if"])
  @route.add("{shape} ")
  added = if shape == "if" {
    @add_branches(edit rng, depth, after, guards)
  } else {
    @add_block(edit rng, depth, shape, after, guards)
  }

  @route.add("\n")
  added
}

// Adds what follows an `if`, which may go on to an `else` or an `else if`.
fn Model.add_branches(
  edit self,
  edit rng: Rng,
  depth: Int,
  after: [Int],
  guards: [Guard],
) -> List<Int> {
  question = Question.new(edit rng, depth: 3)
  @route.add("{question.written()} ")
  then = @add_block(edit rng, depth, "sequence", after, guards + [Guard { question, answer: true }])
  if rng.chance(0.4) { return then }

  otherwise = guards + [Guard { question, answer: false }]
  is_chained = rng.chance(0.3)
  @route.add(if is_chained { " else if " } else { " else " })
  then
    + if is_chained {
      @add_branches(edit rng, depth, after, otherwise)
    } else {
      @add_block(edit rng, depth, "sequence", after, otherwise)
    }
}

fn Model.add_block(
  edit self,
  edit rng: Rng,
  depth: Int,
  shape: Str,
  after: [Int],
  guards: [Guard],
) -> List<Int> {
  var added = List<Int>()
  @route.add("\{\n")
  for _ in 0..[0, 1, 2, 2, 2, 3][rng.below(6)] {
    earlier = if shape == "sequence" { after + added } else { copy after }
    added.append(@add_part(edit rng, depth - 1, earlier, guards))
  }

  @route.add("}")
  added
}

fn Model.add_stage(edit self, edit rng: Rng, after: [Int], guards: [Guard]) -> List<Int> {
  name = "s{@stages.size}"
  members = rng.sample(people, 1 + rng.below(3))
  quorum = 1 + rng.below(members.size)

  // Few steps depend on a recused drafter, so that most histories can be played.
  if @lacks_members(members, quorum) and rng.chance(0.7) {
    return @add_stage(edit rng, after, guards)
  }

  var counts: List<Text> = ["{quorum} of "]
  if quorum == 1 { counts.push("any of ") }
  if quorum == members.size { counts.push("all of ") }
  if members.size == 1 { counts.push("") }

  covers_all = rng.chance(0.15)
  covers = if covers_all { fields } else { rng.sample(fields, 1 + rng.below(3)) }
  ending = if covers_all {
    pick(edit rng, ["", " covers all"])
  } else {
    " covers " + covers.join(", ")
  }

  within: Int? = if rng.chance(0.7) { 1 + rng.below(3) } else { none }
  deadline = if within is some(days) {
    " within {days} " + pick(edit rng, ["day", "days"])
  } else {
    ""
  }

  @route.add("{name}: " + pick(edit rng, counts) + members.join(", ") + "{ending}{deadline}\n")
  @stages.push(Stage { name, members, quorum, covers, within, after, guards })
  [@stages.size - 1]
}

fn Model.is_on_route(self, stage: Int) -> Bool {
  now = @versions[@versions.size - 1]
  @stages[stage].guards.all(guard => guard.question.answer(now) == guard.answer)
}

// Returns the first version after the mark's own in which a field that it's about is different.
fn Model.changed_in(self, mark: Mark) -> Int? {
  for version in mark.version..@versions.size {
    if mark.about.any(field => @versions[version][field] != @versions[mark.version][field]) {
      return version
    }
  }

  none
}

fn Model.stamps(self, stage: Int) -> List<Mark> {
  @marks.filter(mark => mark.is_stamp and mark.stage == stage and @changed_in(mark) is none)
}

// Returns whether `objection` would hold in `version` after the marks `made`, if it hadn't been
// withdrawn: its fields are as its objector saw them, and no stamp stands in its seat.
fn Model.would_hold(self, objection: Mark, version: Int, made: [Mark]) -> Bool {
  @changes(objection.about, objection.version, version).is_empty()
    and not made.any(
      mark => mark.is_stamp
        and mark.stage == objection.stage
        and mark.seat == objection.seat
        and not (@changed_in(mark) is some(lapsed_in) and lapsed_in <= version)
    )
}

fn Model.objections(self, stage: Int) -> List<Mark> {
  var kept = List<Mark>()
  for at, mark in @marks {
    if mark.stage != stage { continue }
    if mark.is_stamp {
      kept.retain(each => {
        is_theirs = mark.person == each.seat
          or (mark.person == each.person and mark.stands_in_for.has(each.seat))
        not (is_theirs and @would_hold(each, mark.version, @marks[..at]))
      })
    } else {
      kept.push(mark)
    }
  }

  kept.filter(each => @would_hold(each, @versions.size - 1, @marks))
}

fn Model.is_short(self, stage: Int) -> Bool {
  Set.of(@stamps(stage).map(mark => mark.person)).size < @stages[stage].quorum
}

fn Model.is_outstanding(self, stage: Int) -> Bool {
  @is_on_route(stage) and (@is_short(stage) or not @objections(stage).is_empty())
}

fn Model.is_open(self, stage: Int) -> Bool {
  @is_outstanding(stage) and not @stages[stage].after.any(earlier => @is_outstanding(earlier))
}

// Returns the seat that the person can fill now, if there is one.
fn Model.seat(self, stage: Int, person: Text, principal: Text) -> Text? {
  seat = try @seat_but_for_when(stage, person, principal)
  if person == seat or @may_stand_in(stage, person, seat) { seat } else { none }
}

fn Model.seat_but_for_when(self, stage: Int, person: Text, principal: Text) -> Text? {
  members = @stages[stage].members
  if @recuses(person) or @recuses(principal) { return none }
  if not @is_open(stage) or not members.has(principal) { return none }
  if person != principal and not @stages[stage].deputies_of(principal).has(person) { return none }

  seat = if members.has(person) { person } else { principal }
  if @stamps(stage).any(mark => mark.person == person or mark.seat == seat) { return none }
  if person != seat
      and @objections(stage).any(mark => mark.seat == seat and mark.person != person) {
    return none
  }

  seat
}

fn Model.may_stand_in(self, stage: Int, person: Text, member: Text) -> Bool {
  @stages[stage].deputy_lines.any(
    line => line.deputy == person
      and line.principal == member
      and (line.ending.is_empty()
        or (line.ending.contains("away") and @is_away(member))
        or (line.ending.contains("late")
          and @is_late(Job { person: member, stage, words: "to stamp" })))
  )
}

fn Model.all_stages(self) -> List<Int> { List.filled_by(@stages.size, stage => stage) }

fn Model.add_date(edit self, date: Date) {
  @today = date
  @history.add("on {date}\n")
  @add_entry("the date is {date}", [])
}

fn Model.add_notices(edit self, edit rng: Rng, today: Date) {
  if rng.chance(0.4) { @add_date(later(today, rng.below(5))) }
  if rng.chance(0.7) { return }

  person = pick(edit rng, people)
  @days_off.retain(each => each.0 != person)
  if rng.chance(0.2) {
    @history.add("back {person}\n")
    return @add_entry("{person} is back", [])
  }

  first = @today else today
  last = later(first, rng.below(20))
  @days_off.extend(first.through(last).map(date => (person, date)))
  @history.add("away {person} until {last}\n")
  @add_entry("{person} is away until {last}", [])
}

fn Model.is_away(self, person: Text) -> Bool {
  @today is some(today) and @days_off.has((person, today))
}

pub fn Model.add_events(edit self, edit rng: Rng, count: Int) {
  for _ in 0..count { @add_event(edit rng) }
}

fn Model.add_event(edit self, edit rng: Rng) {
  if @today is some(today) { @add_notices(edit rng, today) }

  // Revisions often follow objections, so that some of those are taken off the route.
  is_revision = rng.chance(if @marks.last()?.is_stamp == false { 0.4 } else { 0.12 })
  if is_revision { @add_revision(edit rng) } else { @add_attempt(@random_attempt(edit rng)) }
}

fn Model.add_revision(edit self, edit rng: Rng) {
  before = copy self
  if rng.chance(0.3)
      and rng.choice(before.marks.filter(mark => not mark.is_stamp)) is some(objection) {
    // The drafter goes back to the values that someone objected to.
    @add_version("revise", objection.about, before.versions[objection.version])
  } else {
    edited = rng.sample(fields, 1 + rng.below(3))
    @add_version("revise", edited, random_version(edit rng))
  }

  var notes = @changes(fields, @versions.size - 2, @versions.size - 1)
  if notes.is_empty() { notes.push("no field changed") }
  @add_entry(
    "a revises it to version {@versions.size}",
    notes + @notes_since(before, "is answered"),
  )
}

// Most are aimed at an open stage, by one of its members or by a deputy of theirs.
fn Model.random_attempt(self, edit rng: Rng) -> Attempt {
  all = @all_stages()
  aim = rng.choice(all.filter(stage => @is_open(stage))) else rng.below(all.size)
  principal = pick(edit rng, if rng.chance(0.8) { @stages[aim].members } else { people })
  appointed = @stages.flat_map(stage => stage.deputies_of(principal))
  deputy = rng.choice(appointed) else pick(edit rng, people)
  general = if @general_deputy is not none and rng.chance(0.7) { @general_deputy } else { none }
  person = general else (if rng.chance(0.6) { principal } else { deputy })
  at: Int? = if rng.chance(0.5) { aim } else { none }
  is_stamp = rng.chance(if general is none { 0.85 } else { 0.5 })
  on = if is_stamp { List<Text>() } else { rng.sample(fields, rng.below(2)) }
  Attempt { is_stamp, person, principal, at, on }
}

fn Attempt.written(self) -> Text {
  var line = (if @is_stamp { "stamp " } else { "object " }) + signed(@person, @principal)
  if @at is some(stage) { line.add(" at s{stage}") }
  if not @on.is_empty() { line.add(" on " + @on.join(", ")) }
  if @is_stamp { line } else { line + ": \"no\"" }
}

fn Model.add_attempt(edit self, attempt: Attempt) {
  @history.add(attempt.written() + "\n")
  possible = @possible_stages(attempt)
  if possible is [stage] { @accept(attempt, stage) } else { @refuse(attempt, possible) }
}

// Returns the stages that the line could mean. It's accepted if there's just one.
fn Model.possible_stages(self, attempt: Attempt) -> List<Int> {
  (person, principal) = (attempt.person, attempt.principal)
  fitting = @all_stages().filter(
    stage => (attempt.at is none or attempt.at == stage)
      and @seat(stage, person, principal) is not none
  )
  if person != principal
      and attempt.at is none
      and fitting is [only]
      and @seat(only, person, principal) == person {
    return @all_stages().filter(stage => @seat_but_for_when(stage, person, principal) is not none)
  }

  fitting
}

fn Model.refuse(edit self, attempt: Attempt, possible: [Int]) {
  line = @history.count("\n")
  @refused_lines.push(line)
  if not possible.is_empty() {
    choices = possible.map(each => "'at s{each}'").join(" or ")
    @unclear_lines.push("{line} say which step, with {choices}")
  }

  if @recuses(attempt.person) or @recuses(attempt.principal) { @recused_lines.push(line) }
  kind = if attempt.is_stamp { "a stamp" } else { "an objection" }
  @add_entry("{kind} by {signed(attempt.person, attempt.principal)} is REFUSED", [])
}

fn Model.accept(edit self, attempt: Attempt, stage: Int) {
  before = copy self
  (person, principal) = (attempt.person, attempt.principal)
  mark = Mark {
    is_stamp: attempt.is_stamp,
    stage,
    person,
    seat: @seat(stage, person, principal) else panic("the line fits this stage"),
    version: @versions.size - 1,
    about: if attempt.on.is_empty() { @stages[stage].covers } else { attempt.on },
    date: @today,
    stands_in_for: @stages[stage].members.filter(member => @may_stand_in(stage, person, member)),
  }

  @marks.push(mark)

  var notes = @notes_since(before, "is withdrawn")
  if mark.seat != principal {
    notes.push("{person} has a seat there and counts once, so this isn't for {principal}")
  }

  deed = if mark.is_stamp { "stamps s{stage}" } else { "objects at s{stage} {mark.grounds()}" }
  @add_entry("{mark.signature()} {deed}", notes)
}

fn Model.add_entry(edit self, headline: Str, notes: [Text]) {
  line = @history.count("\n")
  @entries.push(Entry { headline: "line {line} {headline}", notes: notes.sorted() })
  if @versions.is_empty() { return }
  is_approved = not @all_stages().any(stage => @is_outstanding(stage))
  @snapshots.push(Snapshot {
    date: @today,
    version: @versions.size - 1,
    is_approved,
    jobs: @jobs(),
  })
}

// `ending` is what became of the objections that are gone.
fn Model.notes_since(self, before: Model, ending: Str) -> List<Text> {
  var notes = List<Text>()
  for stage in @all_stages() {
    for mark in before.stamps(stage) {
      if not @stamps(stage).has(mark) {
        notes.push("the stamp by {mark.signature()} at s{stage} lapses")
      }
    }

    for mark in before.objections(stage) {
      if not @objections(stage).has(mark) {
        notes.push("the objection by {mark.signature()} at s{stage} {ending}")
      }
    }

    for mark in @objections(stage) {
      if @versions.size > before.versions.size and not before.objections(stage).has(mark) {
        notes.push("the objection by {mark.signature()} at s{stage} holds again")
      }
    }
  }

  if @route_note() != before.route_note() { notes.push(@route_note()) }
  if @desk_note() != before.desk_note() { notes.push(@desk_note()) }
  notes
}

// Has just the steps' names, and not what joins them.
fn Model.route_note(self) -> Text {
  "route: " + @all_stages().filter(stage => @is_on_route(stage)).map(stage => "s{stage}").join(" ")
}

fn Model.desk_note(self) -> Text {
  jobs = @jobs()
  if jobs.is_empty() { return "version {@versions.size} is approved" }
  drafter_first = jobs.sorted_by(job => not job.words.contains("to answer"))
  "on the desk of " + Set.of(drafter_first.map(job => job.person)).keys().join(", ")
}

// Returns how those of `about` that differ between two versions have changed.
fn Model.changes(self, about: [Text], from: Int, to: Int) -> List<Text> {
  (before, after) = (@versions[from], @versions[to])
  about
    .filter(field => before[field] != after[field])
    .map(field => "{field} changed from {spelled(field, before)} to {spelled(field, after)}")
}

fn Mark.signature(self) -> Text { signed(@person, @seat) }
fn Mark.grounds(self) -> Text { "on " + @about.join(", ") + ": \"no\"" }

fn signed(person: Str, seat: Str) -> Text {
  if person == seat { person } else { "{person} for {seat}" }
}

// The rows of the report's sections, with one space between words.
pub data Expected {
  is_approved: Bool = true,
  verdict: Text,  // What follows APPROVED or NOT APPROVED.
  values: List<Text> = [],
  progress: List<Text> = [],
  uncovered: List<Text> = [],
  desks: List<Text> = [],
  objections: List<Text> = [],
  stamps: List<Text> = [],
  lapses: List<Text> = [],
  kept_stamps: List<Text> = [],
  kept_objections: List<Text> = [],
}

pub fn Model.expected(self) -> Expected {
  now = @versions[@versions.size - 1]
  var expected = Expected {
    verdict: "version {@versions.size} of the proposal by a{@verdict_date()}",
    values: fields.map(field => "{field} {spelled(field, now)}"),
    uncovered: fields,
  }

  for index, stage in @stages {
    stamps = @stamps(index).map(
      mark => @heading(mark)
        + mark.about.map(field => setting(field, @versions[mark.version])).join(", ")
    )
    objections = @objections(index).map(mark => "{stage.name} {mark.signature()} {mark.grounds()}")
    if not @is_on_route(index) {
      expected.kept_stamps.append(stamps)
      expected.kept_objections.append(objections)
      continue
    }

    expected.progress.push("{stage.name} {@state(index)} {stamps.size} of {stage.quorum}")
    expected.uncovered.retain(field => not stage.covers.has(field))
    expected.stamps.append(stamps)
    expected.objections.append(objections)
    if @is_outstanding(index) { expected.is_approved = false }
    expected.lapses.append(@lapses(index))
  }

  expected.desks = @jobs().map(job => @desk(job)).sorted()
  expected
}

fn Model.verdict_date(self) -> Text {
  today = @today else return ""
  approval = @snapshots.first_where(each => each.version == @versions.size - 1 and each.is_approved)
  if approval?.date is some(date) { ", on {date}" } else { ", as of {today}" }
}

fn Model.state(self, stage: Int) -> Text {
  if not @objections(stage).is_empty() { return "objected" }
  if @is_open(stage) { "open" } else if @is_short(stage) { "later" } else { "complete" }
}

fn Model.heading(self, mark: Mark) -> Text {
  dated = if mark.date is some(date) { "on {date} " } else { "" }
  "s{mark.stage} {mark.signature()} version {mark.version + 1} {dated}"
}

fn Model.lapses(self, stage: Int) -> List<Text> {
  var rows = List<Text>()
  stamps = @marks.filter(mark => mark.is_stamp and mark.stage == stage)
  for at, mark in stamps {
    version = @changed_in(mark) else continue
    is_replaced = stamps[at + 1..].any(next => if mark.person == mark.seat {
      next.person == mark.person
    } else {
      next.seat == mark.seat
    })

    if is_replaced or @stamps(stage).any(standing => standing.seat == mark.seat) { continue }
    if not @is_short(stage) and not @objections(stage).any(each => each.seat == mark.seat) {
      continue
    }

    reason = @changes(mark.about, mark.version, version).join(", ")
    rows.push(
      @heading(mark) + "{reason} in version {version + 1}" + @changes_since(mark.about, version)
    )
  }

  rows
}

// Returns the settings in this member's own last stamp at a step that the proposal no longer has,
// as each field and the spelling of its value.
pub fn Model.outdated(self, member: Str, step: Str) -> List<(Text, Text)> {
  stamp = @marks.last_where(
    mark => mark.is_stamp and mark.person == member and @stages[mark.stage].name == step
  ) else return []
  (then, now) = (@versions[stamp.version], @versions[@versions.size - 1])
  stamp.about.filter(field => then[field] != now[field]).map(field => (field, spelled(field, then)))
}

// Tells of those of `about` that are no longer as they were in the version `from`.
fn Model.changes_since(self, about: [Text], from: Int) -> Text {
  now = @versions.size - 1
  var told = List<Text>()
  for field in about {
    [change] = @changes([field], from, now) else continue
    last_other = @versions.find_last_where(version => version[field] != @versions[now][field])
      else panic("`from` is one")
    told.push("{change} by version {last_other + 2}")
  }

  if told.is_empty() { "" } else { "; then " + told.join(", ") }
}

fn Model.jobs(self) -> List<Job> {
  var jobs = List<Job>()
  for stage in @all_stages().filter(each => @is_open(each)) {
    if not @objections(stage).is_empty() {
      jobs.push(Job { person: "a", stage, words: "to answer with a revision" })
    }

    for member in @stages[stage].members {
      is_objecting = @objections(stage).any(mark => mark.seat == member)
      if @seat(stage, member, member) is none or not (is_objecting or @is_short(stage)) { continue }
      words = if is_objecting { "to stamp after all" } else { "to stamp" }
      jobs.push(Job { person: member, stage, words })
    }
  }

  jobs
}

// Goes back through the history for as long as the job was there. It's none if it isn't there now.
fn Model.since(self, job: Job) -> Date? {
  var date: Date? = none
  for snapshot in reverse @snapshots {
    changes = @changes(@stages[job.stage].covers, snapshot.version, @versions.size - 1)
    if not snapshot.jobs.has(job) or (job.words == "to stamp" and not changes.is_empty()) { break }
    date = snapshot.date
  }

  date
}

fn Model.due(self, job: Job) -> Date? {
  if job.words != "to stamp" { return none }
  (since, days) = (try @since(job), try @stages[job.stage].within)
  coming = later(since, 1).through(later(since, 60))
  coming.filter(date => date.weekday() <= 5 and not @holidays.has(date))[days - 1]
}

fn Model.is_late(self, job: Job) -> Bool {
  @due(job) is some(due) and @today is some(today) and due.is_before(today)
}

fn Model.desk(self, job: Job) -> Text {
  var row = "{job.person} s{job.stage} {job.words}"
  for deputy in @stages[job.stage].deputies_of(job.person) {
    if job.words.starts_with("to stamp") and @seat(job.stage, deputy, job.person) == job.person {
      row.add(", or {deputy} as deputy")
    }
  }

  if @since(job) is some(date) { row.add(" since {date}") }
  if @due(job) is some(date) { row.add(", due {date}") }
  if @is_late(job) { row.add(", LATE") }
  if @is_away(job.person)
      and @days_off.keys().last_where(each => each.0 == job.person) is some(last) {
    row.add(", away until {last.1}")
  }

  row
}
