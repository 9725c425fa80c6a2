// Reads a history file. Every name and value in it is checked against the route before any of it
// is played, since a revision that was skipped as unreadable would leave stale stamps standing.
import scan { ParseError }
import ./calendar { Day }
import ./diary { Notice }
import ./fields { read_value }
import ./proposal { Value }
import ./recusal { ImpasseCheck }
import ./route { Route }
import ./sheet { Actor }
import ./tokens { Tokens }

// The `on` line that begins a dated history.
pub data Opening { line: Int, day: Day }

pub data Submission { line: Int, drafter: Text, values: Map<Text, Value> }

pub type Action =
  | stamp(Actor)
  | objection(Actor, reason: Text, fields: List<Text>?)
  | revision(Map<Text, Value>)
  | notice(Notice)

pub data Event { line: Int, action: Action }
pub data History { opening: Opening?, submission: Submission, events: List<Event> }

// A field's value after the first `count` events: that of the last revision that names it, or else
// the one that was submitted.
pub spec fn History.value_after(self, count: Int, field: Text) -> Value? {
  event = @events.get(count - 1) else return @submission.values.get(field)
  if event.action is :revision(edits) and edits.has(field) { return edits.get(field) }
  @value_after(count - 1, field)
}

// Among the first `count` events is a stamp by `person`, and since then none of `fields` has
// changed.
pub spec fn History.has_stamp(self, count: Int, person: Text, fields: [Text]) -> Bool {
  any at in 0..count {
    @events.get(at)?.action is some(:stamp(actor))
      and actor.person == person
      and every later in at..=count {
        every field in fields { @value_after(later, field) == @value_after(at, field) }
      }
  }
}

// The current day after the first `count` events: that of the last `on` line, if there is one.
pub spec fn History.day_after(self, count: Int) -> Day? {
  event = @events.get(count - 1) else return @opening?.day
  if event.action is :notice(:date(day)) { return day }
  @day_after(count - 1)
}

// The end of the person's last absence among the first `count` events, unless they've come back.
pub spec fn History.absence_after(self, count: Int, person: Text) -> Day? {
  event = @events.get(count - 1) else return none
  if event.action is :notice(:away(who, until)) and who == person { return until }
  if event.action is :notice(:back(who)) and who == person { return none }
  @absence_after(count - 1, person)
}

pub fn parse(source: Str, route: Route) -> History {
  text = tokens.normalized(source)
  var input = Tokens.new(text)
  input.skip_blank_lines()
  opening = read_opening(edit input)
  var start = input.offset
  submission = read_submission(edit input, route)
  var impasses = ImpasseCheck(route, submission.drafter)
  impasses.add_version(submission.values) catch e { fail input.error_at(start, e.message) }
  input.end_line()

  var events = List<Event>(), today = opening?.day
  while input.next is not :end {
    line = input.line
    start = input.offset
    action = read_action(edit input, route, today)
    if action is :notice(:date(day)) { today = day }
    if action is :revision(edits) {
      impasses.add_version(edits) catch e { fail input.error_at(start, e.message) }
    }

    events.push(Event { line, action })
    input.end_line()
  }

  History { opening, submission, events }
}

fn read_opening(edit input: Tokens) -> Opening? {
  line = input.line
  if not is_at_notice(input) { return none }
  if not input.eat("on") { fail undated(input) }
  day = input.day()
  input.end_line()
  Opening { line, day }
}

fn read_submission(edit input: Tokens, route: Route) -> Submission {
  line = input.line
  input.skip("submit")
  drafter = read_person(edit input, route)
  values = if input.eat(":") { read_values(edit input, route) } else { Map<Text, Value>() }
  if input.next is not :line_end | :end {
    fail input.expected(if values.is_empty() { "':'" } else { "','" })
  }

  missing = route.fields.keys().filter(field => not values.has(field))
  if not missing.is_empty() {
    fail input.error("the proposal has no value for " + missing.join(", "))
  }

  Submission { line, drafter, values }
}

// `today` is none in an undated history.
fn read_action(edit input: Tokens, route: Route, today: Day?) -> Action {
  if is_at_notice(input) {
    return :notice(read_notice(edit input, route, today else fail undated(input)))
  }

  if input.eat("stamp") { return :stamp(read_actor(edit input, route)) }
  if input.eat("revise") { return :revision(read_values(edit input, route)) }
  if not input.eat("object") {
    fail input.expected(
      if today is none {
        "stamp, object or revise"
      } else {
        "stamp, object, revise, on, away or back"
      }
    )
  }

  actor = read_actor(edit input, route)
  var about: List<Text>? = none
  if input.eat("on") {
    about = input.known_names("field", field => route.fields.has(field))
  }

  input.skip(":")
  :objection(actor, input.text("a reason in quotes"), about)
}

fn is_at_notice(input: Tokens) -> Bool { input.next is :word("on" | "away" | "back") }

fn undated(input: Tokens) -> ParseError {
  input.error("this history is undated, since it doesn't begin with 'on' and a date")
}

fn read_notice(edit input: Tokens, route: Route, today: Day) -> Notice {
  if input.eat("on") { return :date(read_day_from(edit input, today)) }
  if input.eat("back") { return :back(read_person(edit input, route)) }

  input.skip("away")
  person = read_person(edit input, route)
  input.skip("until")
  :away(person, read_day_from(edit input, today))
}

fn read_day_from(edit input: Tokens, today: Day) -> Day {
  start = input.offset
  day = input.day()
  if day >= today { return day }
  fail input.error_at(start, "this is earlier than the current day, {calendar.spelling(today)}")
}

fn read_person(edit input: Tokens, route: Route) -> Text {
  input.known_name("person", name => route.people.has(name))
}

fn read_actor(edit input: Tokens, route: Route) -> Actor {
  person = read_person(edit input, route)
  principal = if input.eat("for") { read_person(edit input, route) } else { person }
  if not input.eat("at") { return Actor { person, principal } }

  start = input.offset
  name = input.name("step")
  step = route.steps.find_where(step => step.name == name)
    else fail input.error_at(start, "there's no step named '{name}'")
  Actor { person, principal, step }
}

fn read_values(edit input: Tokens, route: Route) -> Map<Text, Value> {
  var values = Map<Text, Value>()
  loop {
    start = input.offset
    field = input.known_name("field", name => route.fields.has(name))
    if values.has(field) { fail input.error_at(start, "'{field}' is listed twice") }
    input.skip("=")
    values[field] = read_value(edit input, field, route.fields[field])
    if not input.eat_comma() { return values }
  }
}
