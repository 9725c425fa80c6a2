// Reads a route file. README.md describes the language.
import unicode
import ./calendar { Day }
import ./fields { Fields, read_condition, read_kind }
import ./flow { Flow }
import ./step { Deputy, Step, When, WorkingDays }
import ./tokens { Tokens }

// `flow` names each step by its position in `steps`.
pub type Route {
  pub readonly fields: Fields,
  pub readonly people: Set<Text>,
  pub readonly holidays: Set<Day>,
  pub readonly recuses_drafter: Bool,
  pub readonly steps: List<Step>,
  pub readonly flow: Flow,
}
  // No version can get through without meeting a step.
  claim @flow.is_never_empty()

// A `deputy` line. It may come before the steps that it's limited to, so each of those keeps its
// offset for an error.
data Delegation { deputy: Deputy, only_at: List<(Text, Size)> }

// What has been declared so far.
type Parser {
  input: Tokens,
  fields: Fields = Map(),
  people: Map<Text, Text> = Map(),  // Each name is under its `person_key`.
  holidays: Set<Day> = Set(),
  recuses_drafter: Bool = false,
  steps: Map<Text, Step> = Map(),
  delegations: List<Delegation> = [],
  flow: Flow? = none,
}
  claim if @flow is some(flow) { flow.is_never_empty() }

pub fn parse(source: Str) -> Route {
  text = tokens.normalized(source)
  var parser = Parser { input: Tokens.new(text) }
  parser.read_declarations() catch TooDeep(_) {
    fail parser.input.error("this is nested too deeply")
  }

  flow = copy parser.flow else fail parser.input.expected("'route'")
  parser.appoint_deputies()

  people = Set.of(parser.people.values())
  Route {
    fields: parser.fields,
    people,
    holidays: parser.holidays,
    recuses_drafter: parser.recuses_drafter,
    steps: parser.steps.values(),
    flow,
  }
}

fn Parser.read_declarations(edit self) {
  @input.skip_blank_lines()
  while @input.next is not :end {
    start = @input.offset
    if @input.eat("field") {
      if @flow is not none {
        fail @input.error_at(start, "fields have to come before the route")
      }

      @read_field()
    } else if @input.eat("people") {
      @read_people()
    } else if @input.eat("deputy") {
      @read_delegation()
    } else if @input.eat("holidays") {
      @read_holidays()
    } else if @input.eat("recuse") {
      @read_recusal()
    } else if @input.eat("route") {
      if @flow is not none {
        fail @input.error_at(start, "a file can have only one route")
      }

      flow = Flow.sequence(@read_block())
      if not flow.always_has_step() {
        fail @input.error_at(start, "this route needs a step on every way through its conditions")
      }

      @flow = flow
    } else {
      fail @input.expected("field, people, deputy, holidays or route")
    }

    @input.end_line()
  }
}

fn Parser.read_field(edit self) {
  start = @input.offset
  name = @input.name("field")
  if @fields.has(name) {
    fail @input.error_at(start, "there's already a field named '{name}'")
  }

  @input.skip(":")
  @fields[name] = read_kind(edit @input)
}

// Names that differ only in case or width share a key, so that one person can't be counted as two.
fn person_key(name: Str) -> Text { unicode.name_key(unicode.nfkc(name)) }

fn Parser.read_people(edit self) {
  loop {
    start = @input.offset
    name = @input.name("person")
    key = person_key(name)
    if @people.get(key) is some(earlier) {
      fail @input.error_at(start, "there's already a person named '{earlier}'")
    }

    @people[key] = name
    if not @input.eat_comma() { return }
  }
}

fn is_declared(people: Map<Text, Text>, name: Str) -> Bool { people.get(person_key(name)) == name }

fn Parser.read_person(edit self) -> Text {
  @input.known_name("person", name => is_declared(@people, name))
}

fn Parser.read_holidays(edit self) {
  loop {
    _ = @holidays.add(@input.day())
    if not @input.eat_comma() { return }
  }
}

fn Parser.read_recusal(edit self) {
  @input.skip("drafter")
  if @input.next is not :line_end | :end { fail @input.expected("'drafter' alone") }
  @recuses_drafter = true
}

fn Parser.read_delegation(edit self) {
  start = @input.offset
  person = @read_person()
  @input.skip("for")
  principal = @read_person()
  if person == principal {
    fail @input.error_at(start, "{person} can't be their own deputy")
  }

  var only_at = List<(Text, Size)>(), has_more = @input.eat("at")
  while has_more {
    offset = @input.offset
    only_at.push((@input.name("step"), offset))
    has_more = @input.eat_comma()
  }

  when = @read_when()
  @delegations.push(Delegation { deputy: Deputy { person, principal, when }, only_at })
}

fn Parser.read_when(edit self) -> When {
  if not @input.eat("when") { return :always }
  if @input.eat("late") { return :late }
  if not @input.eat("away") { fail @input.expected("'away', 'late' or 'away or late'") }
  if not @input.eat("or") { return :away }
  @input.skip("late")
  :away_or_late
}

fn Parser.appoint_deputies(edit self) {
  for delegation in @delegations {
    deputy = delegation.deputy
    if delegation.only_at.is_empty() {
      for _, edit step in @steps {
        if step.members.has(deputy.principal) { step.appoint(deputy) }
      }
    }

    for (name, offset) in delegation.only_at {
      edit step =
        @steps.get(name) else fail @input.error_at(offset, "there's no step named '{name}'")
      if not step.members.has(deputy.principal) {
        fail @input.error_at(offset, "{deputy.principal} has no seat at {name}")
      }

      step.appoint(deputy)
    }
  }
}

fn Parser.read_block(edit self) -> List<Flow> {
  @input.skip("\{")
  @input.skip_blank_lines()
  var parts = List<Flow>()
  while not @input.eat("}") {
    if @input.next is :end { fail @input.expected("'}'") }
    parts.push(@read_part())
    if not @input.is_at("}") { @input.end_line() }
  }

  parts
}

fn Parser.read_part(edit self) -> Flow {
  max_depth 500  // This only keeps the stack from overflowing.

  if @input.eat("sequence") { return :sequence(@read_block()) }
  if @input.eat("parallel") { return :parallel(@read_block()) }
  if not @input.eat("if") { return @read_step() }

  condition = read_condition(edit @input, @fields)
  then = Flow.sequence(@read_block())
  if not @input.eat("else") { return :branch(condition, then, :sequence([])) }
  :branch(condition, then, if @input.is_at("if") { @read_part() } else { :sequence(@read_block()) })
}

fn Parser.read_step(edit self) -> Flow {
  start = @input.offset
  if @input.is_at("else") {
    fail @input.error("'else' goes on the same line as the '}' before it")
  }

  name = @input.name("step")
  if @steps.has(name) {
    fail @input.error_at(start, "there's already a step named '{name}'")
  }

  @input.skip(":")

  (quorum, members) = @read_members()
  covers = if @input.eat("covers") and not @input.eat("all") {
    @input.known_names("field", field => @fields.has(field))
  } else {
    @fields.keys()
  }

  within = @read_deadline()
  index = @steps.size

  // allow(slow-guard): it runs once for each step, and only compares that step's members.
  @steps[name] = Step { name, members, quorum, covers, within }
  :step(index)
}

fn Parser.read_deadline(edit self) -> WorkingDays? {
  if not @input.eat("within") { return none }
  :literal(:number(number)) = copy @input.next else fail @input.expected("a number of days")
  days = WorkingDays.of(number) else fail @input.error("a deadline has to be from 1 to 365 days")
  @input.advance()
  if not @input.eat("day") { @input.skip("days") }
  days
}

// Reads one person, or a list of them after `2 of`, `any of` or `all of`. Returns the quorum too.
fn Parser.read_members(edit self) -> (Int, List<Text>) {
  start = @input.offset
  count: Int? = match @input.next {
    :literal(:number(number)) => number
    :word("any") => 1
    :word("all") => none
    else => {
      person = @read_person()
      if not @input.is_at(",") { return (1, [person]) }
      fail @input.error_at(start, "say how many have to stamp, with 'all of', 'any of' or '2 of'")
    }
  }

  @input.advance()
  @input.skip("of")

  members = @input.known_names("person", name => is_declared(@people, name))
  quorum = count else members.size
  if not (1 <= quorum <= members.size) {
    fail @input.error_at(start, "this quorum has to be from 1 to {members.size}")
  }

  (quorum, members)
}
