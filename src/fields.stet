// The fields that a route declares, and the reading of values and conditions that have to fit them.
import ./condition { Condition, Operand, Relation }
import ./proposal { Value }
import ./tokens { Tokens }

pub type Kind = text | number | date | flag | choice(Set<Text>)
pub type Fields = Map<Text, Kind>

fn Kind.description(self) -> Text {
  match self {
    :text => "a text in quotes"
    :number => "a whole number"
    :date => "a date"
    :flag => "yes or no"
    :choice(options) => "one of " + options.map(option => Value.text(option).spelling()).join(", ")
  }
}

fn Kind.allows(self, value: Value) -> Bool {
  match (self, value) {
    (:text, :text(_)) | (:number, :number(_)) | (:date, :date(_)) | (:flag, :flag(_)) => true
    (:choice(options), :text(text)) => options.has(text)
    else => false
  }
}

pub fn read_kind(edit input: Tokens) -> Kind {
  if input.eat("text") { return :text }
  if input.eat("number") { return :number }
  if input.eat("date") { return :date }
  if input.eat("flag") { return :flag }

  start = input.offset
  if not input.eat("one") { fail input.expected("text, number, date, flag or 'one of'") }
  input.skip("of")

  var options = Set<Text>()
  loop {
    _ = options.add(input.text("a choice in quotes"))
    if not input.eat_comma() { break }
  }

  // With only one, no revision could answer an objection to the field.
  if options.size < 2 {
    fail input.error_at(start, "'one of' needs at least two choices that differ")
  }

  :choice(options)
}

pub fn read_value(edit input: Tokens, field: Str, kind: Kind) -> Value {
  found: Value? = match input.next {
    :literal(value) => copy value
    :word("yes") => :flag(true)
    :word("no") => :flag(false)
    else => none
  }

  if found is some(value) and kind.allows(value) {
    input.advance()
    return value
  }

  fail input.expected("{kind.description()} for {field}")
}

// `not` binds tightest, then `and`, and then `or`.
pub fn read_condition(edit input: Tokens, fields: Fields) -> Condition {
  var parts: List<Condition> = [read_conjunction(edit input, fields)]
  while input.eat("or") { parts.push(read_conjunction(edit input, fields)) }
  :any_of(parts)
}

fn read_conjunction(edit input: Tokens, fields: Fields) -> Condition {
  var parts: List<Condition> = [read_test(edit input, fields)]
  while input.eat("and") { parts.push(read_test(edit input, fields)) }
  :all_of(parts)
}

fn read_test(edit input: Tokens, fields: Fields) -> Condition {
  max_depth 500  // This only keeps the stack from overflowing.

  if input.eat("not") { return :negation(read_test(edit input, fields)) }
  if input.eat("(") {
    inner = read_condition(edit input, fields)
    input.skip(")")
    return inner
  }

  field = input.known_name("field", name => fields.has(name))
  kind = fields[field]
  relation = Relation.all.first_where(each => input.is_at(each.symbol)) else {
    if kind is :flag { return :comparison(field, :equal, :value(:flag(true))) }
    fail input.expected("a comparison such as == or >=")
  }

  if relation.needs_order and kind is not :number | :date {
    fail input.error("'{relation.symbol}' compares numbers or dates, and {field} is neither")
  }

  input.advance()
  :comparison(field, relation, read_operand(edit input, field, fields))
}

// Reads what `field` is compared with.
fn read_operand(edit input: Tokens, field: Str, fields: Fields) -> Operand {
  if copy input.next is :word(other) and fields.get(other) == fields[field] {
    input.advance()
    return :field(other)
  }

  :value(read_value(edit input, field, fields[field]))
}
