// The model's fields and conditions. A value is just its rank among its field's spellings, so the
// model compares Ints where the program compares numbers, dates, flags and texts.
import random { Rng }

pub type Ranks = Map<Text, Int>

pub const declarations = """
  field x: number
  field y: number
  field due: date
  field paid: date
  field rush: flag
  field kind: one of "goods", "Goods", "rent"

  """

pub const fields: List<Text> = ["x", "y", "due", "paid", "rush", "kind"]

// Neither the numbers' text nor the dates' days or months are in order.
pub fn spellings(field: Str) -> List<Text> {
  match field {
    "x" | "y" => ["-20", "9", "1_000"]
    "due" | "paid" => ["2026-12-31", "2027-01-30", "2027-02-01"]
    "rush" => ["no", "yes"]
    else => [`"goods"`, `"Goods"`, `"rent"`]
  }
}

pub fn random_rank(edit rng: Rng, field: Str) -> Int { rng.below(spellings(field).size) }

pub type Question =
  | versus_value(field: Text, symbol: Text, rank: Int)
  | versus_field(field: Text, symbol: Text, other: Text)
  | is_rush
  | opposite(Question)
  | both(Question, Question)
  | either(Question, Question)

pub fn Question.new(edit rng: Rng, depth: Int) -> Question {
  if depth > 0 and rng.chance(0.5) {
    first = Question.new(edit rng, depth - 1)
    return match rng.below(3) {
      0 => :opposite(first)
      1 => :both(first, Question.new(edit rng, depth - 1))
      else => :either(first, Question.new(edit rng, depth - 1))
    }
  }

  at = rng.below(fields.size)
  field = fields[at]
  is_ordered = field is not "rush" | "kind"
  symbol = ["==", "!=", "<", "<=", ">", ">="][rng.below(if is_ordered { 6 } else { 2 })]
  if field == "rush" and rng.chance(0.5) { return :is_rush }
  if is_ordered and rng.chance(0.4) { return :versus_field(field, symbol, fields[at ^ 1]) }
  :versus_value(field, symbol, random_rank(edit rng, field))
}

// Has parentheses only where they're needed, so that the program has to know what binds tightest.
// `binding` is 1 inside an `and`, and 2 after a `not`.
pub fn Question.written(self, binding: Int = 0) -> Text {
  (text, own_binding): (Text, Int) = match self {
    :versus_value(field, symbol, rank) => ("{field} {symbol} {spellings(field)[rank]}", 2)
    :versus_field(field, symbol, other) => ("{field} {symbol} {other}", 2)
    :is_rush => ("rush", 2)
    :opposite(inner) => ("not {inner.written(2)}", 2)
    :both(first, second) => ("{first.written(1)} and {second.written(1)}", 1)
    :either(first, second) => ("{first.written()} or {second.written()}", 0)
  }

  if own_binding < binding { "({text})" } else { text }
}

pub fn Question.answer(self, ranks: Ranks) -> Bool {
  match self {
    :versus_value(field, symbol, rank) => compares(ranks[field], symbol, rank)
    :versus_field(field, symbol, other) => compares(ranks[field], symbol, ranks[other])
    :is_rush => ranks["rush"] == 1
    :opposite(inner) => not inner.answer(ranks)
    :both(first, second) => first.answer(ranks) and second.answer(ranks)
    :either(first, second) => first.answer(ranks) or second.answer(ranks)
  }
}

fn compares(left: Int, symbol: Str, right: Int) -> Bool {
  if left == right { return symbol is "==" | "<=" | ">=" }
  symbol == "!=" or symbol.starts_with(if left < right { "<" } else { ">" })
}
