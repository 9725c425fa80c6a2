// A proposal is a set of named values. Each revision makes a new version of it.
import time { Date }

pub type Value = text(Text) | number(Int) | date(Date) | flag(Bool)

// Returns the value as it's written in a history.
pub fn Value.spelling(self) -> Text {
  match self {
    :text(text) => `"` + text.replace(`\`, `\\`).replace(`"`, `\"`) + `"`
    :number(number) => number.with_commas().replace(",", "_")
    :date(date) => "{date}"
    :flag(is_set) => if is_set { "yes" } else { "no" }
  }
}

pub data Proposal { version: Int, values: Map<Text, Value> }

pub data Change { field: Text, before: Value, after: Value }

// Returns how those of `fields` that differ in `later` have changed.
pub fn Proposal.changes(self, later: Proposal, fields: [Text]) -> List<Change> {
  claim every change in result {
    fields.has(change.field)
      and @values.get(change.field) == change.before
      and later.values.get(change.field) == change.after
      and change.before != change.after
  }

  claim every field in fields {
    @values.get(field) == later.values.get(field) or any change in result { change.field == field }
  }

  fields
    .map(field => Change { field, before: @values[field], after: later.values[field] })
    .filter(change => change.before != change.after)
}

// Returns whether each of `fields` has the same value in both versions.
pub fn Proposal.agrees_with(self, other: Proposal, fields: [Text]) -> Bool {
  claim result == every field in fields { @values.get(field) == other.values.get(field) }

  fields.all(field => @values.get(field) == other.values.get(field))
}

pub data Setting { field: Text, value: Value }

// Returns each of `fields` with the value that it has in this version.
pub fn Proposal.settings(self, fields: [Text]) -> List<Setting> {
  claim result.map(each => each.field) == fields
  claim every other: Proposal { other.has_all(result) == @agrees_with(other, fields) }
  claim every others: List<Setting> {
    if others.map(each => each.field) == fields and @has_all(others) { others == result }
  }

  fields.map(field => Setting { field, value: @values[field] })
}

pub fn Proposal.has_all(self, settings: [Setting]) -> Bool {
  settings.all(each => @values.get(each.field) == each.value)
}

// Returns the next version, in which the fields that `edits` doesn't name keep their values.
pub fn Proposal.revised(self, edits: Map<Text, Value>) -> Proposal {
  claim result.version == @version + 1
  claim every field: Text {
    result.values.get(field) == if edits.has(field) { edits.get(field) } else { @values.get(field) }
  }

  var next = copy self
  next.revise(edits)
  next
}

// Becomes the next version in place, so the values that stay aren't copied.
pub fn Proposal.revise(edit self, edits: Map<Text, Value>) {
  @version += 1
  for field, value in edits { @values[field] = value }
}
