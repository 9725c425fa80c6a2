import ./samples { draft, finance }

fn alone(name: Str, member: Str, covers: Str) -> Step {
  Step { name, members: [member], quorum: 1, covers: [covers] }
}

// section, then finance beside legal, and then the president from 1,000 up. ito has two seats.
fn new_sheet(amount: Int = 100) -> Sheet {
  steps = [
    alone("section", "sato", covers: "vendor"),
    finance(quorum: 2),
    alone("legal", "ito", covers: "vendor"),
    alone("president", "yamada", covers: "vendor"),
  ]
  flow = Flow.sequence([
    :step(0),
    :parallel([:step(1), :step(2)]),
    :branch(:comparison("amount", :at_least, :value(:number(1000))), :step(3), :sequence([])),
  ])
  Sheet.new(steps, flow, "hayashi", is_recused: false, values: draft(amount: amount).values)
}

fn own(person: Str, step: Size? = none) -> Actor { Actor { person, principal: person, step } }

fn Sheet.stamp_all(edit self, actors: [Actor]) {
  for actor in actors { _ = @stamp(actor) }
}

fn Sheet.set(edit self, field: Str, value: Value) {
  var edits = Map<Text, Value>()
  edits[field] = value
  @revise(edits)
}

fn approved_sheet() -> Sheet {
  var sheet = new_sheet(amount: 1000)
  sheet.stamp_all([own("sato"), own("kato"), own("mori"), own("ito"), own("yamada")])
  sheet
}

test "a revision returns the sheet only to the steps that it affects" {
  var sheet = approved_sheet()
  expect sheet.is_approved()

  sheet.set("amount", :number(2000))
  expect sheet.open_steps() == [1]

  sheet.stamp_all([own("kato"), own("ito")])
  expect sheet.is_approved()
}

test "a step that comes back onto the route keeps its stamp, unless its field changed meanwhile" {
  var sheet = approved_sheet()
  changes_vendor = each(false, true)
  sheet.set("amount", :number(5))
  if changes_vendor { sheet.set("vendor", :text("Bolt")) }
  sheet.set("amount", :number(1000))
  expect sheet.boxes[3].is_complete() == not changes_vendor
}

test "someone with the sheet at two steps has to say which they stamp" {
  var sheet = new_sheet()
  sheet.stamp_all([own("sato")])
  expect sheet.stamp(own("ito")) fails Refusal.several_steps([1, 2])
  expect sheet.stamp(own("ito", step: 2)) == Seat { step: 2, member: "ito" }
  expect sheet.stamp(own("ito")) == Seat { step: 1, member: "ito" }
}

test "a stamp out of turn is refused with its reason" {
  var sheet = new_sheet()
  expect sheet.stamp(own("ueda")) fails Refusal.no_seat
  expect sheet.stamp(own("kato")) fails Refusal.not_on_desk([(1, :not_reached)])
  expect sheet.stamp(own("yamada")) fails Refusal.not_on_desk([(3, :off_route)])

  sheet.stamp_all([own("sato"), own("kato"), own("ito", step: 1)])
  expect sheet.stamp(own("mori")) fails Refusal.not_on_desk([(1, :complete)])
}

test "an objection is about its step's fields, and other departments carry on" {
  var sheet = new_sheet()
  sheet.stamp_all([own("sato")])
  _ = sheet.object(own("mori"), "too dear", none)
  sheet.stamp_all([own("ito", step: 2), own("ito"), own("kato")])
  expect sheet.open_steps() == [1]

  sheet.set("amount", :number(90))
  sheet.stamp_all([own("ito"), own("kato")])
  expect sheet.is_approved()
}

test "an objection is taken back by the stamp of whoever made it, or of the member" {
  deputy = Actor { person: "ueda", principal: "kato" }
  (objector, stamper) = each((own("kato"), own("kato")), (deputy, deputy), (deputy, own("kato")))
  var sheet = new_sheet()
  sheet.stamp_all([own("sato")])
  _ = sheet.object(objector, "too dear", none)
  sheet.stamp_all([own("mori"), own("ito", step: 1)])
  expect not sheet.boxes[1].is_complete()

  sheet.stamp_all([stamper])
  expect sheet.boxes[1].is_complete()
}

test "the sheet is on every desk that an open step waits for" {
  var sheet = new_sheet()
  expect sheet.duties() == [Duty { person: "sato", step: 0, task: :stamp }]

  sheet.stamp_all([own("sato"), own("kato")])
  expect sheet.duties().map(duty => "{duty.person} {duty.step}") == ["ito 1", "mori 1", "ito 2"]
  expect approved_sheet().duties().is_empty()
}
