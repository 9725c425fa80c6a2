import ./samples { draft, finance }

fn finance_box(quorum: Int) -> StampBox {
  StampBox.new(finance(quorum), recused: none, proposal: Frozen.of(draft()))
}

test "a quorum is met by enough different people" {
  var box = finance_box(quorum: 2)
  box.stamp("ueda", "kato")
  expect box.obstacle("ueda", "mori") is some(:counted_already(_))
  expect box.obstacle("kato", "kato") is some(:seat_taken(_))
  expect box.obstacle("wada", "mori") is some(:no_authority)
  expect not box.is_complete()

  box.stamp("mori", "mori")
  expect box.is_complete()
}

test "a stamp survives an edit to a field that it doesn't cover" {
  var box = finance_box(quorum: 1)
  box.stamp("ito", "ito")
  box.revise(Frozen.of(draft(vendor: "Bolt")))
  expect box.is_complete() and box.lapses.is_empty()
}

test "a stamp lapses with its field, and stays lapsed when the field is changed back" {
  var box = finance_box(quorum: 1)
  box.stamp("ito", "ito")
  box.revise(Frozen.of(draft(amount: 90)))
  box.revise(Frozen.of(draft()))
  expect not box.is_complete()
  expect box.lapses.map(lapse => lapse.cause.value) == [draft(amount: 90)]

  box.stamp("ito", "ito")
  expect box.is_complete() and box.lapses.is_empty()
}

fn objection(person: Str, seat: Str, field: Str = "amount") -> Objection {
  Objection { person, seat, reason: "too dear", about: draft().settings([field]) }
}

test "an objection holds up a quorum until it's withdrawn" {
  var box = finance_box(quorum: 1)
  box.object(objection("mori", "mori"))
  box.stamp("ito", "ito")
  expect box.obstacle("ueda", "mori") is some(:seat_objects(_))
  expect not box.is_complete()

  box.withdraw(each => each.belongs_to("mori"))
  box.stamp("mori", "mori")
  expect box.is_complete()
}

test "only a change to its own field answers an objection" {
  var box = finance_box(quorum: 1)
  box.object(objection("mori", "mori", field: "vendor"))
  box.revise(Frozen.of(draft(amount: 90)))
  expect box.holding.objections.size == 1

  box.revise(Frozen.of(draft(amount: 90, vendor: "Bolt")))
  expect box.holding.objections.is_empty() and not box.is_complete()
}

test "a step waits for its empty seats, and once it has its quorum, only for those that object" {
  var box = finance_box(quorum: 1)
  box.object(objection("ueda", "mori"))
  expect box.awaited() == ["ito", "kato", "mori"]

  box.stamp("ito", "ito")
  expect box.awaited() == ["mori"]
}

test "a member can't take another member's seat" {
  box = finance_box(quorum: 3)
  expect box.obstacle("ito", "kato") is some(:no_authority)
}
