import ./samples { draft, finance }

fn finance_box(quorum: Int) -> StampBox { StampBox.new(finance(quorum), Frozen.of(draft())) }

test "a quorum is met by enough different people" {
  var box = finance_box(quorum: 2)
  box.stamp("ueda", "kato")
  expect box.stamp("ueda", "mori") fails :counted_already(_)
  expect box.stamp("kato", "kato") fails :seat_taken(_)
  expect box.stamp("wada", "mori") fails :no_authority
  expect not box.is_complete()

  box.stamp("mori", "mori")
  expect box.is_complete()
}

test "a stamp survives an edit to a field that it doesn't cover" {
  var box = finance_box(quorum: 1)
  box.stamp("ito", "ito")
  box.revise(Frozen.of(draft(vendor: "Bolt")))
  expect box.is_complete() and box.lapses.is_empty()
}

test "a stamp lapses with its field, and stays lapsed when the field is changed back" {
  var box = finance_box(quorum: 1)
  box.stamp("ito", "ito")
  box.revise(Frozen.of(draft(amount: 90)))
  box.revise(Frozen.of(draft()))
  expect not box.is_complete()
  expect box.lapses.map(lapse => lapse.cause.value) == [draft(amount: 90)]

  box.stamp("ito", "ito")
  expect box.is_complete() and box.lapses.is_empty()
}
