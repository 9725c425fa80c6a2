import ./samples { draft }

test "a revision changes only the fields that it names" {
  first = draft(amount: 100, vendor: "Acme")
  second = first.revised(Map.of_pairs([("amount", :number(90))]))
  expect second == Proposal { ..draft(amount: 90, vendor: "Acme"), version: 2 }
  expect second.agrees_with(first, ["vendor"])
  expect not second.agrees_with(first, ["vendor", "amount"])
}
