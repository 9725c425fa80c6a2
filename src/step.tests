import ./samples { finance }

test "members and their deputies fill seats, and nobody else does" {
  step = finance(quorum: 2)
  expect step.seat_for("ito", "ito") == "ito"
  expect step.seat_for("ueda", "kato") == "kato"
  expect step.seat_for("ueda", "ueda") is none
  expect step.seat_for("ueda", "ito") is none
  expect step.seat_for("kato", "ito") is none
}

test "a deputy who is also a member fills their own seat" {
  expect finance(quorum: 2).seat_for("ito", "kato") == "ito"
}

test "a deputy's deputy has no seat" {
  var step = finance(quorum: 2)
  step.deputies.push(Deputy { person: "wada", principal: "ueda" })
  expect step.seat_for("wada", each("ueda", "kato")) is none
}
