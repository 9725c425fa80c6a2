NOT APPROVED: version 2 of the proposal by hayashi

Proposal
  item      "Laptops"
  amount    1_050_000
  vendor    "Kite Ltd"
  overseas  yes
  delivery  2027-04-01

Route: section -> (finance & legal) -> president
  section    complete  1 of 1
  finance    open      1 of 2
  legal      complete  1 of 1
  president  later     0 of 1

On the desk of
  ito   finance  to stamp
  kato  finance  to stamp

Stamps that stand
  section  tanaka for sato  version 1  item = "Laptops", delivery = 2027-04-01
  finance  mori             version 2  amount = 1_050_000
  legal    abe              version 1  vendor = "Kite Ltd", overseas = yes

Stamps to collect again
  finance  ito  version 1  amount changed from 900_000 to 1_050_000 in version 2
