History
  line 1  hayashi submits version 1
            route: section -> (finance & legal)
            on the desk of sato
  line 3  tanaka for sato stamps section
            on the desk of ito, kato, mori, abe
  line 4  abe stamps legal
            on the desk of ito, kato, mori
  line 5  ito stamps finance
            on the desk of kato, mori
  line 6  mori objects at finance on amount: "Warranty is missing from the price"
            on the desk of hayashi, kato, mori
  line 7  hayashi revises it to version 2
            amount changed from 900_000 to 1_050_000
            the stamp by ito at finance lapses
            the objection by mori at finance is answered
            route: section -> (finance & legal) -> president
            on the desk of ito, kato, mori
  line 8  mori stamps finance
            on the desk of ito, kato

NOT APPROVED: version 2 of the proposal by hayashi

Proposal
  item      "Laptops"
  amount    1_050_000
  vendor    "Kite Ltd"
  overseas  yes
  delivery  2027-04-01

Route: section -> (finance & legal) -> president
  section    complete  1 of 1
  finance    open      1 of 2
  legal      complete  1 of 1
  president  later     0 of 1

On the desk of
  ito   finance  to stamp
  kato  finance  to stamp

Stamps that stand
  section  tanaka for sato  version 1  item = "Laptops", delivery = 2027-04-01
  finance  mori             version 2  amount = 1_050_000
  legal    abe              version 1  vendor = "Kite Ltd", overseas = yes

Stamps to collect again
  finance  ito  version 1  amount changed from 900_000 to 1_050_000 in version 2
