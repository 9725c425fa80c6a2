submit hayashi: item = "Laptops", amount = 900_000, vendor = "Kite Ltd",
  overseas = yes, delivery = 2027-04-01
stamp tanaka for sato
stamp abe
stamp ito
object mori: "Warranty is missing from the price"
revise amount = 1_050_000
stamp mori
