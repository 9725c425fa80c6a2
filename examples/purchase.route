# How a purchase gets approved.
field item: text
field amount: number
field vendor: text
field overseas: flag
field delivery: date

people hayashi, sato, tanaka, ito, kato, mori, abe, yamada

deputy tanaka for sato
deputy ito for kato at finance

route {
  section: sato covers item, delivery
  parallel {
    finance: 2 of ito, kato, mori covers amount
    if overseas {
      legal: abe covers vendor, overseas
    }
  }
  if amount >= 1_000_000 {
    president: yamada
  }
}
