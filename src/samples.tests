// Values that the tests of several modules share.
import ./proposal { Proposal, Value }
import ./step { Deputy, Step }

pub fn draft(amount: Int = 100, vendor: Str = "Acme") -> Proposal {
  values: Map<Text, Value> =
    Map.of_pairs([("amount", Value.number(amount)), ("vendor", Value.text(vendor))])
  Proposal { version: 1, values }
}

// A step with a deputy from outside it, ueda, and one from among its members, ito.
pub fn finance(quorum: Int) -> Step {
  Step {
    name: "finance",
    members: ["ito", "kato", "mori"],
    quorum,
    covers: ["amount"],
    deputies: [
      Deputy { person: "ueda", principal: "kato" },
      Deputy { person: "ueda", principal: "mori" },
      Deputy { person: "ito", principal: "kato" },
    ],
  }
}
