// Made-up values for the tests.
import ./facts
import ./purchase { Cents, Code, Purchase }
import ./transaction { Transaction }

pub const start = Moment.from_seconds(1_800_000_000)

pub fn purchase(shop: Code = "grocer", cents: Cents = 1000, card: Code = "card-1") -> Purchase {
  Purchase { card, shop, category: "5411", country: "US", channel: :in_store, cents }
}

// A card's first transaction.
pub fn transaction(take bought: Purchase = purchase(), at: Moment = start) -> Transaction {
  Transaction { at, facts: facts.known_at(at, bought, []), purchase: bought }
}
