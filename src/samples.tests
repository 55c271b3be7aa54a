// Made-up values for the tests.
import ./purchase { Cents, Code, Purchase }

pub fn purchase(shop: Code = "grocer", cents: Cents = 1000, card: Code = "card-1") -> Purchase {
  Purchase { card, shop, category: "5411", country: "US", channel: :in_store, cents }
}
