// Made-up values for the tests.
import ./facts
import ./history_routes { PastTransaction }
import ./proposal { Actor, declare_emergency, Proposal }
import ./purchase { Cents, Code, Purchase }
import ./rule { Action, Amount, Rule }
import ./rule_list { Addition, Change, Decision }
import ./transaction { Outcome, Report, Transaction }

// Some weeks before a scene begins.
pub const start = Moment.from_seconds(1_800_000_000)

pub fn purchase(shop: Code = "grocer", cents: Cents = 1000, card: Code = "card-1") -> Purchase {
  Purchase { card, shop, category: "5411", country: "US", channel: :in_store, cents }
}

// A card's first transaction.
pub fn transaction(take bought: Purchase = purchase(), at: Moment = start) -> Transaction {
  Transaction {
    at,
    facts: facts.known_at(at, bought, []),
    purchase: bought,
    arrived: 0,
    source: :live(Decision { action: :allow, rule_id: none }),
  }
}

// A transaction to load, made `after` the start.
pub fn past(
  id: Code,
  after: Duration,
  outcome: Outcome = :unknown,
  known_after: Duration = 48h,
  take bought: Purchase = purchase(),
) -> PastTransaction {
  at = start + after
  report = if outcome is :unknown {
    none
  } else {
    some(Report { outcome, known_at: at + known_after })
  }

  PastTransaction { id, at, purchase: bought, report }
}

pub fn rule(action: Action, from_cents: Cents = 5000) -> Rule {
  Rule { name: "large", when: [:amount_at_least(Amount { cents: from_cents })], action }
}

pub fn adding(action: Action, from_cents: Cents = 5000) -> Change {
  :add(Addition { rule: rule(action, from_cents) })
}

// A new proposal of Ann's.
pub fn proposal(action: Action = :decline) -> Proposal {
  Proposal(Actor { id: "ann", role: :analyst, now: start }, adding(action), "a test")
}

// A new emergency rule of Mia's.
pub fn emergency() -> Proposal {
  declare_emergency(Actor { id: "mia", role: :manager, now: start }, rule(:decline), "a test")
}
