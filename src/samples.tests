// Made-up values for the tests.
import ./facts
import ./history_routes { PastTransaction }
import ./impact { Impact }
import ./proposal { Actor, declare_emergency, Proposal }
import ./purchase { Cents, Code, Country, Purchase }
import ./replay { Replay }
import ./review { Present }
import ./role { Role }
import ./rule { Action, Amount, Countries, Rule }
import ./rule_list { Addition, Change, Decision }
import ./terms { Terms }
import ./transaction { Outcome, Report, Transaction }

// Some weeks before a scene begins.
pub const start = Moment.from_seconds(1_800_000_000)

pub fn purchase(shop: Code = "grocer", cents: Cents = 1000, card: Code = "card-1") -> Purchase {
  Purchase { card, shop, category: "5411", country: "US", channel: :in_store, cents }
}

// A card's first transaction.
pub fn transaction(take bought: Purchase = purchase(), at: Moment = start) -> Transaction {
  Transaction {
    at,
    facts: facts.known_now(at, bought, []),
    purchase: bought,
    arrived: 0,
    source: :live(Decision { action: :allow, rule_id: none }),
  }
}

// A transaction to load, made `after` the start.
pub fn past(
  id: Code,
  after: Duration,
  outcome: Outcome = :unknown,
  known_after: Duration = 48h,
  take bought: Purchase = purchase(),
) -> PastTransaction {
  at = start + after
  report = if outcome is :unknown {
    none
  } else {
    some(Report { outcome, known_at: at + known_after })
  }

  PastTransaction { id, at, purchase: bought, report }
}

pub fn rule(action: Action, from_cents: Cents = 5000) -> Rule {
  Rule { name: "large", when: [:amount_at_least(Amount { cents: from_cents })], action }
}

pub fn adding(action: Action, from_cents: Cents = 5000) -> Change {
  :add(Addition { rule: rule(action, from_cents) })
}

pub fn purchase_in(country: Country, card: Code) -> Purchase {
  Purchase { ..purchase(cents: 900, card: card), country }
}

pub fn declining(country: Country) -> Rule {
  when = Countries { countries: Set.of([country]) }
  Rule { name: country, when: [:country_in(when)], action: :decline }
}

pub fn add_brazil() -> Change { :add(Addition { rule: declining("BR") }) }

// A new proposal of Ann's.
pub fn proposal(action: Action = :decline, terms: Terms? = none) -> Proposal {
  Proposal(Actor { id: "ann", role: :analyst, now: start }, adding(action), "a test", terms)
}

// Mia is the manager, and Pat has any other role.
pub fn actor(role: Role) -> Actor {
  Actor { id: if role is :manager { "mia" } else { "pat" }, role, now: start }
}

// Results that are fresh at the `present`.
pub fn replay(replayed: Proposal) -> Replay {
  Replay {
    at: start,
    trial_start: replayed.trial_start,
    next_event: 0,
    live_rule_ids: [],
    impact: Impact { fraud: 1 },
    examples: [],
  }
}

pub const present = Present { live_rule_ids: [], next_event: 0, has_new_outcomes: false }

// A proposal of Ann's whose trial has just begun.
pub fn on_trial(take change: Change, terms: Terms? = none) -> Proposal {
  var proposed = Proposal(Actor { id: "ann", role: :analyst, now: start }, change, "a test", terms)
  proposed.record_replay("r", replay(proposed))
  for role in [Role.analyst, :manager] { proposed.approve(actor(role), "r", present) }
  proposed
}

// A new emergency rule.
pub fn emergency(author: Str = "mia") -> Proposal {
  declare_emergency(Actor { id: author, role: :manager, now: start }, rule(:decline), "a test")
}
