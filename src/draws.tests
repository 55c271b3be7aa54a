// Random purchases, rules and changes. There are few values of each kind, so that purchases often
// tie, overlap, and land on the edge of a window or of a rule's limit.
import random { Rng }
import ./facts { Window }
import ./purchase { Category, Cents, Channel, Code, Country, Purchase }
import ./rule { Action, Amount, Categories, Condition, Countries, Rule, Shops, Threshold }
import ./rule_list { Addition, Change, Removal, Replacement }
import ./terms { Count, Rate, Terms }

const cards: List<Code> = ["red", "blue"]
const shops: List<Code> = ["grocer", "baker", "jeweler", "casino"]
const categories: List<Category> = ["5411", "7995"]
const countries: List<Country> = ["US", "FR", "JP"]
const amounts: List<Cents> = [0, 999, 1000, 2500]

pub fn one_of<T: Copy>(edit rng: Rng, items: [T]) -> T { items[rng.below(items.size)] }

// These add up to the lengths of the windows.
pub fn gap(edit rng: Rng) -> Duration { one_of(edit rng, [0s, 0s, 5m, 5m, 10m, 50m, 1h, 23h, 24h]) }

pub fn purchase(edit rng: Rng) -> Purchase {
  Purchase {
    card: one_of(edit rng, cards),
    shop: one_of(edit rng, shops),
    category: one_of(edit rng, categories),
    country: one_of(edit rng, countries),
    channel: one_of(edit rng, Channel.all),
    cents: one_of(edit rng, amounts),
  }
}

fn condition(edit rng: Rng) -> Condition {
  amount = Amount { cents: one_of(edit rng, amounts) }
  listed = Countries { countries: Set.of(rng.sample(countries, 2)) }
  times = Threshold { at_least: rng.between(1, 3), within: one_of(edit rng, Window.all) }
  conditions: List<Condition> = [
    :amount_at_least(amount),
    :amount_below(amount),
    :shop_in(Shops { shops: Set.of(rng.sample(shops, 2)) }),
    :category_in(Categories { categories: Set.of(rng.sample(categories, 1)) }),
    :country_in(listed),
    :country_not_in(listed),
    :online,
    :in_store,
    :familiar_shop,
    :unfamiliar_shop,
    :known_fraud_on_card,
    :purchases(times),
    :unfamiliar_purchases(times),
    :cents_spent(Threshold { ..times, at_least: 1000 * times.at_least }),
  ]

  one_of(edit rng, conditions)
}

pub fn rule(edit rng: Rng) -> Rule {
  var when: List<Condition> = [condition(edit rng)]
  if rng.chance(0.5) { when.push(condition(edit rng)) }
  Rule { name: "drawn", when, action: one_of(edit rng, Action.all) }
}

// A change to a list that has these rules.
pub fn change(edit rng: Rng, rule_ids: [Text]) -> Change {
  drawn = rule(edit rng)
  rule_id = rng.choice(rule_ids) else return :add(Addition { rule: drawn })
  changes: List<Change> = [
    :add(Addition { rule: drawn }),
    :add(Addition { rule: drawn, before: rule_id }),
    :replace(Replacement { rule_id, rule: drawn }),
    :remove(Removal { rule_id }),
  ]

  one_of(edit rng, changes)
}

// Most terms are left out, or few trials would meet them all.
pub fn terms(edit rng: Rng) -> Terms? {
  counts: List<Count?> = [none, none, none, none, none, 0, 1, 2]
  rates: List<Rate?> = [none, none, none, none, none, 0, 2500, 5000]
  drawn = Terms {
    min_hours: one_of(edit rng, counts),
    min_purchases: one_of(edit rng, counts),
    min_fraud_caught: one_of(edit rng, counts),
    max_fraud_let_through_per_10k: one_of(edit rng, rates),
    max_honest_blocked_per_10k: one_of(edit rng, rates),
    max_reviews_added_per_10k: one_of(edit rng, rates),
  }

  if drawn == Terms {} { none } else { drawn }
}
