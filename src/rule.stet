// A fraud rule: some conditions, and what to do with a purchase that meets them all.
import json { Json }
import ./facts { Facts, Window }
import ./purchase { Category, Cents, Code, Country, Purchase }

pub type Action = allow | review | decline
pub Action is Json

pub type Name = Text
  where not it.is_blank() and it.char_count() <= 100, "must be 1 to 100 characters"

pub type Conditions = List<Condition> where 1 <= it.size <= 10, "must have 1 to 10 items"
pub data Rule is Json { name: Name, when: Conditions, action: Action }

pub type Condition =
  | amount_at_least(Amount)
  | amount_below(Amount)
  | shop_in(Shops)
  | category_in(Categories)
  | country_in(Countries)
  | country_not_in(Countries)
  | online
  | in_store
  | familiar_shop
  | unfamiliar_shop
  | known_fraud_on_card
  | purchases(Threshold)
  | unfamiliar_purchases(Threshold)
  | cents_spent(Threshold)

pub Condition is Json { tag = :member("type") }

pub data Amount { cents: Cents }
pub data Shops { shops: Set<Code> } where 1 <= shops.size <= 100, "must have 1 to 100 shops"

pub data Categories { categories: Set<Category> }
  where 1 <= categories.size <= 100, "must have 1 to 100 categories"

pub data Countries { countries: Set<Country> }
  where 1 <= countries.size <= 100, "must have 1 to 100 countries"

pub type Positive = Int where it >= 1
pub data Threshold { at_least: Positive, within: Window }

// A rule isn't given the transaction, so it can't see how the purchase turned out.
pub fn Rule.matches(self, purchase: Purchase, facts: Facts) -> Bool {
  @when.all(condition => condition.holds(purchase, facts))
}

fn Condition.holds(self, purchase: Purchase, facts: Facts) -> Bool {
  match self {
    :amount_at_least(amount) => purchase.cents >= amount.cents
    :amount_below(amount) => purchase.cents < amount.cents
    :shop_in(listed) => listed.shops.has(purchase.shop)
    :category_in(listed) => listed.categories.has(purchase.category)
    :country_in(listed) => listed.countries.has(purchase.country)
    :country_not_in(listed) => not listed.countries.has(purchase.country)
    :online => purchase.channel is :online
    :in_store => purchase.channel is :in_store
    :familiar_shop => not facts.is_unfamiliar_shop
    :unfamiliar_shop => facts.is_unfamiliar_shop
    :known_fraud_on_card => facts.has_known_fraud
    :purchases(limit) => facts.activity(limit.within).purchases >= limit.at_least
    :unfamiliar_purchases(limit) =>
      facts.activity(limit.within).unfamiliar_purchases >= limit.at_least
    :cents_spent(limit) => facts.activity(limit.within).cents >= limit.at_least
  }
}
