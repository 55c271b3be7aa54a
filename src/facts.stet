// What was known about a card at the moment of a purchase. Facts are worked out once, as the
// purchase is recorded, and are all that a rule ever sees of the card, whether live or in a replay.
// A live purchase gets them from `known_now`, and a loaded one from `Summary.facts`.
part card_summary

import json { Json }
import ./purchase { Cents, Code, Purchase }
import ./transaction { Report, Transaction }

// A stretch of time that ends at the purchase.
pub table Window | length: Duration {
  ten_minutes    | 10m
  hour           | 1h
  day            | 24h
  week           | 168h
}

pub Window is Json

// A card's purchases in one window, including the one being decided and any that were declined.
pub data Activity is Json { purchases: Int, unfamiliar_purchases: Int, cents: Int }

pub data Facts is Json {
  is_unfamiliar_shop: Bool,
  has_known_fraud: Bool,
  ten_minutes: Activity,
  hour: Activity,
  day: Activity,
  week: Activity,
}

pub fn Facts.activity(self, window: Window) -> Activity {
  match window {
    :ten_minutes => @ten_minutes
    :hour => @hour
    :day => @day
    :week => @week
  }
}

// If one visit made a shop familiar at once, a burst at a single new shop would count only once.
const familiar_after = 24h

// The facts of a purchase that is happening now. `history` is the card's other transactions, in any
// order. The purchase comes after every report there, though their dates may not show it: two
// changes can share a millisecond, and the clock can be set back.
pub fn known_now(now: Moment, purchase: Purchase, history: [Transaction]) -> Facts {
  claim result.describe_spending(now, purchase, history)
  claim result.has_known_fraud == history.any(other => other.outcome() is :fraud)

  is_unfamiliar_shop = not history.any(
    other => now - other.at >= familiar_after and other.purchase.shop == purchase.shop
  )
  has_known_fraud = history.any(other => other.outcome() is :fraud)
  prove every length: Duration {
    totals_of(history.map(spend_of), now, length) == recent(history, now, length)
  } by {
    spends_add_up(history, now, length)
  }

  Facts(
    Spend { at: now, cents: purchase.cents, is_unfamiliar_shop },
    history.map(spend_of),
    has_known_fraud,
  )
}

// What a window needs to know of a purchase.
data Spend { at: Moment, cents: Cents, is_unfamiliar_shop: Bool }

fn spend_of(transaction: Transaction) -> Spend {
  Spend {
    at: transaction.at,
    cents: transaction.purchase.cents,
    is_unfamiliar_shop: transaction.facts.is_unfamiliar_shop,
  }
}

fn Facts.new(own: Spend, others: [Spend], has_known_fraud: Bool) -> Facts {
  Facts {
    is_unfamiliar_shop: own.is_unfamiliar_shop,
    has_known_fraud,
    ten_minutes: own.plus_recent(others, :ten_minutes),
    hour: own.plus_recent(others, :hour),
    day: own.plus_recent(others, :day),
    week: own.plus_recent(others, :week),
  }
}

fn Spend.plus_recent(self, others: [Spend], window: Window) -> Activity {
  spec totals = totals_of(others, @at, window.length)

  claim result.purchases == totals.purchases + 1
  claim result.unfamiliar_purchases
    == totals.unfamiliar_purchases + (if @is_unfamiliar_shop { 1 } else { 0 })
  claim result.cents == totals.cents + @cents

  var activity = Activity { purchases: 0, unfamiliar_purchases: 0, cents: 0 }
  activity.add(self)
  for other in others {
    if window.holds(other.at, @at) { activity.add(other) }
  }

  activity
}

fn Activity.add(edit self, spend: Spend) {
  @purchases += 1
  if spend.is_unfamiliar_shop { @unfamiliar_purchases += 1 }
  @cents += spend.cents
}

fn Window.holds(self, time: Moment, end: Moment) -> Bool { time <= end and end - time < @length }

// Whether these are the facts of a past purchase at `at`, given its card's other transactions.
pub spec fn Facts.follow_from(
  self,
  at: Moment,
  purchase: Purchase,
  history: [Transaction],
) -> Bool {
  opaque
  @describe_spending(at, purchase, history)
    and @has_known_fraud
      == history.any(other => other.at <= at and other.outcome_before(at) is :fraud)
}

// The same of every fact but `has_known_fraud`, for a past purchase or a live one.
pub spec fn Facts.describe_spending(
  self,
  at: Moment,
  purchase: Purchase,
  history: [Transaction],
) -> Bool {
  opaque
  @is_unfamiliar_shop
      == history.all(other => other.purchase.shop != purchase.shop or at - other.at < 24h)
    and @counts(@ten_minutes, purchase, recent(history, at, 10m))
    and @counts(@hour, purchase, recent(history, at, 1h))
    and @counts(@day, purchase, recent(history, at, 24h))
    and @counts(@week, purchase, recent(history, at, 168h))
}

spec data Totals { purchases: Int, unfamiliar_purchases: Int, cents: Int }

spec fn recent(history: [Transaction], at: Moment, length: Duration) -> Totals {
  opaque
  inside = history.filter(other => other.at <= at and at - other.at < length)
  Totals {
    purchases: inside.size,
    unfamiliar_purchases: inside.count(other => other.facts.is_unfamiliar_shop),
    cents: inside.sum(other => other.purchase.cents),
  }
}

spec fn totals_of(spends: [Spend], at: Moment, length: Duration) -> Totals {
  opaque
  inside = spends.filter(other => other.at <= at and at - other.at < length)
  Totals {
    purchases: inside.size,
    unfamiliar_purchases: inside.count(other => other.is_unfamiliar_shop),
    cents: inside.sum(other => other.cents),
  }
}

spec fn Facts.counts(self, activity: Activity, purchase: Purchase, others: Totals) -> Bool {
  activity.purchases == others.purchases + 1
    and activity.unfamiliar_purchases
      == others.unfamiliar_purchases + (if @is_unfamiliar_shop { 1 } else { 0 })
    and activity.cents == others.cents + purchase.cents
}

// The order of the history makes no difference.
pub proof fn order_is_unseen(
  facts: Facts,
  at: Moment,
  purchase: Purchase,
  one: [Transaction],
  other: [Transaction],
) {
  require is_permutation(one, other) and facts.follow_from(at, purchase, one)
  claim facts.follow_from(at, purchase, other)

  prove every length: Duration { recent(one, at, length) == recent(other, at, length) } by {
    same_recent(one, other, at, length)
  }
}

proof fn same_recent(one: [Transaction], other: [Transaction], at: Moment, length: Duration) {
  require is_permutation(one, other)
  claim recent(one, at, length) == recent(other, at, length)

  permutation_filter(one, other, it => it.at <= at and at - it.at < length)
}

proof fn spends_add_up(history: [Transaction], at: Moment, length: Duration) {
  claim totals_of(history.map(spend_of), at, length) == recent(history, at, length)

  if history.last() is some(last) {
    front = history[..history.size - 1]
    spends_add_up(front, at, length)
    adds_alike(front.map(spend_of), front, last, at, length)
  }
}

proof fn adds_alike(
  spends: [Spend],
  history: [Transaction],
  new: Transaction,
  at: Moment,
  length: Duration,
) {
  require totals_of(spends, at, length) == recent(history, at, length)
  claim totals_of(spends + [spend_of(new)], at, length) == recent(history + [new], at, length)
}
