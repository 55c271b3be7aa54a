// What a change adds to the rules that are already running: the purchases that the list decides
// differently with it than without it.
import json { Json }
import server/store
import ./purchase { Cents }
import ./rule { Action }
import ./rule_list { decide, Entry }
import ./transaction { Transaction }

// The two lists that a replay compares.
pub data Comparison {
  without_change: List<Entry>,
  with_change: List<Entry>,
  unratified: Set<Text> = Set(),  // the ids of their emergency rules, other than the change itself
}

// What each of them does with one purchase.
pub data Actions is Json { without_change: Action, with_change: Action }

pub fn Comparison.actions(self, transaction: Transaction) -> Actions {
  Actions {
    without_change: decide(@without_change, transaction.purchase, transaction.facts).action,
    with_change: decide(@with_change, transaction.purchase, transaction.facts).action,
  }
}

pub fn Actions.differ(self) -> Bool { @without_change != @with_change }

// A purchase's two pairs of actions: from the lists as they are, and with the unratified rules all
// left out.
pub data Pairs { as_listed: Actions, lasting: Actions }

pub fn Comparison.both_pairs(self, transaction: Transaction) -> Pairs {
  claim result.as_listed == @actions(transaction)
  claim result.lasting == @lasting().actions(transaction)

  (was, now) = (@verdict_of(@without_change, transaction), @verdict_of(@with_change, transaction))
  Pairs {
    as_listed: Actions { without_change: was.as_listed, with_change: now.as_listed },
    lasting: Actions { without_change: was.lasting, with_change: now.lasting },
  }
}

// What one of the lists does with a purchase, and what it would do without the unratified rules.
data Verdict { as_listed: Action, lasting: Action }

fn Comparison.verdict_of(self, list: [Entry], transaction: Transaction) -> Verdict {
  claim result.as_listed == action_of(list, transaction)
  claim result.lasting == action_of(@without_unratified(list), transaction)

  (purchase, facts) = (transaction.purchase, transaction.facts)
  at = list.find_where(entry => entry.rule.matches(purchase, facts))
    else return Verdict { as_listed: :allow, lasting: :allow }
  action = list[at].rule.action
  if not @unratified.has(list[at].id) { return Verdict { as_listed: action, lasting: action } }

  // Other writers wait while an approval runs this, so it tries no rule twice.
  next = list[at + 1..].first_where(
    entry => entry.rule.matches(purchase, facts) and not @unratified.has(entry.id)
  )
  Verdict { as_listed: action, lasting: next?.rule.action else :allow }
}

// The same comparison, with the unratified rules all left out of both lists.
pub spec fn Comparison.lasting(self) -> Comparison {
  Comparison {
    without_change: @without_unratified(@without_change),
    with_change: @without_unratified(@with_change),
  }
}

spec fn Comparison.without_unratified(self, list: [Entry]) -> [Entry] {
  list.filter(entry => not @unratified.has(entry.id))
}

// Whether the two lists decide the purchase differently.
pub spec fn Comparison.alters(self, transaction: Transaction) -> Bool {
  action_of(@without_change, transaction) != action_of(@with_change, transaction)
}

spec fn action_of(list: [Entry], transaction: Transaction) -> Action {
  decide(list, transaction.purchase, transaction.facts).action
}

// Hindsight never changes a replayed decision.
pub proof fn outcome_is_unseen(comparison: Comparison, one: Transaction, other: Transaction) {
  require one.purchase == other.purchase and one.facts == other.facts
  claim comparison.actions(one) == comparison.actions(other)
}

pub data Tally is Json { count: Int = 0, cents: Int = 0 }

fn Tally.add(edit self, cents: Cents) {
  @count += 1
  @cents += cents
}

// The unknown purchases that would add to each of these counts, if they turned out to be fraud or,
// for the last, honest.
pub data AtStake {
  extra_fraud_caught: Int = 0,
  fraud_let_through: Int = 0,
  honest_blocked: Int = 0,
}

// Gains and losses are kept apart, so that one can't hide the other.
pub data Impact {
  // Every replayed purchase is one of these three.
  fraud: Int = 0,
  honest: Int = 0,
  unknown: Int = 0,

  extra_fraud_caught: Tally = Tally {},
  fraud_let_through: Tally = Tally {},
  honest_blocked: Tally = Tally {},
  honest_unblocked: Tally = Tally {},

  // A review is work however the purchase turns out.
  reviews_added: Int = 0,
  reviews_saved: Int = 0,

  // The purchases that are decided differently, but can't be judged yet.
  unknown_changed: Int = 0,
  at_stake: AtStake = AtStake {},

  // The purchases, whatever their outcome, for which emergency rules that nobody has ratified hide
  // or alter what the change does.
  hidden_by_emergency: Int = 0,
}

// Clients see what's at stake only in a scorecard.
pub Impact is Json { skip at_stake }
pub Impact is store.Row

// Counts one purchase, and returns what each list did with it. A decline or a review stops fraud,
// but only a decline blocks an honest purchase.
pub fn Impact.add(edit self, comparison: Comparison, transaction: Transaction) -> Actions {
  claim result == comparison.actions(transaction)
  claim every figure: Figure {
    @value_of(figure) == (old self).value_of(figure) + figure.share_of(comparison, transaction)
  }

  // There's no credit for fraud that the existing list already stops.
  claim if action_of(comparison.without_change, transaction) is :decline | :review {
    @extra_fraud_caught == old @extra_fraud_caught
  }

  // An unknown outcome moves no count of fraud or of honest purchases.
  claim if transaction.outcome() is :unknown {
    self == Impact {
      ..old self,
      unknown: @unknown,
      unknown_changed: @unknown_changed,
      at_stake: @at_stake,
      reviews_added: @reviews_added,
      reviews_saved: @reviews_saved,
      hidden_by_emergency: @hidden_by_emergency,
    }
  }

  Pairs { as_listed: actions, lasting } = comparison.both_pairs(transaction)
  Actions { without_change, with_change } = actions
  amount = transaction.purchase.cents
  match transaction.outcome() {
    :fraud => {
      @fraud += 1
      if actions.differ() and without_change is :allow { @extra_fraud_caught.add(amount) }
      if actions.differ() and with_change is :allow { @fraud_let_through.add(amount) }
    }
    :honest => {
      @honest += 1
      if actions.differ() and with_change is :decline { @honest_blocked.add(amount) }
      if actions.differ() and without_change is :decline { @honest_unblocked.add(amount) }
    }
    :unknown => {
      @unknown += 1
      if actions.differ() { @unknown_changed += 1 }
      if actions.differ() and without_change is :allow { @at_stake.extra_fraud_caught += 1 }
      if actions.differ() and with_change is :allow { @at_stake.fraud_let_through += 1 }
      if actions.differ() and with_change is :decline { @at_stake.honest_blocked += 1 }
    }
  }

  if actions.differ() and with_change is :review { @reviews_added += 1 }
  if actions.differ() and without_change is :review { @reviews_saved += 1 }
  if actions != lasting and (actions.differ() or lasting.differ()) { @hidden_by_emergency += 1 }
  actions
}

pub spec fn one_if(counts: Bool) -> Int {
  if counts { 1 } else { 0 }
}

// The numbers in an Impact, so that one claim can cover them all.
pub type Figure =
  | fraud
  | honest
  | unknown
  | extra_fraud_caught(Unit)
  | fraud_let_through(Unit)
  | honest_blocked(Unit)
  | honest_unblocked(Unit)
  | reviews_added
  | reviews_saved
  | unknown_changed
  | could_be_caught
  | could_be_let_through
  | could_be_blocked
  | hidden_by_emergency

pub type Unit = purchases | cents

pub spec fn Impact.value_of(self, figure: Figure) -> Int {
  match figure {
    :fraud => @fraud
    :honest => @honest
    :unknown => @unknown
    :extra_fraud_caught(unit) => @extra_fraud_caught.value_in(unit)
    :fraud_let_through(unit) => @fraud_let_through.value_in(unit)
    :honest_blocked(unit) => @honest_blocked.value_in(unit)
    :honest_unblocked(unit) => @honest_unblocked.value_in(unit)
    :reviews_added => @reviews_added
    :reviews_saved => @reviews_saved
    :unknown_changed => @unknown_changed
    :could_be_caught => @at_stake.extra_fraud_caught
    :could_be_let_through => @at_stake.fraud_let_through
    :could_be_blocked => @at_stake.honest_blocked
    :hidden_by_emergency => @hidden_by_emergency
  }
}

spec fn Tally.value_in(self, unit: Unit) -> Int {
  if unit is :cents { @cents } else { @count }
}

// What one purchase adds to the figure.
pub spec fn Figure.share_of(self, comparison: Comparison, transaction: Transaction) -> Int {
  opaque
  was = action_of(comparison.without_change, transaction)
  now = action_of(comparison.with_change, transaction)
  match (self, transaction.outcome(), was, now) {
    (:extra_fraud_caught(unit), :fraud, :allow, :review | :decline)
      | (:fraud_let_through(unit), :fraud, :review | :decline, :allow)
      | (:honest_blocked(unit), :honest, :allow | :review, :decline)
      | (:honest_unblocked(unit), :honest, :decline, :allow | :review) => if unit is :cents {
        transaction.purchase.cents
      } else {
        1
      }
    (:fraud, :fraud, _, _)
      | (:honest, :honest, _, _)
      | (:unknown, :unknown, _, _)
      | (:could_be_caught, :unknown, :allow, :review | :decline)
      | (:could_be_let_through, :unknown, :review | :decline, :allow)
      | (:could_be_blocked, :unknown, :allow | :review, :decline)
      | (:reviews_added, _, :allow | :decline, :review)
      | (:reviews_saved, _, :review, :allow | :decline) => 1
    (:unknown_changed, :unknown, _, _) => one_if(was != now)
    (:hidden_by_emergency, _, _, _) => {
      lasting = comparison.lasting()
      is_same_pair = was == action_of(lasting.without_change, transaction)
        and now == action_of(lasting.with_change, transaction)
      one_if(not is_same_pair and (was != now or lasting.alters(transaction)))
    }
    else => 0
  }
}
