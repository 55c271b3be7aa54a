// What a change adds to the rules that are already running: the purchases that the list decides
// differently with it than without it.
import json { Json }
import server/store
import ./purchase { Cents }
import ./rule { Action }
import ./rule_list { decide, Entry }
import ./transaction { Transaction }

// The two lists that a replay compares.
pub data Comparison {
  without_change: List<Entry>,
  with_change: List<Entry>,
  unratified: Set<Text> = Set(),  // the ids of their emergency rules, other than the change itself
}

// What each of them does with one purchase.
pub data Actions is Json { without_change: Action, with_change: Action }

pub fn Comparison.actions(self, transaction: Transaction) -> Actions {
  Actions {
    without_change: decide(@without_change, transaction.purchase, transaction.facts).action,
    with_change: decide(@with_change, transaction.purchase, transaction.facts).action,
  }
}

pub fn Actions.differ(self) -> Bool { @without_change != @with_change }

// The same, and then what they would do with the unratified rules all left out.
pub fn Comparison.both_pairs(self, transaction: Transaction) -> (Actions, Actions) {
  claim result.0 == @actions(transaction)
  claim result.1 == @lasting_actions(transaction)

  (was, lasting_was) = @actions_of(@without_change, transaction)
  (now, lasting_now) = @actions_of(@with_change, transaction)
  (
    Actions { without_change: was, with_change: now },
    Actions { without_change: lasting_was, with_change: lasting_now },
  )
}

// What one of the lists does with a purchase, and what it would do without the unratified rules.
fn Comparison.actions_of(self, list: [Entry], transaction: Transaction) -> (Action, Action) {
  claim result.0 == decide(list, transaction.purchase, transaction.facts).action
  claim result.1 == decide(@lasting(list), transaction.purchase, transaction.facts).action

  (purchase, facts) = (transaction.purchase, transaction.facts)
  at = list.find_where(entry => entry.rule.matches(purchase, facts)) else return (:allow, :allow)
  action = list[at].rule.action
  if not @unratified.has(list[at].id) { return (action, action) }

  // Other writers wait while an approval runs this, so it tries no rule twice.
  next = list[at + 1..].first_where(
    entry => entry.rule.matches(purchase, facts) and not @unratified.has(entry.id)
  )
  (action, next?.rule.action else :allow)
}

pub spec fn Comparison.lasting(self, list: [Entry]) -> [Entry] {
  list.filter(entry => not @unratified.has(entry.id))
}

pub spec fn Comparison.lasting_actions(self, transaction: Transaction) -> Actions {
  (purchase, facts) = (transaction.purchase, transaction.facts)
  Actions {
    without_change: decide(@lasting(@without_change), purchase, facts).action,
    with_change: decide(@lasting(@with_change), purchase, facts).action,
  }
}

// Hindsight never changes a replayed decision.
pub proof fn outcome_is_unseen(comparison: Comparison, one: Transaction, other: Transaction) {
  require one.purchase == other.purchase and one.facts == other.facts
  claim comparison.actions(one) == comparison.actions(other)
}

pub data Tally is Json { count: Int = 0, cents: Int = 0 }

fn Tally.add(edit self, cents: Cents) {
  @count += 1
  @cents += cents
}

// The unknown purchases that would add to each of these counts, if they turned out to be fraud or,
// for the last, honest.
pub data AtStake {
  extra_fraud_caught: Int = 0,
  fraud_let_through: Int = 0,
  honest_blocked: Int = 0,
}

// Gains and losses are kept apart, so that one can't hide the other.
pub data Impact {
  // Every replayed purchase is one of these three.
  fraud: Int = 0,
  honest: Int = 0,
  unknown: Int = 0,

  extra_fraud_caught: Tally = Tally {},
  fraud_let_through: Tally = Tally {},
  honest_blocked: Tally = Tally {},
  honest_unblocked: Tally = Tally {},

  // A review is work however the purchase turns out.
  reviews_added: Int = 0,
  reviews_saved: Int = 0,

  // The purchases that are decided differently, but can't be judged yet.
  unknown_changed: Int = 0,
  at_stake: AtStake = AtStake {},

  // The purchases, whatever their outcome, for which emergency rules that nobody has ratified hide
  // or alter what the change does.
  hidden_by_emergency: Int = 0,
}

// Clients see what's at stake only in a scorecard.
pub Impact is Json { skip at_stake }
pub Impact is store.Row

// Counts one purchase, and returns what each list did with it. A decline or a review stops fraud,
// but only a decline blocks an honest purchase.
pub fn Impact.add(edit self, comparison: Comparison, transaction: Transaction) -> Actions {
  spec was = decide(comparison.without_change, transaction.purchase, transaction.facts).action
  spec now = decide(comparison.with_change, transaction.purchase, transaction.facts).action
  spec is_fraud = transaction.outcome() is :fraud
  spec is_honest = transaction.outcome() is :honest
  spec cents = transaction.purchase.cents

  claim result == comparison.actions(transaction)
  claim grew(
    old @extra_fraud_caught,
    @extra_fraud_caught,
    cents,
    is_fraud and was is :allow and now is not :allow,
  )
  claim grew(
    old @fraud_let_through,
    @fraud_let_through,
    cents,
    is_fraud and was is not :allow and now is :allow,
  )
  claim grew(
    old @honest_blocked,
    @honest_blocked,
    cents,
    is_honest and was is not :decline and now is :decline,
  )
  claim grew(
    old @honest_unblocked,
    @honest_unblocked,
    cents,
    is_honest and was is :decline and now is not :decline,
  )
  claim @reviews_added == old @reviews_added + one_if(was is not :review and now is :review)
  claim @reviews_saved == old @reviews_saved + one_if(was is :review and now is not :review)
  claim @fraud == old @fraud + one_if(is_fraud) and @honest == old @honest + one_if(is_honest)
  claim @fraud + @honest + @unknown == old @fraud + old @honest + old @unknown + 1

  claim every figure: Figure {
    @value_of(figure) == (old self).value_of(figure) + figure.share_of(comparison, transaction)
  }

  // There's no credit for fraud that the existing list already stops.
  claim if was is :decline | :review { @extra_fraud_caught == old @extra_fraud_caught }

  // An unknown outcome moves no count of fraud or of honest purchases.
  claim if transaction.outcome() is :unknown {
    self == Impact {
      ..old self,
      unknown: @unknown,
      unknown_changed: @unknown_changed,
      at_stake: @at_stake,
      reviews_added: @reviews_added,
      reviews_saved: @reviews_saved,
      hidden_by_emergency: @hidden_by_emergency,
    }
  }

  (actions, lasting) = comparison.both_pairs(transaction)
  Actions { without_change, with_change } = actions
  amount = transaction.purchase.cents
  match transaction.outcome() {
    :fraud => {
      @fraud += 1
      if actions.differ() and without_change is :allow { @extra_fraud_caught.add(amount) }
      if actions.differ() and with_change is :allow { @fraud_let_through.add(amount) }
    }
    :honest => {
      @honest += 1
      if actions.differ() and with_change is :decline { @honest_blocked.add(amount) }
      if actions.differ() and without_change is :decline { @honest_unblocked.add(amount) }
    }
    :unknown => {
      @unknown += 1
      if actions.differ() { @unknown_changed += 1 }
      if actions.differ() and without_change is :allow { @at_stake.extra_fraud_caught += 1 }
      if actions.differ() and with_change is :allow { @at_stake.fraud_let_through += 1 }
      if actions.differ() and with_change is :decline { @at_stake.honest_blocked += 1 }
    }
  }

  if actions.differ() and with_change is :review { @reviews_added += 1 }
  if actions.differ() and without_change is :review { @reviews_saved += 1 }
  if actions != lasting and (actions.differ() or lasting.differ()) { @hidden_by_emergency += 1 }
  actions
}

pub spec fn one_if(counts: Bool) -> Int {
  if counts { 1 } else { 0 }
}

spec fn grew(before: Tally, after: Tally, cents: Int, counts: Bool) -> Bool {
  after.count == before.count + one_if(counts)
    and after.cents == before.cents + one_if(counts) * cents
}

// The numbers in an Impact, so that one claim can cover them all.
pub type Figure =
  | fraud
  | honest
  | unknown
  | extra_fraud_caught(Unit)
  | fraud_let_through(Unit)
  | honest_blocked(Unit)
  | honest_unblocked(Unit)
  | reviews_added
  | reviews_saved
  | unknown_changed
  | could_be_caught
  | could_be_let_through
  | could_be_blocked
  | hidden_by_emergency

pub type Unit = purchases | cents

pub spec fn Impact.value_of(self, figure: Figure) -> Int {
  match figure {
    :fraud => @fraud
    :honest => @honest
    :unknown => @unknown
    :extra_fraud_caught(unit) => @extra_fraud_caught.value_in(unit)
    :fraud_let_through(unit) => @fraud_let_through.value_in(unit)
    :honest_blocked(unit) => @honest_blocked.value_in(unit)
    :honest_unblocked(unit) => @honest_unblocked.value_in(unit)
    :reviews_added => @reviews_added
    :reviews_saved => @reviews_saved
    :unknown_changed => @unknown_changed
    :could_be_caught => @at_stake.extra_fraud_caught
    :could_be_let_through => @at_stake.fraud_let_through
    :could_be_blocked => @at_stake.honest_blocked
    :hidden_by_emergency => @hidden_by_emergency
  }
}

spec fn Tally.value_in(self, unit: Unit) -> Int {
  if unit is :cents { @cents } else { @count }
}

// What one purchase adds to the figure.
pub spec fn Figure.share_of(self, comparison: Comparison, transaction: Transaction) -> Int {
  opaque
  was = decide(comparison.without_change, transaction.purchase, transaction.facts).action
  now = decide(comparison.with_change, transaction.purchase, transaction.facts).action
  match (self, transaction.outcome(), was, now) {
    (:extra_fraud_caught(unit), :fraud, :allow, :review | :decline)
      | (:fraud_let_through(unit), :fraud, :review | :decline, :allow)
      | (:honest_blocked(unit), :honest, :allow | :review, :decline)
      | (:honest_unblocked(unit), :honest, :decline, :allow | :review) => if unit is :cents {
        transaction.purchase.cents
      } else {
        1
      }
    (:fraud, :fraud, _, _)
      | (:honest, :honest, _, _)
      | (:unknown, :unknown, _, _)
      | (:could_be_caught, :unknown, :allow, :review | :decline)
      | (:could_be_let_through, :unknown, :review | :decline, :allow)
      | (:could_be_blocked, :unknown, :allow | :review, :decline)
      | (:reviews_added, _, :allow | :decline, :review)
      | (:reviews_saved, _, :review, :allow | :decline) => 1
    (:unknown_changed, :unknown, _, _) => one_if(was != now)
    (:hidden_by_emergency, _, _, _) => {
      lasting = comparison.lasting_actions(transaction)
      is_same_pair = was == lasting.without_change and now == lasting.with_change
      is_unchanged_in_both = was == now and lasting.without_change == lasting.with_change
      one_if(not is_same_pair and not is_unchanged_in_both)
    }
    else => 0
  }
}

pub spec fn disagree(one: [Entry], other: [Entry], transaction: Transaction) -> Bool {
  decide(one, transaction.purchase, transaction.facts).action
    != decide(other, transaction.purchase, transaction.facts).action
}
