// What follows, for a whole replay, from the claims on `run`.
part of replay

// A change is never credited with more fraud than the rest of the live list lets through.
pub proof fn stopped_fraud_earns_nothing(
  state: State,
  id: Str,
  proposal: Proposal,
  now: Moment,
  replay: Replay,
) {
  require run(state, id, proposal, now) returns found and found == replay

  spec others = state.live_rules(now).filter(entry => entry.id != id)
  spec rows = evidence(state, proposal.trial_start).entry_list()
  claim replay.impact.extra_fraud_caught.count
    <= rows.sum(row => one_if(is_missed_fraud(others, row.value)))

  comparison = comparison_for(state, id, proposal, now)
  figure = Figure.extra_fraud_caught(:purchases)
  sum_le(
    rows,
    row => figure.share_of(comparison, row.value),
    row => one_if(is_missed_fraud(others, row.value)),
  )
}

spec fn is_missed_fraud(list: [Entry], transaction: Transaction) -> Bool {
  transaction.outcome() is :fraud
    and decide(list, transaction.purchase, transaction.facts).action is :allow
}

// Purchases whose outcomes are unknown leave every figure about fraud and honesty where it would be
// without them.
pub proof fn unknown_never_counts(
  state: State,
  id: Str,
  proposal: Proposal,
  now: Moment,
  replay: Replay,
  figure: Figure,
) {
  require run(state, id, proposal, now) returns found and found == replay
  require figure is not :unknown | :unknown_changed | :reviews_added | :reviews_saved
  require figure is not :could_be_caught | :could_be_let_through | :could_be_blocked
  require figure is not :hidden_by_emergency

  spec comparison = comparison_for(state, id, proposal, now)
  spec rows = evidence(state, proposal.trial_start).entry_list()
  claim replay.impact.value_of(figure)
    == rows
      .filter(row => row.value.outcome() is not :unknown)
      .sum(row => figure.share_of(comparison, row.value))

  prove every row in rows {
    if row.value.outcome() is :unknown { figure.share_of(comparison, row.value) == 0 }
  }
}

// If `hidden_by_emergency` is 0, the results owe nothing to the unratified emergency rules. The
// claims on `comparison_for` say which rules those are.
pub proof fn nothing_is_hidden_or_flattered(
  state: State,
  id: Str,
  proposal: Proposal,
  now: Moment,
  replay: Replay,
  figure: Figure,
) {
  require run(state, id, proposal, now) returns found and found == replay
  require replay.impact.hidden_by_emergency <= 0

  spec comparison = comparison_for(state, id, proposal, now)
  spec rows = evidence(state, proposal.trial_start).entry_list()

  // Each decision that the change will alter once they have gone already shows as changed.
  claim every row in rows {
    if comparison.lasting().alters(row.value) { comparison.alters(row.value) }
  }

  // Every other figure would be the same with them left out.
  claim if figure is not :hidden_by_emergency {
    replay.impact.value_of(figure)
      == rows.sum(row => figure.share_of(comparison.lasting(), row.value))
  }

  hidden = Figure.hidden_by_emergency
  prove every row in rows { hidden.share_of(comparison, row.value) >= 0 }
  prove every row in rows { hidden.share_of(comparison, row.value) == 0 }
  if figure is not :hidden_by_emergency {
    prove every row in rows {
      figure.share_of(comparison, row.value) == figure.share_of(comparison.lasting(), row.value)
    }
  }
}

// Results that meet the terms would still keep to them if any of their unknown purchases were given
// the outcomes in `later`.
pub proof fn terms_hold_however_unknowns_turn_out(
  state: State,
  id: Str,
  proposal: Proposal,
  now: Moment,
  replay: Replay,
  terms: Terms,
  length: Duration,
  later: SpecMap<Text, Outcome>,
) {
  require run(state, id, proposal, now) returns found and found == replay
  require scorecard.meets(terms, replay.impact, length)

  spec comparison = comparison_for(state, id, proposal, now)
  spec rows = evidence(state, proposal.trial_start).entry_list()
  spec caught = final_count(rows, :caught, comparison, later)
  spec let_through = final_count(rows, :let_through, comparison, later)
  spec blocked = final_count(rows, :blocked, comparison, later)
  spec reviews = final_count(rows, :reviewed, comparison, later)
  claim scorecard.keeps_to(terms, rows.size, caught, let_through, blocked, reviews)

  each_has_one_outcome(rows, comparison)
  prove rows.size
    == replay.impact.value_of(:fraud)
      + replay.impact.value_of(:honest)
      + replay.impact.value_of(:unknown)
  ends_in_range(rows, :caught, :extra_fraud_caught(:purchases), :could_be_caught, comparison, later)
  ends_in_range(
    rows,
    :let_through,
    :fraud_let_through(:purchases),
    :could_be_let_through,
    comparison,
    later,
  )
  ends_in_range(rows, :blocked, :honest_blocked(:purchases), :could_be_blocked, comparison, later)
  sum_same(
    rows,
    row => Effect.reviewed.share_of(comparison, row.value, later.get(row.key)),
    row => Figure.reviews_added.share_of(comparison, row.value),
  )
  prove reviews == replay.impact.value_of(:reviews_added)
  scorecard.holds_within_stakes(
    terms, replay.impact, length, rows.size, caught, let_through, blocked,
  )
}

// What a change can do to a purchase, of the things that terms limit.
type Effect = caught | let_through | blocked | reviewed

// If the purchase's outcome is unknown, it's taken to be `later`.
spec fn Effect.share_of(
  self,
  comparison: Comparison,
  transaction: Transaction,
  later: Outcome?,
) -> Int {
  outcome = if transaction.outcome() is :unknown {
    later else :unknown
  } else {
    transaction.outcome()
  }

  was = decide(comparison.without_change, transaction.purchase, transaction.facts).action
  now = decide(comparison.with_change, transaction.purchase, transaction.facts).action
  one_if(
    (self, outcome, was, now) is (:caught, :fraud, :allow, :review | :decline)
      | (:let_through, :fraud, :review | :decline, :allow)
      | (:blocked, :honest, :allow | :review, :decline)
      | (:reviewed, _, :allow | :decline, :review)
  )
}

spec fn final_count(
  rows: [MapEntry<Text, Transaction>],
  effect: Effect,
  comparison: Comparison,
  later: SpecMap<Text, Outcome>,
) -> Int {
  rows.sum(row => effect.share_of(comparison, row.value, later.get(row.key)))
}

// A count ends up between a scorecard's `known` and its `could_reach`.
proof fn ends_in_range(
  rows: [MapEntry<Text, Transaction>],
  effect: Effect,
  known: Figure,
  at_stake: Figure,
  comparison: Comparison,
  later: SpecMap<Text, Outcome>,
) {
  require (effect, known, at_stake) is (:caught, :extra_fraud_caught(:purchases), :could_be_caught)
    | (:let_through, :fraud_let_through(:purchases), :could_be_let_through)
    | (:blocked, :honest_blocked(:purchases), :could_be_blocked)

  spec least = rows.sum(row => known.share_of(comparison, row.value))
  claim least
    <= final_count(rows, effect, comparison, later)
    <= least + rows.sum(row => at_stake.share_of(comparison, row.value))

  if rows.last() is some(row) {
    ends_in_range(rows[..rows.size - 1], effect, known, at_stake, comparison, later)
  }
}

proof fn each_has_one_outcome(rows: [MapEntry<Text, Transaction>], comparison: Comparison) {
  claim rows.size
    == rows.sum(row => Figure.fraud.share_of(comparison, row.value))
      + rows.sum(row => Figure.honest.share_of(comparison, row.value))
      + rows.sum(row => Figure.unknown.share_of(comparison, row.value))

  if not rows.is_empty() { each_has_one_outcome(rows[..rows.size - 1], comparison) }
}

proof fn total_without(
  rows: SpecMap<Text, Transaction>,
  figure: Figure,
  comparison: Comparison,
  id: Text,
  transaction: Transaction,
) {
  require identical(rows.get(id), some(transaction))
  claim total(rows, figure, comparison)
    == total(rows.without(id), figure, comparison) + figure.share_of(comparison, transaction)
}
