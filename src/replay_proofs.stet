// What follows, for a whole replay, from the claims on `run`.
part of replay

// A change is never credited with more fraud than the rest of the live list lets through.
pub proof fn stopped_fraud_earns_nothing(
  state: State,
  id: Str,
  proposal: Proposal,
  now: Moment,
  replay: Replay,
) {
  require run(state, id, proposal, now) returns found and found == replay

  spec others = state.live_rules(now).filter(entry => entry.id != id)
  spec rows = evidence(state, proposal.trial_start).entry_list()
  claim replay.impact.extra_fraud_caught.count
    <= rows.sum(row => one_if(is_missed_fraud(others, row.value)))

  comparison = comparison_for(state, id, proposal, now)
  figure = Figure.extra_fraud_caught(:purchases)
  sum_le(
    rows,
    row => figure.share_of(comparison, row.value),
    row => one_if(is_missed_fraud(others, row.value)),
  )
}

spec fn is_missed_fraud(list: [Entry], transaction: Transaction) -> Bool {
  transaction.outcome() is :fraud
    and decide(list, transaction.purchase, transaction.facts).action is :allow
}

// Purchases whose outcomes are unknown leave every figure about fraud and honesty where it would be
// without them.
pub proof fn unknown_never_counts(
  state: State,
  id: Str,
  proposal: Proposal,
  now: Moment,
  replay: Replay,
  figure: Figure,
) {
  require run(state, id, proposal, now) returns found and found == replay
  require figure is not :unknown | :unknown_changed | :reviews_added | :reviews_saved
  require figure is not :could_be_caught | :could_be_let_through | :could_be_blocked
  require figure is not :hidden_by_emergency

  spec comparison = comparison_for(state, id, proposal, now)
  spec rows = evidence(state, proposal.trial_start).entry_list()
  claim replay.impact.value_of(figure)
    == rows
      .filter(row => row.value.outcome() is not :unknown)
      .sum(row => figure.share_of(comparison, row.value))

  prove every row in rows {
    if row.value.outcome() is :unknown { figure.share_of(comparison, row.value) == 0 }
  }
}

// If the count is 0, then each decision that the change will alter once the unratified emergency
// rules have gone is one that these results already show as changed.
pub proof fn nothing_is_hidden_uncounted(
  state: State,
  id: Str,
  proposal: Proposal,
  now: Moment,
  replay: Replay,
) {
  require run(state, id, proposal, now) returns found and found == replay
  require replay.impact.hidden_by_emergency <= 0

  spec comparison = comparison_for(state, id, proposal, now)
  spec rows = evidence(state, proposal.trial_start).entry_list()
  spec lasting_without = lasting(comparison.without_change, state, id)
  spec lasting_with = lasting(comparison.with_change, state, id)
  claim every row in rows {
    if disagree(lasting_without, lasting_with, row.value) {
      disagree(comparison.without_change, comparison.with_change, row.value)
    }
  }

  figure = Figure.hidden_by_emergency
  prove identical(lasting_without, comparison.lasting(comparison.without_change))
  prove identical(lasting_with, comparison.lasting(comparison.with_change))
  prove replay.impact.value_of(figure) == rows.sum(row => figure.share_of(comparison, row.value))
  prove every row in rows { figure.share_of(comparison, row.value) >= 0 }
  prove every row in rows { figure.share_of(comparison, row.value) == 0 }
}

// The list without its unratified emergency rules, other than the proposal `id`.
spec fn lasting(list: [Entry], state: State, id: Str) -> [Entry] {
  list.filter(entry => entry.id == id or not state.is_unratified(entry.id))
}

proof fn total_without(
  rows: SpecMap<Text, Transaction>,
  figure: Figure,
  comparison: Comparison,
  id: Text,
  transaction: Transaction,
) {
  require identical(rows.get(id), some(transaction))
  claim total(rows, figure, comparison)
    == total(rows.without(id), figure, comparison) + figure.share_of(comparison, transaction)
}
