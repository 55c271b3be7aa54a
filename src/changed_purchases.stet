// Listing every purchase that a change decides differently, of which a replay keeps only examples.
part of replay

// One page of those that a replay run now would find, in its order. A purchase's place in that
// order never moves, so one that arrives or gets an outcome between pages displaces no other.
pub fn changes(
  state: State,
  id: Str,
  proposal: Proposal,
  now: Moment,
  outcome: Outcome?,
  wanted: paging.Wanted,
) -> paging.Page<Example> {
  if not proposal.is_open() { fail Refusal.wrong_stage }
  comparison = comparison_for(state, id, proposal, now)
  page = if proposal.trial_start is some(start) {
    state.transactions
      .all_by(it => it.live_arrival)
      .from(start)
      .page(wanted.cursor, wanted.limit, (key, row) => as_change(comparison, outcome, key, row))
  } else {
    state.transactions.all()
      .page(wanted.cursor, wanted.limit, (key, row) => as_change(comparison, outcome, key, row))
  }

  paging.Page { items: page.items, next: page.next }
}

// Returns none if the purchase is decided the same, or has another outcome than the one asked for.
fn as_change(
  comparison: Comparison,
  outcome: Outcome?,
  transaction_id: Str,
  transaction: Transaction,
) -> Example? {
  if outcome is not none and outcome != transaction.outcome() { return none }
  actions = comparison.actions(transaction)
  if not actions.differ() { return none }
  Example { transaction_id, outcome: transaction.outcome(), actions }
}
