// Listing every purchase that a change decides differently, of which a replay keeps only examples.
part of replay

// One page of those that a replay run now would find, in its order. A purchase's place in that
// order never moves, so one that arrives or gets an outcome between pages displaces no other.
pub fn changes(
  state: State,
  id: Str,
  proposal: Proposal,
  now: Moment,
  outcome: Outcome?,
  wanted: paging.Wanted,
) -> paging.Page<Example> {
  claim succeeds == (proposal.is_open() and comparison_for(state, id, proposal, now) succeeds)

  // A proof can't tell which of the table's rows a page has, so that's left to the tests.
  claim if succeeds {
    every item in result.items {
      state.transactions.row(item.transaction_id) is some(row)
        and item.shows_change(comparison_for(state, id, proposal, now), row)
        and (outcome is none or outcome == item.outcome)
    }
  }

  if not proposal.is_open() { fail Refusal.wrong_stage }
  comparison = comparison_for(state, id, proposal, now)
  page = if proposal.trial_start is some(start) {
    state.transactions
      .all_by(it => it.live_arrival)
      .from(start)
      .page(wanted.cursor, wanted.limit, (key, row) => as_change(comparison, outcome, key, row))
  } else {
    state.transactions.all()
      .page(wanted.cursor, wanted.limit, (key, row) => as_change(comparison, outcome, key, row))
  }

  paging.Page { items: page.items, next: page.next }
}

// Returns none if the purchase is decided the same, or has another outcome than the one asked for.
fn as_change(
  comparison: Comparison,
  outcome: Outcome?,
  transaction_id: Str,
  transaction: Transaction,
) -> Example? {
  claim (result is not none)
    == (comparison.alters(transaction) and (outcome is none or outcome == transaction.outcome()))
  claim if result is some(item) {
    item.transaction_id == transaction_id and item.shows_change(comparison, transaction)
  }

  if outcome is not none and outcome != transaction.outcome() { return none }
  actions = comparison.actions(transaction)
  if not actions.differ() { return none }
  Example { transaction_id, outcome: transaction.outcome(), actions }
}

spec fn Example.shows_change(self, comparison: Comparison, transaction: Transaction) -> Bool {
  was = decide(comparison.without_change, transaction.purchase, transaction.facts).action
  now = decide(comparison.with_change, transaction.purchase, transaction.facts).action
  was != now
    and @actions == Actions { without_change: was, with_change: now }
    and @outcome == transaction.outcome()
}
