// Loading past transactions, and the summaries that spare a batch from reading whole histories.
part of state

// A summary takes memory, so it's kept only for a card that had this many transactions before its
// batch. Fewer are quick to read again.
pub const long_history = 100

// One card, while a batch adds to its history: `start_loading`, then `record_loaded` for each
// transaction, then `finish_loading`.
pub type Loading {
  pub readonly card: Text,
  pub readonly summary: Summary,
  is_worth_keeping: Bool,

  // Whether the state's summaries were true at the start. They always are, but a route's proof
  // begins from any state at all, so it can only suppose that.
  pub readonly is_trusted: ProofOnly<Bool>,
}

// Whether its summary stands for all of the card's stored transactions, and the state's are true.
pub spec fn Loading.is_in_step_with(self, state: State) -> Bool {
  if @is_trusted {
    is_permutation(@summary.history, state.on_card(@card)) and state.has_true_summaries()
  }
}

pub fn State.start_loading(self, card: Str) -> Loading {
  claim result.card == card and result.is_trusted == @has_true_summaries()
  claim result.is_in_step_with(self)

  summary = if @summaries.get(card) is some(kept) {
    kept.value
  } else {
    Summary(@card_history(card))
  }

  Loading {
    card,
    is_worth_keeping: summary.count >= long_history,
    summary,
    is_trusted: proof_only(@has_true_summaries()),
  }
}

// Saves a past transaction, with the facts that its card's stored ones gave it at its own time.
pub fn State.record_loaded(
  edit self,
  edit loading: Loading,
  id: Str,
  at: Moment,
  purchase: Purchase,
  report: Report?,
) {
  proved require loading.is_in_step_with(self) and loading.card == purchase.card
  claim loading.is_in_step_with(self)
  claim loading.card == old loading.card and loading.is_trusted == old loading.is_trusted
  claim if loading.is_trusted {
    @transactions.row(id) is some(saved)
      and saved.at == at
      and saved.purchase == purchase
      and saved.facts.follow_from(at, purchase, (old self).on_card(purchase.card))
  }

  known = loading.summary.facts(at, purchase)
  prove if loading.is_trusted { known.follow_from(at, purchase, @on_card(purchase.card)) } by {
    facts.order_is_unseen(known, at, purchase, loading.summary.history, @on_card(purchase.card))
  }

  var transaction = Transaction {
    purchase,
    at,
    facts: known,
    source: :loaded,
    arrived: @new_event(),
  }

  if report is some(first) { transaction.add_report(first, @new_event()) }
  @insert_transaction(id, transaction)
  loading.summary.add(transaction)
}

// A summary that is kept lasts until the card has another transaction or report.
pub fn State.finish_loading(edit self, take loading: Loading) {
  proved require loading.is_in_step_with(self)
  claim if (old loading).is_trusted { @has_true_summaries() }

  if not loading.is_worth_keeping { return }
  loading.summary.shrink()
  @summaries.put(loading.card, Frozen.of(take loading.summary))
}

// This holds at each start, when there are none, and `State.rules` shows that it stays true.
pub spec fn State.has_true_summaries(self) -> Bool {
  opaque
  every card: Text {
    if @summaries.row(card) is some(summary) { is_permutation(summary.history, @on_card(card)) }
  }
}

pub proof fn no_summary_is_false_at_start(state: State) {
  require every card: Text { state.summaries.row(card) is none }
  claim state.has_true_summaries()
}
