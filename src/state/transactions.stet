// Recording purchases and their outcomes, and the rules that keep the past as it was.
part of state

pub fn State.new_event(edit self) -> Int {
  @next_event += 1
  @next_event - 1
}

pub fn State.check_id_is_free(self, transaction_id: Str) {
  if @transactions.has(transaction_id) {
    fail error.conflict("Another transaction has that id.", code: "id_taken")
  }
}

// Saves a purchase that is happening now. Every caller has to prove that its facts come from its
// own card's stored transactions, and that it was decided by just the rules that applied at its
// time.
pub fn State.record_live(edit self, id: Str, transaction: Transaction) {
  spec history = (old @on_card(transaction.purchase.card))

  // Whatever the dates say, all that has been reported so far came before a live purchase.
  proved require transaction.facts.describe_spending(transaction.at, transaction.purchase, history)
    and transaction.facts.has_known_fraud == history.any(other => other.outcome() is :fraud)

  proved require transaction.source is :live(decision)
    and decision.follows_from(
      @rules_that_apply(transaction.at),
      transaction.purchase,
      transaction.facts,
    )

  claim if (old self).has_true_summaries() { @has_true_summaries() }

  @insert_transaction(id, transaction)
}

fn State.insert_transaction(edit self, id: Str, transaction: Transaction) {
  spec card = transaction.purchase.card

  claim is_permutation(@on_card(card), (old self).on_card(card) + [transaction])
  claim if (old self).has_true_summaries() { @has_true_summaries() }

  @summaries.remove(transaction.purchase.card)
  @transactions.insert(id, transaction)
}

// Saves what is now known of how a purchase turned out, if that's news.
pub fn State.report(edit self, id: Str, report: Report) {
  claim succeeds == ((old @transactions).row(id) is not none)
  claim if succeeds { @transactions.row(id)?.outcome() == report.outcome }
  claim if (old self).has_true_summaries() { @has_true_summaries() }

  var transaction = error.found(@transactions.get(id))
  if transaction.outcome() != report.outcome {
    transaction.add_report(report, @new_event())
    @summaries.remove(transaction.purchase.card)
    @transactions.put(id, transaction)
  }
}

pub fn State.card_history(self, card: Str) -> List<Transaction> {
  claim identical(result, @on_card(card))

  // The walk and the table both go in order of id, so it's enough that they have the same rows.
  spec stored = @transactions.entries().filter(entry => entry.1.purchase.card == card)
  spec var found: List<(Text, Transaction)> = []
  var history = List<Transaction>()
  for row in @transactions.all_with_key(it => it.card, card) {
    invariant identical(history, found.map(entry => entry.1))
    invariant every (id, value) in found {
      identical(@transactions.row(id), some(value)) and value.purchase.card == card
    }

    invariant every entry in stored { found.has(entry) or _rest.rows_left().has(entry.0) }
    invariant every entry in found {
      every id: Text {
        if _rest.rows_left().has(id) { entry.0 < id }
      }
    }

    invariant found.strictly_sorted((a, b) => a.0 < b.0)

    value = row.value()
    spec found = found + [(row.key(), value)]
    history.push(value)
  }

  prove identical(found, stored) by { same_members_sorted(found, stored, (a, b) => a.0 < b.0) }
  history
}

pub spec fn State.on_card(self, card: Str) -> [Transaction] {
  @transactions.entries().filter(entry => entry.1.purchase.card == card).map(entry => entry.1)
}

// ## Rules

inline fn guard_transactions(before: State, after: State, edit tx: Tx) {
  kept_past = tx.keeps_rule("a transaction is never rewritten", keeps_past(before, after))
  proved require kept_past

  tx.guard_rule("only the feed changes transactions", is_from_feed(before, after, tx))

  kept_numbers =
    tx.keeps_rule("each purchase and report gets a new event number", numbers_events(before, after))
  proved require kept_numbers

  kept_dates =
    tx.keeps_rule("a live purchase or a new report is dated now", dates_news_now(before, after, tx))
  proved require kept_dates

  tx.guard_rule(
    "history is in the past, and no outcome is known before its purchase",
    dates_history_rightly(before, after, tx),
  )
}

fn keeps_past(before: State, after: State) -> Bool {
  after.transactions.all_changes(before.transactions, (_, was, now) => {
    was is none or (was is some(earlier) and now is some(later) and later.only_adds_to(earlier))
  })
}

fn is_from_feed(before: State, after: State, tx: Tx) -> Bool {
  after.transactions.all_changes(before.transactions, (_, _, _) => tx.role == Role.feed.number)
}

// These numbers are how a trial tells its own purchases, and an approval the reports that its
// replay didn't see.
inline fn numbers_events(before: State, after: State) -> Bool {
  (first, end) = (before.next_event, after.next_event)
  first <= end and after.transactions.all_changes(before.transactions, (_, was, now) => {
    row = now else return true
    is_arrival_right = was is not none or first <= row.arrived < end
    is_report_right = if row.reports.size == (was?.reports.size else 0) {
      row.last_reported == was?.last_reported
    } else {
      row.last_reported is some(event) and first <= event < end
    }

    is_arrival_right and is_report_right
  })
}

// A backdated report would let a replayed decision see an outcome before it was known.
inline fn dates_news_now(before: State, after: State, tx: Tx) -> Bool {
  after.transactions.all_changes(before.transactions, (_, was, now) => {
    row = now else return true
    seen = was?.reports.size
      else return row.source is :loaded or (row.at == tx.now and row.reports.is_empty())
    every i in seen..row.reports.size { row.reports[i].known_at == tx.now }
  })
}

fn dates_history_rightly(before: State, after: State, tx: Tx) -> Bool {
  after.transactions.all_changes(before.transactions, (_, was, now) => {
    if was is none and now is some(row) {
      row.at <= tx.now and row.reports.all(report => row.at <= report.known_at <= tx.now)
    } else {
      true
    }
  })
}
