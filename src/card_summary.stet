// Just enough of a card's history to work out the facts of whatever is loaded next.
part of facts

pub type Summary {
  pub readonly history: ProofOnly<List<Transaction>> = proof_only([]),  // what it stands for
  pub readonly count: Int = 0,
  last_loaded: Moment? = none,
  first_visits: Map<Code, Moment> = Map(),
  spends: List<Spend> = [],

  // Fraud that has just one report is known from then on, so only the earliest of those matters.
  fraud_known_after: Moment? = none,
  other_fraud: List<Transaction> = [],
}
  // It answers each question as the whole history would.
  claim every at: Moment {
    is_in_order(@last_loaded, at)
      == @history.all(other => other.source is not :loaded or other.at <= at)
  }
  claim every at: Moment, shop: Code {
    is_familiar(@first_visits, shop, at)
      == @history.any(other => other.purchase.shop == shop and at - other.at >= 24h)
  }
  claim every at: Moment, length: Duration {
    if is_in_order(@last_loaded, at) and length <= 168h {
      totals_of(@spends, at, length) == recent(@history, at, length)
    }
  }
  claim every at: Moment {
    knows_fraud(@fraud_known_after, @other_fraud, at)
      == @history.any(other => shows_fraud(other, at))
  }

pub fn Summary.new(history: [Transaction]) -> Summary {
  claim identical(result.history, history)

  var summary = Summary {}
  for transaction in history { summary.add(transaction) }

  summary
}

pub fn Summary.add(edit self, transaction: Transaction) {
  claim identical(@history, old @history + [transaction])

  prove every end: Moment, length: Duration {
    if totals_of(@spends, end, length) == recent(@history, end, length) {
      totals_of(@spends + [spend_of(transaction)], end, length)
        == recent(@history + [transaction], end, length)
    }
  }

  at = transaction.at
  @history = proof_only(@history + [transaction])
  @count += 1
  if transaction.source is :loaded { @last_loaded = max(at, @last_loaded else at) }
  edit first_visit = @first_visits.get_or_insert(transaction.purchase.shop, at)
  first_visit = min(first_visit, at)
  @spends.push(spend_of(transaction))
  if transaction.reports is [Report { outcome: :fraud, known_at }] and known_at >= at {
    @fraud_known_after = min(known_at, @fraud_known_after else known_at)
  } else if transaction.reports.any(report => report.outcome is :fraud) {
    @other_fraud.push(transaction)
  }
}

// Frees what memory it can, such as the purchases that are too old for any window of what can still
// be loaded.
pub fn Summary.shrink(edit self) {
  claim identical(@history, old @history)

  last = @last_loaded else return
  @spends.retain(spend => last - spend.at < Window.week.length)
  prove every at: Moment, length: Duration {
    if last <= at and length <= 168h {
      totals_of(@spends, at, length) == totals_of(old @spends, at, length)
    }
  } by {
    old_spends_are_unseen(old @spends, last, at, length)
  }

  @spends.shrink_to_fit()
}

proof fn old_spends_are_unseen(spends: [Spend], last: Moment, at: Moment, length: Duration) {
  require last <= at and length <= 168h
  claim totals_of(spends.filter(spend => last - spend.at < 168h), at, length)
    == totals_of(spends, at, length)

  if not spends.is_empty() {
    old_spends_are_unseen(spends[..spends.size - 1], last, at, length)
  }
}

// Whether no loaded purchase is later than this.
pub fn Summary.can_load(self, at: Moment) -> Bool {
  claim result == @history.all(other => other.source is not :loaded or other.at <= at)

  is_in_order(@last_loaded, at)
}

// The facts of a past purchase that is being loaded. The history may have later live purchases, and
// outcomes that came out later.
pub fn Summary.facts(self, at: Moment, purchase: Purchase) -> Facts {
  require @can_load(at)
  claim result.follow_from(at, purchase, @history)

  is_unfamiliar_shop = not is_familiar(@first_visits, purchase.shop, at)
  has_known_fraud = knows_fraud(@fraud_known_after, @other_fraud, at)
  Facts(Spend { at, cents: purchase.cents, is_unfamiliar_shop }, @spends, has_known_fraud)
}

fn is_in_order(last_loaded: Moment?, at: Moment) -> Bool { (last_loaded else at) <= at }

fn is_familiar(first_visits: Map<Code, Moment>, shop: Code, at: Moment) -> Bool {
  first_visits.get(shop) is some(first) and at - first >= familiar_after
}

fn knows_fraud(known_after: Moment?, others: [Transaction], at: Moment) -> Bool {
  (known_after else at) < at or others.any(other => shows_fraud(other, at))
}

fn shows_fraud(transaction: Transaction, at: Moment) -> Bool {
  transaction.at <= at and transaction.outcome_before(at) is :fraud
}

// ## No hindsight

// A purchase that is made later changes nothing, wherever it comes in the history. If it was
// loaded, the earlier one is refused, but the facts that follow from the history are still the
// same.
pub proof fn later_purchase_is_unseen(
  with_later: Summary,
  without_later: Summary,
  at: Moment,
  purchase: Purchase,
  front: [Transaction],
  later: Transaction,
  back: [Transaction],
) {
  require identical(with_later.history, front + [later] + back)
  require identical(without_later.history, front + back)
  require later.at > at
  claim if with_later.can_load(at) {
    without_later.can_load(at)
      and with_later.facts(at, purchase) == without_later.facts(at, purchase)
  }

  claim every facts: Facts {
    facts.follow_from(at, purchase, with_later.history)
      == facts.follow_from(at, purchase, without_later.history)
  }

  prove every length: Duration {
    recent(with_later.history, at, length) == recent(without_later.history, at, length)
  } by {
    later_is_not_recent(at, length, front, later, back)
  }

  prove with_later.history.any(other => shows_fraud(other, at))
    == without_later.history.any(other => shows_fraud(other, at))
}

// Nor does an outcome that comes out later, even if it corrects one that was known.
pub proof fn later_outcome_is_unseen(
  with_report: Summary,
  without_report: Summary,
  at: Moment,
  purchase: Purchase,
  front: [Transaction],
  earlier: Transaction,
  reported: Transaction,
  report: Report,
  back: [Transaction],
) {
  require identical(with_report.history, front + [reported] + back)
  require identical(without_report.history, front + [earlier] + back)
  require report.known_at >= at and reported.reports == earlier.reports + [report]
  require reported.at == earlier.at
    and reported.purchase == earlier.purchase
    and reported.facts == earlier.facts
  claim if with_report.can_load(at) and without_report.can_load(at) {
    with_report.facts(at, purchase) == without_report.facts(at, purchase)
  }

  claim every facts: Facts {
    facts.follow_from(at, purchase, with_report.history)
      == facts.follow_from(at, purchase, without_report.history)
  }

  prove every length: Duration {
    recent(with_report.history, at, length) == recent(without_report.history, at, length)
  } by {
    report_is_not_recent(at, length, front, earlier, reported, back)
  }

  prove reported.outcome_before(at) == earlier.outcome_before(at)
  prove with_report.history.any(other => shows_fraud(other, at))
    == without_report.history.any(other => shows_fraud(other, at))
}

proof fn later_is_not_recent(
  at: Moment,
  length: Duration,
  front: [Transaction],
  later: Transaction,
  back: [Transaction],
) {
  require later.at > at
  claim recent(front + [later] + back, at, length) == recent(front + back, at, length)
}

proof fn report_is_not_recent(
  at: Moment,
  length: Duration,
  front: [Transaction],
  earlier: Transaction,
  reported: Transaction,
  back: [Transaction],
) {
  require spend_of(reported) == spend_of(earlier)
  claim recent(front + [reported] + back, at, length)
    == recent(front + [earlier] + back, at, length)
}
