// Just enough of a card's history to work out the facts of whatever is loaded next.
part of facts

pub type Summary {
  pub readonly history: ProofOnly<List<Transaction>> = proof_only([]),  // what it stands for
  pub readonly count: Int = 0,
  last_loaded: Moment? = none,
  first_visits: Map<Code, Moment> = Map(),
  spends: List<Spend> = [],

  // Fraud that has just one report is known from then on, so only the earliest of those matters.
  fraud_known_after: Moment? = none,
  other_fraud: List<Transaction> = [],
}
  // It answers each question as the whole history would.
  claim every at: Moment {
    is_in_order(@last_loaded, at)
      == @history.all(other => other.source is not :loaded or other.at <= at)
  }
  claim every at: Moment, shop: Code {
    is_familiar(@first_visits, shop, at)
      == @history.any(other => other.purchase.shop == shop and at - other.at >= 24h)
  }
  claim every at: Moment, length: Duration {
    if is_in_order(@last_loaded, at) and length <= 168h {
      totals_of(@spends, at, length) == recent(@history, at, length)
    }
  }
  claim every at: Moment {
    knows_fraud(@fraud_known_after, @other_fraud, at)
      == @history.any(other => shows_fraud(other, at))
  }

pub fn Summary.new(history: [Transaction]) -> Summary {
  claim identical(result.history, history)

  var summary = Summary {}
  for transaction in history { summary.add(transaction) }

  summary
}

pub fn Summary.add(edit self, transaction: Transaction) {
  claim identical(@history, old @history + [transaction])

  prove every end: Moment, length: Duration {
    if totals_of(@spends, end, length) == recent(@history, end, length) {
      totals_of(@spends + [spend_of(transaction)], end, length)
        == recent(@history + [transaction], end, length)
    }
  }

  at = transaction.at
  @history = proof_only(@history + [transaction])
  @count += 1
  if transaction.source is :loaded { @last_loaded = max(at, @last_loaded else at) }
  edit first_visit = @first_visits.get_or_insert(transaction.purchase.shop, at)
  first_visit = min(first_visit, at)
  @spends.push(spend_of(transaction))
  if transaction.reports is [Report { outcome: :fraud, known_at }] and known_at >= at {
    @fraud_known_after = min(known_at, @fraud_known_after else known_at)
  } else if transaction.reports.any(report => report.outcome is :fraud) {
    @other_fraud.push(transaction)
  }
}

// Frees what memory it can, such as the purchases that are too old for any window of what can still
// be loaded.
pub fn Summary.shrink(edit self) {
  claim identical(@history, old @history)

  last = @last_loaded else return
  @spends.retain(spend => last - spend.at < Window.week.length)
  prove every at: Moment, length: Duration {
    if last <= at and length <= 168h {
      totals_of(@spends, at, length) == totals_of(old @spends, at, length)
    }
  } by {
    old_spends_are_unseen(old @spends, last, at, length)
  }

  @spends.shrink_to_fit()
}

proof fn old_spends_are_unseen(spends: [Spend], last: Moment, at: Moment, length: Duration) {
  require last <= at and length <= 168h
  claim totals_of(spends.filter(spend => last - spend.at < 168h), at, length)
    == totals_of(spends, at, length)

  if not spends.is_empty() {
    old_spends_are_unseen(spends[..spends.size - 1], last, at, length)
  }
}

// Whether no loaded purchase is later than this.
pub fn Summary.can_load(self, at: Moment) -> Bool {
  claim result == @history.all(other => other.source is not :loaded or other.at <= at)

  is_in_order(@last_loaded, at)
}

pub fn Summary.facts(self, at: Moment, purchase: Purchase) -> Facts {
  require @can_load(at)
  claim result.follow_from(at, purchase, @history)

  is_unfamiliar_shop = not is_familiar(@first_visits, purchase.shop, at)
  has_known_fraud = knows_fraud(@fraud_known_after, @other_fraud, at)
  Facts(Spend { at, cents: purchase.cents, is_unfamiliar_shop }, @spends, has_known_fraud)
}

fn is_in_order(last_loaded: Moment?, at: Moment) -> Bool { (last_loaded else at) <= at }

fn is_familiar(first_visits: Map<Code, Moment>, shop: Code, at: Moment) -> Bool {
  first_visits.get(shop) is some(first) and at - first >= familiar_after
}

fn knows_fraud(known_after: Moment?, others: [Transaction], at: Moment) -> Bool {
  (known_after else at) < at or others.any(other => shows_fraud(other, at))
}
