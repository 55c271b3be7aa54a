// How a replay's results measure up to a proposal's terms.
import json { Json }
import ./impact { Impact }
import ./terms { Count, Term, Terms }

pub type Status = met | missed | unsettled

pub data Score is Json {
  term: Term,
  limit: Int,
  known: Int,        // the count on today's outcomes
  could_reach: Int,  // the same, if every unknown purchase that can add to it does
  status: Status,
}

// A backtest has no `trial_length`, so it gets no row for hours.
pub fn of(terms: Terms, impact: Impact, trial_length: Duration?) -> List<Score> {
  Term.all.filter_map(term => score(term, try terms.limit(term), impact, trial_length))
}

fn score(term: Term, limit: Count, impact: Impact, trial_length: Duration?) -> Score? {
  purchases = impact.fraud + impact.honest + impact.unknown
  (known, at_stake) = match term {
    :min_hours => (whole_hours(try trial_length), 0)
    :min_purchases => (purchases, 0)
    :min_fraud_caught => (impact.extra_fraud_caught.count, impact.at_stake.extra_fraud_caught)
    :max_fraud_let_through_per_10k =>
      (impact.fraud_let_through.count, impact.at_stake.fraud_let_through)
    :max_honest_blocked_per_10k => (impact.honest_blocked.count, impact.at_stake.honest_blocked)
    :max_reviews_added_per_10k => (impact.reviews_added, 0)
  }

  could_reach = known + at_stake
  status: Status = match (
    holds(term, limit, known, purchases),
    holds(term, limit, could_reach, purchases),
  ) {
    (true, true) => :met
    (false, false) => :missed
    else => :unsettled
  }

  Score { term, limit, known, could_reach, status }
}

// A trial can seem to start after its replay, since the clock can be set back.
fn whole_hours(length: Duration) -> Int {
  if length < 0s { 0 } else { length / 1h }
}

fn holds(term: Term, limit: Count, count: Int, purchases: Int) -> Bool {
  match term {
    :min_hours | :min_purchases | :min_fraud_caught => count >= limit
    :max_fraud_let_through_per_10k | :max_honest_blocked_per_10k | :max_reviews_added_per_10k =>
      count * 10_000 <= limit * purchases
  }
}
