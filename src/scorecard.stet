// How a replay's results measure up to a proposal's terms.
import json { Json }
import ./impact { Impact }
import ./terms { Count, Rate, Term, Terms }

pub type Status = met | missed | unsettled

pub data Score is Json {
  term: Term,
  limit: Int,
  known: Int,        // the count on today's outcomes
  could_reach: Int,  // the same, if every unknown purchase that can add to it does
  status: Status,
}

// A backtest has no `trial_length`, so it gets no row for hours.
pub fn of(terms: Terms, impact: Impact, trial_length: Duration?) -> List<Score> {
  claim result.map(score => score.term) == Term.all.filter(
    term => terms.limit(term) is not none and (trial_length is not none or term is not :min_hours)
  )
  claim if trial_length is some(length) {
    result.all(score => score.status is :met) == meets(terms, impact, length)
  }

  Term.all.filter_map(term => score(term, try terms.limit(term), impact, trial_length))
}

// Whether a trial's results keep to every term, with none of its unknown purchases counted and with
// all that are at stake.
pub spec fn meets(terms: Terms, impact: Impact, length: Duration) -> Bool {
  purchases = impact.fraud + impact.honest + impact.unknown
  (caught, let_through, blocked) =
    (impact.extra_fraud_caught.count, impact.fraud_let_through.count, impact.honest_blocked.count)

  (if terms.min_hours is some(hours) { max(length.micros(), 0) >= hours * 3_600_000_000 })
    and keeps_to(terms, purchases, caught, let_through, blocked, impact.reviews_added)
    and keeps_to(
      terms,
      purchases,
      caught + impact.at_stake.extra_fraud_caught,
      let_through + impact.at_stake.fraud_let_through,
      blocked + impact.at_stake.honest_blocked,
      impact.reviews_added,
    )
}

// Whether these counts keep to every term but the hours.
pub spec fn keeps_to(
  terms: Terms,
  purchases: Int,
  caught: Int,
  let_through: Int,
  blocked: Int,
  reviews: Int,
) -> Bool {
  (if terms.min_purchases is some(least) { purchases >= least })
    and (if terms.min_fraud_caught is some(least) { caught >= least })
    and is_within(terms.max_fraud_let_through_per_10k, let_through, purchases)
    and is_within(terms.max_honest_blocked_per_10k, blocked, purchases)
    and is_within(terms.max_reviews_added_per_10k, reviews, purchases)
}

spec fn is_within(rate: Rate?, count: Int, purchases: Int) -> Bool {
  if rate is some(per_10k) { count * 10_000 <= per_10k * purchases }
}

// Terms that are met hold too if only some of what's at stake comes about.
pub proof fn holds_within_stakes(
  terms: Terms,
  impact: Impact,
  length: Duration,
  purchases: Int,
  caught: Int,
  let_through: Int,
  blocked: Int,
) {
  require meets(terms, impact, length)
  require purchases == impact.fraud + impact.honest + impact.unknown
  require caught >= impact.extra_fraud_caught.count
  require let_through <= impact.fraud_let_through.count + impact.at_stake.fraud_let_through
  require blocked <= impact.honest_blocked.count + impact.at_stake.honest_blocked
  claim keeps_to(terms, purchases, caught, let_through, blocked, impact.reviews_added)
}

fn score(term: Term, limit: Count, impact: Impact, trial_length: Duration?) -> Score? {
  purchases = impact.fraud + impact.honest + impact.unknown
  (known, at_stake) = match term {
    :min_hours => (whole_hours(try trial_length), 0)
    :min_purchases => (purchases, 0)
    :min_fraud_caught => (impact.extra_fraud_caught.count, impact.at_stake.extra_fraud_caught)
    :max_fraud_let_through_per_10k =>
      (impact.fraud_let_through.count, impact.at_stake.fraud_let_through)
    :max_honest_blocked_per_10k => (impact.honest_blocked.count, impact.at_stake.honest_blocked)
    :max_reviews_added_per_10k => (impact.reviews_added, 0)
  }

  could_reach = known + at_stake
  status: Status = match (
    holds(term, limit, known, purchases),
    holds(term, limit, could_reach, purchases),
  ) {
    (true, true) => :met
    (false, false) => :missed
    else => :unsettled
  }

  Score { term, limit, known, could_reach, status }
}

// A trial can seem to start after its replay, since the clock can be set back.
fn whole_hours(length: Duration) -> Int {
  if length < 0s { 0 } else { length / 1h }
}

fn holds(term: Term, limit: Count, count: Int, purchases: Int) -> Bool {
  match term {
    :min_hours | :min_purchases | :min_fraud_caught => count >= limit
    :max_fraud_let_through_per_10k | :max_honest_blocked_per_10k | :max_reviews_added_per_10k =>
      count * 10_000 <= limit * purchases
  }
}
