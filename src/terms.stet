// What a change's trial has to show, as agreed before it starts.
import json { Json }

pub type Count = Int where 0 <= it <= 1_000_000_000

// So many in 10,000 of the purchases that a replay covers.
pub type Rate = Int where 0 <= it <= 10_000

pub data Terms {
  min_hours: Count? = none,
  min_purchases: Count? = none,
  min_fraud_caught: Count? = none,
  max_fraud_let_through_per_10k: Rate? = none,
  max_honest_blocked_per_10k: Rate? = none,
  max_reviews_added_per_10k: Rate? = none,
}

pub Terms is Json { null_is_none = false }

pub type AgreedTerms = Terms where it != Terms {}, "must have at least one term"

// In the order of a scorecard's rows.
pub type Term =
  | min_hours
  | min_purchases
  | min_fraud_caught
  | max_fraud_let_through_per_10k
  | max_honest_blocked_per_10k
  | max_reviews_added_per_10k

pub Term is Json

pub fn Terms.limit(self, term: Term) -> Count? {
  match term {
    :min_hours => @min_hours
    :min_purchases => @min_purchases
    :min_fraud_caught => @min_fraud_caught
    :max_fraud_let_through_per_10k => @max_fraud_let_through_per_10k
    :max_honest_blocked_per_10k => @max_honest_blocked_per_10k
    :max_reviews_added_per_10k => @max_reviews_added_per_10k
  }
}
