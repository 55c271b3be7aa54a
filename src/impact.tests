import ./samples
import ./transaction { Outcome, Report }

const one = Tally { count: 1, cents: 9000 }

// The impact on one purchase of $90, when a rule's action changes.
fn impact_of(outcome: Outcome, was: Action, now: Action) -> Impact {
  var sample = samples.transaction(samples.purchase(cents: 9000)), impact = Impact {}
  sample.reports.push(Report { outcome, known_at: samples.start + 48h })
  comparison = Comparison {
    without_change: [Entry { id: "old", rule: samples.rule(was) }],
    with_change: [Entry { id: "new", rule: samples.rule(now) }],
  }

  _ = impact.add(comparison, sample)
  impact
}

test "fraud is credited only if the list had let it through" {
  expect impact_of(:fraud, :allow, :decline) == Impact { fraud: 1, extra_fraud_caught: one }
  expect impact_of(:fraud, :allow, :review)
    == Impact { fraud: 1, extra_fraud_caught: one, reviews_added: 1 }
  expect impact_of(:fraud, :decline, :decline) == Impact { fraud: 1 }
  expect impact_of(:fraud, :review, :decline) == Impact { fraud: 1, reviews_saved: 1 }
  expect impact_of(:fraud, :decline, :review) == Impact { fraud: 1, reviews_added: 1 }
  expect impact_of(:fraud, :decline, :allow) == Impact { fraud: 1, fraud_let_through: one }
}

test "an honest purchase is blocked only by a decline" {
  expect impact_of(:honest, :allow, :decline) == Impact { honest: 1, honest_blocked: one }
  expect impact_of(:honest, :review, :decline)
    == Impact { honest: 1, honest_blocked: one, reviews_saved: 1 }
  expect impact_of(:honest, :allow, :review) == Impact { honest: 1, reviews_added: 1 }
  expect impact_of(:honest, :decline, :allow) == Impact { honest: 1, honest_unblocked: one }
}

test "an unknown outcome counts as review work and as being at stake, and as nothing else" {
  changed = Impact { unknown: 1, unknown_changed: 1 }
  expect impact_of(:unknown, :allow, :decline)
    == Impact { ..changed, at_stake: AtStake { extra_fraud_caught: 1, honest_blocked: 1 } }
  expect impact_of(:unknown, :allow, :review)
    == Impact { ..changed, at_stake: AtStake { extra_fraud_caught: 1 }, reviews_added: 1 }
  expect impact_of(:unknown, :review, :review) == Impact { unknown: 1 }
}

test "what's at stake on an unknown purchase is what it would add once it's known" {
  (was, now) = (each(Action.all), each(Action.all))
  (as_fraud, as_honest) = (impact_of(:fraud, was, now), impact_of(:honest, was, now))
  expect as_fraud.at_stake == AtStake {} and as_honest.at_stake == AtStake {}
  expect impact_of(:unknown, was, now).at_stake == AtStake {
    extra_fraud_caught: as_fraud.extra_fraud_caught.count,
    fraud_let_through: as_fraud.fraud_let_through.count,
    honest_blocked: as_honest.honest_blocked.count,
  }
}

expect not json.encode(Impact {}).contains("at_stake")
