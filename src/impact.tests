import ./samples
import ./transaction { Outcome, Report }

const one = Tally { count: 1, cents: 9000 }

// The impact on one purchase of $90, when a rule's action changes.
fn impact_of(outcome: Outcome, was: Action, now: Action) -> Impact {
  var sample = samples.transaction(samples.purchase(cents: 9000)), impact = Impact {}
  sample.reports.push(Report { outcome, known_at: samples.start + 48h })
  comparison = Comparison {
    without_change: [Entry { id: "old", rule: samples.rule(was) }],
    with_change: [Entry { id: "new", rule: samples.rule(now) }],
  }

  _ = impact.add(comparison, sample)
  impact
}

test "fraud is credited only if the list had let it through" {
  expect impact_of(:fraud, :allow, :decline) == Impact { fraud: 1, extra_fraud_caught: one }
  expect impact_of(:fraud, :allow, :review)
    == Impact { fraud: 1, extra_fraud_caught: one, reviews_added: 1 }
  expect impact_of(:fraud, :decline, :decline) == Impact { fraud: 1 }
  expect impact_of(:fraud, :review, :decline) == Impact { fraud: 1, reviews_saved: 1 }
  expect impact_of(:fraud, :decline, :review) == Impact { fraud: 1, reviews_added: 1 }
  expect impact_of(:fraud, :decline, :allow) == Impact { fraud: 1, fraud_let_through: one }
}

test "an honest purchase is blocked only by a decline" {
  expect impact_of(:honest, :allow, :decline) == Impact { honest: 1, honest_blocked: one }
  expect impact_of(:honest, :review, :decline)
    == Impact { honest: 1, honest_blocked: one, reviews_saved: 1 }
  expect impact_of(:honest, :allow, :review) == Impact { honest: 1, reviews_added: 1 }
  expect impact_of(:honest, :decline, :allow) == Impact { honest: 1, honest_unblocked: one }
}

test "an unknown outcome counts as review work, and as nothing else" {
  expect impact_of(:unknown, :allow, :decline) == Impact { unknown: 1, unknown_changed: 1 }
  expect impact_of(:unknown, :allow, :review)
    == Impact { unknown: 1, unknown_changed: 1, reviews_added: 1 }
  expect impact_of(:unknown, :review, :review) == Impact { unknown: 1 }
}
