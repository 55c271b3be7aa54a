import ./samples

fn two_rules() -> List<Entry> {
  [
    Entry { id: "a", rule: samples.rule(:review, from_cents: 5000) },
    Entry { id: "b", rule: samples.rule(:decline, from_cents: 1000) },
  ]
}

fn decision(cents: purchase.Cents) -> Decision {
  sample = samples.transaction(samples.purchase(cents: cents))
  decide(two_rules(), sample.purchase, sample.facts)
}

test decision {
  5000 => Decision { action: :review, rule_id: "a" }
  1000 => Decision { action: :decline, rule_id: "b" }
  999  => Decision { action: :allow, rule_id: none }
}

fn ids_after(change: Change) -> Text? {
  (try change.applied_to(two_rules(), "new")).map(entry => entry.id).join(" ")
}

test "a change keeps the other rules in order" {
  rule = samples.rule(:allow)
  expect ids_after(:add(Addition { rule })) == "a b new"
  expect ids_after(:add(Addition { rule, before: "a" })) == "new a b"
  expect ids_after(:add(Addition { rule, before: "b" })) == "a new b"
  expect ids_after(:replace(Replacement { rule_id: "a", rule })) == "new b"
  expect ids_after(:remove(Removal { rule_id: "a" })) == "b"
}

test "a change that names a missing rule doesn't apply" {
  rule = samples.rule(:allow)
  expect ids_after(:add(Addition { rule, before: "gone" })) is none
  expect ids_after(:replace(Replacement { rule_id: "gone", rule })) is none
  expect ids_after(:remove(Removal { rule_id: "gone" })) is none
}
