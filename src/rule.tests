import ./samples { start }

// Tries a condition on $10 at the card's usual grocer, just after two purchases at new shops.
fn holds(condition: Str) -> Bool {
  history = [
    samples.transaction(samples.purchase("grocer"), start - 48h),
    samples.transaction(samples.purchase("jeweler"), start - 30m),
    samples.transaction(samples.purchase("casino"), start - 1m),
  ]

  known = facts.known_now(start, samples.purchase(), history)
  json.decode_strict<Condition>(condition).holds(samples.purchase(), known)
}

test holds {
  `{"type":"amount_at_least","cents":1000}`                  => true
  `{"type":"amount_at_least","cents":1001}`                  => false
  `{"type":"amount_below","cents":1001}`                     => true
  `{"type":"amount_below","cents":1000}`                     => false
  `{"type":"shop_in","shops":["baker","grocer"]}`            => true
  `{"type":"shop_in","shops":["baker"]}`                     => false
  `{"type":"category_in","categories":["5411"]}`             => true
  `{"type":"category_in","categories":["7995"]}`             => false
  `{"type":"country_in","countries":["US"]}`                 => true
  `{"type":"country_in","countries":["FR"]}`                 => false
  `{"type":"country_not_in","countries":["FR"]}`             => true
  `{"type":"country_not_in","countries":["FR","US"]}`        => false
  `{"type":"in_store"}`                                      => true
  `{"type":"online"}`                                        => false
  `{"type":"familiar_shop"}`                                 => true
  `{"type":"unfamiliar_shop"}`                               => false
  `{"type":"known_fraud_on_card"}`                           => false
  `{"type":"purchases","at_least":2,"within":"ten_minutes"}` => true
  `{"type":"purchases","at_least":3,"within":"ten_minutes"}` => false
  `{"type":"unfamiliar_purchases","at_least":2,"within":"hour"}` => true
  `{"type":"unfamiliar_purchases","at_least":3,"within":"hour"}` => false
  `{"type":"cents_spent","at_least":4000,"within":"week"}`   => true
  `{"type":"cents_spent","at_least":3001,"within":"day"}`    => false
}

test "a rule matches only if all of its conditions hold" {
  rule = Rule {
    name: "stolen",
    when: [:online, :unfamiliar_shop, :known_fraud_on_card],
    action: :decline,
  }

  var sample = samples.transaction()
  sample.facts.has_known_fraud = true
  expect not rule.matches(sample.purchase, sample.facts)
  sample.purchase.channel = :online
  expect rule.matches(sample.purchase, sample.facts)
}

test "a rule that would match everything, or names nothing, can't be read" {
  when = each("", `{"type":"shop_in","shops":[]}`, `{"type":"outcome_is_fraud"}`)
  expect json.try_decode<Rule>(`{"name":"a","action":"decline","when":[` + when + "]}") is none
}
