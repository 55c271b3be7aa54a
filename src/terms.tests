import server/scenarios { kill, start }
import ./samples { adding }
import ./scenes { hire, with_server }

with scenarios

// A request's body, with `terms` exactly as they're written here.
fn with_terms(field: Str, value: Str, terms: Str) -> Text {
  `{"reason":"a test","` + field + `":` + value + `,"terms":` + terms + `}`
}

test "a proposal shows the terms that it was given, and keeps them" {
  with_server(() => {
    ann = hire("ann", :analyst)
    terms = each(
      `{"min_hours":0}`,
      `{"min_hours":1000000000,"min_purchases":1000000000,"min_fraud_caught":1000000000}`,
      `{"max_fraud_let_through_per_10k":10000}`,
      `{"max_honest_blocked_per_10k":10000,"max_reviews_added_per_10k":10000}`,
    )

    created = ann.post("/proposals", with_terms("change", json.encode(adding(:decline)), terms))
    expect created.status() == 201 and created.json_at("terms") == terms

    kill()
    start([])
    expect ann.get("/proposals/{created.text_at("id")}").json_at("terms") == terms
    expect ann.get("/proposals").json_at("items.0.terms") == terms
  })
}

test "any other terms get 400, as do an emergency rule's, and nothing is saved" {
  with_server(() => {
    mia = hire("mia", :manager)
    for terms in [
      `{}`,
      `{"min_hours":-1}`,
      `{"min_hours":1.5}`,
      `{"min_days":2}`,
      `{"max_honest_blocked_per_10k":10001}`,
      `{"max_fraud_let_through_per_10k":10001}`,
      `{"max_reviews_added_per_10k":10001}`,
      `{"max_reviews_added_per_10k":-1}`,
      `{"min_hours":1000000001}`,
      `{"min_purchases":1000000001}`,
      `{"min_fraud_caught":1000000001}`,
      `{"min_hours":1,"min_days":2}`,
      `{"min_hours":1,"min_purchases":null}`,
      `{"min_hours":1,"min_hours":2}`,
      `{"min_hours":"1"}`,
      `{"min_hours":true}`,
      `null`,
      `[]`,
      `48`,
    ] {
      body = with_terms("change", json.encode(adding(:decline)), terms)
      expect mia.post("/proposals", body).status() == 400
    }

    urgent = with_terms("rule", json.encode(samples.rule(:decline)), `{"min_hours":1}`)
    expect mia.post("/emergencies", urgent).status() == 400
    expect mia.get("/proposals").int_at("items.size") == 0
  })
}

// Only terms refuse a null.
test "a proposal without terms shows none, and may still have a null `before`" {
  with_server(() => {
    change = `{"type":"add","before":null,"rule":` + json.encode(samples.rule(:decline)) + `}`
    created = hire("ann", :analyst).post("/proposals", `{"reason":"a","change":` + change + `}`)
    expect created.status() == 201 and not created.contains("terms")
  })
}
