import tasks
import server/scenarios { kill, move_clock, start, wait }
import ./samples { purchase }
import ./scenes { buy, hire, report, with_server }
import ./rule

with scenarios

test "a repeated purchase gets its first answer, even after a crash" {
  with_server(() => {
    feed = hire("feed", :feed)
    first = buy(feed, "t1", purchase())
    expect first.status() == 201

    kill()
    start([])
    wait(1m)
    again = buy(feed, "t1", purchase())
    expect again.status() == 200 and again.body == first.body
    expect buy(feed, "t1", purchase(cents: 5)).text_at("error") == "id_taken"
  })
}

test "a purchase that is sent twice at once is recorded once" {
  with_server(() => {
    feed = hire("feed", :feed)
    keys = each(["", ""], ["k", "k"], ["k", "l"])
    senders = keys.map(key => feed.with_header("idempotency-key", key))
    replies = simulate(only: [], () => tasks.map_index(2, i => buy(senders[i], "t1", purchase())))
    expect replies.map(reply => reply.status()).sorted() == [200, 201]
  })
}

test "a purchase gets the same answer whatever its idempotency key" {
  with_server(() => {
    key = each("k", "a b", "\"", "é", "k".repeat(5000))
    feed = hire("feed", :feed).with_header("idempotency-key", key)
    first = buy(feed, "t1", purchase())
    again = buy(feed, "t1", purchase())
    expect first.status() == 201 and again.status() == 200 and again.body == first.body
    expect buy(feed, "t2", purchase()).status() == 201
    expect buy(feed, "t1", purchase(cents: 5)).text_at("error") == "id_taken"
  })
}

test "a purchase neither takes a key from the feed's other requests, nor minds one of theirs" {
  with_server(() => {
    feed = hire("feed", :feed).with_header("idempotency-key", "k")
    _ = buy(feed, "t1", purchase())
    expect report(feed, "t1", :fraud).status() == 204
    expect buy(feed, "t2", purchase()).status() == 201
    expect report(feed, "t2", :fraud).text_at("error") == "key_reused"
  })
}

test "a purchase with a bad field is refused" {
  with_server(() => {
    (good, bad) = each(("1000", "-1"), ("US", "us"), ("5411", "food"), ("grocer", "a/b"))
    body = json.encode(NewTransaction { id: "t1", purchase: purchase() })
    expect hire("feed", :feed).post("/transactions", body.replace(good, bad)).status() == 400
  })
}

test "an outcome is unknown until it's reported, and a correction keeps the first report" {
  with_server(() => {
    (feed, ann) = (hire("feed", :feed), hire("ann", :analyst))
    expect report(feed, "t1", :fraud).status() == 404
    _ = buy(feed, "t1", purchase())
    wait(480h)
    expect ann.get("/transactions/t1").text_at("outcome") == "unknown"

    for outcome in [Outcome.honest, :honest, :fraud] {
      expect report(feed, "t1", outcome).status() == 204
    }

    shown = ann.get("/transactions/t1")
    expect shown.text_at("outcome") == "fraud"
    expect shown.int_at("reports.size") == 2 and shown.text_at("reports.0.outcome") == "honest"
  })
}

test "a purchase keeps the facts that its own card had at the time" {
  with_server(() => {
    (feed, ann) = (hire("feed", :feed), hire("ann", :analyst))
    _ = buy(feed, "t1", purchase())
    _ = buy(feed, "other", purchase(card: "card-2"))
    wait(11m)
    _ = buy(feed, "t2", purchase())
    _ = report(feed, "t1", :fraud)
    wait(1s)
    _ = buy(feed, "t3", purchase())

    second = ann.get("/transactions/t2")
    expect second.int_at("facts.ten_minutes.purchases") == 1
    expect second.int_at("facts.hour.purchases") == 2
    expect second.json_at("facts.has_known_fraud") == "false"
    expect ann.get("/transactions/t3").json_at("facts.has_known_fraud") == "true"
  })
}

// The store's time stands still through a small step back, so these requests share one instant, as
// they often do on a fast disk. It follows a large step.
test "a live purchase knows of an outcome that was just saved, whatever the clock says" {
  with_server(() => {
    (feed, mia) = (hire("feed", :feed), hire("mia", :manager))
    stolen = rule.Rule { name: "stolen card", when: [:known_fraud_on_card], action: :decline }
    _ = scenes.declare(mia, stolen)
    _ = buy(feed, "first", purchase())

    step_back = each(-10s, -2h)
    for (outcome, action) in [(Outcome.fraud, "decline"), (Outcome.honest, "allow")] {
      wait(1m)
      expect report(feed, "first", outcome).status() == 204
      move_clock(step_back)
      expect buy(feed, "after-{outcome}", purchase()).text_at("decision.action") == action
    }
  })
}
