import server/scenarios
import ./rule { Rule }
import ./rule_list { Addition }
import ./samples { adding, past, purchase }
import ./scenes { declare, load, propose, with_team }

with scenarios

test "a rule is credited only with what the live list lets through" {
  with_team(team => {
    _ = load(team.feed, [
      past("stopped", 1m, :fraud, bought: purchase(cents: 9000)),
      past("missed", 2m, :fraud, bought: purchase(cents: 3000)),
      past("honest", 3m, :honest, bought: purchase(cents: 2000)),
      past("pending", 4m, bought: purchase(cents: 2000)),
      past("small", 5m, :honest),
    ])

    live = declare(team.mia, samples.rule(:decline))
    change = Addition {
      rule: samples.rule(:decline, from_cents: 2000),
      before: each(none, some(live)),
    }

    replayed = team.replay(propose(team.ann, :add(change)))
    expect json.decode<Impact>(replayed.json_at("backtest.impact")) == Impact {
      fraud: 2,
      honest: 2,
      unknown: 1,
      extra_fraud_caught: impact.Tally { count: 1, cents: 3000 },
      honest_blocked: impact.Tally { count: 1, cents: 2000 },
      unknown_changed: 1,
      hidden_by_emergency: 1,  // the purchase that the live rule stops, as nobody has ratified it
    }

    expect replayed.int_at("backtest.examples.size") == 3
    expect team.replay(live).int_at("backtest.impact.extra_fraud_caught.cents") == 9000
  })
}

test "a rule can't catch fraud by knowing of it before it was reported" {
  with_team(team => {
    _ = load(team.feed, [past("a", 0s, :fraud), past("b", 1h, :fraud), past("c", 49h, :fraud)])
    stolen = Rule { name: "stolen card", when: [:known_fraud_on_card], action: :decline }
    replayed = team.replay(propose(team.ann, :add(Addition { rule: stolen })))
    expect replayed.int_at("backtest.impact.extra_fraud_caught.count") == 1
    expect replayed.text_at("backtest.examples.0.transaction_id") == "c"
  })
}

test "a change can't be proposed or replayed once the rule that it names has gone" {
  with_team(team => {
    live = declare(team.mia, samples.rule(:decline))
    id = propose(team.ann, :remove(rule_list.Removal { rule_id: live }))
    _ = team.mia.post("/proposals/{live}/withdraw", "")
    expect team.replay(id).text_at("error") == "no_such_rule"
    expect team.replay(live).text_at("error") == "wrong_stage"

    again = `{"reason":"a","change":{"type":"remove","rule_id":"` + live + `"}}`
    expect team.ann.post("/proposals", again).text_at("error") == "no_such_rule"
  })
}

// A replay runs on a snapshot and is saved afterward, so two of them can finish in either order.
test "a replay that is overtaken doesn't replace the newer results, or their approval" {
  var proposed = each(samples.proposal(), samples.on_trial(adding(:decline)))
  older = samples.replay(proposed)
  proposed.record_replay("newer", Replay { ..older, next_event: 1 })
  proposed.approve(samples.actor(:analyst), "newer", samples.present)

  expect proposed.record_replay("older", older) fails Refusal.not_latest_replay
  expect proposed.review_to_approve()?.replay_id == "newer" and proposed.waiting_approver() == "pat"
}
