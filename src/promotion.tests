import tasks
import server/scenarios { move_clock }
import ./rule_list { Addition, Removal, Replacement }
import ./samples { adding, declining, past, purchase }
import ./scenes { approve, declare, load, refusal, report, with_team }

with scenarios

test "a rule goes live on two approvals of its trial's results, and not before" {
  with_team(team => {
    id = team.start_trial(adding(:decline))
    expect team.spend("t1") == "allow"
    _ = report(team.feed, "t1", :fraud)

    results = team.replay(id)
    expect results.int_at("trial.impact.extra_fraud_caught.count") == 1
    replay = results.text_at("trial.replay_id")
    expect approve(team.ann, id, replay).text_at("error") == "own_proposal"
    expect approve(team.max, id, replay).text_at("stage") == "trial"
    expect team.spend("t2") == "allow"
    expect approve(team.pat, id, replay).text_at("stage") == "live"
    expect team.spend("t3") == "decline"
    expect approve(team.mia, id, replay).text_at("error") == "wrong_stage"
  })
}

test "only purchases made during the trial can support promotion" {
  with_team(team => {
    _ = team.spend("before")
    id = team.start_trial(adding(:decline))
    backtest = team.show(id).text_at("backtest.replay_id")
    expect approve(team.pat, id, backtest).text_at("error") == "not_replayed"

    _ = report(team.feed, "before", :fraud)
    _ = load(team.feed, [past("loaded", 1h, :fraud, bought: purchase(cents: 9000))])
    _ = team.spend("during")
    results = team.replay(id)
    expect results.int_at("trial.impact.fraud") == 0 and results.int_at("trial.impact.unknown") == 1
    expect approve(team.pat, id, backtest).text_at("error") == "not_latest_replay"
    expect approve(team.pat, id, results.text_at("trial.replay_id")).text_at("error")
      == "no_known_outcomes"
  })
}

test "a trial's results go stale, and a new replay judges it against today's list" {
  with_team(team => {
    id = team.start_trial(adding(:decline))
    replay = team.try_on_fraud(id)
    _ = approve(team.pat, id, replay)
    move_clock(24h)
    expect approve(team.mia, id, replay).text_at("error") == "results_too_old"

    _ = declare(team.mia, samples.rule(:decline))
    expect team.replay(id).int_at("trial.impact.extra_fraud_caught.count") == 0
  })
}

test "promotion adds, replaces and removes rules in place" {
  with_team(team => {
    last = team.promote(adding(:decline))
    first = team.promote(:add(Addition { rule: samples.rule(:review), before: last }))
    expect team.rule_ids() == [first, last] and team.spend("t1") == "review"

    second = team.promote(:replace(Replacement { rule_id: first, rule: samples.rule(:allow) }))
    expect team.rule_ids() == [second, last] and team.spend("t2") == "allow"
    expect team.stage_of(first) == "retired"
    expect team.show(first).text_at("retired_by") == second

    _ = team.promote(:remove(Removal { rule_id: second }))
    expect team.rule_ids() == [last] and team.spend("t3") == "decline"
  })
}

test "an emergency rule that a promotion replaced can't be ratified back" {
  with_team(team => {
    emergency = declare(team.mia, samples.rule(:allow))
    id = team.promote(:replace(Replacement { rule_id: emergency, rule: samples.rule(:review) }))
    expect team.max.post("/proposals/{emergency}/ratify", "").text_at("error") == "wrong_stage"
    move_clock(48h)
    expect team.rule_ids() == [id]
  })
}

test "a trial whose change names a rule that has gone can only be ended" {
  with_team(team => {
    emergency = declare(team.mia, declining("FR"))
    id = team.start_trial(:add(Addition { rule: declining("BR"), before: emergency }))
    team.buy_in("BR", "stolen", :fraud)
    results = team.replay(id)
    expect team.mia.post("/proposals/{emergency}/withdraw", "").status() == 200

    expect refusal(team.replay(id)) == "409 no_such_rule"
    expect refusal(team.ann.get("/proposals/{id}/changes")) == "409 no_such_rule"
    team.expect_refusal(id, results, "no_such_rule")
    expect refusal(scenes.correct(team.ann, id, samples.add_brazil())) == "409 wrong_stage"
    expect team.ann.post("/proposals/{id}/withdraw", "").text_at("stage") == "withdrawn"
  })
}

// Each was judged without the other, so both would claim the same fraud.
test "when two rules are promoted at once, the second has to be replayed" {
  with_team(team => {
    ids = List.filled_by(2, _ => team.start_trial(adding(:decline)))
    _ = team.try_on_fraud(ids[0])
    replays = ids.map(id => team.replay(id).text_at("trial.replay_id"))
    for i, id in ids { _ = approve(team.pat, id, replays[i]) }

    replies =
      simulate(only: [], () => tasks.map_index(2, i => approve(team.mia, ids[i], replays[i])))
    expect replies.count(reply => reply.contains("rules_changed")) == 1
    expect team.rule_ids().size == 1
  })
}

test "results go stale when a purchase that the change affects gets a new outcome" {
  with_team(team => {
    id = team.start_trial(adding(:decline))
    _ = team.spend("pending")
    replay = team.try_on_fraud(id)
    _ = approve(team.pat, id, replay)

    _ = team.spend("newer")
    _ = report(team.feed, each("pending", "newer", "fraud-{id}"), :honest)
    expect approve(team.mia, id, replay).text_at("error") == "outcomes_changed"
    expect team.replay(id).int_at("trial.impact.honest_blocked.count") == 1
  })
}

test "outcomes that have no bearing on a trial leave its results fresh" {
  with_team(team => {
    _ = team.spend("before")
    id = team.start_trial(adding(:decline))
    _ = scenes.buy(team.feed, "small", purchase())
    replay = team.try_on_fraud(id)

    for unaffected in ["before", "small"] { _ = report(team.feed, unaffected, :honest) }
    _ = load(team.feed, [past("loaded", 1h, :honest, bought: purchase(cents: 9000))])
    _ = approve(team.pat, id, replay)
    expect approve(team.mia, id, replay).text_at("stage") == "live"
  })
}

test "a manager who leaves takes back a waiting approval, but not a trial that has begun" {
  with_team(team => {
    id = team.start_trial(adding(:decline))
    replay = team.try_on_fraud(id)
    manager_id = approve(team.mia, id, replay).text_at("trial.manager_approval.by")
    _ = scenes.set_role(scenes.admin(), manager_id, :unassigned)

    approved = approve(team.pat, id, replay)
    expect approved.text_at("stage") == "trial"
    expect approved.text_at("backtest.manager_approval.by") == manager_id
    expect approve(team.max, id, replay).text_at("stage") == "live"
  })
}
