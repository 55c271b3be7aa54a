// Correcting a proposal before its trial starts.
import json
import tasks
import server/scenarios { kill, move_clock, set_disk_fault, start }
import ./purchase { Cents, Country }
import ./rule { Countries, Rule }
import ./rule_list { Addition, Change, Entry, Removal, Replacement }
import ./samples { adding, past }
import ./scenes { after_a_moment, approve, correct, declare, id_of, propose, refusal, Team }
import ./terms { Terms }

with scenarios

fn over(cents: Cents) -> Change { adding(:decline, from_cents: cents) }

// History has h1 of $20, honest, h2 of $200, fraud, and h3 of $160, unknown.
fn with_history(scene: fn(Team)) {
  scenes.with_team(team => {
    _ = scenes.load(team.feed, [
      past("h1", 0s, :honest, bought: samples.purchase(cents: 2000, card: "h1")),
      past("h2", 0s, :fraud, bought: samples.purchase(cents: 20_000, card: "h2")),
      past("h3", 0s, bought: samples.purchase(cents: 16_000, card: "h3")),
    ])

    scene(team)
  })
}

fn Team.changed_ids(self, id: Str) -> List<Text> { @changes(id).items.map(it => it.transaction_id) }

test "a corrected proposal keeps its id, author and terms, and is judged on its new change" {
  with_history(team => {
    id = propose(team.ann, over(1500), Terms { min_fraud_caught: 1 })
    first = team.show(id)
    expect not first.contains("corrected") and team.changed_ids(id) == ["h1", "h2", "h3"]

    corrected = correct(team.ann, id, over(15_000), "a zero was missing")
    expect corrected.status() == 200 and corrected.body == team.show(id).body
    expect json.decode<Change>(corrected.json_at("change")) == over(15_000)
    expect corrected.text_at("reason") == "a zero was missing"
    for part in ["id", "proposed", "terms"] {
      expect corrected.json_at(part) == first.json_at(part)
    }

    expect corrected.text_at("stage") == "proposed"
    expect corrected.text_at("corrected.by") == id_of("ann")
    expect team.changed_ids(id) == ["h2", "h3"]

    results = team.replay(id)
    expect results.json_at("backtest.impact.extra_fraud_caught") == `{"count":1,"cents":20000}`
    expect results.int_at("backtest.impact.honest_blocked.count") == 0
    expect results.int_at("backtest.impact.unknown_changed") == 1
    expect results.json_at("backtest.scorecard")
      == `[{"term":"min_fraud_caught","limit":1,"known":1,"could_reach":2,"status":"met"}]`
  })
}

test "a colleague's correction is what goes live, and a correction may change the type" {
  with_history(team => {
    joe = scenes.hire("joe", :analyst)
    id = propose(team.ann, over(1500))
    _ = correct(team.pat, id, over(15_000))
    if each(false, true) {
      kill()
      start([])
    }

    expect team.show(id).text_at("proposed.by") == id_of("ann")
    expect team.show(id).text_at("corrected.by") == id_of("pat")
    expect refusal(team.pat.post("/proposals/{id}/withdraw", "")) == "403 not_author"

    backtest = team.replay(id).text_at("backtest.replay_id")
    for approver in [joe, team.mia] { expect approve(approver, id, backtest).status() == 200 }
    expect team.spend("t1", 20_000) == "allow"
    _ = scenes.report(team.feed, "t1", :fraud)
    trial = team.replay(id).text_at("trial.replay_id")
    for approver in [joe, team.mia] { expect approve(approver, id, trial).status() == 200 }
    rules = team.ann.get("/rules").json_at("rules")
    expect json.decode<List<Entry>>(rules) == [Entry { id, rule: samples.rule(:decline, 15_000) }]
    expect team.spend("t2", 2000) == "allow" and team.spend("t3", 15_000) == "decline"

    next = propose(team.ann, over(30_000))
    looser = Replacement { rule_id: id, rule: samples.rule(:decline, 30_000) }
    expect correct(team.ann, next, :replace(looser)).status() == 200
    expect team.ann.get("/rules").json_at("rules") == rules
    results = team.replay(next)
    expect results.json_at("backtest.impact.fraud_let_through") == `{"count":2,"cents":40000}`
    expect results.int_at("backtest.impact.unknown_changed") == 2
  })
}

test "a repeated correction saves nothing, and no correction touches another proposal" {
  with_history(team => {
    id = propose(team.ann, over(1500))
    second = team.show(propose(team.ann, over(9000)))
    same = correct(team.pat, id, over(1500))
    expect same.status() == 200 and not same.contains("corrected")

    corrected = correct(team.ann, id, over(15_000))
    move_clock(1m)
    set_disk_fault(:full)
    expect correct(team.ann, id, over(15_000)).body == corrected.body
    expect correct(team.ann, id, over(16_000)).status() == 507
    set_disk_fault(:ok)

    expect correct(team.mia, id, over(15_000), "clearer").text_at("corrected.by") == id_of("mia")
    listed = team.ann.get("/proposals")
    expect listed.json_at("items.0") == second.body and listed.text_at("items.1.id") == id
  })
}

test "a change whose rule has left the list can be corrected, but not to name that rule" {
  with_history(team => {
    emergency = declare(team.mia, samples.rule(:decline, 50_000))
    ahead = Change.add(Addition { rule: samples.rule(:decline, 15_000), before: emergency })
    id = propose(team.ann, ahead)
    if each(false, true) {
      move_clock(24h)
    } else {
      _ = team.mia.post("/proposals/{emergency}/withdraw", "")
    }

    first = team.show(id)
    expect refusal(team.replay(id)) == "409 no_such_rule"
    for change in [
      ahead,
      :remove(Removal { rule_id: emergency }),
      :remove(Removal { rule_id: id }),
    ] {
      expect refusal(correct(team.ann, id, change)) == "409 no_such_rule"
    }

    expect team.show(id).body == first.body
    expect correct(team.ann, id, over(15_000)).status() == 200
    expect team.changed_ids(id) == ["h2", "h3"]
  })
}

test "only a proposal at the stage `proposed` can be corrected, even by a retry" {
  with_history(team => {
    (withdrawn, rejected) = (propose(team.ann, over(5000)), propose(team.ann, over(5000)))
    _ = team.ann.post("/proposals/{withdrawn}/withdraw", "")
    _ = team.pat.post("/proposals/{rejected}/reject", "")
    (live, on_trial) = (team.promote(over(5000)), team.start_trial(over(5000)))
    emergency = declare(team.mia, samples.rule(:decline, 5000))

    listed = team.ann.get("/proposals").body
    for id in [on_trial, live, withdrawn, rejected, emergency] {
      for change in [over(15_000), over(5000), :remove(Removal { rule_id: "missing" })] {
        expect refusal(correct(team.mia, id, change)) == "409 wrong_stage"
      }
    }

    expect team.ann.get("/proposals").body == listed
  })
}

test "a correction is refused for a bad body, to the feed, and for an unknown id" {
  with_history(team => {
    id = propose(team.ann, over(1500))
    first = team.show(id)
    change = `"change":` + json.encode(over(15_000))
    no_conditions = `"change":{"type":"add","rule":{"name":"a","when":[],"action":"decline"}}`
    for fields in [
      change + `,"reason":"a","terms":{"min_hours":1}`,
      change + `,"reason":"a","terms":null`,
      change,
      change + `,"reason":" "`,
      change + `,"reason":"` + "a".repeat(2001) + `"`,
      no_conditions + `,"reason":"a"`,
      `"reason":"a"`,
    ] {
      expect team.ann.post("/proposals/{id}/correct", "\{{fields}}").status() == 400
    }

    expect correct(team.feed, id, over(15_000)).status() == 403
    expect correct(team.ann, "missing", over(15_000)).status() == 404
    expect team.show(id).body == first.body
  })
}

test "correcting the change discards its backtest and the approval that was waiting" {
  with_history(team => {
    id = propose(team.ann, over(15_000))
    stale = team.replay(id).text_at("backtest.replay_id")
    (first, second) = each((team.pat, team.mia), (team.mia, team.pat))
    _ = approve(first, id, stale)
    expect not correct(team.ann, id, over(1500)).contains("backtest")
    expect refusal(approve(second, id, stale)) == "409 not_replayed"

    fresh = team.replay(id).text_at("backtest.replay_id")
    expect refusal(approve(second, id, stale)) == "409 not_latest_replay"
    expect approve(second, id, fresh).text_at("stage") == "proposed"
    expect approve(first, id, fresh).text_at("stage") == "trial"
  })
}

test "a retry, or a correction of just the reason, leaves the backtest and its approval" {
  with_history(team => {
    id = propose(team.ann, over(15_000))
    replay = team.replay(id).text_at("backtest.replay_id")
    backtest = approve(team.pat, id, replay).json_at("backtest")
    corrected = correct(team.mia, id, over(15_000), each("a test", "clearer"))
    expect corrected.json_at("backtest") == backtest
    expect approve(team.mia, id, replay).text_at("stage") == "trial"
  })
}

fn declining_all(countries: [Country]) -> Change {
  when = Countries { countries: Set.of(countries) }
  :add(Addition { rule: Rule { name: "abroad", when: [:country_in(when)], action: :decline } })
}

test "a correction that only reorders a condition's countries changes nothing" {
  scenes.with_team(team => {
    id = team.propose_on_history(declining_all(["BR", "FR"]))
    replay = team.replay(id).text_at("backtest.replay_id")
    approved = approve(team.max, id, replay)
    expect approved.contains("manager_approval") and not approved.contains("corrected")

    reordered = declining_all(["FR", "BR"])
    expect json.encode(reordered).contains(`["FR","BR"]`)
    corrected = correct(team.pat, id, reordered)
    expect corrected.status() == 200 and corrected.body == approved.body
    expect team.show(id).body == approved.body
    expect approve(team.pat, id, replay).text_at("stage") == "trial"
  })
}

test "whoever corrected the change approves neither step, whatever is corrected afterward" {
  with_history(team => {
    joe = scenes.hire("joe", :analyst)
    id = propose(team.ann, over(1500))
    _ = correct(team.pat, id, over(14_000))
    _ = correct(team.mia, id, over(15_000))
    _ = correct(team.ann, id, over(each(15_000, 1500)), "clearer")
    kill()
    start([])

    for stage in ["backtest", "trial"] {
      _ = team.spend(stage, 20_000)
      _ = scenes.report(team.feed, stage, :fraud)
      replay = team.replay(id).text_at("{stage}.replay_id")
      for author in [team.ann, team.pat, team.mia] {
        expect refusal(approve(author, id, replay)) == "403 own_proposal"
      }

      for approver in [joe, team.max] { expect approve(approver, id, replay).status() == 200 }
    }

    expect team.rule_ids() == [id]
  })
}

test "whoever corrected the change can't approve it in another role, but can reject it" {
  with_history(team => {
    id = propose(team.ann, over(1500))
    _ = correct(team.pat, id, over(15_000))
    expect scenes.set_role(scenes.admin(), id_of("pat"), :manager).status() == 200
    replay = team.replay(id).text_at("backtest.replay_id")
    expect refusal(approve(team.pat, id, replay)) == "403 own_proposal"
    expect team.pat.post("/proposals/{id}/reject", "").text_at("stage") == "rejected"
  })
}

test "a replay that races with a correction leaves no results of the old change" {
  with_history(team => {
    id = propose(team.ann, over(15_000))
    (replayed, corrected) = simulate(
      only: [],
      () => tasks.all(
        () => after_a_moment(() => team.replay(id)),
        () => after_a_moment(() => correct(team.ann, id, over(1500))),
      ),
    )

    expect corrected.status() == 200
    if replayed.status() != 200 { expect refusal(replayed) == "409 change_corrected" }
    shown = team.show(id)
    if replayed.status() == 200 and replayed.contains("corrected") {
      expect shown.int_at("backtest.impact.honest_blocked.count") == 1
    } else {
      expect not shown.contains("backtest")
    }
  })
}

test "if a correction races with the second approval, only the approved change is tried" {
  with_history(team => {
    id = propose(team.ann, over(15_000))
    replay = team.replay(id).text_at("backtest.replay_id")
    _ = approve(team.pat, id, replay)
    (approved, corrected) = simulate(
      only: [],
      () => tasks.all(
        () => after_a_moment(() => approve(team.mia, id, replay)).status(),
        () => after_a_moment(() => correct(team.ann, id, over(1500))).status(),
      ),
    )

    change = json.decode<Change>(team.show(id).json_at("change"))
    if team.stage_of(id) == "trial" {
      expect (approved, corrected, change) == (200, 409, over(15_000))
    } else {
      expect (approved, corrected, change) == (409, 200, over(1500))
    }
  })
}

test "of two corrections at once, one stands whole, and both their makers are authors" {
  with_history(team => {
    id = propose(team.ann, over(1500))
    replies = simulate(
      only: [],
      () => tasks.all(
        () => after_a_moment(() => correct(team.pat, id, over(14_000), "Pat's")),
        () => after_a_moment(() => correct(team.mia, id, over(15_000), "Mia's")),
      ),
    )

    expect replies.0.text_at("reason") == "Pat's" and replies.1.text_at("reason") == "Mia's"
    expect [replies.0.body, replies.1.body].has(team.show(id).body)
    replay = team.replay(id).text_at("backtest.replay_id")
    for author in [team.pat, team.mia] {
      expect refusal(approve(author, id, replay)) == "403 own_proposal"
    }
  })
}
