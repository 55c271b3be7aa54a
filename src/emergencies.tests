import json
import tasks
import server/scenarios { kill, move_clock, start, wait }
import ./role { Role }
import ./samples { declining, past, purchase_in, rule }
import ./scenes { approve, declare, refusal, Team, try_to_declare, with_team }

with scenarios

test "an emergency rule applies at once, and expires for good after a day" {
  with_team(team => {
    id = declare(team.mia, rule(:decline))
    expect team.spend("t1") == "decline"
    move_clock(24h - 1m)
    expect team.spend("t2") == "decline"

    kill()
    move_clock(1m)
    start([])
    expect team.spend("t3") == "allow"
    expect team.max.post("/proposals/{id}/ratify", "").text_at("error") == "too_late"

    wait(5s)
    move_clock(-2h)
    expect team.stage_of(id) == "expired" and team.spend("t4") == "allow"
    expect team.ann.get("/transactions/t1").text_at("decision.rule_id") == id
  })
}

test "only a second manager can make an emergency rule last" {
  with_team(team => {
    id = declare(team.mia, rule(:decline))
    expect team.mia.post("/proposals/{id}/ratify", "").text_at("error") == "own_proposal"
    expect team.ann.post("/proposals/{id}/ratify", "").status() == 403
    expect team.max.post("/proposals/{id}/ratify", "").text_at("stage") == "live"
    expect team.mia.post("/proposals/{id}/withdraw", "").text_at("error") == "wrong_stage"
    wait(48h)
    expect team.spend("t1") == "decline"
  })
}

test "an emergency rule's replay shows as its backtest, which nobody can approve" {
  with_team(team => {
    _ = scenes.load(team.feed, [past("past", 0s, :honest, bought: purchase_in("US", "past"))])
    id = declare(team.mia, declining("BR"))
    team.buy_many(25, "BR", :fraud)

    results = team.replay(id)
    expect results.json_at("backtest.impact.extra_fraud_caught") == `{"count":25,"cents":22500}`
    expect results.int_at("backtest.impact.hidden_by_emergency") == 0
    expect results.int_at("backtest.examples.size") == 20
    changes = team.changes(id)
    expect changes.items.size == 25 and changes.next is none

    replay = results.text_at("backtest.replay_id")
    for approver in [team.pat, team.max] {
      expect refusal(approve(approver, id, replay)) == "409 wrong_stage"
    }

    expect team.max.post("/proposals/{id}/ratify", "").text_at("stage") == "live"
  })
}

test "the newest emergency rule comes first, until a manager ends it" {
  with_team(team => {
    _ = declare(team.mia, rule(:review))
    id = declare(team.mia, rule(:decline))
    expect team.ann.get("/rules").text_at("rules.0.id") == id
    expect team.ann.post("/proposals/{id}/reject", "").text_at("error") == "not_manager"
    expect team.spend("t1") == "decline"

    (manager, step) = each((team.mia, "withdraw"), (team.max, "reject"))
    expect manager.post("/proposals/{id}/{step}", "").status() == 200
    expect team.spend("t2") == "review"
  })
}

test "an author who is no longer a manager can't withdraw their emergency rule" {
  with_team(team => {
    id = declare(team.mia, rule(:decline))
    author_id = team.show(id).text_at("proposed.by")
    _ = scenes.set_role(scenes.admin(), author_id, :analyst)

    expect refusal(team.mia.post("/proposals/{id}/withdraw", "")) == "403 not_manager"
    expect team.spend("t1") == "decline"
    expect team.max.post("/proposals/{id}/reject", "").text_at("stage") == "rejected"
  })
}

test "if a rule is ratified and withdrawn at once, only one of those happens" {
  with_team(team => {
    id = declare(team.mia, rule(:decline))
    (ratified, withdrawn) = simulate(
      only: [],
      () => tasks.all(
        () => team.max.post("/proposals/{id}/ratify", "").status(),
        () => team.mia.post("/proposals/{id}/withdraw", "").status(),
      ),
    )

    expect (ratified, withdrawn, team.spend("t1")) is (200, 409, "decline") | (409, 200, "allow")
  })
}

test "an emergency rule starts even if the list is full of live rules" {
  set_time_limit(120s)
  with_team(team => {
    for _ in 0..200 { _ = team.make_live(rule(:review)) }

    id = declare(team.mia, rule(:decline))
    expect team.spend("t1") == "decline"

    // It can't take a lasting place until one is free, but it stays in force meanwhile.
    expect team.max.post("/proposals/{id}/ratify", "").status() == 409
    expect team.spend("t2") == "decline"
  })
}

fn Team.expect_mia_to_wait(self) {
  before = @ann.get("/proposals").body
  for another in [rule(:allow), rule(:decline)] {
    expect refusal(try_to_declare(@mia, another)) == "409 recently_rejected"
  }

  expect @ann.get("/proposals").body == before
}

test "a manager declares nothing for 24 hours after their emergency rule is rejected" {
  with_team(team => {
    (a, b) = (declare(team.mia, rule(:allow)), declare(team.mia, rule(:review)))
    move_clock(1h)
    mia_id = team.max.post("/proposals/{a}/reject", "").text_at("proposed.by")
    team.expect_mia_to_wait()
    expect team.rule_ids() == [b]

    kill()
    start([])
    team.expect_mia_to_wait()
    for role in [Role.analyst, :manager] {
      expect scenes.set_role(scenes.admin(), mia_id, role).status() == 200
    }

    team.expect_mia_to_wait()
    c = declare(team.max, rule(:decline))
    expect team.mia.post("/proposals/{c}/ratify", "").text_at("stage") == "live"

    move_clock(24h - 1m)
    wait(3s)  // for the job that marks B as expired
    team.expect_mia_to_wait()
    move_clock(1m)
    expect try_to_declare(team.mia, rule(:allow)).status() == 201
  })
}

test "a withdrawal, an expiry or an ordinary rejection makes nobody wait" {
  with_team(team => {
    withdrawn = declare(team.mia, rule(:decline))
    expect team.mia.post("/proposals/{withdrawn}/withdraw", "").status() == 200
    expired = declare(team.mia, rule(:decline))

    wait(24h + 3s)
    expect team.stage_of(expired) == "expired"
    expect try_to_declare(team.mia, rule(:decline)).status() == 201

    ordinary = scenes.propose(team.mia, samples.adding(:decline))
    expect team.max.post("/proposals/{ordinary}/reject", "").status() == 200
    expect try_to_declare(team.mia, rule(:decline)).status() == 201
  })
}

test "a manager who has to wait can do everything but declare" {
  with_team(team => {
    (rejected, other) = (declare(team.mia, rule(:allow)), declare(team.mia, rule(:review, 9999)))
    _ = team.max.post("/proposals/{rejected}/reject", "")
    _ = team.promote(samples.adding(:decline))  // on Mia's approvals
    _ = scenes.propose(team.mia, samples.adding(:review))
    expect team.mia.post("/proposals/{other}/withdraw", "").status() == 200
    expect team.mia.post("/proposals/{declare(team.max, rule(:allow))}/reject", "").status() == 200
    team.expect_mia_to_wait()
  })
}

test "a declaration that races with a rejection either comes first, or is refused" {
  with_team(team => {
    id = declare(team.mia, rule(:allow))
    (rejected, declared) = simulate(
      only: [],
      () => tasks.all(
        () => team.max.post("/proposals/{id}/reject", ""),
        () => try_to_declare(team.mia, rule(:allow)),
      ),
    )

    if declared.status() == 201 {
      expect json.decode<Moment>(declared.json_at("proposed.at"))
        <= json.decode<Moment>(rejected.json_at("ended.at"))
      expect team.rule_ids() == [declared.text_at("id")]
    } else {
      expect declared.text_at("error") == "recently_rejected" and team.rule_ids().is_empty()
    }

    team.expect_mia_to_wait()
  })
}
