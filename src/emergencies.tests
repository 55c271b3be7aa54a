import tasks
import server/scenarios { kill, move_clock, start, wait }
import ./samples { rule }
import ./scenes { declare, with_team }

with scenarios

test "an emergency rule applies at once, and expires for good after a day" {
  with_team(team => {
    id = declare(team.mia, rule(:decline))
    expect team.large_purchase("t1") == "decline"
    move_clock(24h - 1m)
    expect team.large_purchase("t2") == "decline"

    kill()
    move_clock(1m)
    start([])
    expect team.large_purchase("t3") == "allow"
    expect team.max.post("/proposals/{id}/ratify", "").text_at("error") == "too_late"

    wait(5s)
    move_clock(-2h)
    expect team.stage_of(id) == "expired" and team.large_purchase("t4") == "allow"
    expect team.ann.get("/transactions/t1").text_at("decision.rule_id") == id
  })
}

test "only a second manager can make an emergency rule last" {
  with_team(team => {
    id = declare(team.mia, rule(:decline))
    expect team.mia.post("/proposals/{id}/ratify", "").text_at("error") == "own_proposal"
    expect team.ann.post("/proposals/{id}/ratify", "").status() == 403
    expect team.max.post("/proposals/{id}/ratify", "").text_at("stage") == "live"
    expect team.mia.post("/proposals/{id}/withdraw", "").text_at("error") == "wrong_stage"
    wait(48h)
    expect team.large_purchase("t1") == "decline"
  })
}

test "the newest emergency rule comes first, until a manager ends it" {
  with_team(team => {
    _ = declare(team.mia, rule(:review))
    id = declare(team.mia, rule(:decline))
    expect team.ann.get("/rules").text_at("rules.0.id") == id
    expect team.ann.post("/proposals/{id}/reject", "").text_at("error") == "not_manager"
    expect team.large_purchase("t1") == "decline"

    (manager, step) = each((team.mia, "withdraw"), (team.max, "reject"))
    expect manager.post("/proposals/{id}/{step}", "").status() == 200
    expect team.large_purchase("t2") == "review"
  })
}

test "an author who is no longer a manager can't withdraw their emergency rule" {
  with_team(team => {
    id = declare(team.mia, rule(:decline))
    author_id = team.ann.get("/proposals/{id}").text_at("proposed.by")
    _ = scenes.set_role(scenes.admin(), author_id, :analyst)

    refused = team.mia.post("/proposals/{id}/withdraw", "")
    expect refused.status() == 403 and refused.text_at("error") == "not_manager"
    expect team.large_purchase("t1") == "decline"
    expect team.max.post("/proposals/{id}/reject", "").text_at("stage") == "rejected"
  })
}

test "if a rule is ratified and withdrawn at once, only one of those happens" {
  with_team(team => {
    id = declare(team.mia, rule(:decline))
    (ratified, withdrawn) = simulate(
      only: [],
      () => tasks.all(
        () => team.max.post("/proposals/{id}/ratify", "").status(),
        () => team.mia.post("/proposals/{id}/withdraw", "").status(),
      ),
    )

    expect (ratified, withdrawn, team.large_purchase("t1")) is (200, 409, "decline")
      | (409, 200, "allow")
  })
}

test "an emergency rule starts even if the list is full of live rules" {
  set_time_limit(120s)
  with_team(team => {
    for _ in 0..200 {
      lasting = declare(team.mia, rule(:review))
      expect team.max.post("/proposals/{lasting}/ratify", "").status() == 200
    }

    id = declare(team.mia, rule(:decline))
    expect team.large_purchase("t1") == "decline"

    // It can't take a lasting place until one is free, but it stays in force meanwhile.
    expect team.max.post("/proposals/{id}/ratify", "").status() == 409
    expect team.large_purchase("t2") == "decline"
  })
}
