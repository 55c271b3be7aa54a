import tasks
import server/scenarios { move_clock }
import ./role { Role }
import ./samples { adding, past }
import ./scenes { after_a_moment, approve, declare, load, propose, Team, with_team }

with scenarios

// Has Ann propose a rule, and returns its id and that of its backtest.
fn backtested(team: Team) -> (Text, Text) {
  _ = load(team.feed, [past("old", 0s, :fraud)])
  id = propose(team.ann, adding(:decline))
  (id, team.replay(id).text_at("backtest.replay_id"))
}

test "a peer and a manager start a trial, in either order, and the trial is silent" {
  with_team(team => {
    (id, replay) = backtested(team)
    (first, second) = each((team.pat, team.mia), (team.mia, team.pat))
    expect approve(first, id, replay).text_at("stage") == "proposed"
    expect approve(second, id, replay).text_at("stage") == "trial"
    expect team.spend("t1") == "allow"
    expect team.ann.get("/rules").int_at("rules.size") == 0
  })
}

test "neither the author nor a second manager can stand in for the peer" {
  with_team(team => {
    (id, replay) = backtested(team)
    expect approve(team.mia, id, replay).status() == 200
    expect approve(team.ann, id, replay).text_at("error") == "own_proposal"
    expect approve(team.mia, id, replay).text_at("error") == "already_approved"
    expect approve(team.max, id, replay).text_at("error") == "already_approved"
    expect team.stage_of(id) == "proposed"
  })
}

test "an approval is for one replay, and a new replay needs new ones" {
  with_team(team => {
    (id, first) = backtested(team)
    _ = approve(team.pat, id, first)
    second = team.replay(id).text_at("backtest.replay_id")
    expect approve(team.mia, id, first).text_at("error") == "not_latest_replay"
    expect approve(team.mia, id, second).text_at("stage") == "proposed"
  })
}

test "results can't be approved once they're a day old, or the list has changed" {
  with_team(team => {
    (id, replay) = backtested(team)
    emergency = declare(team.mia, samples.rule(:decline))
    expect approve(team.pat, id, replay).text_at("error") == "rules_changed"
    _ = team.mia.post("/proposals/{emergency}/withdraw", "")
    move_clock(24h - 1m)
    expect approve(team.pat, id, replay).status() == 200
    move_clock(1m)
    expect approve(team.mia, id, replay).text_at("error") == "results_too_old"
  })
}

test "nothing is approved without a replay that has a known outcome" {
  with_team(team => {
    _ = load(team.feed, [past("pending", 0s)])
    id = propose(team.ann, adding(:decline))
    expect approve(team.pat, id, "made-up").text_at("error") == "not_replayed"
    replay = team.replay(id).text_at("backtest.replay_id")
    expect approve(team.pat, id, replay).text_at("error") == "no_known_outcomes"
  })
}

test "when three people approve at once, one peer and one manager count" {
  with_team(team => {
    (id, replay) = backtested(team)
    people = [team.pat, team.mia, team.max]
    statuses =
      simulate(only: [], () => tasks.map_index(3, i => approve(people[i], id, replay).status()))
    expect statuses[0] == 200 and statuses.sorted() == [200, 200, 409]
    expect team.stage_of(id) == "trial"
  })
}

test "a backtest goes stale when history that the change affects is loaded" {
  with_team(team => {
    (id, replay) = backtested(team)
    _ = load(team.feed, [past("large", 1h, :honest, bought: samples.purchase(cents: 9000))])
    expect approve(team.pat, id, replay).text_at("error") == "outcomes_changed"
  })
}

test "a waiting approval ends with its giver's role, so nobody is both peer and manager" {
  with_team(team => {
    (id, replay) = backtested(team)
    peer_id = approve(team.pat, id, replay).text_at("backtest.peer_approval.by")
    _ = scenes.set_role(scenes.admin(), peer_id, :analyst)
    expect team.show(id).contains("peer_approval")

    _ = scenes.set_role(scenes.admin(), peer_id, :manager)
    approved = approve(each(team.pat, team.mia), id, replay)
    expect approved.text_at("stage") == "proposed" and not approved.contains("peer_approval")
  })
}

test "an approval that races with the end of its giver's role doesn't stay" {
  with_team(team => {
    (id, replay) = backtested(team)
    (root, sam) = (scenes.admin(), scenes.join("sam"))
    _ = scenes.set_role(root, sam.id, :analyst)
    (new_role, refusal) = each((Role.unassigned, 403), (Role.manager, 409))
    (approved, changed) = simulate(
      only: [],
      () => tasks.all(
        () => after_a_moment(() => approve(sam.client, id, replay)).status(),
        () => after_a_moment(() => scenes.set_role(root, sam.id, new_role)).status(),
      ),
    )

    expect changed == 200 and (approved == 200 or approved == refusal)
    expect not team.show(id).contains("peer_approval")
  })
}

test "an outcome that races with a replay is either counted, or makes the results stale" {
  with_team(team => {
    (id, _) = backtested(team)
    _ = team.spend("t1")
    (replayed, _) = simulate(
      only: [],
      () => tasks.all(
        () => after_a_moment(() => team.replay(id)),
        () => after_a_moment(() => scenes.report(team.feed, "t1", :honest)),
      ),
    )

    approved = approve(team.pat, id, replayed.text_at("backtest.replay_id"))
    if replayed.int_at("backtest.impact.honest_blocked.count") == 1 {
      expect approved.status() == 200
    } else {
      expect approved.text_at("error") == "outcomes_changed"
    }
  })
}
