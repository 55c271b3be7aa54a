// A trial is held to the terms that were agreed before it started.
import json
import tasks
import server/scenarios { kill, move_clock, Reply, start }
import ./rule { Rule }
import ./rule_list { Addition, Removal, Replacement }
import ./samples { add_brazil, declining }
import ./scenes { after_a_moment, approve, declare, report, Team, with_team }
import ./scorecard { Score }
import ./terms { Terms }

with scenarios

// Each row as "known/could_reach status".
fn rows(results: Reply, stage: Str = "trial") -> List<Text> {
  scores = json.decode<List<Score>>(results.json_at("{stage}.scorecard"))
  scores.map(score => "{score.known}/{score.could_reach} {score.status}")
}

test "a trial starts whatever its backtest scores, but can't be promoted with a term unsettled" {
  with_team(team => {
    id = team.young_trial()
    results = team.replay(id)
    expect rows(results, "backtest") == ["1/1 missed", "0/0 missed", "0/0 met"]
    expect rows(results) == ["100/100 met", "2/6 met", "0/4 unsettled"]
    expect results.json_at("trial.scorecard.2")
      == `{"term":"max_honest_blocked_per_10k","limit":300,"known":0,"could_reach":4,`
        + `"status":"unsettled"}`
    expect results.int_at("trial.impact.honest_blocked.count") == 0
    expect results.int_at("trial.impact.unknown_changed") == 4
    team.expect_refusal(id, results, "terms_not_met")
  })
}

test "an outcome that settles a term takes a new replay, whose scorecard outlasts a restart" {
  with_team(team => {
    id = team.young_trial()
    results = team.replay(id)
    _ = report(team.feed, "b3", :fraud)
    team.expect_refusal(id, results, "outcomes_changed")

    again = team.replay(id)
    expect rows(again) == ["100/100 met", "3/6 met", "0/3 met"]
    expect team.approve_both(id, again.text_at("trial.replay_id")) == "live"

    kill()
    start([])
    shown = team.show(id)
    for part in ["terms", "backtest.scorecard", "trial.scorecard"] {
      expect shown.json_at(part) == again.json_at(part)
    }
  })
}

test "a missed rate is met once the trial has covered just enough purchases" {
  with_team(team => {
    id = team.young_trial()
    for i in 3..=6 { _ = report(team.feed, "b{i}", :honest) }
    results = team.replay(id)
    expect rows(results) == ["100/100 met", "2/2 met", "4/4 missed"]
    team.expect_refusal(id, results, "terms_not_met")

    for i in 0..33 { team.buy_in("US", "more-{i}", :unknown) }
    expect rows(team.replay(id)) == ["133/133 met", "2/2 met", "4/4 missed"]
    team.buy_in("US", "last", :unknown)
    enough = team.replay(id)
    expect rows(enough) == ["134/134 met", "2/2 met", "4/4 met"]
    expect team.approve_both(id, enough.text_at("trial.replay_id")) == "live"
  })
}

test "hours run from the second approval to the replay, and a scorecard doesn't age" {
  with_team(team => {
    id = team.propose_on_history(add_brazil(), Terms { min_hours: 48 })
    backtest = team.replay(id)
    expect backtest.json_at("backtest.scorecard") == "[]"
    _ = approve(team.pat, id, backtest.text_at("backtest.replay_id"))
    move_clock(1h)
    _ = approve(team.mia, id, backtest.text_at("backtest.replay_id"))
    team.buy_in("US", "home", :honest)
    if each(false, true) {
      kill()
      start([])
    }

    move_clock(48h - 1m)
    early = team.replay(id)
    expect rows(early) == ["47/47 missed"]
    move_clock(1m)
    team.expect_refusal(id, early, "terms_not_met")
    expect rows(team.show(id)) == ["47/47 missed"]

    in_time = team.replay(id)
    expect rows(in_time) == ["48/48 met"]
    expect team.approve_both(id, in_time.text_at("trial.replay_id")) == "live"
  })
}

test "a term is unsettled again if an outcome is taken back" {
  with_team(team => {
    live = team.promote(add_brazil())
    terms = Terms { max_fraud_let_through_per_10k: 1000 }
    id = team.start_trial(:remove(Removal { rule_id: live }), terms)
    for i in 0..7 { team.buy_in("US", "u{i}", :unknown) }
    team.buy_in("BR", "stolen", :fraud)
    team.buy_in("BR", "honest", :honest)
    team.buy_in("BR", "pending", :unknown)
    expect rows(team.replay(id)) == ["1/2 unsettled"]

    _ = report(team.feed, "pending", :honest)
    settled = team.replay(id)
    expect rows(settled) == ["1/1 met"]
    expect approve(team.pat, id, settled.text_at("trial.replay_id")).status() == 200

    _ = report(team.feed, "pending", :unknown)
    expect approve(team.mia, id, settled.text_at("trial.replay_id")).text_at("error")
      == "outcomes_changed"
    again = team.replay(id)
    expect rows(again) == ["1/2 unsettled"]
    team.expect_refusal(id, again, "terms_not_met")
  })
}

test "a review stops fraud and blocks nobody, whether the outcome is known or not" {
  with_team(team => {
    live = team.promote(:add(Addition { rule: Rule { ..declining("BR"), action: :review } }))
    terms = Terms {
      min_fraud_caught: 1,
      max_honest_blocked_per_10k: 0,
      max_reviews_added_per_10k: 0,
    }

    stricter =
      team.start_trial(:replace(Replacement { rule_id: live, rule: declining("BR") }), terms)
    france = team.start_trial(
      :add(Addition { rule: Rule { ..declining("FR"), action: :review } }),
      Terms { ..terms, max_reviews_added_per_10k: 5000 },
    )

    team.buy_in("BR", "stolen", :fraud)
    team.buy_in("BR", "pending", :unknown)
    for i in 0..3 { team.buy_in("FR", "f{i}", :unknown) }
    expect rows(team.replay(stricter)) == ["0/0 missed", "0/1 unsettled", "0/0 met"]
    expect rows(team.replay(france)) == ["0/3 unsettled", "0/0 met", "3/3 missed"]
  })
}

test "an emergency rule's reasons to refuse come before the terms, and it has no scorecard" {
  with_team(team => {
    id = team.young_trial()
    results = team.replay(id)
    emergency = declare(team.max, declining("BR"))
    team.expect_refusal(id, results, "rules_changed")

    again = team.replay(id)
    expect rows(again) == ["100/100 met", "0/0 missed", "0/0 met"]
    expect again.int_at("trial.impact.hidden_by_emergency") == 6
    team.expect_refusal(id, again, "hidden_by_emergency")
    expect not team.replay(emergency).contains("scorecard")
  })
}

test "a change without terms has no scorecard, and is promoted with its cost unknown" {
  with_team(team => {
    id = team.start_trial(add_brazil())
    team.buy_in("BR", "stolen", :fraud)
    team.buy_in("BR", "pending", :unknown)
    results = team.replay(id)
    expect not results.contains("scorecard") and not results.contains("terms")
    expect team.approve_both(id, results.text_at("trial.replay_id")) == "live"
  })
}

test "if a promotion races with a replay that falls short, it's on the results that met the terms" {
  with_team(team => {
    id = team.start_trial(add_brazil(), Terms { max_honest_blocked_per_10k: 0 })
    team.buy_in("BR", "stolen", :fraud)
    met = team.replay(id).text_at("trial.replay_id")
    _ = approve(team.pat, id, met)
    team.buy_in("BR", "pending", :unknown)

    (approved, replayed) = simulate(
      only: [],
      () => tasks.all(
        () => after_a_moment(() => approve(team.mia, id, met)).status(),
        () => after_a_moment(() => team.replay(id)).status(),
      ),
    )

    shown = team.show(id)
    expect (approved, replayed, shown.text_at("stage"), rows(shown)[0]) is (
      200,
      409,
      "live",
      "0/0 met",
    ) | (409, 200, "trial", "0/1 unsettled")
  })
}
