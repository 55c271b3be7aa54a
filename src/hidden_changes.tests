// An emergency rule that may be gone tomorrow can hide what a lasting change will do.
import json
import server/scenarios { Reply }
import ./impact { Impact, Tally }
import ./purchase { Country }
import ./rule { Action, Rule }
import ./rule_list { Addition, Change, Removal, Replacement }
import ./samples { add_brazil, declining }
import ./scenes { declare, Team, with_team }
import ./terms { Terms }

with scenarios

// Takes Ann's change to its trial, on one honest Brazilian purchase. The trial then gets an honest
// American one, and ten Brazilian ones. Returns the proposal's id and the trial's replay.
fn Team.try_on_brazil(self, change: Change) -> (Text, Reply) {
  id = @start_trial(change, country: "BR")
  @buy_in("US", "home", :honest)
  @buy_in("BR", "stolen", :fraud)
  for i in 0..8 { @buy_in("BR", "honest-{i}", :honest) }
  @buy_in("BR", "pending", :unknown)
  (id, @replay(id))
}

const nothing_changed = Impact { fraud: 1, honest: 9, unknown: 1 }

const true_cost = Impact {
  ..nothing_changed,
  extra_fraud_caught: Tally { count: 1, cents: 900 },
  honest_blocked: Tally { count: 8, cents: 7200 },
  unknown_changed: 1,
}

fn trial_impact(results: Reply) -> Impact { json.decode<Impact>(results.json_at("trial.impact")) }

test "a change whose cost an emergency rule hides can go on trial, but can't be promoted" {
  with_team(team => {
    (emergency, rule) = (declare(team.mia, declining("BR")), declining("BR"))
    (id, results) = team.try_on_brazil(
      each<Change>(
        add_brazil(),
        :add(Addition { rule, before: emergency }),
        :replace(Replacement { rule_id: emergency, rule }),
      )
    )

    team.expect_refusal(id, results, "hidden_by_emergency")
    expect results.int_at("backtest.impact.hidden_by_emergency") == 1
    expect results.int_at("backtest.impact.honest_blocked.count") == 0
    expect results.int_at("trial.impact.hidden_by_emergency") == 10
    for figure in ["extra_fraud_caught.count", "honest_blocked.count", "unknown_changed"] {
      expect results.int_at("trial.impact.{figure}") == 0
    }

    expect results.int_at("trial.examples.size") == 0
  })
}

test "once the emergency rule is rejected, a new replay shows the cost, and can be approved" {
  with_team(team => {
    emergency = declare(team.mia, declining("BR"))
    (id, results) = team.try_on_brazil(add_brazil())
    _ = team.max.post("/proposals/{emergency}/reject", "")
    team.expect_refusal(id, results, "rules_changed")

    again = team.replay(id)
    expect trial_impact(again) == true_cost
    expect team.approve_both(id, again.text_at("trial.replay_id")) == "live"
  })
}

test "once the emergency rule is ratified, it takes a new replay to promote the change" {
  with_team(team => {
    emergency = declare(team.mia, declining("BR"))
    (id, results) = team.try_on_brazil(add_brazil())
    _ = team.max.post("/proposals/{emergency}/ratify", "")
    team.expect_refusal(id, results, "hidden_by_emergency")

    again = team.replay(id)
    expect trial_impact(again) == nothing_changed
    expect team.approve_both(id, again.text_at("trial.replay_id")) == "live"
  })
}

test "an emergency rule about other purchases holds up no promotion" {
  with_team(team => {
    emergency = declare(team.mia, declining("FR"))
    (id, results) = team.try_on_brazil(add_brazil())
    expect trial_impact(results) == true_cost
    expect team.approve_both(id, results.text_at("trial.replay_id")) == "live"
    expect team.stage_of(emergency) == "emergency"
  })
}

test "an emergency rule that allows everything hides a removal, but not a needless addition" {
  with_team(team => {
    live = team.make_live(declining("BR"))
    _ = declare(team.mia, samples.rule(:allow, from_cents: 0))
    removal = team.start_trial(:remove(Removal { rule_id: live }))
    addition = team.start_trial(add_brazil())
    for i in 0..3 { team.buy_in("BR", "stolen-{i}", :fraud) }

    (removed, added) = (team.replay(removal), team.replay(addition))
    team.expect_refusal(removal, removed, "hidden_by_emergency")
    expect removed.int_at("trial.impact.fraud_let_through.count") == 0
    expect removed.int_at("trial.impact.hidden_by_emergency") == 3
    expect added.int_at("trial.impact.hidden_by_emergency") == 0
    expect team.approve_both(addition, added.text_at("trial.replay_id")) == "live"
  })
}

// ## Figures that a waiting rule flatters

fn for_brazil(action: Action) -> Rule { Rule { ..declining("BR"), action } }

const no_fraud_let_through = Terms { max_fraud_let_through_per_10k: 0 }

// A live rule declines Brazil, above a waiting one that reviews it. Returns the waiting rule's id,
// and a change that stops declining small purchases.
fn Team.decline_above_review(self) -> (Text, Change) {
  waiting = declare(@mia, for_brazil(:review))
  rule_id = @make_live(declining("BR"))
  narrower = Rule { ..declining("BR"), when: declining("BR").when + samples.rule(:decline).when }
  change =
    each<Change>(:remove(Removal { rule_id }), :replace(Replacement { rule_id, rule: narrower }))
  (waiting, change)
}

test "a change can't be promoted while only a waiting rule stops the fraud that it lets through" {
  with_team(team => {
    (waiting, change) = team.decline_above_review()
    id = team.start_trial(change, no_fraud_let_through)
    team.buy_many(3, "BR", :fraud)
    results = team.replay(id)
    team.expect_refusal(id, results, "hidden_by_emergency")
    expect trial_impact(results) == Impact { fraud: 3, reviews_added: 3, hidden_by_emergency: 3 }
    expect results.text_at("trial.scorecard.0.status") == "met"

    if each("reject", "ratify") == "reject" {
      _ = team.max.post("/proposals/{waiting}/reject", "")
      team.expect_refusal(id, results, "rules_changed")
      again = team.replay(id)
      expect trial_impact(again)
        == Impact { fraud: 3, fraud_let_through: Tally { count: 3, cents: 2700 } }
      team.expect_refusal(id, again, "terms_not_met")
    } else {
      _ = team.max.post("/proposals/{waiting}/ratify", "")
      team.expect_refusal(id, results, "hidden_by_emergency")
      again = team.replay(id)
      expect trial_impact(again) == Impact { fraud: 3, reviews_added: 3 }
      expect team.approve_both(id, again.text_at("trial.replay_id")) == "live"
    }
  })
}

test "a flattered backtest has the count too, but its trial starts" {
  with_team(team => {
    (_, change) = team.decline_above_review()
    id = team.propose_on_history(change, no_fraud_let_through)
    team.buy_many(3, "BR", :fraud)
    results = team.replay(id)
    expect results.int_at("backtest.impact.hidden_by_emergency") == 3
    expect team.approve_both(id, results.text_at("backtest.replay_id")) == "trial"
  })
}

test "a waiting `allow` holds up a change only if a live rule stops the same fraud" {
  with_team(team => {
    is_stopped = each(true, false)
    if is_stopped { _ = team.make_live(declining("BR")) }
    waiting = declare(team.mia, for_brazil(:allow))
    change = Change.add(Addition { rule: declining("BR"), before: waiting })
    id = team.start_trial(change, Terms { min_fraud_caught: 3 })
    team.buy_many(3, "BR", :fraud)

    results = team.replay(id)
    caught = Impact { fraud: 3, extra_fraud_caught: Tally { count: 3, cents: 2700 } }
    if is_stopped {
      team.expect_refusal(id, results, "hidden_by_emergency")
      expect trial_impact(results) == Impact { ..caught, hidden_by_emergency: 3 }
    } else {
      expect trial_impact(results) == caught
      expect team.approve_both(id, results.text_at("trial.replay_id")) == "live"
      expect team.stage_of(waiting) == "emergency"
    }
  })
}

// It shows as a decline that becomes a review, but what will last is a review where there was none.
test "a change that softens a waiting rule has to wait for that rule to be ratified" {
  with_team(team => {
    waiting = declare(team.mia, declining("BR"))
    (id, results) =
      team.try_on_brazil(:replace(Replacement { rule_id: waiting, rule: for_brazil(:review) }))
    team.expect_refusal(id, results, "hidden_by_emergency")

    _ = team.max.post("/proposals/{waiting}/ratify", "")
    expect team.approve_both(id, team.replay(id).text_at("trial.replay_id")) == "live"
  })
}

// ## Outcomes that a waiting rule keeps out of sight

const no_honest_blocked = Terms { max_honest_blocked_per_10k: 0 }

// Returns the proposal's id, and a replay of its trial's one honest American purchase.
fn Team.replay_early(self, change: Change, terms: Terms) -> (Text, Reply) {
  id = @start_trial(change, terms)
  @buy_in("US", "first", :honest)
  (id, @replay(id))
}

test "honest purchases that a waiting rule already declines make a trial's results stale" {
  with_team(team => {
    _ = declare(team.mia, declining("BR"))
    (id, results) = team.replay_early(add_brazil(), no_honest_blocked)
    team.buy_many(10, "BR", :honest)
    team.expect_refusal(id, results, "outcomes_changed")
    expect team.replay(id).int_at("trial.impact.hidden_by_emergency") == 10
  })
}

test "they stay fresh if the purchases are elsewhere, or the rule is ratified by the approval" {
  with_team(team => {
    waiting = declare(team.mia, declining("BR"))
    (id, results) = team.replay_early(add_brazil(), no_honest_blocked)
    country: Country = each("US", "BR")
    team.buy_many(10, country, :honest)
    if country == "BR" { _ = team.max.post("/proposals/{waiting}/ratify", "") }
    expect team.approve_both(id, results.text_at("trial.replay_id")) == "live"
  })
}

test "fraud that a waiting rule already allows makes a trial's results stale" {
  with_team(team => {
    rule_id = team.make_live(declining("BR"))
    _ = declare(team.mia, for_brazil(:allow))
    (id, results) = team.replay_early(:remove(Removal { rule_id }), no_fraud_let_through)
    team.buy_many(10, "BR", :fraud)
    team.expect_refusal(id, results, "outcomes_changed")
  })
}

test "outcomes that a waiting rule hides don't make a backtest stale" {
  with_team(team => {
    _ = declare(team.mia, declining("BR"))
    id = team.propose_on_history(add_brazil(), no_honest_blocked)
    results = team.replay(id)
    team.buy_many(10, "BR", :honest)
    expect team.approve_both(id, results.text_at("backtest.replay_id")) == "trial"
  })
}
