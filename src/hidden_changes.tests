// An emergency rule that may be gone tomorrow can hide what a lasting change will do.
import json
import server/scenarios { Reply }
import ./impact { Impact, Tally }
import ./rule_list { Addition, Change, Removal, Replacement }
import ./samples { add_brazil, declining, purchase_in }
import ./scenes { approve, declare, Team, with_team }

with scenarios

// Has Pat and Max approve the results, and returns the stage that the proposal is then at.
fn Team.pass(self, id: Str, replay_id: Str) -> Text {
  for approver in [@pat, @max] { expect approve(approver, id, replay_id).status() == 200 }
  @stage_of(id)
}

// Takes Ann's change to its trial, on one honest Brazilian purchase. The trial then gets an honest
// American one, and ten Brazilian ones. Returns the proposal's id and the trial's replay.
fn Team.try_on_brazil(self, change: Change) -> (Text, Reply) {
  _ = scenes.load(@feed, [samples.past("past", 0s, :honest, bought: purchase_in("BR", "past"))])
  id = scenes.propose(@ann, change)
  expect @pass(id, @replay(id).text_at("backtest.replay_id")) == "trial"

  @buy_in("US", "home", :honest)
  @buy_in("BR", "stolen", :fraud)
  for i in 0..8 { @buy_in("BR", "honest-{i}", :honest) }
  @buy_in("BR", "pending", :unknown)
  (id, @replay(id))
}

const nothing_changed = Impact { fraud: 1, honest: 9, unknown: 1 }

const true_cost = Impact {
  ..nothing_changed,
  extra_fraud_caught: Tally { count: 1, cents: 900 },
  honest_blocked: Tally { count: 8, cents: 7200 },
  unknown_changed: 1,
}

fn trial_impact(results: Reply) -> Impact { json.decode<Impact>(results.json_at("trial.impact")) }

test "a change whose cost an emergency rule hides can go on trial, but can't be promoted" {
  with_team(team => {
    (emergency, rule) = (declare(team.mia, declining("BR")), declining("BR"))
    (id, results) = team.try_on_brazil(
      each<Change>(
        add_brazil(),
        :add(Addition { rule, before: emergency }),
        :replace(Replacement { rule_id: emergency, rule }),
      )
    )

    team.expect_refusal(id, results, "hidden_by_emergency")
    expect results.int_at("backtest.impact.hidden_by_emergency") == 1
    expect results.int_at("backtest.impact.honest_blocked.count") == 0
    expect results.int_at("trial.impact.hidden_by_emergency") == 10
    for figure in ["extra_fraud_caught.count", "honest_blocked.count", "unknown_changed"] {
      expect results.int_at("trial.impact.{figure}") == 0
    }

    expect results.int_at("trial.examples.size") == 0
  })
}

test "once the emergency rule is rejected, a new replay shows the cost, and can be approved" {
  with_team(team => {
    emergency = declare(team.mia, declining("BR"))
    (id, results) = team.try_on_brazil(add_brazil())
    _ = team.max.post("/proposals/{emergency}/reject", "")
    team.expect_refusal(id, results, "rules_changed")

    again = team.replay(id)
    expect trial_impact(again) == true_cost
    expect team.pass(id, again.text_at("trial.replay_id")) == "live"
  })
}

test "once the emergency rule is ratified, it takes a new replay to promote the change" {
  with_team(team => {
    emergency = declare(team.mia, declining("BR"))
    (id, results) = team.try_on_brazil(add_brazil())
    _ = team.max.post("/proposals/{emergency}/ratify", "")
    team.expect_refusal(id, results, "hidden_by_emergency")

    again = team.replay(id)
    expect trial_impact(again) == nothing_changed
    expect team.pass(id, again.text_at("trial.replay_id")) == "live"
  })
}

test "an emergency rule about other purchases holds up no promotion" {
  with_team(team => {
    emergency = declare(team.mia, declining("FR"))
    (id, results) = team.try_on_brazil(add_brazil())
    expect trial_impact(results) == true_cost
    expect team.pass(id, results.text_at("trial.replay_id")) == "live"
    expect team.stage_of(emergency) == "emergency"
  })
}

test "an emergency rule that allows everything hides a removal, but not a needless addition" {
  with_team(team => {
    live = declare(team.mia, declining("BR"))
    _ = team.max.post("/proposals/{live}/ratify", "")
    _ = declare(team.mia, samples.rule(:allow, from_cents: 0))
    removal = team.start_trial(:remove(Removal { rule_id: live }))
    addition = team.start_trial(add_brazil())
    for i in 0..3 { team.buy_in("BR", "stolen-{i}", :fraud) }

    (removed, added) = (team.replay(removal), team.replay(addition))
    team.expect_refusal(removal, removed, "hidden_by_emergency")
    expect removed.int_at("trial.impact.fraud_let_through.count") == 0
    expect removed.int_at("trial.impact.hidden_by_emergency") == 3
    expect added.int_at("trial.impact.hidden_by_emergency") == 0
    expect team.pass(addition, added.text_at("trial.replay_id")) == "live"
  })
}
