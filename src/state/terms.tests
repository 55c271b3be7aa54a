import /src/samples
import /src/terms { Terms }

test "a proposal's terms never change" {
  choices: List<Terms?> = [none, Terms { min_hours: 48 }, Terms { min_hours: 47 }]
  (was, now) = (each(choices), each(choices))
  var before = State {}
  before.proposals.insert("p", samples.proposal(terms: was))
  expect broken_rule(
    before,
    :analyst,
    state => state.proposals.put("p", samples.proposal(terms: now)),
  ) == if was == now { none } else { some("a proposal's terms never change") }
}

test "a trial's hours run from the approval that started it" {
  rule = "a trial's hours run from the approval that started it"
  var before = State {}, approved = samples.proposal()
  approved.record_replay("r", samples.replay(approved))
  approved.approve(samples.actor(:analyst), "r", samples.present)
  before.add_proposal("p", approved)

  var backdated = copy approved
  approved.approve(samples.actor(:manager), "r", samples.present)
  backdated.approve(
    Actor { ..samples.actor(:manager), now: samples.start - 1ms },
    "r",
    samples.present,
  )
  expect broken_rule(before, :manager, state => state.save_proposal("p", approved)) is none
  expect broken_rule(before, :manager, state => state.save_proposal("p", backdated)) == rule

  before.save_proposal("p", approved)
  expect broken_rule(before, :manager, state => state.save_proposal("p", backdated)) == rule
}

test "a change with terms is promoted only on a scorecard that meets them all" {
  rule = "a change with terms is promoted only on a scorecard that meets them all"
  terms = Terms { min_purchases: 1, max_honest_blocked_per_10k: 0 }
  var before = State {}, on_trial = samples.on_trial(samples.adding(:decline), terms)
  var promoted = copy on_trial, results = samples.replay(on_trial)
  promoted.record_replay("r", results)
  for role in [Role.analyst, :manager] {
    promoted.approve(samples.actor(role), "r", samples.present)
  }

  (blocked, at_stake) = (each(0, 1), each(0, 1))
  results.impact.honest_blocked.count = blocked
  results.impact.at_stake.honest_blocked = at_stake
  on_trial.record_replay("r", results)
  before.add_proposal("p", on_trial)
  broken = broken_rule(before, :manager, state => state.save_proposal("p", promoted))
  expect (broken == rule) == (blocked + at_stake > 0)
}
