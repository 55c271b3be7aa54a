import /src/samples

test "a trial can't take in purchases from before it began" {
  var before = with_transaction(), approved = samples.proposal()
  approved.record_replay("r", samples.replay(approved))
  approved.approve(samples.actor(:analyst), "r", samples.present)
  before.add_proposal("p", approved)

  next_event = each(0, 2)
  approved.approve(samples.actor(:manager), "r", review.Present { ..samples.present, next_event })
  expect broken_rule(before, :manager, state => state.save_proposal("p", approved))
    == if next_event == 2 {
      none
    } else {
      some("a trial starts with the next event, and its start never moves")
    }
}

test "results never give way to older ones" {
  unreplayed = each(samples.proposal(), samples.on_trial(samples.adding(:decline)))
  var before = State {}, first = copy unreplayed, second = copy unreplayed
  first.record_replay("first", replay.Replay { ..samples.replay(first), next_event: 1 })
  before.add_proposal("p", first)

  rule = "results never give way to older ones"
  next_event = each(0, 1, 2)
  second.record_replay("second", replay.Replay { ..samples.replay(second), next_event })
  expect broken_rule(before, :analyst, state => state.save_proposal("p", second))
    == if next_event == 0 { some(rule) } else { none }
  expect broken_rule(before, :analyst, state => state.save_proposal("p", unreplayed)) == rule
}

test "an approval is given in person, and in the right role" {
  (signer, role, is_allowed) =
    each(("mia", Role.manager, true), ("max", Role.manager, false), ("pat", Role.analyst, false))
  var ratified = samples.emergency("zoe")
  ratified.ratify(proposal.Actor { id: signer, role: :manager, now: samples.start })
  broken = broken_rule(with_emergencies(1), role, state => state.save_proposal("0", ratified))
  expect (broken is none) == is_allowed
}

test "an approval can't be backdated to before a deadline" {
  var ratified = samples.emergency("zoe")
  ratified.ratify(samples.actor(:manager))
  expect broken_rule(
    with_emergencies(1),
    :manager,
    state => state.save_proposal("0", ratified),
    25h,
  ) == "an approval is given in person, and in the right role"
}

test "results go stale after more than 10,000 outcomes, even if none bears on the change" {
  var state = State {}, proposal = samples.proposal()
  proposal.record_replay("r", replay.run(state, "p", proposal, samples.start))
  for count in 1..=10_001 {
    var small = samples.transaction()
    small.add_report(Report { outcome: :honest, known_at: samples.start }, state.new_event())
    state.transactions.insert("{count}", small)
    if count >= 10_000 {
      expect replay.present_for(state, "p", proposal, samples.start).has_new_outcomes
        == (count > 10_000)
    }
  }
}
