import ./samples

test "a trial that an earlier release started, with no terms or start time, is promoted as before" {
  var earlier = Proposal { ..samples.on_trial(samples.adding(:decline)), trial_started_at: none }
  earlier.record_replay("t", samples.replay(earlier))
  for role in [Role.analyst, :manager] {
    earlier.approve(samples.actor(role), "t", samples.present)
  }

  expect earlier.stage is :live and earlier.trial?.scorecard is none
}
