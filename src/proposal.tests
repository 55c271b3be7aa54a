import ./proposal_view { view }
import ./samples

test "a trial that an earlier release started, with no terms or start time, is promoted as before" {
  var earlier = Proposal { ..samples.on_trial(samples.adding(:decline)), trial_started_at: none }
  earlier.record_replay("t", samples.replay(earlier))
  for role in [Role.analyst, :manager] {
    earlier.approve(samples.actor(role), "t", samples.present)
  }

  expect earlier.stage is :live and earlier.trial?.scorecard is none
}

// Its row has only these fields, and is read with the defaults of the others.
test "a proposal that an earlier release saved shows no correction, and can be corrected" {
  var earlier = Proposal {
    change: samples.adding(:decline, 1500),
    reason: "a test",
    terms: Terms { min_fraud_caught: 1 },
    proposed: Signature { by: "ann", at: samples.start },
  }

  shown = view("p", earlier)
  expect not json.encode(shown).contains("corrected")

  (pat, change) = (samples.actor(:analyst), samples.adding(:decline, 15_000))
  expect earlier.correct(pat, change, "a zero was missing", [])
  expect view("p", earlier) == proposal_view.ProposalView {
    ..shown,
    change,
    reason: "a zero was missing",
    corrected: pat.signature(),
  }
}
