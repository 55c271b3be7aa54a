import /src/rule { Action }
import /src/samples

test "a proposal keeps its author" {
  rule = "a proposal keeps its author"
  var before = State {}
  before.proposals.insert("p", samples.proposal())
  expect broken_rule(before, :analyst, state => state.proposals.remove("p")) == rule

  pats = Proposal(samples.actor(:analyst), samples.adding(:decline), "a test")
  expect broken_by_saving(samples.proposal(), pats) == rule
}

test "a change and its reason are fixed once they leave the stage `proposed`" {
  rule = "a change and its reason are fixed once they leave the stage `proposed`"
  (action, reason) = each((Action.allow, "a test"), (Action.decline, "another"))
  var was = samples.proposal(), now = samples.proposal()
  _ = now.correct(samples.actor(:analyst), samples.adding(action), reason, [])
  expect broken_by_saving(was, now) is none
  expect broken_by_saving(samples.on_trial(was.change), now) == rule

  now.reject(samples.actor(:analyst))
  expect broken_by_saving(was, now) == rule
  was.reject(samples.actor(:analyst))
  expect broken_by_saving(was, now) == rule

  mia = samples.actor(:manager)
  expect broken_by_saving(
    samples.emergency(),
    proposal.declare_emergency(mia, samples.rule(action), reason),
  ) == rule
}

test "a correction is signed by whoever made it" {
  rule = "a correction is signed by whoever made it"
  expect broken_by_saving(samples.proposal(), samples.proposal(:allow)) == rule

  pat = samples.actor(:analyst)
  var forged = samples.proposal()
  signer = each(Actor { ..pat, id: "joe" }, Actor { ..pat, now: pat.now - 1ms })
  _ = forged.correct(signer, forged.change, "another", [])
  expect broken_by_saving(samples.proposal(), forged) == rule

  var unsigned = Proposal(Actor { ..pat, id: "ann" }, forged.change, "another")
  expect broken_by_saving(forged, unsigned) == rule
}

test "whoever corrects a change is one of its authors for good" {
  rule = "whoever corrects a change is one of its authors for good"
  pat = samples.actor(:analyst)
  var reworded = samples.proposal(:allow), by_joe = samples.proposal()
  _ = reworded.correct(pat, reworded.change, "another", [])
  expect broken_by_saving(samples.proposal(), reworded) == rule

  _ = by_joe.correct(Actor { ..pat, id: "joe" }, reworded.change, "a test", [])
  expect broken_by_saving(by_joe, reworded) == rule
  expect broken_by_saving(samples.proposal(:allow), reworded) is none
}

test "results and approvals never pass to another change" {
  var was = samples.proposal(), now = samples.proposal()
  was.record_replay("r", samples.replay(was))
  _ = now.correct(samples.actor(:analyst), samples.adding(:allow), "a test", [])
  expect broken_by_saving(was, now) is none

  now.record_replay("r", samples.replay(was))
  expect broken_by_saving(was, now) == "results and approvals never pass to another change"
}

test "a correction alters nothing in the list or in any other proposal" {
  rule = "a correction alters nothing in the list or in any other proposal"
  var before = with_emergencies(2)
  for id in ["p", "q"] { before.add_proposal(id, samples.proposal()) }

  (pat, also) = (samples.actor(:analyst), each("nothing", "the list", "another"))
  broken = broken_rule(before, :analyst, state => {
    state.correct("p", pat, samples.adding(:allow), "a test")
    if also == "the list" { state.order.reverse() }
    if also == "another" { state.correct("q", pat, samples.adding(:allow), "a test") }
  })

  expect broken == if also == "nothing" { none } else { some(rule) }
}
