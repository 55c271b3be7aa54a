import /src/samples

test "a proposal takes its steps in order" {
  var before = with_emergencies(1)
  _ = before.proposals.update("0", proposal => proposal.expire())
  expect broken_rule(before, :manager, state => state.proposals.put("0", samples.emergency("zoe")))
    == "a proposal takes its steps in order"
  expect broken_rule(
    State {},
    :analyst,
    state => state.add_proposal("p", samples.on_trial(samples.adding(:decline))),
  ) == "a proposal takes its steps in order"
}

test "a proposal is made in its author's own name, and only a manager's is an emergency" {
  rule = "a proposal is made and ended only by those who may"
  expect broken_rule(State {}, :analyst, state => state.add_proposal("p", samples.proposal()))
    == rule
  expect broken_rule(State {}, :analyst, state => state.add_proposal("e", samples.emergency("pat")))
    == rule
  expect broken_rule(State {}, :manager, state => state.add_proposal("e", samples.emergency()))
    is none
}

test "an emergency rule is ended only by its author or another manager" {
  var withdrawn = samples.emergency("zoe"), rejected = samples.emergency("zoe")
  withdrawn.withdraw(proposal.Actor { id: "zoe", role: :manager, now: samples.start })
  rejected.reject(samples.actor(:manager))
  (ended, role) = each((withdrawn, Role.manager), (rejected, Role.analyst))
  expect broken_rule(with_emergencies(1), role, state => state.save_proposal("0", ended))
    == "a proposal is made and ended only by those who may"
}
