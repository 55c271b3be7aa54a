import /src/rule_list { Removal }
import /src/samples

test "a promotion retires the rule that it names, and nothing else does" {
  var before = with_emergencies(2), removal = samples.on_trial(:remove(Removal { rule_id: "0" }))
  removal.record_replay("r", samples.replay(removal))
  removal.approve(samples.actor(:analyst), "r", samples.present)
  before.add_proposal("p", removal)
  removal.approve(samples.actor(:manager), "r", samples.present)

  is_promoted = each(true, false)
  retired: List<Text> = each([], ["0"], ["1"], ["0", "1"])
  broken = broken_rule(before, :manager, state => {
    if is_promoted { state.proposals.put("p", removal) }
    for id in retired {
      _ = state.proposals.update(id, proposal => proposal.retire("p"))
    }

    state.order.retain(id => not retired.has(id))
  })

  is_right = if is_promoted { retired == ["0"] } else { retired.is_empty() }
  expect broken
    == if is_right {
      none
    } else {
      some("a promotion retires the rule that it names, and nothing else does")
    }
}

test "only a manager, a promotion or a deadline changes the list" {
  var before = State {}, withdrawn = samples.emergency("pat")
  before.add_proposal("e", withdrawn)
  withdrawn.withdraw(proposal.Actor { id: "pat", role: :manager, now: samples.start })
  role = each(Role.unassigned, :feed, :analyst, :admin)
  expect broken_rule(before, role, state => state.save_proposal("e", withdrawn))
    == "only a manager, a promotion or a deadline changes the list"
}

test "the list has each live and emergency rule once, and no other" {
  rule = "the list has each live and emergency rule once, and no other"
  var before = with_emergencies(2)
  before.add_proposal("p", samples.proposal())
  expect broken_rule(before, :manager, state => state.order.push("p")) == rule
  expect broken_rule(before, :manager, state => state.order.push("0")) == rule
  expect broken_rule(before, :manager, state => state.order.clear()) == rule
  expect broken_rule(before, :manager, state => state.proposals.put("e", samples.emergency()))
    == rule
}

test "rules that stay in the list keep their order" {
  expect broken_rule(with_emergencies(2), :manager, state => state.order.reverse())
    == "rules that stay in the list keep their order"
}
