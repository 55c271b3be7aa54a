// These tests break each rule in `State.rules` on purpose. The routes never do, so nothing else
// would notice if a rule were weakened or removed.
import ./samples

// Returns the name of the rule that this edit breaks, if any.
fn broken_rule(before: State, role: Role, make_edit: fn(edit State)) -> Text? {
  var after = copy before, tx = saved_state.fake_tx("ann", Moment.epoch(), role.number)
  make_edit(edit after)
  saved_state.run_rules(before, after, edit tx)
  tx.broken_rule.map(broken => "{broken.text()}")
}

fn sample_transaction() -> Transaction {
  Transaction { purchase: samples.purchase(), at: Moment.epoch() }
}

fn with_transaction() -> State {
  var state = State {}
  state.transactions.insert("t1", sample_transaction())
  state
}

test "a transaction is never rewritten" {
  rule = "a transaction is never rewritten"
  expect broken_rule(with_transaction(), :feed, state => state.transactions.remove("t1")) == rule
  expect broken_rule(with_transaction(), :feed, state => {
    _ = state.transactions.update("t1", row => { row.at += 1s })
  }) == rule
}

test "only the feed changes transactions" {
  role = each(Role.all)
  broken = broken_rule(State {}, role, state => state.transactions.put("t1", sample_transaction()))
  expect broken == if role is :feed { none } else { some("only the feed changes transactions") }
}
