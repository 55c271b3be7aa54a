// What the tests in state/ share. They break each rule in `State.rules` on purpose. The routes
// never do, so nothing else would notice if a rule were weakened or removed.
import ./samples

// Returns the name of the rule that this edit breaks, if any.
fn broken_rule(
  before: State,
  role: Role,
  make_edit: fn(edit State),
  after_start: Duration = 0s,
) -> Text? {
  var after = copy before
  var tx = saved_state.fake_tx(samples.actor(role).id, samples.start + after_start, role.number)
  make_edit(edit after)
  saved_state.run_rules(before, after, edit tx)
  tx.broken_rule.map(broken => "{broken.text()}")
}

const report = Report { outcome: :fraud, known_at: samples.start }

fn State.add_sample(edit self, id: Str) {
  var transaction = Transaction { ..samples.transaction(), source: :loaded, arrived: @new_event() }
  transaction.add_report(report, @new_event())
  @transactions.insert(id, transaction)
}

fn with_transaction() -> State {
  var state = State {}
  state.add_sample("t1")
  state
}

fn with_emergencies(count: Int) -> State {
  var state = State {}
  for id in 0..count { state.add_proposal("{id}", samples.emergency("zoe")) }
  state
}

// Whether saving `now` in place of `was`, as Pat, breaks a rule.
fn broken_by_saving(was: Proposal, now: Proposal) -> Text? {
  var before = State {}
  before.add_proposal("p", was)
  broken_rule(before, :analyst, state => state.proposals.put("p", now))
}

fn broken_by_feed(make_edit: fn(edit Transaction)) -> Text? {
  broken_rule(with_transaction(), :feed, state => {
    event = state.new_event()
    _ = state.transactions.update("t1", row => {
      row.last_reported = event
      make_edit(edit row)
    })
  })
}
