// These tests break each rule in `State.rules` on purpose. The routes never do, so nothing else
// would notice if a rule were weakened or removed.
import ./replay
import ./samples
import ./transaction { Report }

// Returns the name of the rule that this edit breaks, if any.
fn broken_rule(before: State, role: Role, make_edit: fn(edit State)) -> Text? {
  var after = copy before, tx = saved_state.fake_tx("ann", Moment.epoch(), role.number)
  make_edit(edit after)
  saved_state.run_rules(before, after, edit tx)
  tx.broken_rule.map(broken => "{broken.text()}")
}

const report = Report { outcome: :fraud, known_at: Moment.epoch() }

fn sample_transaction() -> Transaction {
  Transaction { ..samples.transaction(), reports: [report] }
}

fn with_transaction() -> State {
  var state = State {}
  state.transactions.insert("t1", sample_transaction())
  state
}

fn broken_by_feed(make_edit: fn(edit Transaction)) -> Text? {
  broken_rule(with_transaction(), :feed, state => {
    _ = state.transactions.update("t1", make_edit)
  })
}

test "a transaction is never rewritten" {
  rule = "a transaction is never rewritten"
  expect broken_rule(with_transaction(), :feed, state => state.transactions.remove("t1")) == rule
  expect broken_by_feed(row => { row.at += 1s }) == rule
  expect broken_by_feed(row => { row.reports[0].outcome = :honest }) == rule
  expect broken_by_feed(row => { row.facts.has_known_fraud = true }) == rule
  expect broken_by_feed(row => row.reports.clear()) == rule
  expect broken_by_feed(row => row.reports.push(report)) is none
}

test "a transaction has at most 100 reports" {
  expect broken_by_feed(row => row.reports.grow_to(100, report)) is none
  expect broken_by_feed(row => row.reports.grow_to(101, report)) is not none
}

test "only the feed changes transactions" {
  role = each(Role.all)
  broken = broken_rule(State {}, role, state => state.transactions.put("t1", sample_transaction()))
  expect broken == if role is :feed { none } else { some("only the feed changes transactions") }
}

test "a card has at most 10,000 transactions" {
  count = each(10_000, 10_001)
  broken = broken_rule(State {}, :feed, state => {
    for id in 0..count { state.transactions.insert("{id}", samples.transaction()) }
  })

  expect (broken is none) == (count == 10_000)
}

test "a proposal keeps its change and its author" {
  rule = "a proposal keeps its change and its author"
  var before = State {}
  before.proposals.insert("p", samples.proposal())
  expect broken_rule(before, :analyst, state => state.proposals.remove("p")) == rule
  expect broken_rule(before, :analyst, state => state.proposals.put("p", samples.proposal(:allow)))
    == rule
}

test "an approval is given in person, and in the right role" {
  (signer, role, is_allowed) =
    each(("ann", Role.manager, true), ("max", Role.manager, false), ("ann", Role.analyst, false))
  var ratified = samples.emergency()
  ratified.ratify(proposal.Actor { id: signer, role: :manager, now: samples.start })
  broken = broken_rule(with_emergencies(1), role, state => state.save_proposal("0", ratified))
  expect (broken is none) == is_allowed
}

fn with_emergencies(count: Int) -> State {
  var state = State {}
  for id in 0..count { state.add_proposal("{id}", samples.emergency()) }
  state
}

test "the list has each live and emergency rule once, and no other" {
  rule = "the list has each live and emergency rule once, and no other"
  var before = with_emergencies(2)
  before.add_proposal("p", samples.proposal())
  expect broken_rule(before, :manager, state => state.order.push("p")) == rule
  expect broken_rule(before, :manager, state => state.order.push("0")) == rule
  expect broken_rule(before, :manager, state => state.order.clear()) == rule
  expect broken_rule(before, :manager, state => state.proposals.put("e", samples.emergency()))
    == rule
}

test "rules that stay in the list keep their order" {
  expect broken_rule(with_emergencies(2), :manager, state => state.order.reverse())
    == "rules that stay in the list keep their order"
}

test "the list has at most 200 rules" {
  count = each(199, 200)
  broken = broken_rule(
    with_emergencies(count),
    :manager,
    state => state.add_proposal("e", samples.emergency()),
  )
  expect (broken is none) == (count == 199)
}

test "an emergency rule stops at its deadline, even before it's marked as expired" {
  expect with_emergencies(1).live_rules(samples.start + 24h - 1ms).size == 1
  expect with_emergencies(1).live_rules(samples.start + 24h).is_empty()
}

test "results go stale after more than 10,000 outcomes, even if none bears on the change" {
  var state = State {}, proposal = samples.proposal()
  proposal.record_replay("r", replay.run(state, "p", proposal, samples.start))
  for count in 1..=10_001 {
    var small = samples.transaction()
    small.add_report(Report { outcome: :honest, known_at: samples.start }, state.new_event())
    state.transactions.insert("{count}", small)
    if count >= 10_000 {
      expect replay.present_for(state, "p", proposal, samples.start).has_new_outcomes
        == (count > 10_000)
    }
  }
}
