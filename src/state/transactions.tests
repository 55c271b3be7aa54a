import /src/samples

fn broken_by_adding(transaction: Transaction) -> Text? {
  broken_rule(State {}, :feed, state => {
    _ = state.new_event()
    state.transactions.insert("t1", transaction)
  })
}

test "a transaction is never rewritten" {
  rule = "a transaction is never rewritten"
  expect broken_rule(with_transaction(), :feed, state => state.transactions.remove("t1")) == rule
  expect broken_by_feed(row => { row.at += 1s }) == rule
  expect broken_by_feed(row => { row.reports[0].outcome = :honest }) == rule
  expect broken_by_feed(row => { row.facts.has_known_fraud = true }) == rule
  expect broken_by_feed(row => row.reports.clear()) == rule
  expect broken_by_feed(row => row.reports.push(report)) is none
}

test "only the feed changes transactions" {
  role = each(Role.all)
  broken = broken_rule(State {}, role, state => state.add_sample("t1"))
  expect broken == if role is :feed { none } else { some("only the feed changes transactions") }
}

test "each purchase and report gets a new event number" {
  rule = "each purchase and report gets a new event number"
  arrived = each(1, 2, 3)
  broken = broken_rule(with_transaction(), :feed, state => {
    expect state.new_event() == 2
    state.transactions.insert("t2", Transaction { ..samples.transaction(), arrived })
  })

  expect broken == if arrived == 2 { none } else { some(rule) }
  expect broken_by_feed(row => row.add_report(report, 1)) == rule
  expect broken_by_feed(row => { row.last_reported = none }) == rule
  expect broken_rule(with_transaction(), :feed, state => { state.next_event = 0 }) == rule
}

test "a live purchase or a new report is dated now" {
  rule = "a live purchase or a new report is dated now"
  at = samples.start + each(-1ms, 1ms)
  expect broken_by_feed(row => row.reports.push(Report { ..report, known_at: at })) == rule
  expect broken_by_adding(samples.transaction(at: at)) == rule
  expect broken_by_adding(samples.transaction()) is none
}

test "history is in the past, and no outcome is known before its purchase" {
  rule = "history is in the past, and no outcome is known before its purchase"
  (known_after, is_right) = each((-61m, false), (-1h, true), (0s, true), (1ms, false))
  var loaded = Transaction { ..samples.transaction(at: samples.start + 1ms), source: :loaded }
  expect broken_by_adding(loaded) == rule

  loaded.at = samples.start - 1h
  loaded.add_report(Report { ..report, known_at: samples.start + known_after }, 0)
  expect broken_by_adding(loaded) == if is_right { none } else { some(rule) }
}
