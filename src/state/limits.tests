import /src/samples

test "a card has at most 10,000 transactions" {
  count = each(10_000, 10_001)
  broken = broken_rule(State {}, :feed, state => {
    for id in 0..count { state.add_sample("{id}") }
  })

  expect (broken is none) == (count == 10_000)
}

test "a transaction has at most 100 reports" {
  expect broken_by_feed(row => row.reports.grow_to(100, report)) is none
  expect broken_by_feed(row => row.reports.grow_to(101, report)) is not none
}

// A withdrawn proposal takes as much room as an open one.
test "whatever route adds them, a person makes at most 1,000 ordinary proposals in a day" {
  (count, age, is_withdrawn) = (each(999, 1000), each(0s, 24h - 1ms, 24h), each(false, true))
  pat = samples.actor(:analyst)
  var before = State {}, earlier = Proposal(pat, samples.adding(:decline), "a test")
  if is_withdrawn { earlier.withdraw(pat) }
  for id in 0..count { before.add_proposal("{id}", earlier) }

  another = Proposal(Actor { ..pat, now: pat.now + age }, samples.adding(:decline), "a test")
  broken = broken_rule(before, :analyst, state => state.add_proposal("p", another), age)
  expect (broken is none) == (count < 1000 or age == 24h)
}

// The first `live` of its emergency rules have been ratified.
fn with_rules(live: Int, waiting: Int) -> State {
  var state = with_emergencies(live + waiting)
  for id in 0..live {
    _ = state.proposals.update("{id}", proposal => {
      proposal.ratify(samples.actor(:manager)) catch _ { panic("it's in time") }
    })
  }

  state
}

test "the list has at most 200 live rules" {
  live = each(199, 200)
  var ratified = samples.emergency("zoe")
  ratified.ratify(samples.actor(:manager))
  broken =
    broken_rule(with_rules(live, 1), :manager, state => state.save_proposal("{live}", ratified))
  expect (broken is none) == (live == 199)
}

test "the list has at most 220 rules in all" {
  (live, count) = (each(0, 200), each(219, 220))
  broken = broken_rule(
    with_rules(live, count - live),
    :manager,
    state => state.add_proposal("e", samples.emergency()),
  )
  expect (broken is none) == (count == 219)
}

// So if one is ever refused, a manager can make room for it at once, by ending another.
test "no save rule refuses an emergency rule while fewer than 20 others wait" {
  before = with_rules(live: each(0, 180, 181, 199, 200), waiting: each(0..20))
  expect broken_rule(before, :manager, state => state.add_proposal("e", samples.emergency()))
    is none
}
