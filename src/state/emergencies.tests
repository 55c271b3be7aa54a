import /src/samples

test "an emergency rule's deadline is a day away" {
  expect broken_rule(
    State {},
    :manager,
    state => state.add_proposal("e", samples.emergency()),
    -1ms,
  ) == "an emergency rule's deadline is a day away, and never moves"
}

test "an emergency rule stops at its deadline, even before it's marked as expired" {
  expect with_emergencies(1).live_rules(samples.start + 24h - 1ms).size == 1
  expect with_emergencies(1).live_rules(samples.start + 24h).is_empty()
}

test "an emergency rule doesn't expire early" {
  var expired = samples.emergency("zoe")
  expired.expire()
  (age, rule) =
    each<(Duration, Text?)>((24h - 1ms, "an emergency rule doesn't expire early"), (24h, none))
  expect broken_rule(
    with_emergencies(1),
    :unassigned,
    state => state.save_proposal("0", expired),
    age,
  ) == rule
}

test "a rejection is dated now, and its date never moves" {
  rule = "a rejection is dated now, and its date never moves"
  var before = with_emergencies(1), rejected = samples.emergency("zoe"), backdated = copy rejected
  rejected.reject(samples.actor(:manager))
  backdated.reject(Actor { ..samples.actor(:manager), now: samples.start - 1ms })
  expect broken_rule(before, :manager, state => state.save_proposal("0", rejected)) is none
  expect broken_rule(before, :manager, state => state.save_proposal("0", backdated)) == rule

  before.save_proposal("0", rejected)
  expect broken_rule(before, :manager, state => state.save_proposal("0", backdated)) == rule
}

test "each rejection starts a wait of exactly 24 hours, for its rule's author alone" {
  var state = with_emergencies(2)
  for i in 0..2 {
    var rejected = state.proposal("{i}")
    rejected.reject(Actor { ..samples.actor(:manager), now: samples.start + 1h * i })
    state.save_proposal("{i}", rejected)
  }

  age = each(-48h, 0s, 24h, 25h - 1ms, 25h)
  expect state.was_recently_rejected("zoe", samples.start + age) == (age < 25h)
  expect not state.was_recently_rejected(each("mia", "zo", "zoey"), samples.start + age)
}

test "nothing is promoted on results that an emergency rule hid changes from" {
  rule = "nothing is promoted on results that an emergency rule hid changes from"
  var before = State {}, on_trial = samples.on_trial(samples.adding(:decline))
  var promoted = copy on_trial, results = samples.replay(on_trial)
  promoted.record_replay("r", results)
  for role in [Role.analyst, :manager] {
    promoted.approve(samples.actor(role), "r", samples.present)
  }

  hidden = each(0, 1)
  results.impact.hidden_by_emergency = hidden
  on_trial.record_replay("r", results)
  before.add_proposal("p", on_trial)
  broken = broken_rule(before, :manager, state => state.save_proposal("p", promoted))
  expect (broken == rule) == (hidden > 0)
}
