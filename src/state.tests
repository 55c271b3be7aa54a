// These tests break each rule in `State.rules` on purpose. The routes never do, so nothing else
// would notice if a rule were weakened or removed.
import ./replay
import ./rule_list { Removal }
import ./samples
import ./transaction { Report }

// Returns the name of the rule that this edit breaks, if any.
fn broken_rule(
  before: State,
  role: Role,
  make_edit: fn(edit State),
  after_start: Duration = 0s,
) -> Text? {
  var after = copy before
  var tx = saved_state.fake_tx(samples.actor(role).id, samples.start + after_start, role.number)
  make_edit(edit after)
  saved_state.run_rules(before, after, edit tx)
  tx.broken_rule.map(broken => "{broken.text()}")
}

const report = Report { outcome: :fraud, known_at: samples.start }

fn State.add_sample(edit self, id: Str) {
  var transaction = Transaction { ..samples.transaction(), source: :loaded, arrived: @new_event() }
  transaction.add_report(report, @new_event())
  @transactions.insert(id, transaction)
}

fn with_transaction() -> State {
  var state = State {}
  state.add_sample("t1")
  state
}

fn with_emergencies(count: Int) -> State {
  var state = State {}
  for id in 0..count { state.add_proposal("{id}", samples.emergency("zoe")) }
  state
}

// Whether saving `now` in place of `was`, as Pat, breaks a rule.
fn broken_by_saving(was: Proposal, now: Proposal) -> Text? {
  var before = State {}
  before.add_proposal("p", was)
  broken_rule(before, :analyst, state => state.proposals.put("p", now))
}

fn broken_by_feed(make_edit: fn(edit Transaction)) -> Text? {
  broken_rule(with_transaction(), :feed, state => {
    event = state.new_event()
    _ = state.transactions.update("t1", row => {
      row.last_reported = event
      make_edit(edit row)
    })
  })
}

test "an approval is given in person, and in the right role" {
  (signer, role, is_allowed) =
    each(("mia", Role.manager, true), ("max", Role.manager, false), ("pat", Role.analyst, false))
  var ratified = samples.emergency("zoe")
  ratified.ratify(proposal.Actor { id: signer, role: :manager, now: samples.start })
  broken = broken_rule(with_emergencies(1), role, state => state.save_proposal("0", ratified))
  expect (broken is none) == is_allowed
}

test "an approval can't be backdated to before a deadline" {
  var ratified = samples.emergency("zoe")
  ratified.ratify(samples.actor(:manager))
  expect broken_rule(
    with_emergencies(1),
    :manager,
    state => state.save_proposal("0", ratified),
    25h,
  ) == "an approval is given in person, and in the right role"
}

test "only a manager, a promotion or a deadline changes the list" {
  var before = State {}, withdrawn = samples.emergency("pat")
  before.add_proposal("e", withdrawn)
  withdrawn.withdraw(proposal.Actor { id: "pat", role: :manager, now: samples.start })
  role = each(Role.unassigned, :feed, :analyst, :admin)
  expect broken_rule(before, role, state => state.save_proposal("e", withdrawn))
    == "only a manager, a promotion or a deadline changes the list"
}

test "a trial can't take in purchases from before it began" {
  var before = with_transaction(), approved = samples.proposal()
  approved.record_replay("r", samples.replay(approved))
  approved.approve(samples.actor(:analyst), "r", samples.present)
  before.add_proposal("p", approved)

  next_event = each(0, 2)
  approved.approve(samples.actor(:manager), "r", review.Present { ..samples.present, next_event })
  expect broken_rule(before, :manager, state => state.save_proposal("p", approved))
    == if next_event == 2 {
      none
    } else {
      some("a trial starts with the next event, and its start never moves")
    }
}

test "results never give way to older ones" {
  unreplayed = each(samples.proposal(), samples.on_trial(samples.adding(:decline)))
  var before = State {}, first = copy unreplayed, second = copy unreplayed
  first.record_replay("first", replay.Replay { ..samples.replay(first), next_event: 1 })
  before.add_proposal("p", first)

  rule = "results never give way to older ones"
  next_event = each(0, 1, 2)
  second.record_replay("second", replay.Replay { ..samples.replay(second), next_event })
  expect broken_rule(before, :analyst, state => state.save_proposal("p", second))
    == if next_event == 0 { some(rule) } else { none }
  expect broken_rule(before, :analyst, state => state.save_proposal("p", unreplayed)) == rule
}

test "an emergency rule's deadline is a day away" {
  expect broken_rule(
    State {},
    :manager,
    state => state.add_proposal("e", samples.emergency()),
    -1ms,
  ) == "an emergency rule's deadline is a day away, and never moves"
}

test "an emergency rule doesn't expire early" {
  var expired = samples.emergency("zoe")
  expired.expire()
  (age, rule) =
    each<(Duration, Text?)>((24h - 1ms, "an emergency rule doesn't expire early"), (24h, none))
  expect broken_rule(
    with_emergencies(1),
    :unassigned,
    state => state.save_proposal("0", expired),
    age,
  ) == rule
}

test "a rejection is dated now, and its date never moves" {
  rule = "a rejection is dated now, and its date never moves"
  var before = with_emergencies(1), rejected = samples.emergency("zoe"), backdated = copy rejected
  rejected.reject(samples.actor(:manager))
  backdated.reject(Actor { ..samples.actor(:manager), now: samples.start - 1ms })
  expect broken_rule(before, :manager, state => state.save_proposal("0", rejected)) is none
  expect broken_rule(before, :manager, state => state.save_proposal("0", backdated)) == rule

  before.save_proposal("0", rejected)
  expect broken_rule(before, :manager, state => state.save_proposal("0", backdated)) == rule
}

test "a promotion retires the rule that it names, and nothing else does" {
  var before = with_emergencies(2), removal = samples.on_trial(:remove(Removal { rule_id: "0" }))
  removal.record_replay("r", samples.replay(removal))
  removal.approve(samples.actor(:analyst), "r", samples.present)
  before.add_proposal("p", removal)
  removal.approve(samples.actor(:manager), "r", samples.present)

  is_promoted = each(true, false)
  retired: List<Text> = each([], ["0"], ["1"], ["0", "1"])
  broken = broken_rule(before, :manager, state => {
    if is_promoted { state.proposals.put("p", removal) }
    for id in retired {
      _ = state.proposals.update(id, proposal => proposal.retire("p"))
    }

    state.order.retain(id => not retired.has(id))
  })

  is_right = if is_promoted { retired == ["0"] } else { retired.is_empty() }
  expect broken
    == if is_right {
      none
    } else {
      some("a promotion retires the rule that it names, and nothing else does")
    }
}

test "nothing is promoted on results that an emergency rule hid changes from" {
  rule = "nothing is promoted on results that an emergency rule hid changes from"
  var before = State {}, on_trial = samples.on_trial(samples.adding(:decline))
  var promoted = copy on_trial, results = samples.replay(on_trial)
  promoted.record_replay("r", results)
  for role in [Role.analyst, :manager] {
    promoted.approve(samples.actor(role), "r", samples.present)
  }

  hidden = each(0, 1)
  results.impact.hidden_by_emergency = hidden
  on_trial.record_replay("r", results)
  before.add_proposal("p", on_trial)
  broken = broken_rule(before, :manager, state => state.save_proposal("p", promoted))
  expect (broken == rule) == (hidden > 0)
}

test "the list has each live and emergency rule once, and no other" {
  rule = "the list has each live and emergency rule once, and no other"
  var before = with_emergencies(2)
  before.add_proposal("p", samples.proposal())
  expect broken_rule(before, :manager, state => state.order.push("p")) == rule
  expect broken_rule(before, :manager, state => state.order.push("0")) == rule
  expect broken_rule(before, :manager, state => state.order.clear()) == rule
  expect broken_rule(before, :manager, state => state.proposals.put("e", samples.emergency()))
    == rule
}

test "rules that stay in the list keep their order" {
  expect broken_rule(with_emergencies(2), :manager, state => state.order.reverse())
    == "rules that stay in the list keep their order"
}

test "an emergency rule stops at its deadline, even before it's marked as expired" {
  expect with_emergencies(1).live_rules(samples.start + 24h - 1ms).size == 1
  expect with_emergencies(1).live_rules(samples.start + 24h).is_empty()
}

test "each rejection starts a wait of exactly 24 hours, for its rule's author alone" {
  var state = with_emergencies(2)
  for i in 0..2 {
    var rejected = state.proposal("{i}")
    rejected.reject(Actor { ..samples.actor(:manager), now: samples.start + 1h * i })
    state.save_proposal("{i}", rejected)
  }

  age = each(-48h, 0s, 24h, 25h - 1ms, 25h)
  expect state.was_recently_rejected("zoe", samples.start + age) == (age < 25h)
  expect not state.was_recently_rejected(each("mia", "zo", "zoey"), samples.start + age)
}

test "results go stale after more than 10,000 outcomes, even if none bears on the change" {
  var state = State {}, proposal = samples.proposal()
  proposal.record_replay("r", replay.run(state, "p", proposal, samples.start))
  for count in 1..=10_001 {
    var small = samples.transaction()
    small.add_report(Report { outcome: :honest, known_at: samples.start }, state.new_event())
    state.transactions.insert("{count}", small)
    if count >= 10_000 {
      expect replay.present_for(state, "p", proposal, samples.start).has_new_outcomes
        == (count > 10_000)
    }
  }
}
