// What each of the rules in `State.rules` asks of a change.
part of state

// `tx.role` was read as the request arrived. The library refuses the write if the role's number has
// gone down since, but not if it has gone up, and here a higher role doesn't include a lower one. A
// test's Tx has no members, so it's a race in approvals.tests that breaks this rule.
fn is_in_present_role(before: State, after: State, tx: Tx) -> Bool {
  caller = tx.members.get(tx.user_id) else return true
  caller.role == tx.role
    or (after.transactions.all_changes(before.transactions, (_, _, _) => false)
      and after.proposals.all_changes(before.proposals, (_, _, _) => false))
}

inline fn keeps_deadlines(before: State, after: State, tx: Tx) -> Bool {
  after.proposals.all_changes(before.proposals, (_, was, now) => {
    expires_at = now?.emergency?.expires_at
    if was is none {
      expires_at == if now?.stage == Stage.emergency { some(tx.now + 24h) } else { none }
    } else {
      expires_at == was?.emergency?.expires_at
    }
  })
}

fn expires_on_time(before: State, after: State, tx: Tx) -> Bool {
  after.proposals.all_changes(before.proposals, (_, was, now) => {
    not enters(:expired, was, now) or (was?.emergency is some(it) and tx.now >= it.expires_at)
  })
}

inline fn dates_rejections_now(before: State, after: State, tx: Tx) -> Bool {
  after.proposals.all_changes(before.proposals, (_, was, now) => {
    if enters(:rejected, was, now) {
      now?.ended?.at == tx.now
    } else {
      was?.stage != Stage.rejected or now?.ended == was?.ended
    }
  })
}

// Whatever it says, no emergency rule starts within a day of the rejection of one by its author.
spec fn waits_after_rejections(before: State, after: State, time: Moment) -> Bool {
  every id: Text {
    if after.proposals.row(id) is some(now) and enters(:emergency, before.proposals.row(id), now) {
      not before.has_rejection_in_day(now.proposed.by, time)
    }
  }
}

spec fn State.has_rejection_in_day(self, author: Text, time: Moment) -> Bool {
  any id: Text { @is_rejected_after(id, author, time - 24h) }
}

spec fn State.is_rejected_after(self, id: Text, author: Text, time: Moment) -> Bool {
  @proposals.row(id) is some(proposal)
    and proposal.proposed.by == author
    and proposal.emergency is not none
    and proposal.stage is :rejected
    and proposal.ended is some(rejection)
    and rejection.at > time
}

inline fn keeps_trial_starts(before: State, after: State) -> Bool {
  after.proposals.all_changes(before.proposals, (_, was, now) => {
    now?.trial_start
      == if enters(:trial, was, now) { some(after.next_event) } else { was?.trial_start }
  })
}

inline fn keeps_newer_results(before: State, after: State) -> Bool {
  after.proposals.all_changes(before.proposals, (_, was, now) => {
    (is_rewrite(was, now) or has_seen_as_much(now?.backtest, was?.backtest))
      and has_seen_as_much(now?.trial, was?.trial)
  })
}

fn has_seen_as_much(now: Review?, was: Review?) -> Bool {
  earlier = was else return true
  now is some(later) and later.replay.next_event >= earlier.replay.next_event
}

// A live rule can only go on to be retired, so this is its one way out of the list.
inline fn retires_rightly(before: State, after: State) -> Bool {
  after.proposals.all_changes(before.proposals, (id, was, now) => {
    if enters(:retired, was, now) {
      now?.retired_by is some(by_id)
        and before.proposals.get(by_id) is some(on_trial)
        and is_promotion(on_trial, after.proposals.get(by_id))
        and on_trial.change.old_rule_id() == id
    } else if is_promotion(was, now) and was?.change.old_rule_id() is some(old_id) {
      enters(:retired, before.proposals.get(old_id), after.proposals.get(old_id))
    } else {
      true
    }
  })
}

inline fn promotes_nothing_hidden(before: State, after: State) -> Bool {
  after.proposals.all_changes(before.proposals, (_, was, now) => {
    not is_promotion(was, now)
      or (was?.trial is some(review) and review.replay.impact.hidden_by_emergency <= 0)
  })
}

inline fn is_signed_in_person(before: State, after: State, tx: Tx) -> Bool {
  after.proposals.all_changes(before.proposals, (_, was, now) => {
    is_own(tx, :analyst, was?.backtest?.peer, now?.backtest?.peer)
      and is_own(tx, :analyst, was?.trial?.peer, now?.trial?.peer)
      and is_own(tx, :manager, was?.backtest?.manager, now?.backtest?.manager)
      and is_own(tx, :manager, was?.trial?.manager, now?.trial?.manager)
      and is_own(tx, :manager, was?.emergency?.ratified, now?.emergency?.ratified)
  })
}

// Whether a signature, if it's a new one, is the caller's own and made now, and the caller has this
// role.
fn is_own(tx: Tx, role: Role, was: Signature?, now: Signature?) -> Bool {
  now is none
    or now == was
    or (now == Signature { by: tx.user_id, at: tx.now } and tx.role == role.number)
}

// Each approval, and each step that approvals complete, rests on that stage's results, and they're
// fresh at that moment.
spec fn approves_only_fresh(before: State, after: State, time: Moment) -> Bool {
  every id: Text {
    if before.proposals.row(id) is some(was)
        and after.proposals.row(id) is some(now)
        and is_approval(was, now) {
      was.review_to_approve() is some(review)
        and review.replay.is_fresh_in(before, id, was, time)
        and approves_same_results(was, now)
    }
  }
}

spec fn is_approval(was: Proposal, now: Proposal) -> Bool {
  enters(:trial, was, now)
    or is_promotion(was, now)
    or gains_approval(was.backtest, now.backtest)
    or gains_approval(was.trial, now.trial)
}

spec fn approves_same_results(was: Proposal, now: Proposal) -> Bool {
  if was.stage is :trial {
    now.trial?.replay == was.trial?.replay and now.backtest == was.backtest
  } else {
    now.backtest?.replay == was.backtest?.replay and now.trial == was.trial
  }
}

// An approval that is carried over to other results counts as a new one.
spec fn gains_approval(was: Review?, now: Review?) -> Bool {
  is_same_replay = was?.replay == now?.replay
  (now?.peer is not none and not (is_same_replay and now?.peer == was?.peer))
    or (now?.manager is not none and not (is_same_replay and now?.manager == was?.manager))
}

// ## The list

// Whatever step it takes, nobody but a manager changes how real purchases are decided on their own
// word. Other rules tie a promotion to its approvals, a retirement to a promotion, and an expiry to
// its deadline.
inline fn changes_list_with_authority(before: State, after: State, tx: Tx) -> Bool {
  after.proposals.all_changes(before.proposals, (_, was, now) => {
    (was?.is_listed() else false) == (now?.is_listed() else false)
      or tx.role == Role.manager.number
      or is_promotion(was, now)
      or now?.stage is some(:retired | :expired)
  })
}

fn keeps_list_whole(before: State, after: State) -> Bool {
  after.proposals.all_changes(before.proposals, (id, _, _) => after.lists_rightly(id))
    and (after.order == before.order
      or (before.order + after.order).all(id => after.lists_rightly(id)))
}

fn State.lists_rightly(self, id: Str) -> Bool {
  is_listed = @proposals.read(id, proposal => proposal.is_listed()) == true
  @order.count(listed => listed == id) == if is_listed { 1 } else { 0 }
}

// The same, of every rule and not just those that a change touches.
spec fn State.has_whole_list(self) -> Bool {
  every id: Text {
    @order.count_of(id)
      == if @proposals.row(id) is some(proposal) and proposal.is_listed() { 1 } else { 0 }
  }
}

pub proof fn new_state_has_whole_list() { claim State {}.has_whole_list() }

// So no rule that should apply is left out of a decision.
pub proof fn no_rule_is_left_out(state: State, id: Text, now: Moment) {
  require state.has_whole_list()
  claim state.ids_that_apply(now).has(id)
    == (state.proposals.row(id) is some(proposal) and proposal.should_apply(now))
}

// An emergency rule goes to the top, and a promoted change lands where it said that it would.
spec fn places_rightly(before: State, after: State) -> Bool {
  every id: Text {
    if after.proposals.row(id) is some(now) {
      was = before.proposals.row(id)
      (if enters(:emergency, was, now) { after.order == [id] + before.order })
        and (if is_promotion(was, now) { now.change.turns_ids(before.order, id, after.order) })
    }
  }
}

fn keeps_order(before: State, after: State) -> Bool {
  after.order == before.order
    or after.order.filter(id => before.order.has(id))
      == before.order.filter(id => after.order.has(id))
}
