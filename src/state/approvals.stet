// Approving a step, and the rules about approvals and the results that they rest on.
part of state

// Saves an approval, and the step that it completes, if any.
pub fn State.approve(edit self, id: Str, actor: Actor, replay_id: Str) {
  claim if succeeds { approves_only_fresh(old self, self, actor.now) }

  var proposal = @proposal(id)
  proposal.approve(actor, replay_id, replay.present_for(self, id, proposal, actor.now))
  @save_proposal(id, proposal)
}

// An approval was given in a role, so it can't complete a step once its giver has left that role.
pub fn State.remove_waiting_approvals(edit self, member_id: Str) {
  for id in @proposals.all_with_key(it => it.waiting_approver, member_id).keys() {
    _ = @proposals.update(id, proposal => proposal.remove_waiting_approval(member_id))
  }
}

// ## Rules

inline fn guard_approvals(before: State, after: State, edit tx: Tx) {
  kept_start = tx.keeps_rule(
    "a trial starts with the next event, and its start never moves",
    keeps_trial_starts(before, after),
  )
  proved require kept_start

  kept_results =
    tx.keeps_rule("results never give way to older ones", keeps_newer_results(before, after))
  proved require kept_results

  kept_in_person = tx.keeps_rule(
    "an approval is given in person, and in the right role",
    is_signed_in_person(before, after, tx),
  )
  proved require kept_in_person

  if not tx.skips_proof {
    proved require approves_only_fresh(before, after, tx.now)
  }
}

inline fn keeps_trial_starts(before: State, after: State) -> Bool {
  after.proposals.all_changes(before.proposals, (_, was, now) => {
    now?.trial_start
      == if enters(:trial, was, now) { some(after.next_event) } else { was?.trial_start }
  })
}

inline fn keeps_newer_results(before: State, after: State) -> Bool {
  after.proposals.all_changes(before.proposals, (_, was, now) => {
    (is_rewrite(was, now) or has_seen_as_much(now?.backtest, was?.backtest))
      and has_seen_as_much(now?.trial, was?.trial)
  })
}

fn has_seen_as_much(now: Review?, was: Review?) -> Bool {
  earlier = was else return true
  now is some(later) and later.replay.next_event >= earlier.replay.next_event
}

inline fn is_signed_in_person(before: State, after: State, tx: Tx) -> Bool {
  after.proposals.all_changes(before.proposals, (_, was, now) => {
    is_own(tx, :analyst, was?.backtest?.peer, now?.backtest?.peer)
      and is_own(tx, :analyst, was?.trial?.peer, now?.trial?.peer)
      and is_own(tx, :manager, was?.backtest?.manager, now?.backtest?.manager)
      and is_own(tx, :manager, was?.trial?.manager, now?.trial?.manager)
      and is_own(tx, :manager, was?.emergency?.ratified, now?.emergency?.ratified)
  })
}

// Whether a signature, if it's a new one, is the caller's own and made now, and the caller has this
// role.
fn is_own(tx: Tx, role: Role, was: Signature?, now: Signature?) -> Bool {
  now is none
    or now == was
    or (now == Signature { by: tx.user_id, at: tx.now } and tx.role == role.number)
}

// Each approval, and each step that approvals complete, rests on that stage's results, and they're
// fresh at that moment.
spec fn approves_only_fresh(before: State, after: State, time: Moment) -> Bool {
  every id: Text {
    if before.proposals.row(id) is some(was)
        and after.proposals.row(id) is some(now)
        and is_approval(was, now) {
      was.review_to_approve() is some(review)
        and review.replay.is_fresh_in(before, id, was, time)
        and approves_same_results(was, now)
    }
  }
}

spec fn is_approval(was: Proposal, now: Proposal) -> Bool {
  enters(:trial, was, now)
    or is_promotion(was, now)
    or gains_approval(was.backtest, now.backtest)
    or gains_approval(was.trial, now.trial)
}

spec fn approves_same_results(was: Proposal, now: Proposal) -> Bool {
  if was.stage is :trial {
    now.trial?.replay == was.trial?.replay and now.backtest == was.backtest
  } else {
    now.backtest?.replay == was.backtest?.replay and now.trial == was.trial
  }
}

// An approval that is carried over to other results counts as a new one.
spec fn gains_approval(was: Review?, now: Review?) -> Bool {
  is_same_replay = was?.replay == now?.replay
  (now?.peer is not none and not (is_same_replay and now?.peer == was?.peer))
    or (now?.manager is not none and not (is_same_replay and now?.manager == was?.manager))
}
