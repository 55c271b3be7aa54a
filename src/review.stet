// A replay's results, and who has approved the next step on the strength of them.
import ./proposal { Actor, Signature }
import ./refusal { Refusal }
import ./replay { Replay }
import ./scorecard { Score }

// Approvals are kept with the replay that they were given for, so a new replay starts with none.
pub data Review {
  replay_id: Text,
  replay: Replay,
  scorecard: List<Score>? = none,  // none if the proposal has no terms
  peer: Signature? = none,
  manager: Signature? = none,
}

// How things stand as someone approves.
pub data Present {
  live_rule_ids: List<Text>,
  next_event: Int,
  has_new_outcomes: Bool,  // whether any have come in since the replay that bear on the change
}

const fresh_for = 24h

pub fn Review.is_complete(self) -> Bool { @peer is not none and @manager is not none }

// `replay_id` names the results that the approver looked at.
pub fn Review.approve(edit self, actor: Actor, replay_id: Str, present: Present) {
  spec is_free = match actor.role {
    :analyst => old @peer is none and (old @manager)?.by != some(actor.id)
    :manager => old @manager is none and (old @peer)?.by != some(actor.id)
    else => false
  }

  claim succeeds
    == (is_free
      and (old self).can_be_trusted(replay_id, actor.now, present)
      and not (old self).falls_short())
  claim if fails {
    self == old self
  } else if actor.role is :analyst {
    self == Review { ..old self, peer: actor.signature() }
  } else {
    self == Review { ..old self, manager: actor.signature() }
  }

  if actor.role is not :analyst | :manager { fail Refusal.not_reviewer }
  if @reason_not_to_trust(replay_id, actor.now, present) is some(refusal) { fail refusal }
  if @falls_short() { fail Refusal.terms_not_met }
  if @peer?.by == actor.id or @manager?.by == actor.id { fail Refusal.already_approved }
  edit place = if actor.role is :analyst { @peer } else { @manager }
  if place is not none { fail Refusal.already_approved }
  place = actor.signature()
}

pub fn Review.remove_approval(edit self, member_id: Str) {
  if @peer?.by == member_id { @peer = none }
  if @manager?.by == member_id { @manager = none }
}

fn Review.reason_not_to_trust(self, replay_id: Str, now: Moment, present: Present) -> Refusal? {
  if replay_id != @replay_id { return :not_latest_replay }
  if now - @replay.at >= fresh_for { return :results_too_old }
  if present.live_rule_ids != @replay.live_rule_ids { return :rules_changed }
  if present.has_new_outcomes { return :outcomes_changed }
  if @replay.impact.fraud <= 0 and @replay.impact.honest <= 0 { return :no_known_outcomes }
  if @replay.trial_start is not none and @replay.impact.hidden_by_emergency > 0 {
    return :hidden_by_emergency
  }

  none
}

// The terms are for the trial, so a backtest's scorecard holds nothing up.
fn Review.falls_short(self) -> Bool {
  @replay.trial_start is not none
    and @scorecard is some(scores)
    and scores.any(score => score.status is not :met)
}

// Results can be trusted if they're the ones that the approver named, are fresh, cover a known
// outcome and, on trial, hide nothing.
pub spec fn Review.can_be_trusted(self, replay_id: Str, now: Moment, present: Present) -> Bool {
  replay_id == @replay_id
    and @is_fresh(now, present)
    and (@replay.impact.fraud > 0 or @replay.impact.honest > 0)
    and (@replay.trial_start is none or @replay.impact.hidden_by_emergency <= 0)
}

// Whether nothing that they rest on has changed, and they aren't too old.
spec fn Review.is_fresh(self, now: Moment, present: Present) -> Bool {
  now - @replay.at < 24h
    and present.live_rule_ids == @replay.live_rule_ids
    and not present.has_new_outcomes
}

pub spec fn Review.is_independent_of(self, author: Str) -> Bool {
  (if @peer is some(peer) { peer.by != author })
    and (if @manager is some(manager) { manager.by != author })
    and (if @peer is some(peer) and @manager is some(manager) { peer.by != manager.by })
}
