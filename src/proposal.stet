// A proposed change to the rule list, and the steps of its life. Only this module can move a
// proposal from one stage to the next.
import json { Json }
import server/store
import ./refusal { Refusal }
import ./replay { Replay }
import ./review { Present, Review }
import ./role { Role }
import ./rule { Rule }
import ./rule_list { Addition, Change, Entry }
import ./scorecard { Score }
import ./terms { Terms }

// A change goes from `proposed` to `trial` to `live`. A manager's emergency rule goes from
// `emergency` to `live`, or else to `expired`. A rule that a later change takes out is `retired`.
pub type Stage = proposed | trial | emergency | live | withdrawn | rejected | expired | retired
pub Stage is Json

pub data Signature is Json { by: Text, at: Moment }

// Who is taking a step, and when.
pub data Actor { id: Text, role: Role, now: Moment }

pub fn Actor.signature(self) -> Signature { Signature { by: @id, at: @now } }

pub type Reason = Text
  where not it.is_blank() and it.char_count() <= 2000, "must be 1 to 2,000 characters"

const emergency_lasts = 24h

pub data Emergency is Json { expires_at: Moment, ratified: Signature? = none }

// Its terms can't be edited, and correcting its change discards any approval, so whatever is
// approved is what's tried and goes live.
pub type Proposal {
  pub readonly change: Change,
  pub readonly reason: Reason,
  pub readonly terms: Terms? = none,
  pub readonly proposed: Signature,
  pub readonly corrected: Signature? = none,   // its latest correction
  pub readonly rewritten_by: List<Text> = [],  // everyone who has corrected the change itself
  pub readonly stage: Stage = :proposed,
  pub readonly backtest: Review? = none,          // also an emergency rule's replay
  pub readonly trial_start: Int? = none,          // the number of the first event in its trial
  pub readonly trial_started_at: Moment? = none,  // none if an earlier release started it
  pub readonly trial: Review? = none,
  pub readonly emergency: Emergency? = none,
  pub readonly ended: Signature? = none,  // who withdrew or rejected it
  pub readonly retired_by: Text? = none,
}
  claim if @stage is :emergency { @emergency is not none }
  claim if @emergency is some(emergency) { emergency.expires_at <= @proposed.at + 24h }
  claim if @backtest is some(review) { review.is_independent_of(@proposed.by) }
  claim if @trial is some(review) { review.is_independent_of(@proposed.by) }
  claim if @backtest is some(review) { @rewritten_by.all(id => review.is_independent_of(id)) }
  claim if @trial is some(review) { @rewritten_by.all(id => review.is_independent_of(id)) }
  claim if @trial is some(review) {
    @trial_start is not none and review.replay.trial_start == @trial_start
  }
  claim if @stage is :proposed { @trial_start is none }
  claim if @terms is not none and @trial_start is not none { @trial_started_at is not none }
  // A trial's scorecard is all met only if its results do meet the proposal's terms.
  claim if @terms is not none and @trial is some(review) {
    review.scorecard is some(scores)
      and (if scores.all(score => score.status is :met) { @has_met_terms() })
  }
  // Nothing goes on trial, or stays live, on one person's word.
  claim if @stage is :trial { is_approved(@backtest) and @trial_start is not none }
  claim if @stage is :live {
    @was_ratified() or (is_approved(@backtest) and is_approved(@trial))
  }

spec fn is_approved(review: Review?) -> Bool {
  review?.peer is not none and review?.manager is not none
}

pub spec fn Proposal.has_met_terms(self) -> Bool {
  if @terms is some(terms) {
    @trial is some(review)
      and @trial_started_at is some(start)
      and scorecard.meets(terms, review.replay.impact, review.replay.at - start)
  }
}

spec fn Proposal.was_ratified(self) -> Bool {
  @emergency is some(emergency)
    and emergency.ratified is some(second)
    and second.by != @proposed.by
    and second.at < emergency.expires_at
}

pub Proposal is store.Row

pub fn Proposal.new(
  author: Actor,
  take change: Change,
  take reason: Reason,
  terms: Terms? = none,
) -> Proposal {
  Proposal { change, reason, terms, proposed: author.signature() }
}

pub fn declare_emergency(manager: Actor, take rule: Rule, take reason: Reason) -> Proposal {
  claim succeeds == (manager.role is :manager)
  claim if succeeds {
    result.stage is :emergency
      and result.proposed.by == manager.id
      and result.is_listed()
      and result.deadline() == some(manager.now + 24h)
  }

  if manager.role is not :manager { fail Refusal.not_manager }
  Proposal {
    change: :add(Addition { rule }),
    reason,
    proposed: manager.signature(),
    stage: :emergency,
    emergency: Emergency { expires_at: manager.now + emergency_lasts },
  }
}

// Whether its rule has a place in the list.
pub fn Proposal.is_listed(self) -> Bool {
  @stage is :emergency | :live and @change is not :remove(_)
}

// Whether its rule decides real purchases. This doesn't wait for `expire`, which may run late.
pub fn Proposal.is_in_force(self, now: Moment) -> Bool {
  claim result == @should_apply(now)
  claim if result {
    @stage is :live or (@stage is :emergency and now < @proposed.at + 24h)
  }

  claim if @is_listed() and @deadline() is some(deadline) { result == (now < deadline) }

  @is_listed() and not (@deadline() is some(deadline) and now >= deadline)
}

// A live rule applies, and so does an emergency rule before its deadline. No other does.
pub spec fn Proposal.should_apply(self, now: Moment) -> Bool {
  @change is :add(_) | :replace(_)
    and (@stage is :live
      or (@stage is :emergency and @emergency is some(it) and now < it.expires_at))
}

// When it will expire, if it's an emergency rule that is still waiting to be ratified.
pub fn Proposal.deadline(self) -> Moment? {
  if @stage is :emergency { @emergency?.expires_at } else { none }
}

// Returns false, and does nothing, if it already has this change and this reason.
pub fn Proposal.correct(
  edit self,
  actor: Actor,
  take change: Change,
  take reason: Reason,
  live: [Entry],
) -> Bool {
  claim succeeds == (old @stage is :proposed and (old change).can_apply_to(live))
  claim if succeeds {
    result == (old @change != old change or old @reason != old reason)
  }

  claim if succeeds and result { identical(@change, old change) and @reason == old reason }
  claim if succeeds and old @change != old change {
    @backtest is none
  } else {
    identical(@backtest, old @backtest)
  }

  claim if fails or not result { identical(self, old self) }

  if @stage is not :proposed { fail Refusal.wrong_stage }
  if not change.fits(live) { fail Refusal.no_such_rule }
  if @change == change and @reason == reason { return false }

  if @change != change {
    @backtest = none  // The results, and any approval of them, say nothing of another change.
    @rewritten_by.push_unique(actor.id)
  }

  @change = change
  @reason = reason
  @corrected = actor.signature()
  true
}

pub fn Proposal.ratify(edit self, actor: Actor) {
  claim succeeds
    == (actor.role is :manager
      and actor.id != @proposed.by
      and (old self).deadline() is some(deadline)
      and actor.now < deadline)
  claim if succeeds { @stage is :live } else { identical(self, old self) }

  if actor.role is not :manager { fail Refusal.not_manager }
  if actor.id == @proposed.by { fail Refusal.own_proposal }
  if @stage is :expired { fail Refusal.too_late }
  expires_at = @deadline() else fail Refusal.wrong_stage
  if actor.now >= expires_at { fail Refusal.too_late }
  @emergency = Emergency { expires_at, ratified: actor.signature() }
  @stage = :live
}

pub fn Proposal.expire(edit self) {
  require @stage is :emergency

  @stage = :expired
}

pub fn Proposal.is_open(self) -> Bool { @stage is :proposed | :trial | :emergency }

// The alias lets `current_review` hand out the field itself, even while it's empty.
type ReviewSlot = Review?

// Where this stage's replay and its approvals are kept. An emergency rule's replay covers every
// transaction, so it's kept as the `backtest`, though nobody approves it.
fn Proposal.current_review(self) -> edit ReviewSlot {
  if @stage is :trial { @trial } else { @backtest }
}

fn Proposal.needs_approvals(self) -> Bool { @stage is :proposed | :trial }

// This is refused if, while the replay was running, the trial began or a newer replay was saved.
pub fn Proposal.record_replay(edit self, replay_id: Str, take replay: Replay) {
  spec previous = if old @stage is :trial { old @trial } else { old @backtest }

  claim succeeds
    == ((old self).is_open()
      and replay.trial_start == old @trial_start
      and (if previous is some(review) { review.replay.next_event <= replay.next_event }))
  claim if succeeds {
    (if @stage is :trial { @trial } else { @backtest })
      == Review { replay_id, replay: old replay, scorecard: (old self).scorecard_for(old replay) }
  }

  if not @is_open() or replay.trial_start != @trial_start { fail Refusal.wrong_stage }
  scores = @scorecard_for(replay)
  edit latest = @current_review()
  if latest is some(review) and review.replay.next_event > replay.next_event {
    fail Refusal.not_latest_replay
  }

  latest = Review { replay_id, replay, scorecard: scores }
}

fn Proposal.scorecard_for(self, replay: Replay) -> List<Score>? {
  scorecard.of(try @terms, replay.impact, @trial_started_at.map(start => replay.at - start))
}

pub fn Proposal.review_to_approve(self) -> Review? {
  claim identical(
    result,
    if @stage is :proposed { @backtest } else if @stage is :trial { @trial } else { none },
  )

  if @needs_approvals() { @current_review() } else { none }
}

// The second approval of the backtest starts the trial, and the second of the trial promotes it.
pub fn Proposal.approve(edit self, actor: Actor, replay_id: Str, present: Present) {
  claim if fails { identical(self, old self) } else { actor.role is :analyst | :manager }
  claim if succeeds and old @stage is :proposed {
    @stage is :proposed | :trial
      and old @backtest is some(review)
      and review.can_be_trusted(replay_id, actor.now, present)
  }

  claim if succeeds and old @stage is not :proposed {
    old @stage is :trial
      and old @trial is some(review)
      and review.can_be_trusted(replay_id, actor.now, present)
  }

  claim if succeeds and old @stage is :trial and @terms is not none {
    (old @trial)?.scorecard is some(scores) and scores.all(score => score.status is :met)
  }

  claim @backtest?.replay == (old @backtest)?.replay and @trial?.replay == (old @trial)?.replay
  claim if old @stage is :trial { @backtest == old @backtest } else { @trial == old @trial }
  claim if @stage is :trial and old @stage is not :trial {
    @trial_start == some(present.next_event) and @trial is none
  }

  if actor.id == @proposed.by or @rewritten_by.has(actor.id) { fail Refusal.own_proposal }
  if not @needs_approvals() { fail Refusal.wrong_stage }
  var review = @current_review() else fail Refusal.not_replayed
  review.approve(actor, replay_id, present)
  @current_review() = review
  if not review.is_complete() { return }

  if @stage is :proposed {
    @stage = :trial
    @trial_start = present.next_event
    @trial_started_at = actor.now
  } else {
    @stage = :live
  }
}

// Who has approved the next step, and is waiting for the other approval.
pub fn Proposal.waiting_approver(self) -> Text? {
  review = try @review_to_approve()
  review.peer?.by else review.manager?.by
}

// Steps that were already taken stand.
pub fn Proposal.remove_waiting_approval(edit self, member_id: Str) {
  if @needs_approvals() and edit @current_review() is some(review) {
    review.remove_approval(member_id)
  }
}

pub fn Proposal.retire(edit self, by_proposal: Str) {
  require @is_listed()

  @stage = :retired
  @retired_by = by_proposal
}

pub fn Proposal.withdraw(edit self, actor: Actor) {
  if actor.id != @proposed.by { fail Refusal.not_author }
  @end(actor, :withdrawn)
}

pub fn Proposal.reject(edit self, actor: Actor) {
  if actor.id == @proposed.by { fail Refusal.own_proposal }
  @end(actor, :rejected)
}

// Ending an emergency rule changes real decisions, so it takes someone who is a manager today.
inline fn Proposal.end(edit self, actor: Actor, stage: Stage) {
  require stage is :withdrawn | :rejected

  if not @is_open() { fail Refusal.wrong_stage }
  if @stage is :emergency and actor.role is not :manager { fail Refusal.not_manager }
  @stage = stage
  @ended = actor.signature()
}
