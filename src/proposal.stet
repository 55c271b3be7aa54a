// A proposed change to the rule list, and the steps of its life. Only this module can move a
// proposal from one stage to the next.
import json { Json }
import server/store
import ./refusal { Refusal }
import ./role { Role }
import ./rule_list { Change }

pub type Stage = proposed | withdrawn | rejected
pub Stage is Json

pub data Signature is Json { by: Text, at: Moment }

// Who is taking a step, and when.
pub data Actor { id: Text, role: Role, now: Moment }

fn Actor.signature(self) -> Signature { Signature { by: @id, at: @now } }

pub type Reason = Text
  where not it.is_blank() and it.char_count() <= 2000, "must be 1 to 2,000 characters"

// The change can't be edited, so whatever is approved is what goes live.
pub type Proposal {
  pub readonly change: Change,
  pub readonly reason: Reason,
  pub readonly proposed: Signature,
  pub readonly stage: Stage = :proposed,
  pub readonly ended: Signature? = none,
}

pub Proposal is store.Row

pub fn Proposal.new(author: Actor, take change: Change, take reason: Reason) -> Proposal {
  Proposal { change, reason, proposed: author.signature() }
}

fn Proposal.is_open(self) -> Bool { @stage is :proposed }

pub fn Proposal.withdraw(edit self, actor: Actor) {
  if actor.id != @proposed.by { fail Refusal.not_author }
  if not @is_open() { fail Refusal.wrong_stage }
  @stage = :withdrawn
  @ended = actor.signature()
}

pub fn Proposal.reject(edit self, actor: Actor) {
  if actor.id == @proposed.by { fail Refusal.own_proposal }
  if not @is_open() { fail Refusal.wrong_stage }
  @stage = :rejected
  @ended = actor.signature()
}
