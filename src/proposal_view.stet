// A proposal as clients see it.
import json { Json }
import ./impact { Impact }
import ./proposal { Emergency, Proposal, Signature, Stage }
import ./replay { Example }
import ./review { Review }
import ./rule_list { Change }
import ./scorecard { Score }
import ./terms { Terms }

pub data ProposalView is Json {
  id: Text,
  stage: Stage,
  change: Change,
  reason: Text,
  terms: Terms?,
  proposed: Signature,
  corrected: Signature?,
  backtest: ReviewView?,
  trial: ReviewView?,
  emergency: Emergency?,
  ended: Signature?,
  retired_by: Text?,
}

pub data ReviewView is Json {
  replay_id: Text,
  replayed_at: Moment,
  live_rule_ids: List<Text>,
  impact: Impact,
  scorecard: List<Score>?,
  examples: List<Example>,
  peer_approval: Signature?,
  manager_approval: Signature?,
}

pub fn view(id: Str, proposal: Proposal) -> ProposalView {
  ProposalView {
    id,
    stage: proposal.stage,
    change: proposal.change,
    reason: proposal.reason,
    terms: proposal.terms,
    proposed: proposal.proposed,
    corrected: proposal.corrected,
    backtest: proposal.backtest.map(view_review),
    trial: proposal.trial.map(view_review),
    emergency: proposal.emergency,
    ended: proposal.ended,
    retired_by: proposal.retired_by,
  }
}

fn view_review(review: Review) -> ReviewView {
  ReviewView {
    replay_id: review.replay_id,
    replayed_at: review.replay.at,
    live_rule_ids: review.replay.live_rule_ids,
    impact: review.replay.impact,
    scorecard: review.scorecard,
    examples: review.replay.examples,
    peer_approval: review.peer,
    manager_approval: review.manager,
  }
}
