// Replaying stored transactions through the live list, with and without a proposed change.
import json { Json }
import ./impact { Actions, Comparison, Impact }
import ./proposal { Proposal }
import ./refusal { Refusal }
import ./review { Present }
import ./state { State }
import ./transaction { Outcome, Transaction }

// A purchase that the change decides differently.
pub data Example is Json { transaction_id: Text, outcome: Outcome, actions: Actions }

const max_examples = 20

// With a `trial_start` it covered that trial's purchases, and without one it covered them all.
pub data Replay {
  at: Moment,
  trial_start: Int?,
  next_event: Int,  // the first event that came too late for it
  live_rule_ids: List<Text>,
  impact: Impact,
  examples: List<Example>,
}

pub fn run(state: State, id: Str, proposal: Proposal, now: Moment) -> Replay {
  if not proposal.is_open() { fail Refusal.wrong_stage }
  comparison = comparison_for(state, id, proposal, now)
  var impact = Impact {}, examples = List<Example>()
  state.visit_transactions(proposal.trial_start, (transaction_id, transaction) => {
    actions = impact.add(comparison, transaction)
    if actions.differ() and examples.size < max_examples {
      examples.push(Example { transaction_id, outcome: transaction.outcome(), actions })
    }
  })

  Replay {
    at: now,
    trial_start: proposal.trial_start,
    next_event: state.next_event,
    live_rule_ids: state.live_rule_ids(now),
    impact,
    examples,
  }
}

// Finds what an approval needs to know to tell whether the proposal's results are still fresh.
pub fn present_for(state: State, id: Str, proposal: Proposal, now: Moment) -> Present {
  Present {
    live_rule_ids: state.live_rule_ids(now),
    next_event: state.next_event,
    has_new_outcomes: proposal.review_to_approve() is some(review)
      and review.replay.has_missed_outcomes(state, comparison_for(state, id, proposal, now)),
  }
}

// Other writers wait while an approval looks through new outcomes. Past this many, it asks for
// another replay instead.
const max_outcomes_to_check = 10_000

// Outcomes come in all the time, so only those that bear on the change make its results stale.
fn Replay.has_missed_outcomes(self, state: State, comparison: Comparison) -> Bool {
  missed = state.transactions
    .all_by(it => it.last_report)
    .from(@next_event)
    .limit(max_outcomes_to_check + 1)
    .values()
  missed.size > max_outcomes_to_check
    or missed.any(
      transaction => @would_cover(transaction) and comparison.actions(transaction).differ()
    )
}

fn Replay.would_cover(self, transaction: Transaction) -> Bool {
  start = @trial_start else return true
  transaction.source is :live(_) and transaction.arrived >= start
}

// An emergency rule is in the list already, so it's judged against the list without it.
fn comparison_for(state: State, id: Str, proposal: Proposal, now: Moment) -> Comparison {
  without_change = state.live_rules(now).filter(entry => entry.id != id)
  with_change = if proposal.stage is :emergency {
    if not proposal.is_in_force(now) { fail Refusal.too_late }
    state.live_rules(now)
  } else {
    proposal.change.applied_to(without_change, id) else fail Refusal.no_such_rule
  }

  Comparison { without_change, with_change }
}
