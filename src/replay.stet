// Replaying stored transactions through the live list, with and without a proposed change.
part changed_purchases, freshness, replay_proofs

import json { Json }
import ./impact { Actions, Comparison, Figure, Impact, one_if }
import ./paging
import ./proposal { Proposal }
import ./refusal { Refusal }
import ./review { Present }
import ./rule_list { decide, Entry }
import ./scorecard
import ./state { State }
import ./terms { Terms }
import ./transaction { Outcome, Transaction }

// A purchase that the change decides differently.
pub data Example is Json { transaction_id: Text, outcome: Outcome, actions: Actions }

const max_examples = 20

// With a `trial_start` it covered that trial's purchases, and without one it covered them all.
pub data Replay {
  at: Moment,
  trial_start: Int?,
  next_event: Int,  // the first event that came too late for it
  live_rule_ids: List<Text>,
  impact: Impact,
  examples: List<Example>,
}

pub fn run(state: State, id: Str, proposal: Proposal, now: Moment) -> Replay {
  spec rows = evidence(state, proposal.trial_start)

  claim succeeds == (proposal.is_open() and comparison_for(state, id, proposal, now) succeeds)
  claim if succeeds {
    result.at == now
      and result.trial_start == proposal.trial_start
      and result.next_event == state.next_event
      and result.live_rule_ids == state.ids_that_apply(now)
  }

  claim if succeeds {
    adds_up(result.impact, rows, comparison_for(state, id, proposal, now))
  }

  if not proposal.is_open() { fail Refusal.wrong_stage }
  comparison = comparison_for(state, id, proposal, now)
  Findings { impact, examples } = if proposal.trial_start is some(start) {
    replay_trial(state, comparison, start)
  } else {
    replay_all(state, comparison)
  }

  Replay {
    at: now,
    trial_start: proposal.trial_start,
    next_event: state.next_event,
    live_rule_ids: state.live_rule_ids(now),
    impact,
    examples,
  }
}

// A backtest rests on every transaction, and a trial on the live purchases since it began.
pub spec fn is_evidence(transaction: Transaction, trial_start: Int?) -> Bool {
  if trial_start is some(start) {
    transaction.source is :live(_) and transaction.arrived >= start
  }
}

spec fn evidence(state: State, trial_start: Int?) -> SpecMap<Text, Transaction> {
  state.transactions.contents().filter((_, transaction) => is_evidence(transaction, trial_start))
}

spec fn total(rows: SpecMap<Text, Transaction>, figure: Figure, comparison: Comparison) -> Int {
  rows.entry_list().sum(row => figure.share_of(comparison, row.value))
}

// Whether each figure counts each of the rows once, and nothing else.
spec fn adds_up(impact: Impact, rows: SpecMap<Text, Transaction>, comparison: Comparison) -> Bool {
  every figure: Figure { impact.value_of(figure) == total(rows, figure, comparison) }
}

data Findings { impact: Impact = Impact {}, examples: List<Example> = [] }

fn Findings.add(edit self, comparison: Comparison, transaction_id: Str, transaction: Transaction) {
  claim every figure: Figure {
    @impact.value_of(figure)
      == (old @impact).value_of(figure) + figure.share_of(comparison, transaction)
  }

  actions = @impact.add(comparison, transaction)
  if actions.differ() and @examples.size < max_examples {
    @examples.push(Example { transaction_id, outcome: transaction.outcome(), actions })
  }
}

fn replay_all(state: State, comparison: Comparison) -> Findings {
  spec rows = evidence(state, none)
  claim adds_up(result.impact, rows, comparison)

  var findings = Findings {}
  spec var left = rows  // the rows that are still to be counted
  for row in state.transactions.all() {
    invariant every id: Text { identical(left.get(id), _rest.rows_left().get(id)) }
    invariant every figure: Figure {
      findings.impact.value_of(figure) + total(left, figure, comparison)
        == total(rows, figure, comparison)
    }

    (id, transaction) = (row.key(), row.value())
    findings.add(comparison, id, transaction)
    prove every figure: Figure {
      total(left, figure, comparison)
        == total(left.without(id), figure, comparison) + figure.share_of(comparison, transaction)
    } by {
      total_without(left, figure, comparison, id, transaction)
    }

    spec left = left.without(id)
  }

  prove left.size() == 0
  findings
}

fn replay_trial(state: State, comparison: Comparison, start: Int) -> Findings {
  spec rows = evidence(state, start)
  claim adds_up(result.impact, rows, comparison)

  var findings = Findings {}, last: Int? = none
  spec var left = rows
  for row in state.transactions.all_by(it => it.live_arrival).from(start) {
    invariant every id: Text {
      if left.has(id) { _rest.rows_left().has(id) }
    }

    invariant every id: Text {
      if rows.get(id) is some(stored) {
        identical(left.get(id), some(stored)) or (last is some(latest) and stored.arrived <= latest)
      }
    }

    invariant every figure: Figure {
      findings.impact.value_of(figure) + total(left, figure, comparison)
        == total(rows, figure, comparison)
    }

    (id, transaction) = (row.key(), row.value())

    // A proof can't tell that a walk by an index gives no row twice, so that's checked here.
    if last is some(latest) and transaction.arrived <= latest { panic("a purchase came twice") }
    last = transaction.arrived
    findings.add(comparison, id, transaction)
    prove identical(rows.get(id), some(transaction))
    prove every figure: Figure {
      total(left, figure, comparison)
        == total(left.without(id), figure, comparison) + figure.share_of(comparison, transaction)
    } by {
      total_without(left, figure, comparison, id, transaction)
    }

    spec left = left.without(id)
  }

  prove left.size() == 0
  findings
}

// An emergency rule is in the list already, so it's judged against the list without it.
fn comparison_for(state: State, id: Str, proposal: Proposal, now: Moment) -> Comparison {
  spec live = state.rules_that_apply(now)

  claim succeeds
    == if proposal.stage is :emergency {
      proposal.should_apply(now)
    } else {
      proposal.change.can_apply_to(live.filter(entry => entry.id != id))
    }

  claim if succeeds { judges(result, live, id, proposal) }
  claim if succeeds {
    every other: Text {
      result.unratified.has(other) == (other != id and state.is_unratified(other))
    }
  }

  without_change = state.live_rules(now).filter(entry => entry.id != id)
  with_change = if proposal.stage is :emergency {
    if not proposal.is_in_force(now) { fail Refusal.too_late }
    state.live_rules(now)
  } else {
    proposal.change.applied_to(without_change, id) else fail Refusal.no_such_rule
  }

  unratified = Set.of(state.unratified_ids().filter(other => other != id))
  Comparison { without_change, with_change, unratified }
}

// Whether the two lists are the `live` one without the proposal's change, and with it.
spec fn judges(comparison: Comparison, live: [Entry], id: Str, proposal: Proposal) -> Bool {
  identical(comparison.without_change, live.filter(entry => entry.id != id))
    and if proposal.stage is :emergency {
      identical(comparison.with_change, live)
    } else {
      proposal.change.turns(comparison.without_change, id, comparison.with_change)
    }
}
