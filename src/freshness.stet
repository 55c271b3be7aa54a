// Whether a replay's results are still fresh, given what has been stored since.
part of replay

// Finds what an approval needs to know to tell whether the proposal's results are still fresh.
pub fn present_for(state: State, id: Str, proposal: Proposal, now: Moment) -> Present {
  claim if succeeds {
    result.live_rule_ids == state.ids_that_apply(now) and result.next_event == state.next_event
  }

  claim if succeeds
      and not result.has_new_outcomes
      and proposal.review_to_approve() is some(review) {
    review.replay.has_seen_outcomes(
      state.transactions.contents(),
      state.proposals.contents(),
      state.rules_that_apply(now),
      id,
      proposal,
    )
  }

  Present {
    live_rule_ids: state.live_rule_ids(now),
    next_event: state.next_event,
    has_new_outcomes: proposal.review_to_approve() is some(review)
      and review.replay.has_missed_outcomes(state, comparison_for(state, id, proposal, now)),
  }
}

// What `Review.is_fresh` asks of a Present, asked of the stored data itself.
pub spec fn Replay.is_fresh_in(
  self,
  state: State,
  id: Str,
  proposal: Proposal,
  now: Moment,
) -> Bool {
  now - @at < 24h
    and @live_rule_ids == state.ids_that_apply(now)
    and @has_seen_outcomes(
      state.transactions.contents(),
      state.proposals.contents(),
      state.rules_that_apply(now),
      id,
      proposal,
    )
}

spec fn Replay.has_seen_outcomes(
  self,
  rows: SpecMap<Text, Transaction>,
  proposals: SpecMap<Text, Proposal>,
  live: [Entry],
  id: Str,
  proposal: Proposal,
) -> Bool {
  opaque
  any comparison: Comparison {
    judges(comparison, live, id, proposal)
      and every other: Text {
        comparison.unratified.has(other)
          == (other != id and proposals.get(other) is some(it) and it.stage is :emergency)
      }
      and @is_up_to_date(rows, comparison)
  }
}

// Other writers wait while an approval looks through new outcomes. Past this many, it asks for
// another replay instead.
const max_outcomes_to_check = 10_000

// Outcomes come in all the time, so only those that bear on the change make its results stale.
fn Replay.has_missed_outcomes(self, state: State, comparison: Comparison) -> Bool {
  claim result
    == (count_reported_since(state, @next_event) > 10_000
      or not @is_up_to_date(state.transactions.contents(), comparison))

  if count_reported_since(state, @next_event) > max_outcomes_to_check { return true }
  missed = state.transactions.all_by(it => it.last_report).from(@next_event).values()
  prove every row in missed { @came_before(row.last_reported) }
  prove every id: Text {
    if state.transactions.row(id) is some(row) and @came_before(row.last_reported) {
      missed.has(row)
    }
  }

  missed.any(transaction => @would_cover(transaction) and @is_altered(comparison, transaction))
}

// A promotion outlasts the unratified emergency rules, so a trial looks past them too.
fn Replay.is_altered(self, comparison: Comparison, transaction: Transaction) -> Bool {
  pairs = comparison.both_pairs(transaction)
  pairs.as_listed.differ() or (@trial_start is not none and pairs.lasting.differ())
}

fn count_reported_since(state: State, event: Int) -> Size {
  state.transactions.all_by(it => it.last_report).from(event).count()
}

// Whether it saw the last report on each purchase that it rests on and the change decides
// differently. For a trial, that's with or without the unratified emergency rules.
pub spec fn Replay.is_up_to_date(
  self,
  rows: SpecMap<Text, Transaction>,
  comparison: Comparison,
) -> Bool {
  every id: Text {
    if rows.get(id) is some(row)
        and is_evidence(row, @trial_start)
        and @came_before(row.last_reported) {
      not comparison.alters(row) and (@trial_start is none or not comparison.lasting().alters(row))
    }
  }
}

spec fn Replay.came_before(self, event: Int?) -> Bool {
  event is some(number) and number >= @next_event
}

fn Replay.would_cover(self, transaction: Transaction) -> Bool {
  start = @trial_start else return true
  transaction.source is :live(_) and transaction.arrived >= start
}
