// The rules that hold a trial to its proposal's terms.
part of state

inline fn guard_terms(before: State, after: State, edit tx: Tx) {
  kept_terms = tx.keeps_rule("a proposal's terms never change", keeps_terms(before, after))
  proved require kept_terms

  kept_start_time = tx.keeps_rule(
    "a trial's hours run from the approval that started it",
    dates_trials_now(before, after, tx),
  )
  proved require kept_start_time

  kept_to_terms = tx.keeps_rule(
    "a change with terms is promoted only on a scorecard that meets them all",
    promotes_only_on_terms(before, after),
  )
  proved require kept_to_terms

  if not tx.skips_proof {
    proved require promotes_only_what_met_terms(before, after)
  }
}

fn keeps_terms(before: State, after: State) -> Bool {
  after.proposals.all_changes(before.proposals, (_, was, now) => {
    was is none or was?.terms == now?.terms
  })
}

inline fn dates_trials_now(before: State, after: State, tx: Tx) -> Bool {
  after.proposals.all_changes(before.proposals, (_, was, now) => {
    now?.trial_started_at
      == if enters(:trial, was, now) { some(tx.now) } else { was?.trial_started_at }
  })
}

inline fn promotes_only_on_terms(before: State, after: State) -> Bool {
  after.proposals.all_changes(before.proposals, (_, was, now) => {
    not is_promotion(was, now)
      or was?.terms is none
      or (was?.trial?.scorecard is some(scores) and scores.all(score => score.status is :met))
  })
}

// The same, of the terms and the results themselves, whatever the scorecard says.
spec fn promotes_only_what_met_terms(before: State, after: State) -> Bool {
  every id: Text {
    if before.proposals.row(id) is some(was) and is_promotion(was, after.proposals.row(id)) {
      was.has_met_terms()
    }
  }
}
