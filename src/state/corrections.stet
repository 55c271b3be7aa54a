// Correcting a proposal, and the rules about what it says and who wrote it.
part of state

// Saves a correction, unless the proposal already says that.
pub fn State.correct(edit self, id: Str, actor: Actor, take change: Change, take reason: Reason) {
  var proposal = @proposal(id)
  if proposal.correct(actor, change, reason, @live_rules(actor.now)) {
    @proposals.put(id, proposal)
  }
}

// ## Rules

inline fn guard_corrections(before: State, after: State, edit tx: Tx) {
  kept_author = tx.keeps_rule("a proposal keeps its author", keeps_author(before, after))
  proved require kept_author

  kept_text = tx.keeps_rule(
    "a change and its reason are fixed once they leave the stage `proposed`",
    keeps_text(before, after),
  )
  proved require kept_text

  kept_signed =
    tx.keeps_rule("a correction is signed by whoever made it", signs_corrections(before, after, tx))
  proved require kept_signed

  kept_rewriters = tx.keeps_rule(
    "whoever corrects a change is one of its authors for good",
    remembers_rewriters(before, after, tx),
  )
  proved require kept_rewriters

  kept_apart = tx.keeps_rule(
    "results and approvals never pass to another change",
    drops_old_results(before, after),
  )
  proved require kept_apart

  kept_others = tx.keeps_rule(
    "a correction alters nothing in the list or in any other proposal",
    corrects_nothing_else(before, after),
  )
  proved require kept_others
}

fn keeps_author(before: State, after: State) -> Bool {
  after.proposals.all_changes(before.proposals, (_, was, now) => {
    was is none or was?.proposed == now?.proposed
  })
}

inline fn keeps_text(before: State, after: State) -> Bool {
  after.proposals.all_changes(before.proposals, (_, was, now) => {
    not is_correction(was, now) or (was?.stage == Stage.proposed and now?.stage == Stage.proposed)
  })
}

inline fn signs_corrections(before: State, after: State, tx: Tx) -> Bool {
  after.proposals.all_changes(before.proposals, (_, was, now) => {
    now?.corrected
      == if is_correction(was, now) {
        some(Signature { by: tx.user_id, at: tx.now })
      } else {
        was?.corrected
      }
  })
}

// A Proposal's own claims say that none of them has approved it.
inline fn remembers_rewriters(before: State, after: State, tx: Tx) -> Bool {
  after.proposals.all_changes(before.proposals, (_, was, now) => {
    earlier = was else return true
    later = now else return false
    earlier.rewritten_by.all(id => later.rewritten_by.has(id))
      and (not is_rewrite(was, now) or later.rewritten_by.has(tx.user_id))
  })
}

inline fn drops_old_results(before: State, after: State) -> Bool {
  after.proposals.all_changes(before.proposals, (_, was, now) => {
    not is_rewrite(was, now) or (now?.backtest is none and now?.trial is none)
  })
}

inline fn corrects_nothing_else(before: State, after: State) -> Bool {
  after.proposals.all_changes(before.proposals, (id, was, now) => {
    not is_correction(was, now)
      or (after.order == before.order
        and after.proposals.all_changes(before.proposals, (changed, _, _) => changed == id))
  })
}

fn is_correction(was: Proposal?, now: Proposal?) -> Bool {
  was is not none and (was?.change != now?.change or was?.reason != now?.reason)
}

// A correction of the change itself, and not just of its reason.
fn is_rewrite(was: Proposal?, now: Proposal?) -> Bool {
  was is not none and was?.change != now?.change
}
