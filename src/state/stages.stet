// Saving a proposal as it moves from stage to stage, and the rules about those moves.
part of state

pub fn State.proposal(self, id: Str) -> Proposal { error.found(@proposals.get(id)) }

// Saves a new proposal. An emergency rule goes to the top, where no other rule can get in its way.
pub fn State.add_proposal(edit self, id: Str, take proposal: Proposal) {
  if proposal.is_listed() { @order.insert(0, id) }
  @proposals.insert(id, proposal)
}

// Saves a proposal that has taken a step, and brings the rule list into line with it.
pub fn State.save_proposal(edit self, id: Str, take proposal: Proposal) {
  claim identical(@proposals.row(id), some(old proposal))
  claim every other: Text {
    if other != id
        and (old @proposals).row(other) is some(was)
        and @proposals.row(other) is some(now) {
      not is_approval(was, now)
    }
  }

  if @proposals.get(id)?.stage == Stage.trial and proposal.stage is :live {
    @promote(id, proposal.change)
  } else if not proposal.is_listed() {
    @order.retain(listed => listed != id)
  }

  @proposals.put(id, proposal)
}

// ## Rules

inline fn guard_stages(before: State, after: State, edit tx: Tx) {
  kept_stages =
    tx.keeps_rule("a proposal takes its steps in order", keeps_stages_in_order(before, after))
  proved require kept_stages

  kept_person = tx.keeps_rule(
    "a proposal is made and ended only by those who may",
    is_by_right_person(before, after, tx),
  )
  proved require kept_person
}

inline fn keeps_stages_in_order(before: State, after: State) -> Bool {
  after.proposals.all_changes(before.proposals, (_, was, now) => match (was?.stage, now?.stage) {
    (none, some(:proposed | :emergency))
      | (some(:proposed), some(:trial | :withdrawn | :rejected))
      | (some(:trial), some(:live | :withdrawn | :rejected))
      | (some(:emergency), some(:live | :withdrawn | :rejected | :expired | :retired))
      | (some(:live), some(:retired)) => true
    (old_stage, new_stage) => old_stage == new_stage
  })
}

inline fn is_by_right_person(before: State, after: State, tx: Tx) -> Bool {
  is_manager = tx.role == Role.manager.number
  after.proposals.all_changes(before.proposals, (_, was, now) => {
    is_author = now?.proposed.by == tx.user_id
    if was is none {
      is_author and (is_manager or now?.stage != Stage.emergency)
    } else if enters(:rejected, was, now) {
      not is_author and (is_manager or was?.stage != Stage.emergency)
    } else {
      is_author or not enters(:withdrawn, was, now)
    }
  })
}

fn enters(stage: Stage, was: Proposal?, now: Proposal?) -> Bool {
  was?.stage != stage and now?.stage == stage
}

fn is_promotion(was: Proposal?, now: Proposal?) -> Bool {
  was?.stage == Stage.trial and now?.stage == Stage.live
}
