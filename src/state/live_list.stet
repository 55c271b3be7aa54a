// The list of rules that decides real purchases, and what may change it.
part of state

// The rules that decide real purchases, in order.
pub fn State.live_rules(self, now: Moment) -> List<Entry> {
  claim identical(result, @rules_that_apply(now))
  claim result.map(entry => entry.id) == @ids_that_apply(now)
  claim every entry in result {
    @proposals.row(entry.id) is some(proposal)
      and proposal.is_in_force(now)
      and identical(proposal.change.new_rule(), some(entry.rule))
  }

  @order.filter_map(id => {
    proposal = @listed_proposal(id)
    if proposal.is_in_force(now) { entry_for(id, proposal) } else { none }
  })
}

pub spec fn State.rules_that_apply(self, now: Moment) -> [Entry] {
  @order.filter_map(id => {
    proposal = try @proposals.row(id)
    if proposal.should_apply(now) {
      Entry { id, rule: try proposal.change.new_rule() }
    } else {
      none
    }
  })
}

pub spec fn State.ids_that_apply(self, now: Moment) -> [Text] {
  @order.filter(id => @proposals.row(id) is some(proposal) and proposal.should_apply(now))
}

pub fn State.live_rule_ids(self, now: Moment) -> List<Text> {
  claim result == @ids_that_apply(now)

  @live_rules(now).map(entry => entry.id)
}

fn State.promote(edit self, id: Str, change: Change) {
  claim change.turns_ids(old @order, id, @order)
  claim every other: Text {
    @order.count_of(other)
      == (old @order).count_of(other)
        + (if other == id and change is not :remove(_) { 1 } else { 0 })
        - (if other == change.old_rule_id() { 1 } else { 0 })
  } by {
    change.moves_only_its_rules(old @order, id, @order, other)
  }

  listed = @order.map(rule_id => entry_for(rule_id, @listed_proposal(rule_id)))
  changed = change.applied_to(listed, id) else panic("it was just replayed against these rules")
  @order = changed.map(entry => entry.id)
  if change.old_rule_id() is some(old_id) {
    var retiring = @listed_proposal(old_id)
    retiring.retire(id)
    @proposals.put(old_id, retiring)
  }
}

fn State.listed_proposal(self, id: Str) -> Proposal {
  @proposals.get(id) else panic("every listed rule has a proposal")
}

fn entry_for(id: Str, proposal: Proposal) -> Entry {
  Entry { id, rule: proposal.change.new_rule() else panic("a removal is never listed") }
}

// ## Rules

inline fn guard_live_list(before: State, after: State, edit tx: Tx) {
  kept_live = tx.keeps_rule(
    "a promotion retires the rule that it names, and nothing else does",
    retires_rightly(before, after),
  )
  proved require kept_live

  kept_authority = tx.keeps_rule(
    "only a manager, a promotion or a deadline changes the list",
    changes_list_with_authority(before, after, tx),
  )
  proved require kept_authority

  tx.guard_rule(
    "the list has each live and emergency rule once, and no other",
    keeps_list_whole(before, after),
  )

  tx.guard_rule("rules that stay in the list keep their order", keeps_order(before, after))

  if not tx.skips_proof {
    proved require if before.has_whole_list() { after.has_whole_list() }
    proved require places_rightly(before, after)
  }
}

// A live rule can only go on to be retired, so this is its one way out of the list.
inline fn retires_rightly(before: State, after: State) -> Bool {
  after.proposals.all_changes(before.proposals, (id, was, now) => {
    if enters(:retired, was, now) {
      now?.retired_by is some(by_id)
        and before.proposals.get(by_id) is some(on_trial)
        and is_promotion(on_trial, after.proposals.get(by_id))
        and on_trial.change.old_rule_id() == id
    } else if is_promotion(was, now) and was?.change.old_rule_id() is some(old_id) {
      enters(:retired, before.proposals.get(old_id), after.proposals.get(old_id))
    } else {
      true
    }
  })
}

// Whatever step it takes, nobody but a manager changes how real purchases are decided on their own
// word. Other rules tie a promotion to its approvals, a retirement to a promotion, and an expiry to
// its deadline.
inline fn changes_list_with_authority(before: State, after: State, tx: Tx) -> Bool {
  after.proposals.all_changes(before.proposals, (_, was, now) => {
    (was?.is_listed() else false) == (now?.is_listed() else false)
      or tx.role == Role.manager.number
      or is_promotion(was, now)
      or now?.stage is some(:retired | :expired)
  })
}

fn keeps_list_whole(before: State, after: State) -> Bool {
  after.proposals.all_changes(before.proposals, (id, _, _) => after.lists_rightly(id))
    and (after.order == before.order
      or (before.order + after.order).all(id => after.lists_rightly(id)))
}

fn State.lists_rightly(self, id: Str) -> Bool {
  is_listed = @proposals.read(id, proposal => proposal.is_listed()) == true
  @order.count(listed => listed == id) == if is_listed { 1 } else { 0 }
}

fn keeps_order(before: State, after: State) -> Bool {
  after.order == before.order
    or after.order.filter(id => before.order.has(id))
      == before.order.filter(id => after.order.has(id))
}

// The same, of every rule and not just those that a change touches.
spec fn State.has_whole_list(self) -> Bool {
  every id: Text {
    @order.count_of(id)
      == if @proposals.row(id) is some(proposal) and proposal.is_listed() { 1 } else { 0 }
  }
}

pub proof fn new_state_has_whole_list() { claim State {}.has_whole_list() }

// So no rule that should apply is left out of a decision.
pub proof fn no_rule_is_left_out(state: State, id: Text, now: Moment) {
  require state.has_whole_list()
  claim state.ids_that_apply(now).has(id)
    == (state.proposals.row(id) is some(proposal) and proposal.should_apply(now))
}

// An emergency rule goes to the top, and a promoted change lands where it said that it would.
spec fn places_rightly(before: State, after: State) -> Bool {
  every id: Text {
    if after.proposals.row(id) is some(now) {
      was = before.proposals.row(id)
      (if enters(:emergency, was, now) { after.order == [id] + before.order })
        and (if is_promotion(was, now) { now.change.turns_ids(before.order, id, after.order) })
    }
  }
}
