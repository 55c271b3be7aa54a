// The stored data, and the rules that every change to it has to follow.
part save_rules, state/corrections, state/limits, state/loading, state/stages, state/terms
part state/transactions

import error
import server/saved_state { Tx }
import server/store
import ./facts { Summary }
import ./proposal { Actor, Proposal, Reason, Signature, Stage }
import ./purchase { Purchase }
import ./replay
import ./review { Review }
import ./role { Role }
import ./rule_list { Change, Entry }
import ./transaction { Report, Transaction }

pub data TransactionIndexes {
  card: store.Index<Text>,
  live_arrival: store.Index<Int>,
  last_report: store.Index<Int>,
}

pub TransactionIndexes is store.Indexes<Text, Transaction> {
  fn add_keys(edit self, _id: Text, transaction: Transaction) {
    @card.add(transaction.purchase.card)
    if transaction.source is :live(_) { @live_arrival.add(transaction.arrived) }
    if transaction.last_reported is some(event) { @last_report.add(event) }
  }
}

pub data ProposalIndexes {
  stage: store.Index<Text>,
  deadline: store.Due,
  waiting_approver: store.Index<Text>,
  author_and_time: store.Index<(Text, Moment)>,  // leaves out emergency rules
  emergency_rejected_at: store.Index<Moment>,
}

pub ProposalIndexes is store.Indexes<Text, Proposal> {
  fn add_keys(edit self, _id: Text, proposal: Proposal) {
    @stage.add(proposal.stage.name)
    @deadline.add(proposal.deadline())
    if proposal.waiting_approver() is some(member_id) { @waiting_approver.add(member_id) }
    if proposal.emergency is none {
      @author_and_time.add((proposal.proposed.by, proposal.proposed.at))
    } else if proposal.stage is :rejected and proposal.ended is some(rejection) {
      @emergency_rejected_at.add(rejection.at)
    }
  }
}

pub type State {
  // What the feed sends is numbered, since times can tie and the clock can be set back.
  pub readonly next_event: Int = 0,
  // The rule list, as the ids of the proposals that brought its rules.
  pub order: List<Text> = [],
  pub proposals: store.Table<Text, Proposal, store.InMemory, ProposalIndexes> = store.Table(),
  // `record_live` and `record_loaded` are the only ways to add one.
  pub readonly transactions: store.Table<Text, Transaction, store.InMemory, TransactionIndexes> =
    store.Table(),
  // By card. They spare a batch from reading its cards' histories, and each start begins with none.
  summaries: store.Table<Text, Frozen<Summary>, store.Unsaved> = store.Table(),
}

pub State is store.Tables

pub const database = saved_state.Database<State>.new()

// The rules that decide real purchases, in order.
pub fn State.live_rules(self, now: Moment) -> List<Entry> {
  claim identical(result, @rules_that_apply(now))
  claim result.map(entry => entry.id) == @ids_that_apply(now)
  claim every entry in result {
    @proposals.row(entry.id) is some(proposal)
      and proposal.is_in_force(now)
      and identical(proposal.change.new_rule(), some(entry.rule))
  }

  @order.filter_map(id => {
    proposal = @listed_proposal(id)
    if proposal.is_in_force(now) { entry_for(id, proposal) } else { none }
  })
}

pub spec fn State.rules_that_apply(self, now: Moment) -> [Entry] {
  @order.filter_map(id => {
    proposal = try @proposals.row(id)
    if proposal.should_apply(now) {
      Entry { id, rule: try proposal.change.new_rule() }
    } else {
      none
    }
  })
}

pub spec fn State.ids_that_apply(self, now: Moment) -> [Text] {
  @order.filter(id => @proposals.row(id) is some(proposal) and proposal.should_apply(now))
}

pub fn State.live_rule_ids(self, now: Moment) -> List<Text> {
  claim result == @ids_that_apply(now)

  @live_rules(now).map(entry => entry.id)
}

// The emergency rules that are waiting for a second manager.
pub fn State.unratified_ids(self) -> List<Text> {
  claim every id: Text { result.has(id) == @is_unratified(id) }

  @proposals.all_with_key(it => it.stage, Stage.emergency.name).keys()
}

pub spec fn State.is_unratified(self, id: Text) -> Bool {
  @proposals.row(id) is some(proposal) and proposal.stage is :emergency
}

const wait_after_rejection = 24h

// Whether a manager still has to wait, because an emergency rule of theirs was rejected. A
// rejection that seems to be in the future counts too, since the clock can be set back.
pub fn State.was_recently_rejected(self, author: Text, now: Moment) -> Bool {
  claim result == @has_rejection_in_day(author, now)

  since = now - wait_after_rejection
  ids = @proposals.all_by(it => it.emergency_rejected_at).after(since).keys()
  prove every id: Text {
    if @is_rejected_after(id, author, since) { ids.has(id) }
  }

  ids.any(id => @proposals.read(id, proposal => proposal.proposed.by == author) == true)
}

// Saves an approval, and the step that it completes, if any.
pub fn State.approve(edit self, id: Str, actor: Actor, replay_id: Str) {
  claim if succeeds { approves_only_fresh(old self, self, actor.now) }

  var proposal = @proposal(id)
  proposal.approve(actor, replay_id, replay.present_for(self, id, proposal, actor.now))
  @save_proposal(id, proposal)
}

fn State.promote(edit self, id: Str, change: Change) {
  claim change.turns_ids(old @order, id, @order)
  claim every other: Text {
    @order.count_of(other)
      == (old @order).count_of(other)
        + (if other == id and change is not :remove(_) { 1 } else { 0 })
        - (if other == change.old_rule_id() { 1 } else { 0 })
  } by {
    change.moves_only_its_rules(old @order, id, @order, other)
  }

  listed = @order.map(rule_id => entry_for(rule_id, @listed_proposal(rule_id)))
  changed = change.applied_to(listed, id) else panic("it was just replayed against these rules")
  @order = changed.map(entry => entry.id)
  if change.old_rule_id() is some(old_id) {
    var retiring = @listed_proposal(old_id)
    retiring.retire(id)
    @proposals.put(old_id, retiring)
  }
}

fn State.listed_proposal(self, id: Str) -> Proposal {
  @proposals.get(id) else panic("every listed rule has a proposal")
}

fn entry_for(id: Str, proposal: Proposal) -> Entry {
  Entry { id, rule: proposal.change.new_rule() else panic("a removal is never listed") }
}

// An approval was given in a role, so it can't complete a step once its giver has left that role.
pub fn State.remove_waiting_approvals(edit self, member_id: Str) {
  for id in @proposals.all_with_key(it => it.waiting_approver, member_id).keys() {
    _ = @proposals.update(id, proposal => proposal.remove_waiting_approval(member_id))
  }
}

pub State is saved_state.Stored {
  keeps_members = true

  // This runs after every change, whichever route or job made it. If a rule is broken, nothing is
  // saved. state.tests breaks each one on purpose. A `proved require` also shows that no route or
  // job could break it. A rule's function is `inline` where that proof has to see into it.
  fn rules(before: State, after: State, edit tx: Tx) {
    // A new table has to be listed here.
    State { next_event: _, order: _, proposals: _, transactions: _, summaries: _ } = after

    tx.guard_rule(
      "a change is made in its caller's present role",
      is_in_present_role(before, after, tx),
      message: "Your role has just changed.",
    )

    guard_transactions(before, after, edit tx)
    guard_summaries(before, after, edit tx)
    guard_corrections(before, after, edit tx)
    guard_stages(before, after, edit tx)
    guard_terms(before, after, edit tx)

    kept_deadline = tx.keeps_rule(
      "an emergency rule's deadline is a day away, and never moves",
      keeps_deadlines(before, after, tx),
    )
    proved require kept_deadline

    tx.guard_rule("an emergency rule doesn't expire early", expires_on_time(before, after, tx))

    kept_rejections = tx.keeps_rule(
      "a rejection is dated now, and its date never moves",
      dates_rejections_now(before, after, tx),
    )
    proved require kept_rejections

    kept_start = tx.keeps_rule(
      "a trial starts with the next event, and its start never moves",
      keeps_trial_starts(before, after),
    )
    proved require kept_start

    kept_results =
      tx.keeps_rule("results never give way to older ones", keeps_newer_results(before, after))
    proved require kept_results

    kept_live = tx.keeps_rule(
      "a promotion retires the rule that it names, and nothing else does",
      retires_rightly(before, after),
    )
    proved require kept_live

    kept_in_view = tx.keeps_rule(
      "nothing is promoted on results that an emergency rule hid changes from",
      promotes_nothing_hidden(before, after),
    )
    proved require kept_in_view

    kept_in_person = tx.keeps_rule(
      "an approval is given in person, and in the right role",
      is_signed_in_person(before, after, tx),
    )
    proved require kept_in_person

    kept_authority = tx.keeps_rule(
      "only a manager, a promotion or a deadline changes the list",
      changes_list_with_authority(before, after, tx),
    )
    proved require kept_authority

    tx.guard_rule(
      "the list has each live and emergency rule once, and no other",
      keeps_list_whole(before, after),
    )
    tx.guard_rule("rules that stay in the list keep their order", keeps_order(before, after))
    guard_limits(before, after, edit tx)

    // These speak of every row, so they're proved and never run.
    if not tx.skips_proof {
      proved require if before.has_whole_list() { after.has_whole_list() }
      proved require places_rightly(before, after)
      proved require approves_only_fresh(before, after, tx.now)
      proved require waits_after_rejections(before, after, tx.now)
    }
  }
}
