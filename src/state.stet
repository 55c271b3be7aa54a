// The stored data, and the rules that every change to it has to follow. Each subject has a part in
// state/, with its steps, its rules and their functions, and their tests beside it.
part state/approvals, state/corrections, state/emergencies, state/limits, state/live_list
part state/loading, state/stages, state/terms, state/transactions

import error
import server/saved_state { Tx }
import server/store
import ./facts { Summary }
import ./proposal { Actor, Proposal, Reason, Signature, Stage }
import ./purchase { Purchase }
import ./replay
import ./review { Review }
import ./role { Role }
import ./rule_list { Change, Entry }
import ./transaction { Report, Transaction }

pub data TransactionIndexes {
  card: store.Index<Text>,
  live_arrival: store.Index<Int>,
  last_report: store.Index<Int>,
}

pub TransactionIndexes is store.Indexes<Text, Transaction> {
  fn add_keys(edit self, _id: Text, transaction: Transaction) {
    @card.add(transaction.purchase.card)
    if transaction.source is :live(_) { @live_arrival.add(transaction.arrived) }
    if transaction.last_reported is some(event) { @last_report.add(event) }
  }
}

pub data ProposalIndexes {
  stage: store.Index<Text>,
  deadline: store.Due,
  waiting_approver: store.Index<Text>,
  author_and_time: store.Index<(Text, Moment)>,  // leaves out emergency rules
  emergency_rejected_at: store.Index<Moment>,
}

pub ProposalIndexes is store.Indexes<Text, Proposal> {
  fn add_keys(edit self, _id: Text, proposal: Proposal) {
    @stage.add(proposal.stage.name)
    @deadline.add(proposal.deadline())
    if proposal.waiting_approver() is some(member_id) { @waiting_approver.add(member_id) }
    if proposal.emergency is none {
      @author_and_time.add((proposal.proposed.by, proposal.proposed.at))
    } else if proposal.stage is :rejected and proposal.ended is some(rejection) {
      @emergency_rejected_at.add(rejection.at)
    }
  }
}

pub type State {
  // What the feed sends is numbered, since times can tie and the clock can be set back.
  pub readonly next_event: Int = 0,
  // The rule list, as the ids of the proposals that brought its rules.
  pub order: List<Text> = [],
  pub proposals: store.Table<Text, Proposal, store.InMemory, ProposalIndexes> = store.Table(),
  // `record_live` and `record_loaded` are the only ways to add one.
  pub readonly transactions: store.Table<Text, Transaction, store.InMemory, TransactionIndexes> =
    store.Table(),
  // By card. They spare a batch from reading its cards' histories, and each start begins with none.
  summaries: store.Table<Text, Frozen<Summary>, store.Unsaved> = store.Table(),
}

pub State is store.Tables

pub const database = saved_state.Database<State>.new()

pub State is saved_state.Stored {
  keeps_members = true

  // This runs after every change, whichever route or job made it. If a rule is broken, nothing is
  // saved, and the first one is reported. Each part's tests break its rules on purpose.
  //
  // A `proved require` also shows that no route or job could break a rule, whose function is
  // `inline` where that proof has to see into it. Those under `if not tx.skips_proof` speak of
  // every row, so they're proved and never run.
  fn rules(before: State, after: State, edit tx: Tx) {
    // A new table has to be listed here.
    State { next_event: _, order: _, proposals: _, transactions: _, summaries: _ } = after

    tx.guard_rule(
      "a change is made in its caller's present role",
      is_in_present_role(before, after, tx),
      message: "Your role has just changed.",
    )

    guard_transactions(before, after, edit tx)
    guard_corrections(before, after, edit tx)
    guard_stages(before, after, edit tx)
    guard_terms(before, after, edit tx)
    guard_emergencies(before, after, edit tx)
    guard_approvals(before, after, edit tx)
    guard_live_list(before, after, edit tx)
    guard_limits(before, after, edit tx)

    // Keep this here. A function passes the `proved require` lines of those that it calls on to the
    // routes only if it has one of its own.
    if not tx.skips_proof {
      proved require if before.has_true_summaries() { after.has_true_summaries() }
    }
  }
}

// `tx.role` was read as the request arrived. The library refuses the write if the role's number has
// gone down since, but not if it has gone up, and here a higher role doesn't include a lower one. A
// test's Tx has no members, so it's a race in src/approvals.tests that breaks this rule.
fn is_in_present_role(before: State, after: State, tx: Tx) -> Bool {
  caller = tx.members.get(tx.user_id) else return true
  caller.role == tx.role
    or (after.transactions.all_changes(before.transactions, (_, _, _) => false)
      and after.proposals.all_changes(before.proposals, (_, _, _) => false))
}
