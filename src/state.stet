// The stored data, and the rules that every change to it has to follow.
import error
import server/saved_state { Tx }
import server/store
import ./proposal { Proposal, Signature }
import ./role { Role }
import ./rule_list { Change, Entry }
import ./transaction { Transaction }

pub data TransactionIndexes {
  card: store.Index<Text>,
  live_arrival: store.Index<Int>,
  last_report: store.Index<Int>,
}

pub TransactionIndexes is store.Indexes<Text, Transaction> {
  fn add_keys(edit self, _id: Text, transaction: Transaction) {
    @card.add(transaction.purchase.card)
    if transaction.source is :live(_) { @live_arrival.add(transaction.arrived) }
    if transaction.last_reported is some(event) { @last_report.add(event) }
  }
}

pub data ProposalIndexes {
  stage: store.Index<Text>,
  deadline: store.Due,
  waiting_approver: store.Index<Text>,
}

pub ProposalIndexes is store.Indexes<Text, Proposal> {
  fn add_keys(edit self, _id: Text, proposal: Proposal) {
    @stage.add(proposal.stage.name)
    @deadline.add(proposal.deadline())
    if proposal.waiting_approver() is some(member_id) { @waiting_approver.add(member_id) }
  }
}

pub type State {
  // What the feed sends is numbered, since times can tie and the clock can be set back.
  pub readonly next_event: Int = 0,
  // The rule list, as the ids of the proposals that brought its rules.
  pub order: List<Text> = [],
  pub proposals: store.Table<Text, Proposal, store.InMemory, ProposalIndexes> = store.Table(),
  pub transactions: store.Table<Text, Transaction, store.InMemory, TransactionIndexes> =
    store.Table(),
}

pub State is store.Tables

pub const database = saved_state.Database<State>.new()

pub fn State.proposal(self, id: Str) -> Proposal { error.found(@proposals.get(id)) }

// The rules that decide real purchases, in order.
pub fn State.live_rules(self, now: Moment) -> List<Entry> {
  claim result.map(entry => entry.id) == @ids_that_apply(now)
  claim every entry in result {
    @proposals.row(entry.id) is some(proposal)
      and proposal.is_in_force(now)
      and identical(proposal.change.new_rule(), some(entry.rule))
  }

  @order.filter_map(id => {
    proposal = @listed_proposal(id)
    if proposal.is_in_force(now) { entry_for(id, proposal) } else { none }
  })
}

pub spec fn State.ids_that_apply(self, now: Moment) -> [Text] {
  @order.filter(id => @proposals.row(id) is some(proposal) and proposal.should_apply(now))
}

pub fn State.live_rule_ids(self, now: Moment) -> List<Text> {
  claim result == @ids_that_apply(now)

  @live_rules(now).map(entry => entry.id)
}

// Saves a proposal that has taken a step, and brings the rule list into line with it.
pub fn State.save_proposal(edit self, id: Str, take proposal: Proposal) {
  match (@proposals.get(id)?.stage, proposal.stage) {
    (none, :emergency) => @order.insert(0, id)  // At the top, no other rule can get in its way.
    (some(:trial), :live) => @promote(id, proposal.change)
    else => if not proposal.is_listed() { @order.retain(listed => listed != id) }
  }

  @proposals.put(id, proposal)
}

fn State.promote(edit self, id: Str, change: Change) {
  listed = @order.map(rule_id => entry_for(rule_id, @listed_proposal(rule_id)))
  changed = change.applied_to(listed, id) else panic("it was just replayed against these rules")
  @order = changed.map(entry => entry.id)
  if change.old_rule_id() is some(old_id) {
    var retiring = @listed_proposal(old_id)
    retiring.retire(id)
    @proposals.put(old_id, retiring)
  }
}

fn State.listed_proposal(self, id: Str) -> Proposal {
  @proposals.get(id) else panic("every listed rule has a proposal")
}

fn entry_for(id: Str, proposal: Proposal) -> Entry {
  Entry { id, rule: proposal.change.new_rule() else panic("a removal is never listed") }
}

// An approval was given in a role, so it can't complete a step once its giver has left that role.
pub fn State.remove_waiting_approvals(edit self, member_id: Str) {
  for id in @proposals.all_with_key(it => it.waiting_approver, member_id).keys() {
    _ = @proposals.update(id, proposal => proposal.remove_waiting_approval(member_id))
  }
}

pub fn State.new_event(edit self) -> Int {
  @next_event += 1
  @next_event - 1
}

// Visits the live purchases since a trial's start, or with none, every transaction.
pub fn State.visit_transactions(self, trial_start: Int?, visit: fn(Str, Transaction)) {
  if trial_start is some(start) {
    for row in @transactions.all_by(it => it.live_arrival).from(start) {
      visit(row.key(), row.value())
    }
  } else {
    for row in @transactions.all() { visit(row.key(), row.value()) }
  }
}

pub fn State.card_history(self, card: Str) -> List<Transaction> {
  @transactions.all_with_key(it => it.card, card).values()
}

pub fn State.check_id_is_free(self, transaction_id: Str) {
  if @transactions.has(transaction_id) {
    fail error.conflict("Another transaction has that id.", code: "id_taken")
  }
}

pub State is saved_state.Stored {
  keeps_members = true

  // This runs after every change, whichever route or job made it. If a rule is broken, nothing is
  // saved. state.tests breaks each one on purpose.
  fn rules(before: State, after: State, edit tx: Tx) {
    // A new table has to be listed here.
    State { next_event: _, order: _, proposals: _, transactions: _ } = after
    guard_transactions(before, after, edit tx)
    guard_proposals(before, after, edit tx)
    guard_order(before, after, edit tx)
  }
}

fn guard_transactions(before: State, after: State, edit tx: Tx) {
  transactions = after.transactions
  past_is_fixed = transactions.all_changes(before.transactions, (_, was, now) => {
    was is none or (was is some(earlier) and now is some(later) and later.only_adds_to(earlier))
  })

  tx.guard_rule("a transaction is never rewritten", past_is_fixed)

  from_feed =
    transactions.all_changes(before.transactions, (_, _, _) => tx.role == Role.feed.number)
  tx.guard_rule("only the feed changes transactions", from_feed)

  // Recording a purchase reads all of its card's history, so this bounds how long that takes.
  few_per_card = transactions.all_new_values(
    before.transactions,
    row => row.purchase.card,
    card => transactions.count_by(it => it.card, card) <= 10_000,
  )
  tx.guard_rule(
    "a card has at most 10,000 transactions",
    few_per_card,
    message: "That card has too many transactions.",
  )

  few_reports =
    transactions.all_new_values(before.transactions, row => row.reports.size, size => size <= 100)
  tx.guard_rule(
    "a transaction has at most 100 reports",
    few_reports,
    message: "That outcome has been changed too many times.",
  )
}

fn guard_proposals(before: State, after: State, edit tx: Tx) {
  proposals = after.proposals
  text_is_fixed = proposals.all_changes(before.proposals, (_, was, now) => {
    was is none or (was?.change, was?.proposed) == (now?.change, now?.proposed)
  })

  tx.guard_rule("a proposal keeps its change and its author", text_is_fixed)

  is_signed_in_person = proposals.all_changes(before.proposals, (_, was, now) => {
    is_own(tx, :analyst, was?.backtest?.peer, now?.backtest?.peer)
      and is_own(tx, :analyst, was?.trial?.peer, now?.trial?.peer)
      and is_own(tx, :manager, was?.backtest?.manager, now?.backtest?.manager)
      and is_own(tx, :manager, was?.trial?.manager, now?.trial?.manager)
      and is_own(tx, :manager, was?.emergency?.ratified, now?.emergency?.ratified)
  })

  tx.guard_rule("an approval is given in person, and in the right role", is_signed_in_person)
}

// Whether a signature, if it's a new one, is the caller's own and the caller has this role.
fn is_own(tx: Tx, role: Role, was: Signature?, now: Signature?) -> Bool {
  now is none or now == was or (now?.by == tx.user_id and tx.role == role.number)
}

fn guard_order(before: State, after: State, edit tx: Tx) {
  has_changed_rules =
    after.proposals.all_changes(before.proposals, (id, _, _) => after.lists_rightly(id))
  has_others =
    after.order == before.order or (before.order + after.order).all(id => after.lists_rightly(id))
  tx.guard_rule(
    "the list has each live and emergency rule once, and no other",
    has_changed_rules and has_others,
  )

  keeps_order = after.order == before.order
    or after.order.filter(id => before.order.has(id))
      == before.order.filter(id => after.order.has(id))
  tx.guard_rule("rules that stay in the list keep their order", keeps_order)
  tx.guard_rule(
    "the list has at most 200 rules",
    after.order.size <= 200,
    message: "The rule list is full.",
  )
}

fn State.lists_rightly(self, id: Str) -> Bool {
  is_listed = @proposals.read(id, proposal => proposal.is_listed()) == true
  @order.count(listed => listed == id) == if is_listed { 1 } else { 0 }
}
