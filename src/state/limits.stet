// The limits on what's stored. No route tests these, and the client gets the rule's message.
part of state

fn guard_limits(before: State, after: State, edit tx: Tx) {
  transactions = after.transactions

  // Recording a purchase reads all of its card's history, so this bounds how long that takes.
  few_per_card = transactions.all_new_values(
    before.transactions,
    row => row.purchase.card,
    card => transactions.count_by(it => it.card, card) <= 10_000,
  )
  tx.guard_rule(
    "a card has at most 10,000 transactions",
    few_per_card,
    message: "That card has too many transactions.",
  )

  few_reports =
    transactions.all_new_values(before.transactions, row => row.reports.size, size => size <= 100)
  tx.guard_rule(
    "a transaction has at most 100 reports",
    few_reports,
    message: "That outcome has been changed too many times.",
  )

  // Proposals are kept for good, and once memory is full no purchase is decided. An emergency rule
  // is never held back by this.
  few_proposals = after.proposals.all_changes(before.proposals, (_, was, now) => {
    if was is none and now is some(new) and new.emergency is none {
      after.count_proposals_in_day(new.proposed.by, new.proposed.at) <= 1000
    } else {
      true
    }
  })

  tx.guard_rule(
    "a person makes at most 1,000 proposals in a day",
    few_proposals,
    message: "You've made too many proposals in the last 24 hours.",
  )

  // Taking out a live rule needs a trial, so live rules may not use up the room for emergencies.
  waiting = after.proposals.count_by(it => it.stage, Stage.emergency.name)
  tx.guard_rule(
    "the list has at most 200 live rules, and 220 in all",
    after.order.size - waiting <= 200 and after.order.size <= 220,
    message: "The rule list is full.",
  )
}

fn State.count_proposals_in_day(self, author: Str, end: Moment) -> Size {
  @proposals
    .all_by(it => it.author_and_time)
    .after((author, end - 24h))
    .through((author, end))
    .count()
}
