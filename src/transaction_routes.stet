// The routes through which transactions come in.
import error
import json { Json }
import server/http { Created, Reply, Request, Response }
import server/rules
import server/verbs { Verbs }
import ./access { Feed, Reviewer }
import ./facts { Facts }
import ./purchase { Code, Purchase }
import ./rule_list { Decision }
import ./state { database }
import ./transaction { Outcome, Report, Transaction }

pub fn add_routes(edit router: http.Router<Text>) {
  router.write("POST /transactions", submit)
  router.write("PUT /transactions/:id/outcome", report_outcome)
  router.read("GET /transactions/:id", show)
}

data NewTransaction is Json { id: Code, purchase: Purchase }
data Receipt is Json { id: Text, at: Moment, decision: Decision }

// Decides a purchase that is happening now. Networks repeat their messages, so a repeat gets the
// first answer, and isn't counted again. That goes by its id, since a caller's idempotency keys can
// run out.
fn submit(feed: Feed, request: Request, new: NewTransaction) -> Response {
  database.write(request, rules.caller(feed.caller).ignore_idempotency_key(), (state, tx) => {
    if state.transactions.get(new.id) is some(first)
        and first.source is :live(decision)
        and first.purchase == new.purchase {
      return http.json_of(200, Receipt { id: new.id, at: first.at, decision })
    }

    state.check_id_is_free(new.id)
    known = facts.known_now(tx.now, new.purchase, state.card_history(new.purchase.card))
    decision = rule_list.decide(state.live_rules(tx.now), new.purchase, known)
    arrived = state.new_event()
    state.record_live(new.id, Transaction {
      purchase: new.purchase,
      at: tx.now,
      facts: known,
      source: :live(decision),
      arrived,
    })

    Created(Receipt { id: new.id, at: tx.now, decision }).respond()
  })
}

data NewOutcome is Json { outcome: Outcome }

fn report_outcome(feed: Feed, request: Request, id: Str, new: NewOutcome) -> Response {
  database.write(request, feed.caller, (state, tx) => {
    state.report(id, Report { outcome: new.outcome, known_at: tx.now })
    http.empty(204)
  })
}

data TransactionView is Json {
  id: Text,
  at: Moment,
  purchase: Purchase,
  facts: Facts,
  decision: Decision?,
  outcome: Outcome,
  reports: List<Report>,
}

fn show(_: Reviewer, id: Str) -> TransactionView {
  transaction = error.found(database.state().transactions.get(id))
  TransactionView {
    id,
    at: transaction.at,
    purchase: transaction.purchase,
    facts: transaction.facts,
    decision: if transaction.source is :live(decision) { decision } else { none },
    outcome: transaction.outcome(),
    reports: transaction.reports,
  }
}
