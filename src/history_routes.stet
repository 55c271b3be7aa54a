// Loading made-up past transactions, for replays to run on.
import error
import json { Json }
import server/http { Created, Reply, Request, Response }
import server/verbs { Verbs }
import ./access { Feed }
import ./purchase { Code, Purchase }
import ./state { database, State }
import ./transaction { Report }

pub fn add_routes(edit router: http.Router<Text>) {
  // A batch reads the history of each card that has no summary, at about a second a million rows.
  router.with(
    http.Options { max_body: 1 << 20, cpu: 20s },
    group => group.write("POST /history", load),
  )
}

// Without a report, its outcome is unknown.
pub data PastTransaction is Json {
  id: Code,
  at: Moment,
  purchase: Purchase,
  report: Report? = none,
}

type Batch = List<PastTransaction> where 1 <= it.size <= 1000, "must have 1 to 1,000 items"
data History is Json { transactions: Batch }
data Loaded is Json { loaded: Int }

// Saves the whole batch, or none of it.
fn load(feed: Feed, request: Request, history: History) -> Response {
  by_card = history.transactions.sorted_by(past => past.at).group_by(past => past.purchase.card)
  database.write(request, feed.caller, (state, tx) => {
    for past in history.transactions {
      past.check_times(tx.now) catch e { fail past.blame(e) }
    }

    for card, batch in by_card { load_card(edit state, card, batch) }
    Created(Loaded { loaded: history.transactions.size }).respond()
  })
}

// Tells the client which of the batch's transactions to mend.
fn PastTransaction.blame(self, take failure: error.Error) -> error.Error {
  error.with_field(failure, @id)
}

fn PastTransaction.check_times(self, now: Moment) {
  error.check(@at <= now, "A past transaction can't be in the future.", code: "bad_time")
  if @report is some(report) {
    error.check(
      @at <= report.known_at <= now,
      "An outcome has to become known between its purchase and now.",
      code: "bad_time",
    )
  }
}

// `batch` is one card's transactions, oldest first.
fn load_card(edit state: State, card: Str, batch: [PastTransaction]) {
  require batch.all(past => past.purchase.card == card)
  claim if (old state).has_true_summaries() { state.has_true_summaries() }

  var loading = state.start_loading(card)

  // Facts are never rewritten, so the later transaction's would silently lack this batch. That's
  // right for a live one, since the service didn't know of the batch when it decided.
  if not loading.summary.can_load(batch[0].at) {
    fail batch[0].blame(
      error.conflict("Load each card's history oldest first.", code: "out_of_order")
    )
  }

  for past in batch {
    invariant loading.is_in_step_with(state)

    state.check_id_is_free(past.id) catch e { fail past.blame(e) }
    state.record_loaded(edit loading, past.id, past.at, past.purchase, past.report)
  }

  state.finish_loading(loading)
}
