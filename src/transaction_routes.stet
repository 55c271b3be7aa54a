// The routes through which transactions come in.
import error
import json { Json }
import server/http { Created, Reply, Request, Response }
import server/verbs { Verbs }
import ./access { Feed }
import ./purchase { Code, Purchase }
import ./state { database }
import ./transaction { Transaction }

pub fn add_routes(edit router: http.Router<Text>) { router.write("POST /transactions", submit) }

data NewTransaction is Json { id: Code, purchase: Purchase }
data Receipt is Json { id: Text, at: Moment }

// Takes a purchase that is happening now. Networks repeat their messages, so a repeat gets the
// first answer, and isn't counted again.
fn submit(feed: Feed, request: Request, new: NewTransaction) -> Response {
  database.write(request, feed.caller, (state, tx) => {
    if state.transactions.get(new.id) is some(first) {
      if first.purchase != new.purchase { fail id_taken() }
      return http.json_of(200, Receipt { id: new.id, at: first.at })
    }

    state.transactions.insert(new.id, Transaction { purchase: new.purchase, at: tx.now })
    Created(Receipt { id: new.id, at: tx.now }).respond()
  })
}

fn id_taken() -> error.Error {
  error.conflict("Another transaction has that id.", code: "id_taken")
}
