// Tests of the whole server, which find each route by themselves.
import server/access_test { Customer }
import server/request_search
import server/scenarios
import ./samples { purchase }
import ./scenes { buy, sign_up, with_server }

with scenarios

fn set_up(name: Str) -> Customer {
  feed = sign_up(name)
  _ = buy(feed, "{name}-1", purchase())
  Customer { people: [feed] }
}

// This sends thousands of generated requests, and fails if one breaks a rule in state.stet, causes
// a panic or gets a 500.
test "no sequence of requests breaks a rule" (seed: request_search.Seed) {
  request_search.run(with_server, seed, set_up)
}
