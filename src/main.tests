// Tests of the whole server, which find each route by themselves.
import server/access_test { Customer }
import server/request_search
import server/scenarios
import ./samples { purchase }
import ./scenes { admin, buy, hire, join, with_server }

with scenarios

fn set_up(name: Str) -> Customer {
  feed = hire("{name}-feed", :feed)
  (analyst, manager) = (hire("{name}-analyst", :analyst), hire("{name}-manager", :manager))
  newcomer = join("{name}-newcomer").client
  _ = buy(feed, "{name}-1", purchase())
  _ = scenes.load(feed, [samples.past("{name}-0", 0s, :fraud)])
  _ = scenes.propose(analyst, samples.adding(:decline))
  second_manager = hire("{name}-second", :manager)
  for step in ["ratify", "reject"] {
    _ = manager.post(
      "/proposals/{scenes.declare(second_manager, samples.rule(:review))}/{step}",
      "",
    )
  }

  _ = scenes.declare(second_manager, samples.rule(:decline))
  Customer {
    people: [manager, second_manager, analyst, feed, newcomer],
    staff: [admin()],
    staff_only: ["/members/*"],
    refused: [
      (newcomer, "/* except /join /login /logout /healthz"),
      (feed, "GET /* except /healthz"),
      (feed, "/proposals/*"),
      (feed, "/emergencies"),
      (analyst, "/emergencies"),
      (analyst, "/proposals/:id/ratify"),
      (analyst, "POST PUT /transactions/*"),
      (analyst, "/history"),
      (manager, "POST PUT /transactions/*"),
      (manager, "/history"),
    ],
  }
}

// Everyone works for one issuer, so all the data is shared, and only roles keep people out.
test "each route refuses the roles that it isn't for" {
  set_time_limit(5m)
  access_test.run(with_server, set_up, [:shared("/*")])
}

// This sends thousands of generated requests, and fails if one breaks a rule in state.stet, causes
// a panic or gets a 500.
test "no sequence of requests breaks a rule" (seed: request_search.Seed) {
  request_search.run(with_server, seed, set_up)
}
