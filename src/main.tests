// Tests of the whole server.
import tasks
import server/access_test { Customer }
import server/request_search
import server/scenarios
import ./purchase { Purchase }
import ./rule { Categories, Condition, Countries, Rule }
import ./rule_list { Addition, Replacement }
import ./samples { adding }
import ./scenes { admin, approve, declare, join, propose, with_server, with_team }
import ./terms { Terms }

with scenarios

const easy_terms = Terms {
  min_hours: 0,
  min_purchases: 1,
  min_fraud_caught: 0,
  max_fraud_let_through_per_10k: 10_000,
  max_honest_blocked_per_10k: 10_000,
  max_reviews_added_per_10k: 10_000,
}

// Takes proposals through every step, and leaves some open, for the searches below to start from.
fn set_up(name: Str) -> Customer {
  team = scenes.hire_team("{name}-")
  newcomer = join("{name}-newcomer").client
  when: List<Condition> = [
    :category_in(Categories { categories: Set.of(["5411", "7995"]) }),
    :country_in(Countries { countries: Set.of(["FR", "US"]) }),
  ]

  rule = Rule { name, when, action: :review }
  _ = scenes.buy(team.feed, name, Purchase { ..samples.purchase(), channel: :online })
  live = team.promote(adding(:decline))
  _ = team.make_live(rule)
  waiting = scenes.hire("{name}-zoe", :manager)  // so that Mia and Max can both still declare
  _ = team.max.post("/proposals/{declare(waiting, rule)}/reject", "")
  _ = declare(team.mia, rule)
  _ = propose(team.ann, :add(Addition { rule, before: live }))
  mistaken = propose(team.ann, adding(:allow))
  _ = scenes.correct(team.pat, mistaken, :add(Addition { rule }))
  on_trial = team.start_trial(:replace(Replacement { rule_id: live, rule }), easy_terms)
  _ = approve(team.pat, on_trial, team.try_on_fraud(on_trial))
  _ = propose(team.ann, adding(:review), easy_terms)  // names no rule, so it can always be repeated

  Customer {
    people: [team.mia, team.max, team.ann, team.pat, team.feed, newcomer],
    staff: [admin()],
    staff_only: ["/members/*"],
    refused: [
      (newcomer, "/* except /join /login /logout /healthz"),
      (team.feed, "/* except /join /login /logout /healthz /transactions/* /history"),
      (team.feed, "GET /transactions/*"),
      (team.ann, "/emergencies"),
      (team.ann, "/proposals/:id/ratify"),
      (team.ann, "POST PUT /transactions/*"),
      (team.ann, "/history"),
      (team.mia, "POST PUT /transactions/*"),
      (team.mia, "/history"),
    ],
  }
}

// Everyone works for one issuer, so all the data is shared, and only roles keep people out.
test "each route refuses the roles that it isn't for" {
  set_time_limit(5m)
  access_test.run(with_server, set_up, [:shared("/*")])
}

// This sends thousands of generated requests, and fails if one breaks a rule in state.stet, causes
// a panic or gets a 500.
test "no sequence of requests breaks a rule" (seed: request_search.Seed) {
  set_time_limit(5m)
  request_search.run(with_server, seed, set_up)
}

// This runs many times, with a crash, a power loss, a full disk or a failed sync at each write.
test "whatever fails, a promotion happens whole or not at all, and can be finished" {
  set_time_limit(120s)
  with_team(team => {
    old_id = team.promote(adding(:review))
    id = team.start_trial(:replace(Replacement { rule_id: old_id, rule: samples.rule(:decline) }))
    replay = team.try_on_fraud(id)
    approvers = [team.pat, team.mia].map(person => person.with_header("idempotency-key", "k"))
    replies = simulate(() => tasks.map_index(2, i => approve(approvers[i], id, replay)))

    is_live = team.stage_of(id) == "live"
    if replies.all(reply => reply.end is :status(200)) { expect is_live }
    expect team.rule_ids() == if is_live { [id] } else { [old_id] }
    expect team.stage_of(old_id) == if is_live { "retired" } else { "live" }

    for approver in approvers { expect approve(approver, id, replay).status() == 200 }
    expect team.rule_ids() == [id]
  })
}
