// Takes a rule from proposal to live use on the built server, with the largest batch, the longest
// card history, the largest rules and the fullest list that it allows, and then kills the server.
import exec
import json { Json }
import web
import /src/paging { Page }
import /src/purchase { Purchase }
import /src/rule { Condition, Rule, Shops, Threshold }
import /src/rule_list { Addition, Change }
import /src/terms { Terms }
import /src/transaction { Report }
import ./harness { body_of, hire, post, put, Row, sale, start, stop }

data Changed is Json { transaction_id: Text }

fn longest(name: Str) -> Text { name.pad_start(64, '_') }

fn largest_sale(shop: Str) -> Purchase { sale(longest("card"), longest(shop), 100_000_000_000) }

// Loads `count` frauds, a minute apart and each at a new shop.
fn load_frauds(feed: web.Client, count: Int) {
  first_at = Clock.now() - 720h
  frauds = List.filled_by(count, i => {
    at = first_at + 1m * i
    Row {
      id: longest("{i}"),
      at,
      purchase: largest_sale("{i}"),
      report: Report { outcome: :fraud, known_at: at + 1h },
    }
  })

  for batch in frauds.chunks(1000) { _ = post(feed, "/history", body_of(batch)) }
}

fn largest_rule() -> Rule {
  unvisited =
    Condition.shop_in(Shops { shops: Set.of(List.filled_by(100, i => longest("none-{i}"))) })
  Rule { name: "a".repeat(100), when: List.filled(10, unvisited), action: :review }
}

fn declare_largest_rules(manager: web.Client, count: Int) {
  body = json.object().put("rule", largest_rule()).put("reason", "a".repeat(2000)).finish()
  for _ in 0..count { _ = post(manager, "/emergencies", body) }
}

fn correct(author: web.Client, id: Str, rule: Rule) {
  body = json.object().put("change", Change.add(Addition { rule })).put("reason", "b".repeat(2000))
  _ = post(author, "/proposals/{id}/correct", body.finish())
}

// Returns the action taken.
fn buy(feed: web.Client, id: Str) -> Text {
  body = json.object().put("id", id).put("purchase", largest_sale(id)).finish()
  post(feed, "/transactions", body).at("decision").at("action").text()
}

// Replays the proposal and has both people approve it. Returns how much extra fraud it caught.
fn pass(id: Str, stage: Str, peer: web.Client, manager: web.Client) -> Int {
  replayed = post(peer, "/proposals/{id}/replay", json.object().finish())
  approval = json.object().put("replay_id", replayed.at(stage).at("replay_id").text()).finish()
  _ = post(peer, "/proposals/{id}/approve", approval)
  _ = post(manager, "/proposals/{id}/approve", approval)
  replayed.at(stage).at("impact").at("extra_fraud_caught").at("count").int()
}

// Reads all of the proposal's changes, in the largest pages, and returns their ids.
fn changed_ids(id: Str, reviewer: web.Client) -> List<Text> {
  var ids = List<Text>(), cursor: Text? = ""
  while cursor is some(at) {
    page = reviewer.get_json<Page<Changed>>("/proposals/{id}/changes?limit=200&cursor={at}")
    ids += page.items.map(item => item.transaction_id)
    cursor = page.next
  }

  ids
}

fn main() {
  var server = start()
  (feed, mia) = (hire("feed", "feed"), hire("mia", "manager"))
  (ann, pat) = (hire("ann", "analyst"), hire("pat", "analyst"))
  load_frauds(feed, 9997)
  declare_largest_rules(mia, 219)

  burst = Rule {
    name: "burst",
    when: [:unfamiliar_purchases(Threshold { at_least: 2, within: :hour })],
    action: :decline,
  }

  terms = Terms {
    min_hours: 0,
    min_purchases: 2,
    min_fraud_caught: 1,
    max_fraud_let_through_per_10k: 0,
    max_honest_blocked_per_10k: 0,
    max_reviews_added_per_10k: 0,
  }

  proposal = json.object().put("change", Change.add(Addition { rule: burst })).put("reason", "a")
  id = post(ann, "/proposals", proposal.put("terms", terms).finish()).at("id").text()
  correct(ann, id, largest_rule())
  if not changed_ids(id, pat).is_empty() { panic("the correction is ignored") }
  correct(ann, id, burst)

  all_but_first = List.filled_by(9996, i => longest("{i + 1}")).sorted()
  if changed_ids(id, pat) != all_but_first { panic("the backtest's changes are wrong") }
  if pass(id, "backtest", pat, mia) != 9996 { panic("the backtest is wrong") }

  if buy(feed, "t1") != "allow" or buy(feed, "t2") != "allow" { panic("the trial isn't silent") }
  put(feed, "/transactions/t2/outcome", "outcome", "fraud")
  if changed_ids(id, pat) != ["t2"] { panic("the trial's changes are wrong") }
  if pass(id, "trial", pat, mia) != 1 { panic("the trial's results are wrong") }

  _ = exec.stop(server, :kill, 0s)
  server = start()
  if buy(feed, "t3") != "decline" { panic("the promotion is lost") }
  stop(server)
}
