// Sends more purchases than a caller may have idempotency keys, each under a key of its own.
import json
import tasks
import web
import ./harness { hire, sale, start, stop }

fn send(feed: web.Client, method: Str, path: Url, key: Str, body: json.Whole) -> web.Response {
  call = web.Request { method, headers: [("idempotency-key", key)], body: :json(body) }
  :response(response) = feed.send(path, call) else panic("the server didn't answer")
  response
}

fn buy(feed: web.Client, id: Int, key: Str, cents: Int = 900) -> web.Response {
  body = json.object().put("id", "t{id}").put("purchase", sale("c{id}", cents: cents)).finish()
  send(feed, "POST", "/transactions", key, body)
}

fn main() {
  server = start()
  (feed, ann) = (hire("feed", "feed"), hire("ann", "analyst"))
  first = buy(feed, 0, "k0")
  statuses = tasks.map_index(100_000, max_tasks: 32, i => buy(feed, i + 1, "k{i + 1}").status)
  if first.status != 201 or statuses.any(status => status != 201) {
    panic("a purchase got no decision")
  }

  again = buy(feed, 0, "k0")
  if again.status != 200 or again.body != first.body { panic("the repeat's answer is wrong") }
  if buy(feed, 100_001, "k0").status != 201 { panic("a used key holds up a new purchase") }
  if not buy(feed, 0, "k0", cents: 5).body.contains("id_taken") { panic("the id isn't taken") }

  // The feed still has its keys for other routes, where the third of these is a repeat.
  for (key, outcome) in [("x", "fraud"), ("y", "honest"), ("x", "fraud")] {
    body = json.object().put("outcome", outcome).finish()
    if send(feed, "PUT", "/transactions/t0/outcome", key, body).status != 204 {
      panic("a report is refused")
    }
  }

  shown = ann.get_json<json.Tree>("/transactions/t0")
  if shown.at("outcome").text() != "honest" { panic("a repeated report is saved again") }
  stop(server)
}
