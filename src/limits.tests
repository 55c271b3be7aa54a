// What a client gets at each limit on a request or on what's stored, and just past it.
import json
import server/scenarios { Reply, TestClient }
import ./history_routes { PastTransaction }
import ./samples { past, purchase }
import ./scenes { buy, load, report, with_team }

with scenarios

// The rule is written out, since a Rule can't hold one that is over a limit.
fn propose_rule(author: TestClient, name: Str, conditions: [Text]) -> Reply {
  rule = `{"name":"` + name + `","action":"decline","when":[` + conditions.join(",") + `]}`
  author.post("/proposals", `{"reason":"a test","change":{"type":"add","rule":` + rule + `}}`)
}

fn shop_in(count: Int) -> Text {
  shops = List.filled_by(count, i => "shop-{i}")
  json.object().put("type", "shop_in").put("shops", shops).finish()
}

test "a rule has at most 10 conditions, 100 shops in each, and 100 characters in its name" {
  with_team(team => {
    for (over, status) in [(0, 201), (1, 400)] {
      expect propose_rule(team.ann, "a", List.filled(10 + over, shop_in(1))).status() == status
      expect propose_rule(team.ann, "a", [shop_in(100 + over)]).status() == status
      expect propose_rule(team.ann, "é".repeat(100 + over), [shop_in(1)]).status() == status
    }
  })
}

test "a purchase has at most 64 characters in its id, and 100,000,000,000 cents" {
  with_team(team => {
    for (over, status) in [(0, 201), (1, 400)] {
      expect buy(team.feed, "a".repeat(64 + over), purchase()).status() == status

      body = json.object().put("id", "t{over}").put("purchase", purchase(cents: 900)).finish()
      largest = body.replace("900", "{100_000_000_000 + over}")
      expect team.feed.post("/transactions", largest).status() == status
    }
  })
}

test "a batch has 1 to 1,000 past transactions" {
  with_team(team => {
    (size, status) = each((0, 400), (1000, 201), (1001, 400))
    batch = List.filled_by(size, i => past("t{i}", 0s, bought: purchase(card: "c{i}")))
    expect load(team.feed, batch).status() == status
  })
}

// One card's past purchases, a minute apart.
fn by_minute(from: Int, count: Int) -> List<PastTransaction> {
  List.filled_by(count, i => past("past-{from + i}", 1m * (from + i)))
}

fn expect_conflict(reply: Reply, message: Str) {
  expect reply.status() == 409 and reply.text_at("message") == message
}

test "a card takes 10,000 transactions, and then only a repeat" {
  set_time_limit(120s)
  with_team(team => {
    full = "That card has too many transactions."
    for batch in by_minute(0, 9999).chunks(1000) { expect load(team.feed, batch).status() == 201 }
    expect_conflict(load(team.feed, by_minute(9999, 2)), full)
    for id in ["past-9999", "past-10000"] {
      expect team.ann.get("/transactions/{id}").status() == 404
    }

    last = buy(team.feed, "last", purchase())
    expect last.status() == 201
    expect_conflict(buy(team.feed, "refused", purchase()), full)
    again = buy(team.feed, "last", purchase())
    expect again.status() == 200 and again.body == last.body
    expect buy(team.feed, "refused", purchase(card: "card-2")).status() == 201
  })
}

test "a transaction takes 100 reports, and then only a repeat" {
  with_team(team => {
    _ = team.spend("t1", 900)
    for i in 0..100 {
      expect report(team.feed, "t1", if i % 2 == 0 { :fraud } else { :honest }).status() == 204
    }

    expect report(team.feed, "t1", :honest).status() == 204
    expect_conflict(
      report(team.feed, "t1", :fraud),
      "That outcome has been changed too many times.",
    )
    shown = team.ann.get("/transactions/t1")
    expect shown.int_at("reports.size") == 100 and shown.text_at("outcome") == "honest"
  })
}
