// The list of the purchases that a change decides differently.
import server/scenarios { kill, move_clock, start }
import ./rule_list { Removal }
import ./samples { add_brazil, declining, purchase_in }
import ./scenes { approve, declare, refusal, report, Team, with_team }

with scenarios

const b1_to_b6: List<Text> = ["b1", "b2", "b3", "b4", "b5", "b6"]

// The ids on one page, and the cursor for the next.
fn Team.page(self, id: Str, query: Str = "") -> (List<Text>, Text?) {
  page = @changes(id, query)
  (page.items.map(item => item.transaction_id), page.next)
}

test "approvers can list the purchases to chase, and reading them discards no approval" {
  with_team(team => {
    id = team.young_trial()
    expect team.page(id) == (b1_to_b6, none)
    results = team.replay(id)
    expect team.ann.get("/proposals/{id}/changes").json_at("items")
      == results.json_at("trial.examples")
    expect team.changes(id).items
      .all(item => item.actions.without_change is :allow and item.actions.with_change is :decline)

    (first, next) = team.page(id, "outcome=unknown&limit=3")
    expect first == ["b3", "b4", "b5"]
    _ = report(team.feed, "b3", :fraud)
    cursor = next else panic("b6 is left")
    expect team.page(id, "outcome=unknown&limit=3&cursor={cursor}") == (["b6"], none)
    expect team.page(id, "outcome=fraud&limit=3") == (["b1", "b2", "b3"], none)
    expect team.page(id, "outcome=honest") == ([], none)

    replay = team.replay(id).text_at("trial.replay_id")
    approved = approve(team.pat, id, replay)
    expect team.mia.get("/proposals/{id}/changes").status() == 200
    expect team.show(id).body == approved.body
    expect approve(team.mia, id, replay).text_at("stage") == "live"

    kill()
    start([])
    expect refusal(team.ann.get("/proposals/{id}/changes")) == "409 wrong_stage"
  })
}

test "an emergency rule takes over the changes that it decides" {
  with_team(team => {
    id = team.young_trial()
    emergency = declare(team.max, declining("BR"))
    expect team.page(id) == ([], none)
    expect team.page(emergency) == (b1_to_b6, none)
  })
}

test "the changes are refused where a replay is, to the feed, and for a bad query" {
  with_team(team => {
    emergency = declare(team.mia, declining("BR"))
    id = scenes.propose(team.ann, :remove(Removal { rule_id: emergency }))
    for query in ["outcome=maybe", "limit=0", "limit=201"] {
      expect team.ann.get("/proposals/{id}/changes?{query}").status() == 400
    }

    expect team.feed.get("/proposals/{id}/changes").status() == 403
    expect team.ann.get("/proposals/missing/changes").status() == 404

    move_clock(24h)
    expect refusal(team.ann.get("/proposals/{id}/changes")) == "409 no_such_rule"
    expect team.ann.get("/proposals/{emergency}/changes").status() == 409
  })
}

test "a backtest's changes go by id, a trial's oldest first, and no cursor leads outside a trial" {
  with_team(team => {
    earlier = team.start_trial(add_brazil())
    for name in ["z", "m", "y"] { team.buy_in("BR", name, :unknown) }
    (later, untried) = (team.start_trial(add_brazil()), scenes.propose(team.ann, add_brazil()))
    _ = scenes.load(team.feed, [samples.past("loaded", 0s, bought: purchase_in("BR", "loaded"))])
    for name in ["x", "a"] { team.buy_in("BR", name, :unknown) }

    expect team.page(untried).0 == ["a", "loaded", "m", "x", "y", "z"]
    expect team.page(earlier).0 == ["z", "m", "y", "x", "a"]
    for cursor in [team.page(earlier, "limit=1").1, team.page(untried, "limit=1").1, "made-up"] {
      expect team.page(later, "cursor={cursor else panic("there's more")}") == (["x", "a"], none)
    }
  })
}

// A purchase that comes in or gets an outcome between two pages. Its id may fall on either side of
// the cursor.
data Arrival { number: u8, is_brazilian: Bool, is_known: Bool }
type Arrivals = List<Arrival> where it.size <= 12

test "paging repeats no purchase, and skips none that belonged throughout" (
  arrivals: Arrivals,
  is_on_trial: Bool,
) {
  set_time_limit(120s)
  with_team(team => {
    id = if is_on_trial {
      team.start_trial(add_brazil())
    } else {
      scenes.propose(team.ann, add_brazil())
    }

    var throughout = List.filled_by(12, i => "{i * 10 % 24}")
    for name in throughout { team.buy_in("BR", name, :unknown) }

    var seen = List<Text>(), cursor: Text? = "", left = arrivals
    while cursor is some(at) {
      (ids, next) = team.page(id, "outcome=unknown&limit=2&cursor={at}")
      seen += ids
      cursor = next
      for _ in 0..2 {
        arrival = left.pop() else break
        name = "{arrival.number % 24}"
        _ = scenes.buy(
          team.feed,
          name,
          purchase_in(if arrival.is_brazilian { "BR" } else { "US" }, name),
        )
        _ = report(team.feed, name, if arrival.is_known { :honest } else { :unknown })
        if arrival.is_known { throughout.retain(other => other != name) }
      }
    }

    expect Set.of(seen).size == seen.size
    expect throughout.all(name => seen.has(name))
  })
}
