import tasks
import server/scenarios { TestClient, wait }
import ./samples { past, purchase }
import ./scenes { buy, hire, with_server }
import ./state { long_history }

with scenarios

test "a loaded transaction sees only its card's past, whatever the batch's order" {
  with_server(() => {
    (feed, ann) = (hire("feed", :feed), hire("ann", :analyst))
    batch = [past("c", 3h), past("a", 0s, :fraud, known_after: 2h), past("b", 5m)]
    expect scenes.load(feed, batch).int_at("loaded") == 3
    expect scenes.load(feed, [past("d", 4h)]).status() == 201

    for (id, count, has_known_fraud) in [
      ("a", 1, false),
      ("b", 2, false),
      ("c", 3, true),
      ("d", 4, true),
    ] {
      shown = ann.get("/transactions/{id}")
      expect shown.int_at("facts.day.purchases") == count
      expect shown.json_at("facts.has_known_fraud") == "{has_known_fraud}"
    }
  })
}

test "a batch with one bad transaction saves nothing" {
  with_server(() => {
    (feed, ann) = (hire("feed", :feed), hire("ann", :analyst))
    _ = scenes.load(feed, [past("first", 1h)])
    (bad, code) = each(
      (past("first", 2h), "id_taken"),
      (past("good", 2h), "id_taken"),
      (past("older", 0s), "out_of_order"),
      (past("future", 9000h), "bad_time"),
      (past("foreseen", 2h, :fraud, known_after: -1s), "bad_time"),
      (past("not_yet_known", 2h, :fraud, known_after: 9000h), "bad_time"),
    )

    refused = scenes.load(feed, [past("good", 2h, bought: purchase(card: "card-2")), bad])
    expect refused.text_at("error") == code and refused.text_at("field") == bad.id
    expect ann.get("/transactions/good").status() == 404
  })
}

test "history that is loaded late counts only for the live purchases that follow" {
  with_server(() => {
    (feed, ann) = (hire("feed", :feed), hire("ann", :analyst))
    _ = buy(feed, "before", purchase())
    expect scenes.load(feed, [past("old", 0s)]).status() == 201
    _ = buy(feed, "after", purchase())
    expect ann.get("/transactions/before").json_at("facts.is_unfamiliar_shop") == "true"
    expect ann.get("/transactions/after").json_at("facts.is_unfamiliar_shop") == "false"
    expect buy(feed, "old", purchase()).text_at("error") == "id_taken"
  })
}

// Two batches leave the card with a summary.
fn load_long_history(feed: TestClient) {
  for batch in List.filled_by(2 * long_history, i => past("old-{i}", 0s)).chunks(long_history) {
    expect scenes.load(feed, batch).status() == 201
  }
}

test "a batch sees the purchases and reports that came since the card's last batch" {
  with_server(() => {
    (feed, ann) = (hire("feed", :feed), hire("ann", :analyst))
    load_long_history(feed)
    is_purchase = each(true, false)
    _ = if is_purchase {
      buy(feed, "live", purchase())
    } else {
      scenes.report(feed, "old-0", :fraud)
    }

    wait(1m)
    expect scenes.load(feed, [past("new", Clock.now() - 1s - samples.start)]).status() == 201

    shown = ann.get("/transactions/new")
    expect shown.int_at("facts.hour.purchases") == if is_purchase { 2 } else { 1 }
    expect shown.json_at("facts.has_known_fraud") == "{not is_purchase}"
  })
}

test "a refused batch leaves no trace in the next one's facts" {
  with_server(() => {
    (feed, ann) = (hire("feed", :feed), hire("ann", :analyst))
    load_long_history(feed)
    taken = past("old-0", 3h, bought: purchase(card: "card-2"))
    expect scenes.load(feed, [past("lost", 2h), taken]).text_at("error") == "id_taken"
    expect scenes.load(feed, [past("next", 1h)]).status() == 201
    expect ann.get("/transactions/next").int_at("facts.day.purchases") == 2 * long_history + 1
  })
}

test "whatever fails, batches that are sent at once count just those that were saved" {
  set_time_limit(120s)
  with_server(() => {
    (feed, ann) = (hire("feed", :feed), hire("ann", :analyst))
    load_long_history(feed)
    _ = simulate(() => tasks.map_index(3, i => scenes.load(feed, [past("new-{i}", 1h)])))
    expect scenes.load(feed, [past("last", 1h)]).status() == 201

    counts = ["new-0", "new-1", "new-2", "last"]
      .map(id => ann.get("/transactions/{id}"))
      .filter(shown => shown.status() == 200)
      .map(shown => shown.int_at("facts.day.purchases"))
    expect counts.sorted() == List.filled_by(counts.size, i => 2 * long_history + 1 + i)
  })
}
