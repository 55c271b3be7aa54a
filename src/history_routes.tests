import server/scenarios
import ./samples { past, purchase }
import ./scenes { buy, hire, with_server }

with scenarios

test "a loaded transaction sees only its card's past, whatever the batch's order" {
  with_server(() => {
    (feed, ann) = (hire("feed", :feed), hire("ann", :analyst))
    batch = [past("c", 3h), past("a", 0s, :fraud, known_after: 2h), past("b", 5m)]
    expect scenes.load(feed, batch).int_at("loaded") == 3
    expect scenes.load(feed, [past("d", 4h)]).status() == 201

    for (id, count, has_known_fraud) in [
      ("a", 1, false),
      ("b", 2, false),
      ("c", 3, true),
      ("d", 4, true),
    ] {
      shown = ann.get("/transactions/{id}")
      expect shown.int_at("facts.day.purchases") == count
      expect shown.json_at("facts.has_known_fraud") == "{has_known_fraud}"
    }
  })
}

test "a batch with one bad transaction saves nothing" {
  with_server(() => {
    (feed, ann) = (hire("feed", :feed), hire("ann", :analyst))
    _ = scenes.load(feed, [past("first", 1h)])
    (bad, code) = each(
      (past("first", 2h), "id_taken"),
      (past("good", 2h), "id_taken"),
      (past("older", 0s), "out_of_order"),
      (past("future", 9000h), "bad_time"),
      (past("foreseen", 2h, :fraud, known_after: -1s), "bad_time"),
      (past("not_yet_known", 2h, :fraud, known_after: 9000h), "bad_time"),
    )

    refused = scenes.load(feed, [past("good", 2h, bought: purchase(card: "card-2")), bad])
    expect refused.text_at("error") == code and refused.text_at("field") == bad.id
    expect ann.get("/transactions/good").status() == 404
  })
}

test "history that is loaded late counts only for the live purchases that follow" {
  with_server(() => {
    (feed, ann) = (hire("feed", :feed), hire("ann", :analyst))
    _ = buy(feed, "before", purchase())
    expect scenes.load(feed, [past("old", 0s)]).status() == 201
    _ = buy(feed, "after", purchase())
    expect ann.get("/transactions/before").json_at("facts.is_unfamiliar_shop") == "true"
    expect ann.get("/transactions/after").json_at("facts.is_unfamiliar_shop") == "false"
    expect buy(feed, "old", purchase()).text_at("error") == "id_taken"
  })
}
