import json
import server/scenarios { move_clock }
import ./samples { adding }
import ./scenes { hire, with_server }

with scenarios

test "only the author withdraws a proposal, and only someone else rejects it" {
  with_server(() => {
    (ann, pat) = (hire("ann", :analyst), hire("pat", :analyst))
    (step, wrong, right, stage) =
      each(("withdraw", pat, ann, "withdrawn"), ("reject", ann, pat, "rejected"))
    id = scenes.propose(ann, adding(:decline))
    expect wrong.post("/proposals/{id}/{step}", "").status() == 403
    expect right.post("/proposals/{id}/{step}", "").text_at("stage") == stage
    expect right.post("/proposals/{id}/{step}", "").text_at("error") == "wrong_stage"
    expect right.post("/proposals/missing/{step}", "").status() == 404
  })
}

test "proposals are listed newest first, by stage and in pages" {
  with_server(() => {
    ann = hire("ann", :analyst)
    ids = List.filled_by(3, _ => scenes.propose(ann, adding(:decline)))
    _ = ann.post("/proposals/{ids[1]}/withdraw", "")
    expect ann.get("/proposals").int_at("items.size") == 3

    first = ann.get("/proposals?stage=proposed&limit=1")
    expect first.text_at("items.0.id") == ids[2]
    rest = ann.get("/proposals?stage=proposed&cursor={first.text_at("next")}")
    expect rest.int_at("items.size") == 1 and rest.text_at("items.0.id") == ids[0]
  })
}

test "one reviewer can make 1,000 proposals in a day, but can't go on until memory is full" {
  set_time_limit(120s)
  with_server(() => {
    (mia, ann) = (hire("mia", :manager), hire("ann", :analyst))
    body = json.object().put("change", adding(:decline)).put("reason", "a test").finish()
    anns = scenes.propose(ann, adding(:decline))
    expect scenes.correct(mia, anns, adding(:review)).status() == 200  // This doesn't count.
    for _ in 0..1000 { expect mia.post("/proposals", body).status() == 201 }
    expect mia.post("/proposals", body).status() == 409
    expect scenes.correct(mia, mia.get("/proposals").text_at("items.0.id"), adding(:review))
        .status()
      == 200

    _ = scenes.declare(mia, samples.rule(:decline))
    expect ann.post("/proposals", body).status() == 201
    move_clock(24h)
    expect mia.post("/proposals", body).status() == 201
  })
}
