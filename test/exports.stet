// Made-up exports of history, for the scripts that time its loading.
import json { Json }
import web
import /src/facts { Activity, Facts }
import /src/transaction { Outcome, Report }
import ./harness { body_of, post, Row, sale }

// Each card has 1,000 purchases, `gap` apart, which go round `shops` in turn. If they have an
// `outcome`, it's known a year later.
pub data Export {
  name: Text,
  cards: Int,
  gap: Duration = 100m,
  shops: Int = 50,
  outcome: Outcome? = none,
}

// A card's purchase, counting from 0.
fn Export.row(self, card: Int, nth: Int) -> Row {
  at = Moment.from_seconds(1_700_000_000) + @gap * nth
  Row {
    id: "{@name}-{card}-{nth}",
    at,
    purchase: sale("{@name}-{card}", "shop-{nth % @shops}"),
    report: @outcome.map(outcome => Report { outcome, known_at: at + 8760h }),
  }
}

pub fn Export.whole_card(self, card: Int) -> List<Row> {
  List.filled_by(1000, nth => @row(card, nth))
}

pub fn Export.on_each_card(self, nth: Int) -> List<Row> {
  List.filled_by(@cards, card => @row(card, nth))
}

pub fn time_to_load(feed: web.Client, batch: List<Row>) -> Duration {
  (body, began) = (body_of(batch), Clock.monotonic())
  _ = post(feed, "/history", body)
  Clock.monotonic() - began
}

data Shown is Json { facts: Facts }

// Checks an export that has the usual gap and shops, once it has all been loaded.
pub fn Export.check_loaded(self, feed: web.Client, reviewer: web.Client) {
  facts =
    @whole_card(@cards - 1).map(row => reviewer.get_json<Shown>("/transactions/{row.id}").facts)
  if not facts[49].is_unfamiliar_shop or facts[50].is_unfamiliar_shop {
    panic("the wrong shops are familiar")
  }

  if facts[100].week != Activity { purchases: 101, unfamiliar_purchases: 50, cents: 90_900 }
      or facts[999].day != Activity { purchases: 15, unfamiliar_purchases: 0, cents: 13_500 }
      or facts[999].week != Activity { purchases: 101, unfamiliar_purchases: 0, cents: 90_900 } {
    panic("a window is wrong")
  }

  (next, early) = (@row(0, 1000), Row { ..@row(1, 998), id: "early" })
  body = body_of([next, early])
  refused = feed.send("/history", web.Request { method: "POST", body: :json(body) })
  if not (refused is :response(reply)
      and reply.status == 409
      and reply.body.contains("out_of_order")) {
    panic("a batch is taken out of order")
  }

  if reviewer.send("/transactions/{next.id}", web.Request {}).status() != 404 {
    panic("part of a refused batch is saved")
  }
}
