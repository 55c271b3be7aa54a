// Loads a million purchases by card, and the same by date, which may take at most three times as
// long. Their batches take turns, so a busy machine slows both alike.
//
// It needs an optimized build, which the scripts in test/ don't get. After `stet build`:
//
//     PROGRAM=$PWD/tmp/main DATA=$(mktemp -d) PORT=8099 URL=http://127.0.0.1:8099 \
//       stet run slow/history_order.stet
import /test/exports { Export, time_to_load }
import /test/harness { hire, start, stop }

fn main() {
  server = start()
  (feed, ann) = (hire("feed", "feed"), hire("ann", "analyst"))
  (by_card, by_date) = (Export { name: "card", cards: 1000 }, Export { name: "date", cards: 1000 })
  var card_time = 0s, date_time = 0s
  for batch in 0..1000 {
    card_time += time_to_load(feed, by_card.whole_card(batch))
    date_time += time_to_load(feed, by_date.on_each_card(batch))
  }

  for export in [by_card, by_date] { export.check_loaded(feed, ann) }
  Console.print("That took {card_time} by card, and {date_time} by date.")
  if date_time > card_time * 3 { panic("loading by date is slow") }
  stop(server)
}
