// Loads several kinds of export by date. With each, a batch in the last quarter may take at most
// three times as long as one in the first.
import web
import ./exports { Export, time_to_load }
import ./harness { hire, start, stop }

fn times_by_date(feed: web.Client, export: Export, from: Int, count: Int) -> List<Duration> {
  List.filled_by(count, i => time_to_load(feed, export.on_each_card(from + i)))
}

fn median(times: [Duration]) -> Duration { times.sorted()[times.size / 2] }

// A twin's first quarter takes turns with the last, so a busy machine slows both alike.
fn load_by_date(feed: web.Client, export: Export) {
  _ = times_by_date(feed, export, 0, 750)
  twin = Export { ..export, name: "{export.name}-twin" }
  var early = List<Duration>(), late = List<Duration>()
  for from in 0..250 by 25 {
    early += times_by_date(feed, twin, from, 25)
    late += times_by_date(feed, export, 750 + from, 25)
  }

  (first, last) = (median(early), median(late))
  Console.print("{export.name}: a batch took {first} in the first quarter, and {last} in the last")
  if last > first * 3 { panic("loading slows down as it goes") }
}

fn main() {
  server = start()
  (feed, ann) = (hire("feed", "feed"), hire("ann", "analyst"))
  usual = Export { name: "usual", cards: 10 }
  load_by_date(feed, usual)
  usual.check_loaded(feed, ann)
  for export in [
    Export { ..usual, name: "one-day", gap: 1m },
    Export { ..usual, name: "new-shops", shops: 1000 },
    Export { ..usual, name: "honest", outcome: :honest },
    Export { ..usual, name: "fraud", outcome: :fraud },
  ] {
    load_by_date(feed, export)
  }

  stop(server)
}
