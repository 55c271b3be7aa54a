import ./samples { start }

// The facts of a purchase at the grocer, made at `start`. It has the same ones loaded as live.
fn facts_after(history: [Transaction]) -> Facts {
  loaded = Summary(history).facts(start, samples.purchase())
  expect known_now(start, samples.purchase(), history) == loaded
  loaded
}

fn bought(ago: Duration, shop: purchase.Code = "grocer") -> Transaction {
  samples.transaction(samples.purchase(shop), start - ago)
}

test "a card's first purchase counts itself" {
  facts = facts_after([])
  expect facts.is_unfamiliar_shop and not facts.has_known_fraud
  expect facts.activity(each(Window.all))
    == Activity { purchases: 1, unfamiliar_purchases: 1, cents: 1000 }
}

test "a window reaches from just after its start to the purchase's own instant" {
  (window, length) =
    each((Window.ten_minutes, 10m), (Window.hour, 1h), (Window.day, 24h), (Window.week, 168h))
  history = [bought(length, "a"), bought(length - 1ms, "b"), bought(0s, "c"), bought(-1ms, "d")]
  expect facts_after(history).activity(window)
    == Activity { purchases: 3, unfamiliar_purchases: 3, cents: 3000 }
}

test "a shop becomes familiar a day after the card's first visit" {
  expect facts_after([bought(24h - 1ms)]).is_unfamiliar_shop
  expect facts_after([bought(48h, "baker"), bought(-48h)]).is_unfamiliar_shop
  expect not facts_after([bought(1m), bought(24h)]).is_unfamiliar_shop
}

test "purchases at familiar shops are no part of a burst at unfamiliar ones" {
  var usual = bought(2m)
  usual.facts.is_unfamiliar_shop = false
  expect facts_after([bought(48h), usual, bought(1m, "jeweler")]).hour
    == Activity { purchases: 3, unfamiliar_purchases: 1, cents: 3000 }
}

test "fraud is known only between its report and its correction" {
  var stolen = bought(100h)
  stolen.reports.push(Report { outcome: :fraud, known_at: start })
  stolen.reports.push(Report { outcome: :honest, known_at: start + 1h })
  (after, is_known) = each((-1h, false), (0s, false), (1ms, true), (1h, true), (61m, false))
  expect Summary([stolen]).facts(start + after, samples.purchase()).has_known_fraud == is_known
}
