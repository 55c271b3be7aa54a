// Compares the server's replays with a plain model, which walks forward through time and so has
// nothing from the future to see. It calls none of the server's code.
import json
import server/scenarios
import ./history_routes { PastTransaction }
import ./impact { Impact }
import ./rule { Action, Condition, Rule, Threshold }
import ./rule_list { Addition }
import ./samples
import ./scenes { declare, load, propose, with_team }
import ./transaction { Outcome }

with scenarios

// There are few values of each kind, so that sales often tie, overlap and land on a window's edge.
table Gap | minutes: Int {
  instant | 0
  brief   | 30
  long    | 1380
}

type Card = red | blue
type Shop = grocer | baker
data Sale { gap: Gap, card: Card, shop: Shop, outcome: Outcome, report_gap: Gap }
type Sales = List<Sale> where 1 <= it.size <= 30

type Sign = new_shop | burst | known_fraud
data Check { sign: Sign, action: Action }

data Seen { sale: Sale, minute: Int, was_new_shop: Bool }

fn model_impact(sales: Sales, checks_now: [Check], checks_proposed: [Check]) -> [Int; 6] {
  var seen = List<Seen>(), minute = 0, counts = [0; 6]
  for sale in sales {
    minute += sale.gap.minutes
    own = seen.filter(past => past.sale.card == sale.card)
    is_new_shop = own.all(past => past.sale.shop != sale.shop or minute - past.minute < 1440)
    var signs = List<Sign>()
    if is_new_shop { signs.push(:new_shop) }
    if own.count(past => past.was_new_shop and minute - past.minute < 60)
          + (if is_new_shop { 1 } else { 0 })
        >= 2 {
      signs.push(:burst)
    }

    if own.any(
      past => past.sale.outcome is :fraud and past.minute + past.sale.report_gap.minutes < minute
    ) {
      signs.push(:known_fraud)
    }

    seen.push(Seen { sale, minute, was_new_shop: is_new_shop })

    was = checks_now.first_where(check => signs.has(check.sign))?.action else :allow
    now = checks_proposed.first_where(check => signs.has(check.sign))?.action else :allow
    happened = [
      (sale.outcome, was, now) is (:fraud, :allow, :review | :decline),
      (sale.outcome, was, now) is (:fraud, :review | :decline, :allow),
      (sale.outcome, was, now) is (:honest, :allow | :review, :decline),
      (sale.outcome, was, now) is (:honest, :decline, :allow | :review),
      (was, now) is (:allow | :decline, :review),
      (was, now) is (:review, :allow | :decline),
    ]

    for i, has_happened in happened {
      if has_happened { counts[i] += 1 }
    }
  }

  counts
}

fn Check.to_rule(self) -> Rule {
  condition: Condition = match @sign {
    :new_shop => :unfamiliar_shop
    :burst => :unfamiliar_purchases(Threshold { at_least: 2, within: :hour })
    :known_fraud => :known_fraud_on_card
  }

  Rule { name: @sign.name, when: [condition], action: @action }
}

test "a replay agrees with a plain model" (
  sales: Sales,
  live: Check,
  proposed: Check,
  goes_first: Bool,
) {
  set_time_limit(120s)
  with_team(team => {
    var batch = List<PastTransaction>(), after = 0s
    for i, sale in sales {
      after += 1m * sale.gap.minutes
      bought = samples.purchase(sale.shop.name, card: sale.card.name)
      batch.push(samples.past("t{i}", after, sale.outcome, 1m * sale.report_gap.minutes, bought))
    }

    expect load(team.feed, batch).status() == 201
    live_id = declare(team.mia, live.to_rule())
    change = Addition {
      rule: proposed.to_rule(),
      before: if goes_first { some(live_id) } else { none },
    }

    found =
      json.decode<Impact>(team.replay(propose(team.ann, :add(change))).json_at("backtest.impact"))
    expect [
      found.extra_fraud_caught.count,
      found.fraud_let_through.count,
      found.honest_blocked.count,
      found.honest_unblocked.count,
      found.reviews_added,
      found.reviews_saved,
    ] == model_impact(sales, [live], if goes_first { [proposed, live] } else { [live, proposed] })
  })
}
