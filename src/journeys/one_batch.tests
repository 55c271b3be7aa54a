// A replay of one batch of history. These inputs are generated by type, so a failure shrinks to a
// few purchases.
import server/scenarios
import /src/history_routes { PastTransaction }
import /src/rule { Action, Condition, Rule, Threshold }
import /src/rule_list { Addition }
import /src/samples
import /src/scenes { with_team }
import /src/transaction { Outcome }
import ./driver { Journey }

with scenarios

table Gap | minutes: Int {
  instant | 0
  brief   | 30
  long    | 1380
}

type Card = red | blue
type Shop = grocer | baker
data Visit { gap: Gap, card: Card, shop: Shop, outcome: Outcome, report_gap: Gap }
type Visits = List<Visit> where 1 <= it.size <= 30

type Sign = new_shop | burst | known_fraud
data Check { sign: Sign, action: Action }

fn Check.to_rule(self) -> Rule {
  condition: Condition = match @sign {
    :new_shop => :unfamiliar_shop
    :burst => :unfamiliar_purchases(Threshold { at_least: 2, within: :hour })
    :known_fraud => :known_fraud_on_card
  }

  Rule { name: @sign.name, when: [condition], action: @action }
}

test "a replay of one batch agrees with the plain model" (
  visits: Visits,
  live: Check,
  proposed: Check,
  goes_first: Bool,
) {
  set_time_limit(120s)
  with_team(team => {
    var journey = Journey { team }, batch = List<PastTransaction>(), after = 0s
    for i, visit in visits {
      after += 1m * visit.gap.minutes
      bought = samples.purchase(visit.shop.name, card: visit.card.name)
      batch.push(samples.past("t{i}", after, visit.outcome, 1m * visit.report_gap.minutes, bought))
    }

    journey.load(batch)
    live_id = journey.declare(:mia, live.to_rule())
    change = Addition {
      rule: proposed.to_rule(),
      before: if goes_first { some(live_id) } else { none },
    }

    journey.replay(journey.propose(:ann, :add(change)))
  })
}
