// Takes the same steps in the server and in the model of model.tests, and compares their answers.
import json
import random { Rng }
import server/scenarios { move_clock, Reply }
import ./draws { one_of }
import ./facts { Facts }
import ./history_routes { PastTransaction }
import ./impact { Impact }
import ./model { Model }
import ./purchase { Purchase }
import ./rule { Action, Condition, Rule, Threshold }
import ./rule_list { Addition, Change, Decision, Entry }
import ./samples
import ./scenes { Team, with_team }
import ./transaction { Outcome, Report }

with scenarios

data Journey { team: Team, model: Model = Model {} }

fn error_in(reply: Reply) -> Text? {
  if reply.status() < 400 { none } else { reply.text_at("error") }
}

// The model takes its times from the server, but only ones that fall within the request. The store
// keeps them in whole milliseconds.
fn time_in(reply: Reply, path: Str, sent: Moment) -> Moment {
  time = json.decode<Moment>(reply.json_at(path))
  expect sent.ms() <= time.ms() <= Clock.now().ms()
  time
}

// ## The steps

fn Journey.buy(edit self, purchase: Purchase) {
  (id, sent) = ("t{@model.sales.size}", Clock.now())
  receipt = scenes.buy(@team.feed, id, purchase)
  expect json.decode<Decision>(receipt.json_at("decision"))
    == @model.buy(id, time_in(receipt, "at", sent), purchase)
}

fn Journey.load(edit self, batch: List<PastTransaction>) {
  expect error_in(scenes.load(@team.feed, batch)) == @model.load(batch)
}

fn Journey.report(edit self, id: Str, outcome: Outcome) {
  sent = Clock.now()
  expect scenes.report(@team.feed, id, outcome).status() == 204
  if @model.sale(id).outcome() != outcome {
    shown = @team.ann.get("/transactions/{id}")
    known_at = time_in(shown, "reports.{@model.sale(id).reports.size}.known_at", sent)
    @model.report(id, Report { outcome, known_at })
  }
}

fn Journey.add_rule(edit self, rule: Rule) {
  id = scenes.declare(@team.mia, rule)
  expect @team.max.post("/proposals/{id}/ratify", "").status() == 200
  @model.rules.insert(0, Entry { id, rule })
}

fn Journey.backtest(self, change: Change) {
  id = scenes.propose(@team.ann, change)
  with_change = model.changed(@model.rules, id, change) else panic("it names a live rule")
  expect json.decode<Impact>(@team.replay(id).json_at("backtest.impact"))
    == model.impact_on(@model.sales, @model.rules, with_change)
}

fn Journey.compare_sales(self) {
  for sale in @model.sales {
    shown = @team.ann.get("/transactions/{sale.id}")
    expect json.decode<Facts>(shown.json_at("facts")) == sale.facts
    expect json.decode<List<Report>>(shown.json_at("reports")) == sale.reports
  }
}

// ## Random journeys

// A few past transactions, in any order. They mostly follow those that were loaded before, and
// often fall among the live purchases.
fn Journey.draw_batch(self, edit rng: Rng) -> List<PastTransaction> {
  now = Moment.from_ms(Clock.now().ms())
  var at = @model.sales.filter(sale => not sale.is_live).map(sale => sale.at).max() else now - 192h
  if rng.chance(0.2) and rng.choice(@model.sales) is some(sale) { at = sale.at }

  var batch = List<PastTransaction>()
  for i in 0..rng.between(1, 5) {
    at = min(at + draws.gap(edit rng), now)
    outcome = one_of(edit rng, Outcome.all)
    report = Report { outcome, known_at: min(at + draws.gap(edit rng), now) }
    batch.push(PastTransaction {
      id: "t{@model.sales.size + i}",
      at,
      purchase: draws.purchase(edit rng),
      report: if outcome is :unknown { none } else { some(report) },
    })
  }

  rng.shuffle(edit batch)
  batch
}

table Step | weight: F64 {
  buy      | 8.0
  load     | 3.0
  report   | 6.0
  wait     | 3.0
  add_rule | 1.0
  backtest | 4.0
}

fn Journey.take_random_step(edit self, edit rng: Rng) {
  match Step.all[rng.weighted(Step.all.map(step => step.weight)) else panic("steps have weights")] {
    :buy => @buy(draws.purchase(edit rng))
    :load => @load(@draw_batch(edit rng))
    :report => if rng.choice(@model.sales) is some(sale) {
      @report(sale.id, one_of(edit rng, Outcome.all))
    }
    :wait => move_clock(draws.gap(edit rng))
    :add_rule => @add_rule(draws.rule(edit rng))
    :backtest => @backtest(draws.change(edit rng, @model.rules.map(entry => entry.id)))
  }
}

test "a random journey agrees with the plain model" (seed: u64) {
  set_time_limit(120s)
  with_team(team => {
    var journey = Journey { team }, rng = random.new(seed)
    for _ in 0..100 { journey.take_random_step(edit rng) }
    journey.compare_sales()
  })
}

// ## One batch
// These inputs are generated by type, so a failure shrinks to a few sales.

table Gap | minutes: Int {
  instant | 0
  brief   | 30
  long    | 1380
}

type Card = red | blue
type Shop = grocer | baker
data Sale { gap: Gap, card: Card, shop: Shop, outcome: Outcome, report_gap: Gap }
type Sales = List<Sale> where 1 <= it.size <= 30

type Sign = new_shop | burst | known_fraud
data Check { sign: Sign, action: Action }

fn Check.to_rule(self) -> Rule {
  condition: Condition = match @sign {
    :new_shop => :unfamiliar_shop
    :burst => :unfamiliar_purchases(Threshold { at_least: 2, within: :hour })
    :known_fraud => :known_fraud_on_card
  }

  Rule { name: @sign.name, when: [condition], action: @action }
}

test "a replay of one batch agrees with the plain model" (
  sales: Sales,
  live: Check,
  proposed: Check,
  goes_first: Bool,
) {
  set_time_limit(120s)
  with_team(team => {
    var journey = Journey { team }, batch = List<PastTransaction>(), after = 0s
    for i, sale in sales {
      after += 1m * sale.gap.minutes
      bought = samples.purchase(sale.shop.name, card: sale.card.name)
      batch.push(samples.past("t{i}", after, sale.outcome, 1m * sale.report_gap.minutes, bought))
    }

    journey.load(batch)
    journey.add_rule(live.to_rule())
    journey.backtest(:add(Addition {
      rule: proposed.to_rule(),
      before: if goes_first { some(journey.model.rules[0].id) } else { none },
    }))
  })
}
