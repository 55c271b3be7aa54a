// Takes the same steps in the server and in the model of model.tests, and compares their answers.
import json { Json }
import random { Rng }
import server/scenarios { kill, move_clock, Reply, start, TestClient, wait }
import ./draws { one_of }
import ./facts { Facts }
import ./history_routes { PastTransaction }
import ./impact { Impact }
import ./model { Model, Person, Request }
import ./proposal { Signature, Stage }
import ./purchase { Purchase }
import ./replay { Example }
import ./rule { Action, Condition, Rule, Threshold }
import ./rule_list { Addition, Change, Decision, Entry, Removal, Replacement }
import ./samples
import ./scenes { Team, with_team }
import ./scorecard { Score }
import ./state { long_history }
import ./terms { Terms }
import ./transaction { Outcome, Report }

with scenarios

// `met` names the refusals and the promotions that the journey has come across.
data Journey { team: Team, model: Model = Model {}, met: Set<Text> = Set() }

fn Journey.client(self, person: Person) -> TestClient {
  [@team.ann, @team.pat, @team.mia, @team.max][Int(person)]
}

fn error_in(reply: Reply) -> Text? {
  if reply.status() < 400 { none } else { reply.text_at("error") }
}

// The spec doesn't say which reason is given, if there are several.
fn Journey.compare_refusal(edit self, reply: Reply, refusals: [Text]) {
  if refusals.is_empty() {
    expect error_in(reply) is none
  } else {
    expect refusals.has(reply.text_at("error"))
    @met.add(reply.text_at("error"))
  }
}

// The model takes its times from the server, but only ones that fall within the request. The store
// keeps them in whole milliseconds.
fn time_in(reply: Reply, path: Str, sent: Moment) -> Moment {
  time = json.decode<Moment>(reply.json_at(path))
  expect sent.ms() <= time.ms() <= Clock.now().ms()
  time
}

// ## The steps

fn Journey.buy(edit self, purchase: Purchase) {
  (id, sent) = ("t{@model.sales.size}", Clock.now())
  receipt = scenes.buy(@team.feed, id, purchase)
  expect json.decode<Decision>(receipt.json_at("decision"))
    == @model.buy(id, time_in(receipt, "at", sent), purchase)
}

fn Journey.load(edit self, batch: List<PastTransaction>) {
  expect error_in(scenes.load(@team.feed, batch)) == @model.load(batch)
}

fn Journey.report(edit self, id: Str, outcome: Outcome) {
  sent = Clock.now()
  expect scenes.report(@team.feed, id, outcome).status() == 204
  if @model.sale(id).outcome() != outcome {
    shown = @team.ann.get("/transactions/{id}")
    known_at = time_in(shown, "reports.{@model.sale(id).reports.size}.known_at", sent)
    @model.report(id, Report { outcome, known_at })
  }
}

fn Journey.pass_time(edit self, time: Duration) {
  move_clock(time)
  wait(3s)  // for the job that marks a rule as expired
  @model.expire(Clock.now())
}

fn Journey.try_to_declare(edit self, author: Person, rule: Rule) -> Text? {
  sent = Clock.now()
  reply = scenes.try_to_declare(@client(author), rule)
  @compare_refusal(reply, @model.declaration_refusals(author, sent))
  if error_in(reply) is not none { return none }

  id = reply.text_at("id")
  @model.declare(id, author, rule, time_in(@team.show(id), "proposed.at", sent))
  id
}

fn Journey.declare(edit self, author: Person, rule: Rule) -> Text {
  @try_to_declare(author, rule) else panic("none of theirs was rejected")
}

fn Journey.propose(edit self, author: Person, change: Change, terms: Terms? = none) -> Text {
  id = scenes.propose(@client(author), change, terms)
  @model.requests.push(Request { id, author, change, terms })
  id
}

fn Journey.correct(edit self, id: Str, person: Person, change: Change, reason: Str) {
  reply = scenes.correct(@client(person), id, change, reason)
  @compare_refusal(reply, @model.correct(id, person, change, reason))
}

// Reads every page, with an outcome and a page size that vary as the journey goes on.
fn Journey.compare_changes(edit self, id: Str) {
  if not @model.replay_refusals(id).is_empty() {
    return @compare_refusal(@team.ann.get("/proposals/{id}/changes"), @model.replay_refusals(id))
  }

  for outcome in ["", Outcome.all[@model.sales.size % 3].name] {
    expected = @model.changes(id).filter(it => outcome == "" or it.outcome.name == outcome)
    limit = 1 + min(expected.size / 3, 199)
    var pages = List<List<Example>>(), cursor: Text? = ""
    while cursor is some(at) {
      page = @team.changes(id, "outcome={outcome}&limit={limit}&cursor={at}")
      pages.push(page.items)
      cursor = page.next
    }

    expect pages.flat_map(page => page) == expected
    expect pages.size == max(expected.size.ceil_div(limit), 1)
  }
}

data Replayed is Json { scorecard: List<Score>?, examples: List<Example> }

fn Journey.replay(edit self, id: Str) {
  @compare_changes(id)
  (sent, refusals) = (Clock.now(), @model.replay_refusals(id))
  reply = @team.replay(id)
  @compare_refusal(reply, refusals)
  if not refusals.is_empty() { return }

  part = if @model.request(id).stage is :trial { "trial" } else { "backtest" }
  expect json.decode<Impact>(reply.json_at("{part}.impact")) == @model.impact(id)
  at = time_in(reply, "{part}.replayed_at", sent)
  shown = json.decode<Replayed>(reply.json_at(part))
  expect shown.scorecard == @model.scorecard(id, at)
  expect shown.examples == @model.changes(id).first_items(20)
  @model.record_replay(id, reply.text_at("{part}.replay_id"), at)
}

fn Journey.approve(edit self, id: Str, person: Person) {
  (sent, is_backtest) = (Clock.now(), @model.request(id).stage is :proposed)
  reply = scenes.approve(@client(person), id, @model.request(id).results?.id else "made-up")
  @compare_refusal(reply, @model.approve(id, person, Clock.now()))
  if is_backtest and @model.request(id).stage is :trial {
    approval = if person.is_manager { "manager_approval" } else { "peer_approval" }
    @model.request(id).tried_since = time_in(reply, "backtest.{approval}.at", sent)
  }

  if reply.status() == 200 and reply.text_at("stage") == "live" {
    @met.add(reply.text_at("change.type"))
    if not @model.request(id).coauthors.is_empty() { @met.add("corrected") }
  }
}

fn Journey.ratify(edit self, id: Str, person: Person) {
  @compare_refusal(@client(person).post("/proposals/{id}/ratify", ""), @model.ratify(id, person))
}

fn Journey.drop(edit self, id: Str, person: Person) {
  step = if person == @model.request(id).author { "withdraw" } else { "reject" }
  sent = Clock.now()
  reply = @client(person).post("/proposals/{id}/{step}", "")
  @compare_refusal(reply, @model.drop(id, person))
  if error_in(reply) is none {
    @model.request(id).dropped_at = time_in(reply, "ended.at", sent)
  }
}

fn Journey.compare_rules(self) {
  expect json.decode<List<Entry>>(@team.ann.get("/rules").json_at("rules")) == @model.rules
}

data Wording is Json { stage: Stage, change: Change, reason: Text, corrected: Signature? }

fn Journey.compare_proposals(self) {
  ids = Person.all.map(person => scenes.id_of(person.name))
  for request in @model.requests {
    shown = json.decode<Wording>(@team.show(request.id).body)
    expect shown.stage == request.stage
    expect shown.change == request.change and shown.reason == request.reason
    expect shown.corrected?.by == request.last_corrector.map(person => copy ids[Int(person)])
  }
}

fn Journey.compare_sales(self) {
  for sale in @model.sales {
    shown = @team.ann.get("/transactions/{sale.id}")
    expect json.decode<Facts>(shown.json_at("facts")) == sale.facts
    expect json.decode<List<Report>>(shown.json_at("reports")) == sale.reports
  }
}

// ## Random journeys

// A few past transactions, in any order. They mostly follow those that were loaded before, and
// often fall among the live purchases.
fn Journey.draw_batch(self, edit rng: Rng) -> List<PastTransaction> {
  now = Moment.from_ms(Clock.now().ms())
  var at = @model.sales.filter(sale => not sale.is_live).map(sale => sale.at).max() else now - 192h
  if rng.chance(0.2) and rng.choice(@model.sales) is some(sale) { at = sale.at }

  var batch = List<PastTransaction>()
  for i in 0..rng.between(1, 5) {
    at = min(at + draws.gap(edit rng), now)
    outcome = one_of(edit rng, Outcome.all)
    report = Report { outcome, known_at: min(at + draws.gap(edit rng), now) }
    batch.push(PastTransaction {
      id: "t{@model.sales.size + i}",
      at,
      purchase: draws.purchase(edit rng),
      report: if outcome is :unknown { none } else { some(report) },
    })
  }

  rng.shuffle(edit batch)
  batch
}

table Step  | weight: F64 {
  buy       | 10.0
  load      | 3.0
  report    | 10.0
  pass_time | 3.0
  crash     | 0.2
  declare   | 1.5
  propose   | 3.0
  correct   | 1.5
  replay    | 7.0
  approve   | 14.0
  ratify    | 2.0
  drop      | 1.0
}

// It's usually an open one, or few would get as far as promotion.
fn Journey.draw_request(self, edit rng: Rng) -> Request? {
  rng.choice(
    if rng.chance(0.9) { @model.requests.filter(it => it.is_open()) } else { @model.requests }
  )
}

fn Journey.take_random_step(edit self, edit rng: Rng) {
  step = Step.all[rng.weighted(Step.all.map(step => step.weight)) else panic("steps have weights")]
  (person, request) = (one_of(edit rng, Person.all), @draw_request(edit rng))
  match (step, request) {
    (:buy, _) => @buy(draws.purchase(edit rng))
    (:load, _) => @load(@draw_batch(edit rng))
    (:report, _) => if rng.choice(@model.sales.last_items(one_of(edit rng, [3, 1000])))
        is some(sale) {
      @report(sale.id, one_of(edit rng, Outcome.all))
    }
    (:pass_time, _) => @pass_time(draws.gap(edit rng))
    (:crash, _) => {
      kill()
      start([])
    }
    (:declare, _) => if person.is_manager { _ = @try_to_declare(person, draws.rule(edit rng)) }
    (:propose, _) | (_, none) => if @model.requests.count(it => it.is_open()) < 3 {
      change = draws.change(edit rng, @model.rules.map(entry => entry.id))
      _ = @propose(person, change, if rng.chance(0.5) { draws.terms(edit rng) } else { none })
    }
    (:correct, some(chosen)) => {
      drawn = draws.change(edit rng, @model.rules.map(entry => entry.id))
      change = if rng.chance(0.5) { drawn } else { chosen.change }
      @correct(chosen.id, person, change, one_of(edit rng, ["a test", "clearer"]))
    }
    (:replay, some(chosen)) => @replay(chosen.id)
    (:approve, some(chosen)) => for approver in rng.sample(Person.all, rng.between(1, 4)) {
      @approve(chosen.id, approver)
    }
    (:ratify, some(chosen)) => @ratify(chosen.id, person)
    (:drop, some(chosen)) => @drop(chosen.id, person)
  }
}

// Returns what the journey met.
fn take_random_journey(team: Team, seed: u64, steps: Int) -> Set<Text> {
  var journey = Journey { team }, rng = random.new(seed)
  for _ in 0..steps {
    journey.take_random_step(edit rng)
    journey.compare_rules()
  }

  journey.compare_proposals()
  journey.compare_sales()
  journey.met
}

test "a random journey agrees with the plain model" (seed: u64) {
  set_time_limit(120s)
  with_team(team => _ = take_random_journey(team, seed, 200))
}

// If the draws stopped reaching these, the test above would go on passing.
test "a long journey agrees with the plain model, and meets each promotion and stale result" {
  set_time_limit(120s)
  with_team(team => {
    met = take_random_journey(team, 40, 1000)
    for promoted in ["add", "replace", "remove", "corrected"] { expect met.has(promoted) }
    for refusal in [
      "results_too_old", "rules_changed", "outcomes_changed", "no_known_outcomes", "no_such_rule",
      "terms_not_met",
    ] {
      expect met.has(refusal)
    }
  })
}

// ## One batch
// These inputs are generated by type, so a failure shrinks to a few sales.

table Gap | minutes: Int {
  instant | 0
  brief   | 30
  long    | 1380
}

type Card = red | blue
type Shop = grocer | baker
data Sale { gap: Gap, card: Card, shop: Shop, outcome: Outcome, report_gap: Gap }
type Sales = List<Sale> where 1 <= it.size <= 30

type Sign = new_shop | burst | known_fraud
data Check { sign: Sign, action: Action }

fn Check.to_rule(self) -> Rule {
  condition: Condition = match @sign {
    :new_shop => :unfamiliar_shop
    :burst => :unfamiliar_purchases(Threshold { at_least: 2, within: :hour })
    :known_fraud => :known_fraud_on_card
  }

  Rule { name: @sign.name, when: [condition], action: @action }
}

test "a replay of one batch agrees with the plain model" (
  sales: Sales,
  live: Check,
  proposed: Check,
  goes_first: Bool,
) {
  set_time_limit(120s)
  with_team(team => {
    var journey = Journey { team }, batch = List<PastTransaction>(), after = 0s
    for i, sale in sales {
      after += 1m * sale.gap.minutes
      bought = samples.purchase(sale.shop.name, card: sale.card.name)
      batch.push(samples.past("t{i}", after, sale.outcome, 1m * sale.report_gap.minutes, bought))
    }

    journey.load(batch)
    live_id = journey.declare(:mia, live.to_rule())
    change = Addition {
      rule: proposed.to_rule(),
      before: if goes_first { some(live_id) } else { none },
    }

    journey.replay(journey.propose(:ann, :add(change)))
  })
}

// ## Many batches
// A long journey seldom loads two batches in a row onto a long history, which is when a card's
// summary is used.

test "history in many batches, among purchases, reports and crashes, agrees with the plain model" (
  seed: u64,
) {
  set_time_limit(120s)
  with_team(team => {
    var journey = Journey { team }, rng = random.new(seed)
    journey.load(
      List.filled_by(
        3 * long_history,
        i => samples.past("t{i}", 100m * i, bought: draws.purchase(edit rng)),
      )
    )
    for _ in 0..60 {
      match rng.below(20) {
        0 => journey.buy(draws.purchase(edit rng))
        1 | 2 =>
          journey.report(one_of(edit rng, journey.model.sales).id, one_of(edit rng, Outcome.all))
        3 => {
          kill()
          start([])
        }
        4..=8 => journey.pass_time(draws.gap(edit rng))
        else => journey.load(journey.draw_batch(edit rng))
      }
    }

    journey.compare_sales()
  })
}

// ## One trial
// Each rule here matches a range of amounts, so a change and an emergency rule often overlap.

table Amount | cents: Int {
  small      | 1000
  medium     | 2000
  large      | 3000
}

data Limit { from: Amount, action: Action }
data Listed { limit: Limit, is_ratified: Bool }
type Listing = List<Listed> where 1 <= it.size <= 4

fn Limit.to_rule(self) -> Rule { samples.rule(@action, from_cents: @from.cents) }

type Place = at_end | before | instead | removing

fn Place.to_change(self, take rule: Rule, rule_id: Str) -> Change {
  match self {
    :at_end => :add(Addition { rule })
    :before => :add(Addition { rule, before: rule_id })
    :instead => :replace(Replacement { rule_id, rule })
    :removing => :remove(Removal { rule_id })
  }
}

// Has Mia declare each rule, and Max ratify some. Returns their ids.
fn Journey.set_up_list(edit self, listing: Listing) -> List<Text> {
  ids = listing.map(listed => @declare(:mia, listed.limit.to_rule()))
  for i, listed in listing {
    if listed.is_ratified { @ratify(ids[i], :max) }
  }

  ids
}

fn Journey.buy_and_report(edit self, cents: Int, outcome: Outcome) {
  @buy(samples.purchase(cents: cents))
  @report("t{@model.sales.size - 1}", outcome)
}

test "a trial among emergency rules agrees with the plain model" (
  listing: Listing,
  proposed: Limit,
  place: Place,
  named: u8,
  small_outcome: Outcome,
  large_outcome: Outcome,
  terms_seed: u64,
) {
  set_time_limit(120s)
  with_team(team => {
    var journey = Journey { team }, rng = random.new(terms_seed)
    ids = journey.set_up_list(listing)
    change = place.to_change(proposed.to_rule(), ids[Int(named) % ids.size])
    id = journey.propose(:ann, change, if rng.chance(0.5) { draws.terms(edit rng) } else { none })

    // Once for the backtest, and once for the trial.
    for _ in 0..2 {
      for i, outcome in [small_outcome, :honest, large_outcome] {
        journey.buy_and_report(Amount.all[i].cents, outcome)
      }

      for replayed in ids + [id] { journey.replay(replayed) }
      for approver in [Person.pat, :max] { journey.approve(id, approver) }
    }

    journey.compare_rules()
    journey.compare_proposals()
  })
}

// Here an outcome comes in between a replay and its approval, and a rule may be ratified then too.
test "outcomes that come after a replay, among emergency rules, agree with the plain model" (
  listing: Listing,
  proposed: Limit,
  named: u8,
  ratified_late: u8?,
) {
  set_time_limit(120s)
  with_team(team => {
    var journey = Journey { team }
    ids = journey.set_up_list(listing)
    id = journey.propose(
      :ann,
      each(Place.all).to_change(proposed.to_rule(), ids[Int(named) % ids.size]),
    )

    // Once for the backtest, and once for the trial.
    for is_trial in [false, true] {
      journey.buy_and_report(0, :honest)
      for amount in Amount.all {
        journey.replay(id)
        journey.buy_and_report(amount.cents, :fraud)
        if is_trial and ratified_late is some(choice) {
          journey.ratify(ids[Int(choice) % ids.size], :max)
        }

        journey.approve(id, :pat)
      }

      journey.replay(id)
      for approver in [Person.pat, :max] { journey.approve(id, approver) }
    }

    journey.compare_proposals()
  })
}

// ## Emergencies alone
// A long journey has few rejections. Here both managers declare and end rules as the hours pass.

data Turn { is_mia: Bool, hours_later: Pause, ends: u8? }

table Pause | hours: Int {
  at_once   | 0
  soon      | 1
  next_day  | 23
}

type Turns = List<Turn> where 1 <= it.size <= 30

test "declarations among withdrawals and rejections agree with the plain model" (turns: Turns) {
  set_time_limit(120s)
  with_team(team => {
    var journey = Journey { team }
    for turn in turns {
      journey.pass_time(1h * turn.hours_later.hours)
      person: Person = if turn.is_mia { :mia } else { :max }
      open = journey.model.requests.filter(it => it.is_open())
      if turn.ends is some(choice) and not open.is_empty() {
        journey.drop(open[Int(choice) % open.size].id, person)
      } else {
        _ = journey.try_to_declare(person, samples.rule(:allow))
      }

      journey.compare_rules()
    }
  })
}

// ## Corrections alone
// A long journey seldom corrects a proposal between its two approvals.

data Edit { by: Person, from: Amount, is_reworded: Bool }
data Round { correction: Edit?, replays: Bool, approver: Person }
type Rounds = List<Round> where 1 <= it.size <= 12

test "corrections among replays and approvals agree with the plain model" (
  author: Person,
  rounds: Rounds,
) {
  set_time_limit(120s)
  with_team(team => {
    var journey = Journey { team }
    id = journey.propose(author, samples.adding(:decline, Amount.small.cents))
    for i, amount in Amount.all {
      journey.buy(samples.purchase(cents: amount.cents))
      journey.report("t{i}", :honest)
    }

    for round in rounds {
      if round.correction is some(it) {
        reason = if it.is_reworded { "clearer" } else { "a test" }
        journey.correct(id, it.by, samples.adding(:decline, it.from.cents), reason)
      }

      if round.replays { journey.replay(id) }
      journey.approve(id, round.approver)
    }

    journey.compare_proposals()
  })
}
