// Takes the same steps in the server and in the model of src/model.tests, and compares their
// answers. Each of the other files here has one family of generated journeys.
import json { Json }
import random { Rng }
import server/scenarios { move_clock, Reply, TestClient, wait }
import /src/draws { one_of }
import /src/facts { Facts }
import /src/history_routes { PastTransaction }
import /src/impact { Impact }
import /src/model { Model, Person, Request }
import /src/proposal { Signature, Stage }
import /src/purchase { Purchase }
import /src/replay { Example }
import /src/rule { Rule }
import /src/rule_list { Change, Decision, Entry }
import /src/scenes { Team }
import /src/scorecard { Score }
import /src/terms { Terms }
import /src/transaction { Outcome, Report }

// `met` names the refusals and the promotions that the journey has come across.
pub data Journey { team: Team, model: Model = Model {}, met: Set<Text> = Set() }

fn Journey.client(self, person: Person) -> TestClient {
  [@team.ann, @team.pat, @team.mia, @team.max][Int(person)]
}

fn error_in(reply: Reply) -> Text? {
  if reply.status() < 400 { none } else { reply.text_at("error") }
}

// The spec doesn't say which reason is given, if there are several.
fn Journey.compare_refusal(edit self, reply: Reply, refusals: [Text]) {
  if refusals.is_empty() {
    expect error_in(reply) is none
  } else {
    expect refusals.has(reply.text_at("error"))
    @met.add(reply.text_at("error"))
  }
}

// The model takes its times from the server, but only ones that fall within the request. The store
// keeps them in whole milliseconds.
fn time_in(reply: Reply, path: Str, sent: Moment) -> Moment {
  time = json.decode<Moment>(reply.json_at(path))
  expect sent.ms() <= time.ms() <= Clock.now().ms()
  time
}

// ## The steps

pub fn Journey.buy(edit self, purchase: Purchase) {
  (id, sent) = ("t{@model.sales.size}", Clock.now())
  receipt = scenes.buy(@team.feed, id, purchase)
  expect json.decode<Decision>(receipt.json_at("decision"))
    == @model.buy(id, time_in(receipt, "at", sent), purchase)
}

pub fn Journey.load(edit self, batch: List<PastTransaction>) {
  expect error_in(scenes.load(@team.feed, batch)) == @model.load(batch)
}

pub fn Journey.report(edit self, id: Str, outcome: Outcome) {
  sent = Clock.now()
  expect scenes.report(@team.feed, id, outcome).status() == 204
  if @model.sale(id).outcome() != outcome {
    shown = @team.ann.get("/transactions/{id}")
    known_at = time_in(shown, "reports.{@model.sale(id).reports.size}.known_at", sent)
    @model.report(id, Report { outcome, known_at })
  }
}

pub fn Journey.pass_time(edit self, time: Duration) {
  move_clock(time)
  wait(3s)  // for the job that marks a rule as expired
  @model.expire(Clock.now())
}

pub fn Journey.try_to_declare(edit self, author: Person, rule: Rule) -> Text? {
  sent = Clock.now()
  reply = scenes.try_to_declare(@client(author), rule)
  @compare_refusal(reply, @model.declaration_refusals(author, sent))
  if error_in(reply) is not none { return none }

  id = reply.text_at("id")
  @model.declare(id, author, rule, time_in(@team.show(id), "proposed.at", sent))
  id
}

pub fn Journey.declare(edit self, author: Person, rule: Rule) -> Text {
  @try_to_declare(author, rule) else panic("none of theirs was rejected")
}

pub fn Journey.propose(edit self, author: Person, change: Change, terms: Terms? = none) -> Text {
  id = scenes.propose(@client(author), change, terms)
  @model.requests.push(Request { id, author, change, terms })
  id
}

pub fn Journey.correct(edit self, id: Str, person: Person, change: Change, reason: Str) {
  reply = scenes.correct(@client(person), id, change, reason)
  @compare_refusal(reply, @model.correct(id, person, change, reason))
}

// Reads every page, with an outcome and a page size that vary as the journey goes on.
fn Journey.compare_changes(edit self, id: Str) {
  if not @model.replay_refusals(id).is_empty() {
    return @compare_refusal(@team.ann.get("/proposals/{id}/changes"), @model.replay_refusals(id))
  }

  for outcome in ["", Outcome.all[@model.sales.size % 3].name] {
    expected = @model.changes(id).filter(it => outcome == "" or it.outcome.name == outcome)
    limit = 1 + min(expected.size / 3, 199)
    var pages = List<List<Example>>(), cursor: Text? = ""
    while cursor is some(at) {
      page = @team.changes(id, "outcome={outcome}&limit={limit}&cursor={at}")
      pages.push(page.items)
      cursor = page.next
    }

    expect pages.flat_map(page => page) == expected
    expect pages.size == max(expected.size.ceil_div(limit), 1)
  }
}

data Replayed is Json { scorecard: List<Score>?, examples: List<Example> }

pub fn Journey.replay(edit self, id: Str) {
  @compare_changes(id)
  (sent, refusals) = (Clock.now(), @model.replay_refusals(id))
  reply = @team.replay(id)
  @compare_refusal(reply, refusals)
  if not refusals.is_empty() { return }

  part = if @model.request(id).stage is :trial { "trial" } else { "backtest" }
  expect json.decode<Impact>(reply.json_at("{part}.impact")) == @model.impact(id)
  at = time_in(reply, "{part}.replayed_at", sent)
  shown = json.decode<Replayed>(reply.json_at(part))
  expect shown.scorecard == @model.scorecard(id, at)
  expect shown.examples == @model.changes(id).first_items(20)
  @model.record_replay(id, reply.text_at("{part}.replay_id"), at)
}

pub fn Journey.approve(edit self, id: Str, person: Person) {
  (sent, is_backtest) = (Clock.now(), @model.request(id).stage is :proposed)
  reply = scenes.approve(@client(person), id, @model.request(id).results?.id else "made-up")
  @compare_refusal(reply, @model.approve(id, person, Clock.now()))
  if is_backtest and @model.request(id).stage is :trial {
    approval = if person.is_manager { "manager_approval" } else { "peer_approval" }
    @model.request(id).tried_since = time_in(reply, "backtest.{approval}.at", sent)
  }

  if reply.status() == 200 and reply.text_at("stage") == "live" {
    @met.add(reply.text_at("change.type"))
    if not @model.request(id).coauthors.is_empty() { @met.add("corrected") }
  }
}

pub fn Journey.ratify(edit self, id: Str, person: Person) {
  @compare_refusal(@client(person).post("/proposals/{id}/ratify", ""), @model.ratify(id, person))
}

pub fn Journey.drop(edit self, id: Str, person: Person) {
  step = if person == @model.request(id).author { "withdraw" } else { "reject" }
  sent = Clock.now()
  reply = @client(person).post("/proposals/{id}/{step}", "")
  @compare_refusal(reply, @model.drop(id, person))
  if error_in(reply) is none {
    @model.request(id).dropped_at = time_in(reply, "ended.at", sent)
  }
}

pub fn Journey.compare_rules(self) {
  expect json.decode<List<Entry>>(@team.ann.get("/rules").json_at("rules")) == @model.rules
}

data Wording is Json { stage: Stage, change: Change, reason: Text, corrected: Signature? }

pub fn Journey.compare_proposals(self) {
  ids = Person.all.map(person => scenes.id_of(person.name))
  for request in @model.requests {
    shown = json.decode<Wording>(@team.show(request.id).body)
    expect shown.stage == request.stage
    expect shown.change == request.change and shown.reason == request.reason
    expect shown.corrected?.by == request.last_corrector.map(person => copy ids[Int(person)])
  }
}

pub fn Journey.compare_sales(self) {
  for sale in @model.sales {
    shown = @team.ann.get("/transactions/{sale.id}")
    expect json.decode<Facts>(shown.json_at("facts")) == sale.facts
    expect json.decode<List<Report>>(shown.json_at("reports")) == sale.reports
  }
}

// ## Inputs that several families share

// A few past transactions, in any order. They mostly follow those that were loaded before, and
// often fall among the live purchases.
pub fn Journey.draw_batch(self, edit rng: Rng) -> List<PastTransaction> {
  now = Moment.from_ms(Clock.now().ms())
  var at = @model.sales.filter(sale => not sale.is_live).map(sale => sale.at).max() else now - 192h
  if rng.chance(0.2) and rng.choice(@model.sales) is some(sale) { at = sale.at }

  var batch = List<PastTransaction>()
  for i in 0..rng.between(1, 5) {
    at = min(at + draws.gap(edit rng), now)
    outcome = one_of(edit rng, Outcome.all)
    report = Report { outcome, known_at: min(at + draws.gap(edit rng), now) }
    batch.push(PastTransaction {
      id: "t{@model.sales.size + i}",
      at,
      purchase: draws.purchase(edit rng),
      report: if outcome is :unknown { none } else { some(report) },
    })
  }

  rng.shuffle(edit batch)
  batch
}

// Rules that start from one of these, and purchases of one, often overlap.
pub table Price | cents: Int {
  small         | 1000
  medium        | 2000
  large         | 3000
}
