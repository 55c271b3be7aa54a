// Steps that the scenes share. A scene runs the real server on a simulated network, disk and clock.
import json
import sim
import tasks
import server/scenarios { Reply, TestClient, anonymous, as_user }
import ./history_routes { PastTransaction }
import ./main
import ./paging { Page }
import ./purchase { Cents, Code, Country, Purchase }
import ./replay { Example }
import ./role { Role }
import ./rule { Rule }
import ./rule_list { Change, Entry }
import ./samples
import ./terms { Terms }
import ./transaction { Outcome }

pub fn with_server(scene: fn()) {
  scenarios.run(main.main, settings: ["ADMIN_NAME=root", "ADMIN_PASSWORD=root password"], scene)
}

fn log_in(name: Str) -> Reply {
  anonymous().post("/login", "name={name}&password={name}+password", :form)
}

// A client with a new token.
pub fn logged_in(name: Str) -> TestClient { as_user(name).with_login(log_in(name)) }

pub fn admin() -> TestClient { logged_in("root") }

pub data Person { id: Text, client: TestClient }

pub fn join(name: Str) -> Person {
  reply = anonymous().post("/join", "name={name}&password={name}+password", :form)
  Person { id: reply.text_at("id"), client: as_user(name).with_login(reply) }
}

pub fn id_of(name: Str) -> Text { log_in(name).text_at("id") }

pub fn set_role(by: TestClient, id: Str, role: Role) -> Reply {
  by.put("/members/{id}/role", json.object().put("role", role.name).finish())
}

pub fn hire(name: Str, role: Role) -> TestClient {
  person = join(name)
  expect set_role(admin(), person.id, role).status() == 200
  person.client
}

pub fn buy(feed: TestClient, id: Str, purchase: Purchase) -> Reply {
  feed.post("/transactions", json.object().put("id", id).put("purchase", purchase).finish())
}

pub fn report(feed: TestClient, id: Str, outcome: Outcome) -> Reply {
  feed.put("/transactions/{id}/outcome", json.object().put("outcome", outcome).finish())
}

pub fn load(feed: TestClient, batch: List<PastTransaction>) -> Reply {
  feed.post("/history", json.object().put("transactions", batch).finish())
}

// Returns the new proposal's id.
pub fn propose(author: TestClient, change: Change, terms: Terms? = none) -> Text {
  var body = json.object().put("change", change).put("reason", "a test")
  if terms is some(given) { body = body.put("terms", given) }
  author.post("/proposals", body.finish()).text_at("id")
}

pub fn correct(by: TestClient, id: Str, change: Change, reason: Str = "a test") -> Reply {
  body = json.object().put("change", change).put("reason", reason).finish()
  by.post("/proposals/{id}/correct", body)
}

pub fn try_to_declare(manager: TestClient, rule: Rule) -> Reply {
  manager.post("/emergencies", json.object().put("rule", rule).put("reason", "a test").finish())
}

// Returns the new emergency rule's id.
pub fn declare(manager: TestClient, rule: Rule) -> Text {
  try_to_declare(manager, rule).text_at("id")
}

// A reply's status and error code, as in "409 wrong_stage".
pub fn refusal(reply: Reply) -> Text { "{reply.status()} {reply.text_at("error")}" }

// Lets either of two requests come first, or land partway through the other.
pub fn after_a_moment(send: fn() -> Reply) -> Reply {
  _ = tasks.sleep(100us * Sim.below(20))
  send()
}

// One person in each role, and a second analyst and manager.
pub data Team {
  feed: TestClient,
  ann: TestClient,
  pat: TestClient,
  mia: TestClient,
  max: TestClient,
}

pub fn hire_team(prefix: Str = "") -> Team {
  Team {
    feed: hire("{prefix}feed", :feed),
    ann: hire("{prefix}ann", :analyst),
    pat: hire("{prefix}pat", :analyst),
    mia: hire("{prefix}mia", :manager),
    max: hire("{prefix}max", :manager),
  }
}

pub fn with_team(scene: fn(Team)) { with_server(() => scene(hire_team())) }

// Makes a live purchase on a card of its own, and returns the action taken. The usual $90 is enough
// to match `samples.rule`.
pub fn Team.spend(self, id: Code, cents: Cents = 9000) -> Text {
  buy(@feed, id, samples.purchase(cents: cents, card: id)).text_at("decision.action")
}

// Makes a live purchase of $9 on a card of its own, and reports its outcome.
pub fn Team.buy_in(self, country: Country, id: Code, outcome: Outcome) {
  expect buy(@feed, id, samples.purchase_in(country, id)).status() == 201
  expect report(@feed, id, outcome).status() == 204
}

pub fn Team.buy_many(self, count: Int, country: Country, outcome: Outcome) {
  for i in 0..count { @buy_in(country, "{country}-{i}", outcome) }
}

pub fn Team.show(self, id: Str) -> Reply { @ann.get("/proposals/{id}") }

pub fn Team.stage_of(self, id: Str) -> Text { @show(id).text_at("stage") }

pub fn Team.replay(self, id: Str) -> Reply { @ann.post("/proposals/{id}/replay", "") }

pub fn Team.changes(self, id: Str, query: Str = "") -> Page<Example> {
  json.decode<Page<Example>>(@ann.get("/proposals/{id}/changes?{query}").body)
}

pub fn approve(by: TestClient, id: Str, replay_id: Str) -> Reply {
  by.post("/proposals/{id}/approve", json.object().put("replay_id", replay_id).finish())
}

pub fn Team.rule_ids(self) -> List<Text> {
  json.decode<List<Entry>>(@ann.get("/rules").json_at("rules")).map(entry => entry.id)
}

// Has Mia declare an emergency rule, and Max ratify it. Returns its id.
pub fn Team.make_live(self, rule: Rule) -> Text {
  id = declare(@mia, rule)
  expect @max.post("/proposals/{id}/ratify", "").status() == 200
  id
}

// Has Pat and Mia approve the results, and returns the stage that the proposal is then at.
pub fn Team.approve_both(self, id: Str, replay_id: Str) -> Text {
  for approver in [@pat, @mia] { expect approve(approver, id, replay_id).status() == 200 }
  @stage_of(id)
}

// Neither a peer nor a manager can approve these results of a trial.
pub fn Team.expect_refusal(self, id: Str, results: Reply, code: Str) {
  for approver in [@pat, @max] {
    expect refusal(approve(approver, id, results.text_at("trial.replay_id"))) == "409 {code}"
  }

  expect @stage_of(id) == "trial"
  expect not @show(id).json_at("trial").contains("_approval")
}

// Has Ann propose a change, and loads one honest purchase in `country` for its backtest. Returns
// its id.
pub fn Team.propose_on_history(
  self,
  change: Change,
  terms: Terms? = none,
  country: Country = "US",
) -> Text {
  id = propose(@ann, change, terms)
  bought = samples.purchase_in(country, "past-{id}")
  _ = load(@feed, [samples.past("past-{id}", 0s, :honest, bought: bought)])
  id
}

// The same, and then takes it as far as its trial.
pub fn Team.start_trial(
  self,
  change: Change,
  terms: Terms? = none,
  country: Country = "US",
) -> Text {
  id = @propose_on_history(change, terms, country)
  expect @approve_both(id, @replay(id).text_at("backtest.replay_id")) == "trial"
  id
}

// Gives a trial one large purchase that turns out to be fraud, and returns the id of its replay.
pub fn Team.try_on_fraud(self, id: Str) -> Text {
  _ = @spend("fraud-{id}")
  _ = report(@feed, "fraud-{id}", :fraud)
  @replay(id).text_at("trial.replay_id")
}

// Takes a change all the way to live use. Returns its id.
pub fn Team.promote(self, change: Change) -> Text {
  id = @start_trial(change)
  expect @approve_both(id, @try_on_fraud(id)) == "live"
  id
}

// Brazil's trial has 94 American purchases, and then b1 to b6. Only b1 and b2 are known, as fraud.
pub fn Team.young_trial(self) -> Text {
  terms = Terms { max_honest_blocked_per_10k: 300, min_purchases: 100, min_fraud_caught: 2 }
  id = @start_trial(samples.add_brazil(), terms)
  for i in 0..94 { @buy_in("US", "u{i}", :unknown) }
  for i in 1..=6 {
    @buy_in("BR", "b{i}", if i <= 2 { :fraud } else { :unknown })
  }

  id
}
