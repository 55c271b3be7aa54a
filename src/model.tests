// A slow, plain model of the service, written from SPEC.md, NOTES.md and README.md. It borrows the
// server's records to hold its answers, but calls none of the server's code. The tests in journeys/
// take the same steps in both.
import ./facts { Activity, Facts }
import ./history_routes { PastTransaction }
import ./impact { Actions, Impact, Tally }
import ./proposal { Stage }
import ./purchase { Purchase }
import ./replay { Example }
import ./rule { Action, Condition, Rule }
import ./rule_list { Addition, Change, Decision, Entry }
import ./scorecard { Score, Status }
import ./terms { Term, Terms }
import ./transaction { Outcome, Report }

pub data Sale {
  id: Text,
  at: Moment,
  purchase: Purchase,
  facts: Facts,
  is_live: Bool,
  reports: List<Report> = [],
}

pub fn Sale.outcome(self) -> Outcome { @reports.last()?.outcome else :unknown }

pub table Person | is_manager: Bool {
  ann            | false
  pat            | false
  mia            | true
  max            | true
}

// A replay, with the list and the sales as it saw them.
pub data Results {
  id: Text,
  at: Moment,
  rules: List<Entry>,
  sales: List<Sale>,
  hides_changes: Bool,
  meets_terms: Bool,
  approvers: List<Person> = [],
}

pub data Request {
  id: Text,
  author: Person,
  change: Change,
  reason: Text = "a test",
  terms: Terms? = none,
  last_corrector: Person? = none,
  coauthors: List<Person> = [],
  stage: Stage = :proposed,
  declared_at: Moment? = none,
  dropped_at: Moment? = none,
  sales_before_trial: Int? = none,
  tried_since: Moment? = none,
  results: Results? = none,
}

pub fn Request.is_open(self) -> Bool { @stage is :proposed | :trial | :emergency }

// The sales are in the order that they were recorded.
pub data Model { sales: List<Sale> = [], rules: List<Entry> = [], requests: List<Request> = [] }

// ## Purchases

fn Model.facts(self, at: Moment, bought: Purchase) -> Facts {
  past = @sales.filter(sale => sale.purchase.card == bought.card and sale.at <= at)
  first_visit = past.filter(sale => sale.purchase.shop == bought.shop).map(sale => sale.at).min()
  is_unfamiliar_shop = at < (first_visit else at) + 24h
  has_known_fraud = past.any(
    sale => sale.reports.filter(report => report.known_at < at).last()?.outcome == Outcome.fraud
  )

  activity = [10m, 1h, 24h, 168h].map(length => {
    recent = past.filter(sale => sale.at > at - length)
    Activity {
      purchases: recent.size + 1,
      unfamiliar_purchases: recent.count(sale => sale.facts.is_unfamiliar_shop)
        + (if is_unfamiliar_shop { 1 } else { 0 }),
      cents: recent.sum(sale => sale.purchase.cents) + bought.cents,
    }
  })

  [ten_minutes, hour, day, week] = activity else panic("there are four windows")
  Facts { is_unfamiliar_shop, has_known_fraud, ten_minutes, hour, day, week }
}

fn Sale.meets(self, condition: Condition) -> Bool {
  activity = [@facts.ten_minutes, @facts.hour, @facts.day, @facts.week]
  match condition {
    :amount_at_least(limit) => limit.cents <= @purchase.cents
    :amount_below(limit) => limit.cents > @purchase.cents
    :shop_in(listed) => listed.shops.any(shop => shop == @purchase.shop)
    :category_in(listed) => listed.categories.any(category => category == @purchase.category)
    :country_in(listed) => listed.countries.any(country => country == @purchase.country)
    :country_not_in(listed) => listed.countries.all(country => country != @purchase.country)
    :online => @purchase.channel is not :in_store
    :in_store => @purchase.channel is not :online
    :familiar_shop => not @facts.is_unfamiliar_shop
    :unfamiliar_shop => @facts.is_unfamiliar_shop
    :known_fraud_on_card => @facts.has_known_fraud
    :purchases(limit) => limit.at_least <= activity[Int(limit.within)].purchases
    :unfamiliar_purchases(limit) =>
      limit.at_least <= activity[Int(limit.within)].unfamiliar_purchases
    :cents_spent(limit) => limit.at_least <= activity[Int(limit.within)].cents
  }
}

fn Sale.decided_by(self, rules: [Entry]) -> Decision {
  for entry in rules {
    if entry.rule.when.all(condition => @meets(condition)) {
      return Decision { action: entry.rule.action, rule_id: entry.id }
    }
  }

  Decision { action: :allow, rule_id: none }
}

pub fn Model.buy(edit self, id: Str, at: Moment, purchase: Purchase) -> Decision {
  var sale = Sale { id, at, purchase, facts: @facts(at, purchase), is_live: true }
  sale.facts.has_known_fraud = @sales
    .filter(other => other.outcome() is :fraud)
    .map(other => other.purchase.card)
    .has(purchase.card)
  @sales.push(sale)
  sale.decided_by(@rules)
}

// Returns the code of the error that refuses the batch, if any.
pub fn Model.load(edit self, batch: [PastTransaction]) -> Text? {
  for sale in @sales.filter(sale => not sale.is_live) {
    if batch.any(past => past.purchase.card == sale.purchase.card and past.at < sale.at) {
      return "out_of_order"
    }
  }

  for past in batch.sorted_by(past => past.at) {
    PastTransaction { id, at, purchase, report } = past
    @sales.push(Sale { id, at, purchase, facts: @facts(at, purchase), is_live: false })
    if report is some(known) { @report(id, known) }
  }

  none
}

pub fn Model.sale(self, id: Str) -> edit Sale {
  @sales.first_where(sale => sale.id == id) else panic("it was recorded")
}

pub fn Model.report(edit self, id: Str, report: Report) { @sale(id).reports.push(report) }

// ## Replays

// Returns none if the change names a rule that isn't in the list.
fn changed(rules: [Entry], id: Str, change: Change) -> List<Entry>? {
  if change is :add(addition) and addition.before is none {
    return rules + [Entry { id, rule: addition.rule }]
  }

  var list = List<Entry>(), has_found = false
  for entry in rules {
    match change {
      :add(addition) if addition.before == entry.id =>
        list += [Entry { id, rule: addition.rule }, entry]
      :replace(replacement) if replacement.rule_id == entry.id =>
        list.push(Entry { id, rule: replacement.rule })
      :remove(removal) if removal.rule_id == entry.id => {}
      else => {
        list.push(entry)
        continue
      }
    }

    has_found = true
  }

  if has_found { list } else { none }
}

fn tally(sales: [Sale]) -> Tally {
  Tally { count: sales.size, cents: sales.sum(sale => sale.purchase.cents) }
}

fn impact_on(sales: [Sale], without_change: [Entry], with_change: [Entry]) -> Impact {
  var caught = List<Sale>(), missed = List<Sale>(), blocked = List<Sale>(), freed = List<Sale>()
  var reviews_added = 0, reviews_saved = 0, unknown_changed = 0
  for sale in sales {
    (was, now) = (sale.decided_by(without_change).action, sale.decided_by(with_change).action)
    match (sale.outcome(), was, now) {
      (:fraud, :allow, :review | :decline) => caught.push(sale)
      (:fraud, :review | :decline, :allow) => missed.push(sale)
      (:honest, :allow | :review, :decline) => blocked.push(sale)
      (:honest, :decline, :allow | :review) => freed.push(sale)
      (:unknown, _, _) if was != now => unknown_changed += 1
      else => {}
    }

    if (was, now) is (:allow | :decline, :review) { reviews_added += 1 }
    if (was, now) is (:review, :allow | :decline) { reviews_saved += 1 }
  }

  Impact {
    fraud: sales.count(sale => sale.outcome() is :fraud),
    honest: sales.count(sale => sale.outcome() is :honest),
    unknown: sales.count(sale => sale.outcome() is :unknown),
    extra_fraud_caught: tally(caught),
    fraud_let_through: tally(missed),
    honest_blocked: tally(blocked),
    honest_unblocked: tally(freed),
    reviews_added,
    reviews_saved,
    unknown_changed,
  }
}

fn Model.evidence(self, request: Request) -> List<Sale> {
  start = request.sales_before_trial else return @sales
  @sales[start..].filter(sale => sale.is_live)
}

// The list without the request's change, and with it.
fn Model.lists(self, request: Request) -> (List<Entry>, List<Entry>)? {
  if request.stage is :emergency {
    return (@rules.filter(entry => entry.id != request.id), @rules)
  }

  (@rules, try changed(@rules, request.id, request.change))
}

// The sale's action without the request's change and with it, and then the same two with the other
// waiting emergency rules left out.
fn Model.pairs(self, request: Request, sale: Sale) -> List<(Action, Action)> {
  (without_change, with_change) = @lists(request) else panic("it can be replayed")
  waiting = @requests.filter(it => it.stage is :emergency and it.id != request.id).map(it => it.id)
  [[], waiting].map(
    left_out => (
      sale.decided_by(without_change.filter(entry => not left_out.has(entry.id))).action,
      sale.decided_by(with_change.filter(entry => not left_out.has(entry.id))).action,
    )
  )
}

pub fn Model.impact(self, id: Str) -> Impact {
  (without_change, with_change) = @lists(@request(id)) else panic("it can be replayed")
  sales = @evidence(@request(id))
  hidden_by_emergency = sales.count(sale => {
    pairs = @pairs(@request(id), sale)
    pairs[0] != pairs[1] and pairs.any(((was, now)) => was != now)
  })

  Impact { ..impact_on(sales, without_change, with_change), hidden_by_emergency }
}

pub fn Model.changes(self, id: Str) -> List<Example> {
  request = @request(id)
  (without_change, with_change) = @lists(request) else panic("it can be replayed")
  sales = if request.stage is :trial {
    @evidence(request)
  } else {
    @sales.sorted_by(sale => sale.id[..])
  }

  sales
    .map(sale => Example {
      transaction_id: sale.id,
      outcome: sale.outcome(),
      actions: Actions {
        without_change: sale.decided_by(without_change).action,
        with_change: sale.decided_by(with_change).action,
      },
    })
    .filter(it => it.actions.without_change != it.actions.with_change)
}

// The sales as they'd be if every unknown one turned out this way.
fn supposing(sales: [Sale], outcome: Outcome) -> List<Sale> {
  sales.map(sale => {
    if sale.outcome() is not :unknown { return sale }
    Sale { ..sale, reports: [Report { outcome, known_at: sale.at }] }
  })
}

pub fn Model.scorecard(self, id: Str, at: Moment) -> List<Score>? {
  request = @request(id)
  terms = try request.terms
  (without_change, with_change) = @lists(request) else panic("it can be replayed")
  sales = @evidence(request)
  today = impact_on(sales, without_change, with_change)
  all_fraud = impact_on(supposing(sales, :fraud), without_change, with_change)
  all_honest = impact_on(supposing(sales, :honest), without_change, with_change)
  hours = (at - (request.tried_since else at)).seconds() / 3600
  rows: List<(Term, Int?, Int, Int)> = [
    (:min_hours, if request.stage is :trial { terms.min_hours } else { none }, hours, hours),
    (:min_purchases, terms.min_purchases, sales.size, sales.size),
    (
      :min_fraud_caught,
      terms.min_fraud_caught,
      today.extra_fraud_caught.count,
      all_fraud.extra_fraud_caught.count,
    ),
    (
      :max_fraud_let_through_per_10k,
      terms.max_fraud_let_through_per_10k,
      today.fraud_let_through.count,
      all_fraud.fraud_let_through.count,
    ),
    (
      :max_honest_blocked_per_10k,
      terms.max_honest_blocked_per_10k,
      today.honest_blocked.count,
      all_honest.honest_blocked.count,
    ),
    (
      :max_reviews_added_per_10k,
      terms.max_reviews_added_per_10k,
      today.reviews_added,
      today.reviews_added,
    ),
  ]

  rows.filter_map(((term, given, known, could_reach)) => {
    limit = try given
    times_held = [known, could_reach].count(count => {
      if term.name.starts_with("min") {
        limit <= count
      } else {
        count <= limit * sales.size / 10_000
      }
    })

    Score { term, limit, known, could_reach, status: [Status.missed, :unsettled, :met][times_held] }
  })
}

// ## A proposal's life
// A step returns the code of every error that could refuse it, and is taken if there are none.

fn codes(reasons: [(Str, Bool)]) -> List<Text> {
  reasons.filter_map(((code, applies)) => if applies { some(copy code) } else { none })
}

pub fn Model.request(self, id: Str) -> edit Request {
  @requests.first_where(request => request.id == id) else panic("it was proposed")
}

pub fn Model.declaration_refusals(self, author: Person, now: Moment) -> List<Text> {
  rejected_at = @requests
    .filter(it => it.author == author and it.declared_at is not none and it.stage is :rejected)
    .filter_map(it => it.dropped_at)
  codes([("recently_rejected", rejected_at.any(at => now < at + 24h))])
}

pub fn Model.declare(edit self, id: Str, author: Person, rule: Rule, at: Moment) {
  change = Change.add(Addition { rule })
  @requests.push(Request { id, author, change, stage: :emergency, declared_at: at })
  @rules.insert(0, Entry { id, rule })
}

fn Model.end(edit self, id: Str, stage: Stage) {
  @request(id).stage = stage
  @rules.retain(entry => entry.id != id)
}

pub fn Model.expire(edit self, now: Moment) {
  for request in @requests.filter(request => request.stage is :emergency) {
    if request.declared_at is some(at) and now >= at + 24h { @end(request.id, :expired) }
  }
}

pub fn Model.ratify(edit self, id: Str, person: Person) -> List<Text> {
  edit request = @request(id)
  refusals = codes([
    ("wrong_role", not person.is_manager),
    ("own_proposal", person == request.author),
    ("too_late", request.stage is :expired),
    ("wrong_stage", request.stage is not :emergency | :expired),
  ])

  if refusals.is_empty() { request.stage = :live }
  refusals
}

// The author withdraws it, and anyone else rejects it.
pub fn Model.drop(edit self, id: Str, person: Person) -> List<Text> {
  request = @request(id)
  refusals = codes([
    ("wrong_stage", not request.is_open()),
    ("not_manager", request.stage is :emergency and not person.is_manager),
  ])

  if refusals.is_empty() {
    @end(id, if person == request.author { :withdrawn } else { :rejected })
  }

  refusals
}

// README.md gives these refusals an order, so this returns only the first.
pub fn Model.correct(
  edit self,
  id: Str,
  person: Person,
  change: Change,
  reason: Str,
) -> List<Text> {
  if @request(id).stage is not :proposed { return ["wrong_stage"] }
  if changed(@rules, id, change) is none { return ["no_such_rule"] }

  edit request = @request(id)
  if request.change != change {
    request.change = change
    request.results = none
    request.coauthors.push(person)
    request.last_corrector = person
  }

  if request.reason != reason {
    request.reason = reason
    request.last_corrector = person
  }

  []
}

pub fn Model.replay_refusals(self, id: Str) -> List<Text> {
  request = @request(id)
  codes([("wrong_stage", not request.is_open()), ("no_such_rule", @lists(request) is none)])
}

pub fn Model.record_replay(edit self, id: Str, replay_id: Str, at: Moment) {
  (sales, hides_changes) = (@evidence(@request(id)), @impact(id).hidden_by_emergency > 0)
  meets_terms = (@scorecard(id, at) else []).all(row => row.status is :met)
  results = Results { id: replay_id, at, rules: @rules, sales, hides_changes, meets_terms }
  @request(id).results = results
}

fn Model.approval_refusals(self, request: Request, person: Person, now: Moment) -> List<Text> {
  if request.stage is not :proposed | :trial { return ["wrong_stage"] }
  results = request.results else return ["not_replayed"]
  if @lists(request) is none { return ["no_such_rule"] }
  has_news = @evidence(request).any(sale => {
    seen = results.sales.first_where(earlier => earlier.id == sale.id)?.reports.size else 0
    is_altered = @pairs(request, sale).map(pair => pair.0 != pair.1)
    sale.reports.size > seen and (is_altered[0] or (request.stage is :trial and is_altered[1]))
  })

  refusals = codes([
    ("results_too_old", now >= results.at + 24h),
    ("rules_changed", results.rules != @rules),
    ("outcomes_changed", has_news),
    ("no_known_outcomes", results.sales.all(sale => sale.outcome() is :unknown)),
    ("already_approved", results.approvers.any(other => other.is_manager == person.is_manager)),
  ])

  if not refusals.is_empty() or request.stage is :proposed { return refusals }
  if results.hides_changes { return ["hidden_by_emergency"] }
  codes([("terms_not_met", not results.meets_terms)])
}

// The approval is for the request's latest replay.
pub fn Model.approve(edit self, id: Str, person: Person, now: Moment) -> List<Text> {
  var request = @request(id)
  is_author = person == request.author or request.coauthors.has(person)
  refusals = codes([("own_proposal", is_author)]) + @approval_refusals(request, person, now)
  if not refusals.is_empty() { return refusals }

  edit results = request.results else panic("it was replayed")
  results.approvers.push(person)
  if results.approvers.size == 2 and request.stage is :proposed {
    request = Request { ..request, stage: :trial, sales_before_trial: @sales.size, results: none }
  } else if results.approvers.size == 2 {
    request.stage = :live
    promoted = changed(@rules, id, request.change) else panic("it wasn't refused")
    for entry in @rules.filter(entry => not promoted.has(entry)) { @end(entry.id, :retired) }
    @rules = promoted
  }

  @request(id) = request
  []
}
