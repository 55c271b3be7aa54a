// Long journeys, which draw each step at random.
import random { Rng }
import server/scenarios { kill, start }
import /src/draws { one_of }
import /src/model { Person, Request }
import /src/scenes { Team, with_team }
import /src/transaction { Outcome }
import ./driver { Journey }

with scenarios

table Step  | weight: F64 {
  buy       | 10.0
  load      | 3.0
  report    | 10.0
  pass_time | 3.0
  crash     | 0.2
  declare   | 1.5
  propose   | 3.0
  correct   | 1.5
  replay    | 7.0
  approve   | 14.0
  ratify    | 2.0
  drop      | 1.0
}

// It's usually an open one, or few would get as far as promotion.
fn Journey.draw_request(self, edit rng: Rng) -> Request? {
  rng.choice(
    if rng.chance(0.9) { @model.requests.filter(it => it.is_open()) } else { @model.requests }
  )
}

fn Journey.take_random_step(edit self, edit rng: Rng) {
  step = Step.all[rng.weighted(Step.all.map(step => step.weight)) else panic("steps have weights")]
  (person, request) = (one_of(edit rng, Person.all), @draw_request(edit rng))
  match (step, request) {
    (:buy, _) => @buy(draws.purchase(edit rng))
    (:load, _) => @load(@draw_batch(edit rng))
    (:report, _) => if rng.choice(@model.sales.last_items(one_of(edit rng, [3, 1000])))
        is some(sale) {
      @report(sale.id, one_of(edit rng, Outcome.all))
    }
    (:pass_time, _) => @pass_time(draws.gap(edit rng))
    (:crash, _) => {
      kill()
      start([])
    }
    (:declare, _) => if person.is_manager { _ = @try_to_declare(person, draws.rule(edit rng)) }
    (:propose, _) | (_, none) => if @model.requests.count(it => it.is_open()) < 3 {
      change = draws.change(edit rng, @model.rules.map(entry => entry.id))
      _ = @propose(person, change, if rng.chance(0.5) { draws.terms(edit rng) } else { none })
    }
    (:correct, some(chosen)) => {
      drawn = draws.change(edit rng, @model.rules.map(entry => entry.id))
      change = if rng.chance(0.5) { drawn } else { chosen.change }
      @correct(chosen.id, person, change, one_of(edit rng, ["a test", "clearer"]))
    }
    (:replay, some(chosen)) => @replay(chosen.id)
    (:approve, some(chosen)) => for approver in rng.sample(Person.all, rng.between(1, 4)) {
      @approve(chosen.id, approver)
    }
    (:ratify, some(chosen)) => @ratify(chosen.id, person)
    (:drop, some(chosen)) => @drop(chosen.id, person)
  }
}

// Returns what the journey met.
fn take_random_journey(team: Team, seed: u64, steps: Int) -> Set<Text> {
  var journey = Journey { team }, rng = random.new(seed)
  for _ in 0..steps {
    journey.take_random_step(edit rng)
    journey.compare_rules()
  }

  journey.compare_proposals()
  journey.compare_sales()
  journey.met
}

test "a random journey agrees with the plain model" (seed: u64) {
  set_time_limit(120s)
  with_team(team => _ = take_random_journey(team, seed, 200))
}

// If the draws stopped reaching these, the test above would go on passing.
test "a long journey agrees with the plain model, and meets each promotion and stale result" {
  set_time_limit(120s)
  with_team(team => {
    met = take_random_journey(team, 40, 1000)
    for promoted in ["add", "replace", "remove", "corrected"] { expect met.has(promoted) }
    for refusal in [
      "results_too_old", "rules_changed", "outcomes_changed", "no_known_outcomes", "no_such_rule",
      "terms_not_met",
    ] {
      expect met.has(refusal)
    }
  })
}
