// One trial among emergency rules. Each rule here matches a range of amounts, so a change and an
// emergency rule often overlap.
import random
import server/scenarios
import /src/draws
import /src/model { Person }
import /src/rule { Action, Rule }
import /src/rule_list { Addition, Change, Removal, Replacement }
import /src/samples
import /src/scenes { with_team }
import /src/transaction { Outcome }
import ./driver { Journey, Price }

with scenarios

data Limit { from: Price, action: Action }
data Listed { limit: Limit, is_ratified: Bool }
type Listing = List<Listed> where 1 <= it.size <= 4

fn Limit.to_rule(self) -> Rule { samples.rule(@action, from_cents: @from.cents) }

type Place = at_end | before | instead | removing

fn Place.to_change(self, take rule: Rule, rule_id: Str) -> Change {
  match self {
    :at_end => :add(Addition { rule })
    :before => :add(Addition { rule, before: rule_id })
    :instead => :replace(Replacement { rule_id, rule })
    :removing => :remove(Removal { rule_id })
  }
}

// Has Mia declare each rule, and Max ratify some. Returns their ids.
fn Journey.set_up_list(edit self, listing: Listing) -> List<Text> {
  ids = listing.map(listed => @declare(:mia, listed.limit.to_rule()))
  for i, listed in listing {
    if listed.is_ratified { @ratify(ids[i], :max) }
  }

  ids
}

fn Journey.buy_and_report(edit self, cents: Int, outcome: Outcome) {
  @buy(samples.purchase(cents: cents))
  @report("t{@model.sales.size - 1}", outcome)
}

test "a trial among emergency rules agrees with the plain model" (
  listing: Listing,
  proposed: Limit,
  place: Place,
  named: u8,
  small_outcome: Outcome,
  large_outcome: Outcome,
  terms_seed: u64,
) {
  set_time_limit(120s)
  with_team(team => {
    var journey = Journey { team }, rng = random.new(terms_seed)
    ids = journey.set_up_list(listing)
    change = place.to_change(proposed.to_rule(), ids[Int(named) % ids.size])
    id = journey.propose(:ann, change, if rng.chance(0.5) { draws.terms(edit rng) } else { none })

    // Once for the backtest, and once for the trial.
    for _ in 0..2 {
      for i, outcome in [small_outcome, :honest, large_outcome] {
        journey.buy_and_report(Price.all[i].cents, outcome)
      }

      for replayed in ids + [id] { journey.replay(replayed) }
      for approver in [Person.pat, :max] { journey.approve(id, approver) }
    }

    journey.compare_rules()
    journey.compare_proposals()
  })
}

// Here an outcome comes in between a replay and its approval, and a rule may be ratified then too.
test "outcomes that come after a replay, among emergency rules, agree with the plain model" (
  listing: Listing,
  proposed: Limit,
  named: u8,
  ratified_late: u8?,
) {
  set_time_limit(120s)
  with_team(team => {
    var journey = Journey { team }
    ids = journey.set_up_list(listing)
    id = journey.propose(
      :ann,
      each(Place.all).to_change(proposed.to_rule(), ids[Int(named) % ids.size]),
    )

    // Once for the backtest, and once for the trial.
    for is_trial in [false, true] {
      journey.buy_and_report(0, :honest)
      for price in Price.all {
        journey.replay(id)
        journey.buy_and_report(price.cents, :fraud)
        if is_trial and ratified_late is some(choice) {
          journey.ratify(ids[Int(choice) % ids.size], :max)
        }

        journey.approve(id, :pat)
      }

      journey.replay(id)
      for approver in [Person.pat, :max] { journey.approve(id, approver) }
    }

    journey.compare_proposals()
  })
}
