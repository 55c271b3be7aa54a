// Corrections alone. A long journey seldom corrects a proposal between its two approvals.
import server/scenarios
import /src/model { Person }
import /src/samples
import /src/scenes { with_team }
import ./driver { Journey, Price }

with scenarios

data Edit { by: Person, from: Price, is_reworded: Bool }
data Round { correction: Edit?, replays: Bool, approver: Person }
type Rounds = List<Round> where 1 <= it.size <= 12

test "corrections among replays and approvals agree with the plain model" (
  author: Person,
  rounds: Rounds,
) {
  set_time_limit(120s)
  with_team(team => {
    var journey = Journey { team }
    id = journey.propose(author, samples.adding(:decline, Price.small.cents))
    for i, price in Price.all {
      journey.buy(samples.purchase(cents: price.cents))
      journey.report("t{i}", :honest)
    }

    for round in rounds {
      if round.correction is some(it) {
        reason = if it.is_reworded { "clearer" } else { "a test" }
        journey.correct(id, it.by, samples.adding(:decline, it.from.cents), reason)
      }

      if round.replays { journey.replay(id) }
      journey.approve(id, round.approver)
    }

    journey.compare_proposals()
  })
}
