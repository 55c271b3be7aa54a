// History in many batches. A long journey seldom loads two in a row onto a long history, which is
// when a card's summary is used.
import random
import server/scenarios { kill, start }
import /src/draws { one_of }
import /src/samples
import /src/scenes { with_team }
import /src/state { long_history }
import /src/transaction { Outcome }
import ./driver { Journey }

with scenarios

test "history in many batches, among purchases, reports and crashes, agrees with the plain model" (
  seed: u64,
) {
  set_time_limit(120s)
  with_team(team => {
    var journey = Journey { team }, rng = random.new(seed)
    journey.load(
      List.filled_by(
        3 * long_history,
        i => samples.past("t{i}", 100m * i, bought: draws.purchase(edit rng)),
      )
    )
    for _ in 0..60 {
      match rng.below(20) {
        0 => journey.buy(draws.purchase(edit rng))
        1 | 2 =>
          journey.report(one_of(edit rng, journey.model.sales).id, one_of(edit rng, Outcome.all))
        3 => {
          kill()
          start([])
        }
        4..=8 => journey.pass_time(draws.gap(edit rng))
        else => journey.load(journey.draw_batch(edit rng))
      }
    }

    journey.compare_sales()
  })
}
