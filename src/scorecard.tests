import ./impact { AtStake, Tally }
import ./proposal
import ./replay
import ./samples

fn hours_after(length: Duration) -> (Int, Status) {
  [row] = of(Terms { min_hours: 48 }, Impact {}, length) else panic("there's one term")
  (row.known, row.status)
}

test "hours are rounded down, and are 0 if the clock is behind the trial's start" {
  expect hours_after(48h - 1us) == (47, :missed) and hours_after(48h) == (48, :met)
  expect hours_after(each(-100h, -1us, 0s, 1h - 1us)) == (0, :missed)
}

test "a trial's hours run from its second approval, even if the clock was set back before it" {
  var proposed = samples.proposal(terms: Terms { min_hours: 1 })
  proposed.record_replay("r", samples.replay(proposed))
  proposed.approve(samples.actor(:analyst), "r", samples.present)
  second = proposal.Actor { ..samples.actor(:manager), now: samples.start + each(-5h, 5h) }
  proposed.approve(second, "r", samples.present)
  proposed.record_replay("t", replay.Replay { ..samples.replay(proposed), at: second.now + 7h })
  expect proposed.trial?.scorecard?.map(row => row.known) == [7]
}

fn status_of_rate(limit: terms.Rate, blocked: Int, at_stake: Int, purchases: Int) -> Status {
  results = Impact {
    honest: purchases - at_stake,
    unknown: at_stake,
    honest_blocked: Tally { count: blocked },
    at_stake: AtStake { honest_blocked: at_stake },
  }

  of(Terms { max_honest_blocked_per_10k: limit }, results, none)[0].status
}

test "a rate isn't rounded, and holds at exactly its limit" {
  expect status_of_rate(300, 3, 0, 100) is :met and status_of_rate(300, 3, 0, 99) is :missed
  expect status_of_rate(300, 2, 1, 100) is :met and status_of_rate(300, 3, 1, 100) is :unsettled
  expect status_of_rate(0, 1, 0, 1_000_000_000) is :missed
  expect status_of_rate(0, 0, 0, 0) is :met
  expect status_of_rate(10_000, 1_000_000_000, 0, 1_000_000_000) is :met
}
