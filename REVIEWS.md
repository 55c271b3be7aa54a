# Reviews

## 2027-01-09, at 4ae74ac
Ann and Pat are analysts, and Mia and Max are managers. Each case was seen on the built server.

### Bugs
**1. A waiting emergency rule can hide the fraud that a change lets through, and it's promoted.**
- *Input.* History has one honest US purchase. Mia declares an emergency rule that reviews BR, and
  then one that declines BR. Max ratifies only the second, so the list is the live decline and then
  the waiting review. Ann proposes removing the decline, with `max_fraud_let_through_per_10k` 0, and
  Pat and Max start its trial. Three BR purchases of 900 cents come, and are reported as fraud. Ann
  replays, and Pat and Max approve.
- *Right answer.* 409, until the review has been ratified or has gone. The lasting effect is to turn
  three declined frauds into allowed ones, and only the unratified rule keeps that out of the
  results. That's the harm that rule 10 in NOTES.md forbids. If the review is rejected first, the
  replay has `fraud_let_through` 3, of 2,700 cents, and approving it gets 409 `terms_not_met`.
- *What it did.* The replay had `fraud_let_through` 0, `reviews_added` 3 and `hidden_by_emergency` 0,
  and the term was `met`. The removal went live. Max then rejected the review, the list was empty,
  and the next BR purchase was allowed. Replacing the decline with a narrower one shows the same
  figures.
- The count of 0 does fit README.md's definition, since the purchases show as going from `decline` to
  `review`. So the owner may need to be asked. This isn't the gap that they settled, which takes two
  waiting rules.

**2. Loading history in order of time takes minutes, where the same rows by card take seconds.**
- *Input.* 1,000 cards with 1,000 purchases each, 100 minutes apart, in 1,000 batches. Each batch has
  the next purchase of every card, as an export sorted by date would.
- *Right answer.* About the 27 s that the same rows took with one card to a batch. Both orders are
  allowed, and a card has only a tenth of its limit.
- *What it did.* It took 298 s, and slowed as it went: 28 s for the first quarter, and 122 s for the
  last. No batch was refused, and the last took 0.5 s.

### For the owner to decide
README.md and NOTES.md don't name these:
- **A waiting emergency rule can earn a change its credit.** A live rule declines BR, and an
  emergency rule allows it. A copy of the live rule, added before the emergency one, had
  `extra_fraud_caught` 3 and `hidden_by_emergency` 0, met `min_fraud_caught` 3, and went live. Once
  the emergency rule goes, it adds nothing.
- **One manager can fill the list.** With two live rules, Mia declared 218 that allow everything, and
  Max's emergency rule then got 409. Taking away her role leaves them all in force, so each has to
  be rejected.
- **One reviewer can take half of memory.** With `STET_MEMORY=1G`, 16,000 unchanged corrections of
  the largest rule, each with a new `Idempotency-Key`, took the server to 480 MB in 31 s, and a
  restart didn't free it. Replays do the same. NOTES.md gives a reviewer's proposals about 120 MB a
  day. It grew no further by 60,000, and purchases were still decided.

They do name these, and each could hurt:
- With two waiting emergency rules, as in README.md's example, a change that allows BR went live with
  `max_fraud_let_through_per_10k` 0 met. Once one was ratified and the other rejected, it overrode
  the decline.
- Without terms, a rule went live though all five purchases that it would block were unknown, and
  the trial's one known outcome had been taken back.
- Later purchases don't make results stale. A replay of one purchase met `max_honest_blocked_per_10k`
  0, and was approved after 100 more had come that the rule would block.
- A manager who withdraws a rule that allows everything, and declares it again, makes a rejection of
  the first get 409 `wrong_stage`, and has no wait.
- A card with 10,000 transactions gets no decision.
- An emergency rule's hidden cost isn't checked in results from the release before
  `hidden_by_emergency`. After an upgrade, one more approval promoted such a change.
- A manager rewrote a reason after the peer had approved, and then gave the second approval. Two
  analysts who had corrected a change couldn't approve it after its proposer put it back as it was.

### Tried, with nothing found
- A separate model of facts, figures and paged changes, on 2,400 shuffled purchases with ties and
  times at each window's edge, and 576 corrections to every type of change.
- The reviewers', feed's and admin's routes as each role and as a stranger, odd JSON, text and dates,
  cursors from another stage or trial, changes of role, replacing the admin, and README.md's example.
- 200 races of a correction, a replay and two approvals, and one purchase sent 64 times, 16 at once.
- A kill during writes, a second server on the same data, and data from 063867b. A journal that's cut
  short is refused after a clean stop. After a kill, the library logs it and starts with what's left.
- 220 of the largest rules, and a replay of a million purchases through 200 rules, which took 13 s
  and held no live purchase for over 30 ms.

Not tried: anything that needs a day to pass or the clock to be set back, which was only read.

## 2027-01-09, again, at eb7c54c
This looked where the review above didn't, and doesn't repeat its findings. The people are the same.
Whatever needs the clock to move was seen in scenes, and the rest on the built server.

### Bugs
**1. A waiting emergency rule keeps new outcomes from making a trial's results stale.**
- *Input.* History has one honest US purchase. Mia declares an emergency rule that declines BR. Ann
  proposes the same rule for good, with `max_honest_blocked_per_10k` 0, and Pat and Max start its
  trial. One US purchase comes and is reported as honest, and Ann replays. Then ten BR purchases
  come, and are reported as honest. Pat and Max approve that replay.
- *Right answer.* 409. The service knows of ten honest purchases in this trial that the change would
  block, and only the unratified rule keeps them from counting. With no emergency rule, the same
  approvals get 409 `outcomes_changed`. With it, a new replay has `hidden_by_emergency` 10 and can't
  be approved. One manager's word shouldn't make a promotion easier, which is the point of rule 10.
- *What it did.* Both approvals got 200, and the rule went live. Max rejected the emergency rule, and
  the next BR purchase was still declined.
- It lets fraud through too. With a live rule that declines BR and an emergency rule that allows it,
  removing the live rule went live with `max_fraud_let_through_per_10k` 0, though ten BR frauds had
  been reported since the replay. Once the emergency rule was rejected, BR was allowed.
- This fits NOTES.md's "fresh" if "decides differently" takes the emergency rule as part of the list,
  so the owner may need to be asked. It isn't bug 1 above, where even a new replay passes.

### For the owner to decide
README.md and NOTES.md don't name these. Both are the server library's defaults, so they aren't
counted as bugs, but each leaves purchases with no decision.
- **A feed that sends an `Idempotency-Key` with each purchase stops at 100,000 a day,** which is just
  over one a second. Every new key then got 429, also after a restart. A purchase with no key was
  still decided. NOTES.md says that nothing limits the feed.
- **The feed's token ends 30 days after its login,** even in daily use, and purchases then get 401.
  A token also ended once the feed had logged in 21 more times.

They do name these, and each could hurt:
- **Once a backtest takes over two minutes, no trial can start,** not even to remove a rule, and
  history never shrinks. With 200 of the largest rules and a million purchases, a replay got 503
  after 120 s. With 200 ordinary rules it took 12 s, which suggests a ceiling near 10 million.
- **A declined fraud makes its shop familiar.** A rule against unfamiliar shops declined a purchase,
  which was reported as fraud. The same purchase 24 hours later was allowed.
- **One manager can stop another from declaring emergencies.** Mia rejected Max's rule, and he still
  got 409 `recently_rejected` after she had lost her role.
- **History that's loaded late leaves a live purchase's facts wrong.** A trial credited a rule against
  unfamiliar shops with a fraud at a shop that the card's history, by then loaded, showed it had used
  a year before.
- **Loading history can hold up a promotion.** 11,000 past outcomes, none of them in the trial, made
  its results stale.
- **One analyst can end anyone's trial for good,** by rejecting it.
- **A fast clock that's put right stretches an emergency.** A rule declared while it was 20 days fast
  was still in force, unratified, ten days later. A rejection's wait was stretched too.
- **A live purchase can wait longer than the 1.2 s in NOTES.md.** With 200 of the largest rules, each
  failing only on its last condition, a refused approval held one for 3 s.
- **With memory full, `/healthz` still answers 200** while purchases get 507. A limit of 256 MB held
  1.2 million purchases.

### Tried, with nothing found
- Replacing an emergency rule just before and at its deadline, 20 rules expiring while the server was
  down, and the clock set back by 30 s and 2 h in a trial, and by 5 h across a restart.
- Six replays, and then 24 pages of changes, at once over a million purchases and 200 rules. All
  finished, and no live purchase waited over 40 ms.
- With memory full: rejecting, withdrawing, ratifying, a kill, a restart and replacing the admin.
- Floods of sign-ups and wrong passwords, and paging and replacing the admin among 600 members.
- Odd changes, which a proposal and a correction treated alike, odd queries, dates before the year 1,
  a leap second, and a batch sent twice.
- A data folder reached through a link, and one replaced while in use, where writes then got 503.

Not tried: backups, and running behind a proxy.
