# Notes

## Open questions
None.

## What must always hold
1. A replayed decision never uses anything that happened, or became known, after the purchase.
2. A purchase has the same facts however its card's history was batched.
3. A rule gets no credit for fraud that the existing list already stops.
4. A purchase whose outcome is unknown never counts as honest or as fraud.
5. No ordinary change goes on trial, or goes live, unless a peer and a risk manager approved that
   step: two different people, neither of whom proposed the change or ever corrected it. A
   proposal's results and approvals are always those of the change that it has now.
6. A change is promoted only on fresh results from its own trial, which owe nothing to the
   unratified emergency rules. They miss no outcome that bears on the change, with or without those
   rules. None of those rules hid a decision that it changes, and its figures would be the same with
   them all left out.
7. A change with terms is promoted only on a replay of its trial that meets them all, however that
   replay's unknown outcomes turn out.
8. What was approved for a trial is what's tried and judged. A proposal's terms never change, and
   nor do its change and its reason once it has left the stage `proposed`. An emergency rule's
   never do.
9. A correction alters nothing in the live list or in any other proposal, and a refused one saves
   nothing.
10. A rule that is only proposed or on trial never affects a real purchase.
11. A live rule stays in the list, in its place, until a change that names it is promoted.
12. Nobody but a manager changes the live list on their own word.
13. An emergency rule applies at once, and stops at its deadline unless a second manager ratified
    it.
14. A manager starts no emergency rule within 24 hours of having one rejected.
15. With nothing new in between, the list of changes holds exactly the purchases that a replay
    decides differently, each once.
16. No purchase is refused because of an `Idempotency-Key`, and none is recorded twice.
17. Once a new admin has been added, no earlier admin can hand out a role.

## Other rules

### Purchases and their facts
- A window includes the purchase being decided and declined attempts, but not a purchase that is
  exactly the window's length old. A declined attempt also counts as a visit to its shop, even if it
  was fraud.
- Purchases at the same instant see those that were recorded before them. A live purchase sees
  every outcome that was saved before it. A loaded one sees only those dated before it, and not one
  that became known at its very instant.
- History that is loaded after a live purchase doesn't change that purchase's facts.

### Replays
- A review stops fraud, since the reviewer is assumed to get it right. Fraud sent to review counts
  as caught, and an honest purchase sent to review counts as work, not as blocked. So turning a
  review into a decline earns no credit for fraud.
- A trial's results come from replaying its live purchases against the list as it is now, so a trial
  needn't start again when the list changes. History that is loaded meanwhile is no part of it.
- If the rule that a change names leaves the list once its trial has begun, it has to be proposed
  anew.
- Of two replays that overlap, the slower is refused if the other saw more purchases or outcomes.
- The list of changes starts again at its first page if it's given a cursor that it can't read, such
  as one from before the trial began.

### Approvals
- The peer and the manager may approve in either order. A new replay discards an approval that was
  waiting for its partner, so both always approve the same results.
- Results stop being fresh once more than 10,000 transactions of any kind, even loaded ones, have
  had an outcome reported since the replay.
- The approvers judge whether results are good enough. Beyond any terms, the service asks only that
  the replay covered one known outcome, which may be for a purchase that the change doesn't touch,
  and may have been taken back since. So without terms, a trial has no minimum length, and a rule
  can go live though none of the purchases that it would block has a known outcome.
- `hidden_by_emergency` refuses an approval only if there's no other reason to distrust the replay,
  and `terms_not_met` comes after that. Results that an earlier release saved keep their count, or
  show 0 if it had none, and can be approved on it while fresh.
- A null gets 400, as `terms` or as one of them, so that a client's slip can't drop a term unseen.

### Corrections
- If only two analysts are on hand, and one corrects the other's change, it has no peer until a
  third comes, even if the change is then put back as it was.
- A correction that only reorders a condition's shops, categories or countries has the same change.
- Whoever corrected someone else's proposal can still reject it.

### Emergency rules
- An emergency rule may have any action, including `allow`.
- It goes to the top of the list, and stays there if it's ratified. Until then its author can
  withdraw it while they're a manager, and any other manager can reject it. It doesn't end with its
  author's role.
- Each rejection starts its own 24 hours, and at exactly 24 hours the rule's author may declare
  again. Neither a restart nor anyone's change of role ends the wait. Their other emergency rules
  stay in force, and they can do everything else that a manager can.
- With 200 live rules, an emergency rule still starts, but can't be ratified until one is removed.
- One manager's emergency rules can take all the room that's left in the list. Another's then gets
  409 until one of them ends.

### Accounts
- The admin is trusted. They can't approve anything, but they hand out the roles, and the service
  can't tell if two accounts belong to one person, or that two names look alike.
- When someone's role changes, their approvals that are still waiting for a partner are discarded,
  and a write of theirs that is still under way is refused.
- Passwords can't be changed.
- Data from an earlier release can have several admins. They all stay until a start adds a new one.

### The clock, memory and waiting
- The machine's clock is trusted. If it's set back, results stay fresh, an emergency rule that
  hasn't yet expired stays in force, and a manager waits after a rejection, for that much longer. If
  it's set back by over a minute, a card's windows also miss its earlier purchases until the clock
  catches up with them. A trial's hours go by the clock too, and are 0 while it's behind the start.
- Data is kept for good, in memory. Once that's three quarters full, purchases and emergency rules
  get 507, though `/healthz` still answers 200. A limit of 256 MB held 1.2 million purchases. No
  quota limits the feed or a manager's emergency rules, and anyone may add 600 accounts an hour from
  one address.
- One reviewer can take half of memory, with the replies that are kept for their idempotency keys.
  Under a limit of 1 GB, 16,000 unchanged corrections of the largest rule, each with a new key, took
  the server to 480 MB in 31 s, and a restart didn't free it. Replays do the same. It grew no
  further, and purchases were still decided. A reviewer's proposals can also add about 120 MB a day
  for good, either then or as they're corrected later.
- There's no target for how long a live purchase waits. It waits for other writes, which took 0.7 s
  for a batch whose cards had 2 million transactions. An approval, even a refused one, has held a
  purchase for 3 s, with 200 of the largest rules that each failed only on its last condition.
- Once a backtest takes longer than a replay may, no trial can start, not even to remove a rule. A
  million purchases took 12 s through 200 ordinary rules, and got 503 with 200 of the largest.
