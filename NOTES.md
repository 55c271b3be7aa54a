# Notes

## Open questions
None.

## Decided
SPEC.md is a brief, and the owner has settled these.

- **A review stops fraud.** The reviewer is assumed to get it right. Fraud sent to review counts as
  caught, and an honest purchase sent to review counts as work, not as blocked. So turning a review
  into a decline earns no credit for fraud.
- **A peer is an analyst** other than the author. A manager can't stand in for one.
- **Everyone who corrected a change stays its author,** even after a later correction, since that
  may have kept most of what they wrote. So if only two analysts are on hand, and one corrects the
  other's change, it has no peer until a third comes.
- **Correcting just the reason calls for no new approvals.** The change is the same, so its backtest
  and a waiting approval stay, and whoever corrected the reason may still approve.
- **Results are fresh** if they are the proposal's latest replay, under 24 hours old, against the
  list that is live now, and no outcome has come in since for a purchase that the change decides
  differently. For promotion they cover only purchases made during the trial, and an outcome also
  counts if the change would decide its purchase differently without the emergency rules that are
  waiting at the approval.
- **The approvers judge whether results are good enough,** and a proposal's terms are how they agree
  on that beforehand. Beyond any terms, the service asks only that the replay covered one known
  outcome, which may be for a purchase that the change doesn't touch, and may have been taken back
  since. So without terms, a trial has no minimum length, and a rule can go live though none of the
  purchases that it would block has a known outcome.
- **`hidden_by_emergency` leaves out all the waiting emergency rules at once,** and stays that way.
  So it misses a decision that changes only if one of them is ratified and another goes.
- **The admin is trusted.** They can't approve anything, but they hand out the roles, and the service
  can't tell if two accounts belong to one person, or that two names look alike.
- **The machine's clock is trusted.** If it's set back, results stay fresh, an emergency rule that
  hasn't yet expired stays in force, and a manager waits after a rejection, for that much longer. If
  it's set back by over a minute, a card's windows also miss its earlier purchases until the clock
  catches up with them. A trial's hours go by the clock too, and are 0 while it's behind the start.
- **Passwords can't be changed.** A new `ADMIN_PASSWORD` is ignored unless `ADMIN_NAME` is new too.
- **Data is kept for good,** in memory. Once that's three quarters full, purchases and emergency
  rules get 507. A reviewer's proposals can add about 120 MB a day, either then or as they're
  corrected later. Nothing limits the feed or a manager's emergency rules, and anyone may add 600
  accounts an hour from one address.
- **There's no target for how long a live purchase waits.** It waits for other writes, which took
  0.7 s for a batch whose cards had 2 million transactions, and 1.2 s for an approval, even a refused
  one, with 200 of the largest rules and 10,000 new outcomes.
- **A card keeps its limit of 10,000 transactions.** The next gets 409 and no decision, and so does
  every later one, even under an emergency rule. Declined attempts count, so an attack can bring that
  about.

## What must always hold
1. A replayed decision never uses anything that happened, or became known, after the purchase.
2. A rule gets no credit for fraud that the existing list already stops.
3. A purchase whose outcome is unknown never counts as honest or as fraud.
4. No ordinary change goes on trial, or goes live, unless a peer and a risk manager approved that
   step: two different people, neither of them its author. Whoever corrects a change is an author of
   it too, and an approval counts only for the change that it was given for.
5. A change is promoted only on fresh results from its own trial. They miss no outcome that bears on
   it, with or without the unratified emergency rules.
6. A rule that is only proposed or on trial never affects a real purchase.
7. An emergency rule applies at once, and stops at its deadline unless a second manager ratified it.
8. A live rule stays in the list, in its place, until a change that names it is promoted.
9. Nobody but a manager changes the live list on their own word.
10. No change is promoted on results in which an unratified emergency rule hid a decision that it
    changes, or on figures that wouldn't be the same with those rules all left out.
11. A manager starts no emergency rule within 24 hours of having one rejected.
12. Once a new admin has been added, no earlier admin can hand out a role.
13. A change with terms is promoted only on a replay of its trial that meets them all, however that
    replay's unknown outcomes turn out.
14. A proposal's terms never change, so those approved for the trial are the ones that judge it.
15. With nothing new in between, the list of changes holds exactly the purchases that a replay
    decides differently, each once.
16. Once a proposal has left the stage `proposed`, its change and its reason never change. Nor do an
    emergency rule's.
17. A correction alters nothing in the live list or in any other proposal, and a refused one saves
    nothing.
18. A proposal's results are always those of the change that it has now.
19. No purchase is refused because of an `Idempotency-Key`, and none is recorded twice.
20. A purchase has the same facts however its card's history was batched.

## Other rules
- A window includes the purchase being decided and declined attempts, but not a purchase that is
  exactly the window's length old. A declined attempt also counts as a visit to its shop.
- Purchases at the same instant see those that were recorded before them. A live purchase sees
  every outcome that was saved before it. A loaded one sees only those dated before it, and not one
  that became known at its very instant.
- A purchase that is sent again with the same id and details gets its first answer.
- A batch of history is saved whole or not at all. Within a batch, order matters only for purchases
  at the same instant. Across batches, each card's history has to come oldest first.
- History that is loaded after a live purchase doesn't change that purchase's facts.
- An emergency rule goes to the top of the list, and stays there if it's ratified. Until then its
  author can withdraw it while they're a manager, and any other manager can reject it. It doesn't
  end with its author's role.
- An emergency rule may have any action, including `allow`.
- Each rejection of an emergency rule starts its own 24 hours, and at exactly 24 hours its author may
  declare again. Neither a restart nor a change of role ends the wait. Their other emergency rules
  stay in force, and they can do everything else that a manager can.
- With 200 live rules, an emergency rule still starts, but can't be ratified until one is removed.
- The peer and the manager may approve in either order. A new replay discards an approval that was
  waiting for its partner, so both always approve the same results.
- Of two replays that overlap, the slower is refused if the other saw more purchases or outcomes.
- A trial's results come from replaying its live purchases against the list as it is now, so a trial
  needn't start again when the list changes. History that is loaded meanwhile is no part of it.
- `hidden_by_emergency` refuses an approval only if there's no other reason to distrust the replay,
  and `terms_not_met` comes after that. Results that an earlier release saved keep their count, or
  show 0 if it had none, and can be approved on it while fresh.
- A null gets 400, as `terms` or as one of them, so that a client's slip can't drop a term unseen.
- The list of changes starts again at its first page if it's given a cursor that it can't read, such
  as one from before the trial began.
- If the rule that a change names leaves the list once its trial has begun, it has to be proposed
  anew.
- A correction that only reorders a condition's shops, categories or countries has the same change.
- Whoever corrected someone else's proposal can still reject it.
- Results also go stale once more than 10,000 transactions of any kind have had an outcome reported.
- When someone's role changes, their approvals that are still waiting for a partner are discarded,
  and a write of theirs that is still under way is refused.
- Data from an earlier release can have several admins. They all stay until a start adds a new one.
