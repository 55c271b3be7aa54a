# Fraud Rule Promotion

This is an HTTP service for a card issuer. It decides whether to allow, review or decline each
purchase by an ordered list of fraud rules. It makes sure that an ordinary change to that list is
measured and approved before it affects anyone.

The service measures a change by a **replay**, which runs stored purchases through the list with and
without the change. It counts the extra fraud that is caught, the honest purchases that are blocked,
and the review work that is added. A change then takes these steps:

1. An analyst or a risk manager **proposes** it. They may add **terms**, which are targets that it
   will have to meet before it goes live.
2. It's replayed on all the stored purchases, which is called its **backtest**.
3. A manager and a **peer** approve the backtest. A peer is an analyst, and neither of the two may
   be an author of the change. That starts its **trial**, which is silent: the change still affects
   no purchase.
4. It's replayed on the purchases made during the trial. Once a manager and a peer approve those
   results, the change is **promoted**, and is live.

A manager can also declare an **emergency rule**, which starts at once. It expires after 24 hours,
unless a second manager **ratifies** it.

Purchases come from the issuer's own system, which is called the **feed**. It later reports each
one's **outcome**, which is fraud or honest. Until then the outcome is unknown, and counts as
neither.

NOTES.md has the rules that must always hold, and the finer points that this page leaves out.

## Running it
Build the server, and start it with a name and a password for its admin:

    stet build
    ADMIN_NAME=root ADMIN_PASSWORD='a long password' tmp/main

It listens on 127.0.0.1:8080 and keeps its data in data/. `HOST`, `PORT` and `DATA` change those.

Run this in another shell, while the server has no data yet. It takes a rule all the way to live
use, and prints what the comments at the ends of its lines show. It needs curl 7.82 or later.

```sh
post() { curl -s "127.0.0.1:8080$2" -H "Authorization: Bearer $1" --json "$3"; }
put() { curl -s -X PUT "127.0.0.1:8080$2" -H "Authorization: Bearer $1" --json "$3"; }
field() { grep -o "\"$1\":\"[^\"]*" | tail -1 | cut -d'"' -f4; }
enter() { curl -s "127.0.0.1:8080$1" --json '{"name":"'$2'","password":"a long password"}'; }

# The admin gives four accounts their roles.
root=$(enter /login root | field token)
hire() {
  joined=$(enter /join $1)
  put $root /members/$(echo "$joined" | field id)/role '{"role":"'$2'"}' > /dev/null
  echo "$joined" | field token
}
feed=$(hire feed feed) ann=$(hire ann analyst) pat=$(hire pat analyst) mia=$(hire mia manager)

# The feed loads two past purchases, and the second was fraud.
sale='{"card":"c1","shop":"gems","category":"5944","country":"US","channel":"online","cents":9000}'
post $feed /history '{"transactions":[
  {"id":"h1","at":"2026-05-01T10:00:00Z","purchase":'$sale'},
  {"id":"h2","at":"2026-05-01T10:02:00Z","purchase":'$sale',
   "report":{"outcome":"fraud","known_at":"2026-05-09T00:00:00Z"}}]}'
echo                # {"loaded":2}

# Ann proposes a rule. Pat and Mia approve its backtest, which starts its trial.
id=$(post $ann /proposals '{"reason":"Stolen cards are spent fast.","change":{"type":"add","rule":{
  "name":"Burst at unfamiliar shops","action":"decline",
  "when":[{"type":"unfamiliar_purchases","at_least":2,"within":"hour"}]}}}' | field id)
replay_and_approve() {
  replay=$(post $ann /proposals/$id/replay '{}' | field replay_id)
  for who in $pat $mia; do
    post $who /proposals/$id/approve '{"replay_id":"'$replay'"}' | field stage
  done
}
replay_and_approve  # proposed, trial

# The trial meets a fraud. They approve those results too, and the rule goes live.
sale=$(echo "$sale" | sed s/gems/gold/)
buy() { post $feed /transactions '{"id":"'$1'","purchase":'$sale'}' | field action; }
buy t1; buy t2      # allow, allow: the trial is silent
put $feed /transactions/t2/outcome '{"outcome":"fraud"}'
replay_and_approve  # trial, live
buy t3              # decline
```

## Accounts
Anyone may `POST /join` or `POST /login` with a `name` and a `password`, and gets a `token` to send
as a bearer token. `POST /logout` ends that token. A member can do nothing else until the admin
gives them a role, which is `feed`, `analyst` or `manager`. Analysts and managers are both
**reviewers**.

### Replacing the admin
If the admin's password leaks or is lost, restart with a new `ADMIN_PASSWORD`, and an `ADMIN_NAME`
that no admin or member has had. Every earlier admin then becomes `unassigned`, and their tokens
lose the admin's powers. If the name is unset or isn't new, or the password is refused, the server
starts with nobody's role changed. So log in as the new admin to be sure.

Other members keep their roles, including any that a thief handed out. So the new admin should then
check everyone's role in `GET /members`.

## Routes
Requests and replies are JSON. An error has an `error` code and a `message`. A list takes `limit`
and `cursor`, and has `items` and the `next` cursor.

| Route | Who | What it does |
|-|-|-|
| `GET /members` | admin | Lists the members |
| `PUT /members/:id/role` | admin | Sets `role` to `feed`, `analyst`, `manager` or `unassigned` |
| `POST /history` | feed | Loads a batch of past `transactions` |
| `POST /transactions` | feed | Decides a `purchase` that is happening now |
| `PUT /transactions/:id/outcome` | feed | Sets `outcome` to `fraud`, `honest` or `unknown` |
| `GET /transactions/:id` | reviewer | Shows it, with the facts that were known at its time |
| `GET /rules` | reviewer | Shows the live list |
| `POST /proposals` | reviewer | Proposes a `change`, for a `reason`, with optional `terms` |
| `GET /proposals`, `/proposals/:id` | reviewer | Shows results and approvals. The list takes `stage` |
| `POST /proposals/:id/correct` | reviewer | Replaces its `change` and `reason`, before its trial |
| `POST /proposals/:id/replay` | reviewer | Replays all transactions, or on trial, the trial's |
| `GET /proposals/:id/changes` | reviewer | Lists the purchases that a replay would decide differently. It takes `outcome` |
| `POST /proposals/:id/approve` | reviewer | Approves the next step, on the results in `replay_id` |
| `POST /proposals/:id/withdraw`, `/reject` | reviewer | Ends it, as its proposer or as someone else |
| `POST /emergencies` | manager | Starts a `rule` at once, for a `reason` |
| `POST /proposals/:id/ratify` | manager | Makes another manager's emergency rule last |

If a signed-in caller repeats a write under the same `Idempotency-Key` header within a day, it gets
its first answer and isn't done again. The exception is `POST /transactions`, which takes no notice
of that header.

## What the feed has to do
**Send each purchase as it happens,** with an id of its own, and act on the `decision` in the reply.
It's safe to send one again, since a purchase with the same id and details gets its first answer.

**Report each outcome** once it's known. An outcome can be corrected later.

**On a 401, log in again and resend the purchase** with the same id. It was neither decided nor
recorded. A token ends 30 days after its login, even in daily use. A login beyond an account's limit
on tokens also ends the one that has gone unused the longest.

**If a card is full, treat the refusal as a decline, and have the card replaced.** Each new purchase
on it gets 409, "That card has too many transactions.", and no decision, even under an emergency
rule. Declined attempts count toward a card's limit, so an attack can fill it.

**Load each card's history oldest first.** A batch is saved whole or not at all. Within a batch,
order matters only for purchases at the same instant.

History can be loaded by card or in order of date. A million purchases on 1,000 cards take about 10
seconds by card, and 25 by date. So that a batch needn't read its cards' histories again, it leaves
a summary in memory of each card that already had 100 transactions. That lasts until the card's next
live purchase or report, or a restart. Summaries added a fifth to the memory for that million, whose
cards had 50 shops each. If every purchase is at a new shop, loading by date takes about a minute
and up to three times the memory. If that isn't there, a batch gets 503 or 507. Then restart the
server, and load the rest by card.

## Rules and changes
A rule has a `name`, an `action` and a list of conditions, `when`. The first rule whose conditions
all hold decides the purchase, with `allow`, `review` or `decline`. If none does, the purchase is
allowed. A condition sees only the purchase and its **facts**, which are what was known of its card
at its own time.

| A condition's `type` | Its fields |
|-|-|
| `amount_at_least`, `amount_below` | `cents` |
| `shop_in`, `category_in` | `shops`, `categories` |
| `country_in`, `country_not_in` | `countries` |
| `online`, `in_store`, `known_fraud_on_card` | none |
| `familiar_shop`, `unfamiliar_shop` | none. A shop is familiar 24 hours after the card's first visit |
| `purchases`, `unfamiliar_purchases`, `cents_spent` | `at_least`, and `within`: `ten_minutes`, `hour`, `day` or `week` |

A change's `type` is `add`, `replace` or `remove`. An addition puts a `rule` at the end of the list,
or `before` another rule's id. A replacement puts a `rule` in the place of `rule_id`, and a removal
takes out `rule_id`. A rule's id is that of its proposal.

## A replay's results
A proposal shows its latest results as its `backtest` and its `trial`. An approval names the results
that it's for by their `replay_id`.

A replay's `impact` has `extra_fraud_caught`, `honest_blocked` and `reviews_added`, and their
opposites `fraud_let_through`, `honest_unblocked` and `reviews_saved`. It also counts the `fraud`,
`honest` and `unknown` purchases that it covered, and as `unknown_changed` the unknown ones that the
change decides differently. `examples` has up to 20 changed decisions.

`GET /proposals/:id/changes` lists all of those, as a replay run now would find them: by id for a
backtest, and oldest first on trial. With `outcome=unknown` they're the ones to chase, and `fraud`
or `honest` works too. While the stage and the live list stay the same, paging repeats no purchase,
and skips none that belonged throughout. It saves nothing, and is refused wherever a replay would
be.

Only **fresh** results can be approved. They are the proposal's latest replay, under 24 hours old,
against the list that is live now, and no outcome has come in since for a purchase that the change
decides differently. If an approval gets 409 because they aren't, replay the proposal again.

## Terms and scorecards
Fraud is reported sooner than honest purchases, so a young trial flatters a bad rule. A proposal's
`terms` say beforehand what its trial has to show, as in
`{"min_hours":48,"max_honest_blocked_per_10k":300}`. They never change, and an emergency rule can't
have any. Give one or more, each a whole number that isn't negative.

| Term | What it limits |
|-|-|
| `min_hours` | Whole hours from the approval that started the trial to the replay |
| `min_purchases` | Purchases covered, whatever their outcome |
| `min_fraud_caught` | The count of `extra_fraud_caught` |
| `max_fraud_let_through_per_10k` | The count of `fraud_let_through` |
| `max_honest_blocked_per_10k` | The count of `honest_blocked` |
| `max_reviews_added_per_10k` | `reviews_added` |

A rate holds if its count times 10,000 is at most its limit times the purchases covered. Exactly
reaching any limit holds.

Each replay of a proposal with terms saves a `scorecard`, with a row for each term given, in that
order. A backtest's leaves out `min_hours`. A row has its `term` and `limit`, and:
- `known`, the count on today's outcomes.
- `could_reach`, which adds each unknown purchase that would count if it turned out to be fraud or,
  for honest purchases blocked, honest.
- `status`, which is `met` if the term holds at both numbers, `missed` if at neither, and otherwise
  `unsettled`.

Approving a trial's replay gets 409 `terms_not_met` unless every row is `met`. A scorecard never
changes, but the trial goes on, so replay again once there are more hours, purchases or outcomes. A
backtest's scorecard never holds up starting a trial.

## Corrections
Any reviewer can correct a proposal, any number of times, by sending a whole `change`, of any type,
and a `reason`. It keeps its id, `proposed`, its terms and its place in the list of proposals, and
shows the `by` and `at` of its latest correction as `corrected`. Earlier wordings aren't kept, and
corrections don't count as proposals. Sending what it already says gets 200 and saves nothing. Even
then, it gets 409 `wrong_stage` unless its stage is `proposed`, and next 409 `no_such_rule` if the
change names a rule that isn't in the list.

If the change itself is different:
- The backtest is discarded, with any approval that was waiting, so replay it again. A replay that
  was under way gets 409 `change_corrected`.
- Whoever corrected it is one of its authors from then on, and gets 403 `own_proposal` on approving
  either step. Only whoever proposed it can withdraw it.

Correcting just the reason does neither.

## Emergency rules
An emergency rule is a proposal at the stage `emergency`, until it's ratified, ended or expired.
Ratifying it needs no replay. It can still be replayed, against the list without it, and those
results show as its `backtest`, which nobody approves.

When an emergency rule is rejected, its author gets 409 `recently_rejected` on declaring any other
for the next 24 hours. Withdrawal and expiry start no wait, since an attack can outlast a day with
one manager on duty. So a manager can keep renewing a rule until another rejects it.

### What an unratified rule can hide
A replay takes emergency rules as part of the list, though one may be gone tomorrow. So each
purchase has two pairs of actions, without and with the change: one from the lists as they are, and
one with the unratified emergency rules all left out of both. `hidden_by_emergency` counts the
purchases, whatever their outcome, whose pairs aren't the same, and whose action the change alters
in at least one of them. An emergency rule's own replay leaves out only the others. If a trial's
count is above 0, approving it gets 409 `hidden_by_emergency`: replay again once the emergency rule
has been ratified or has gone. The count never holds up starting a trial or ratifying.

Approving a trial's replay gets 409 `outcomes_changed` if an outcome has come in since for one of
the trial's purchases whose action the change alters in either pair. That goes by the rules that are
unratified at the approval. Starting a trial looks only at the first pair.

The count leaves out all of those rules at once, so it misses a decision that changes only if one is
ratified and another goes. Say that one allows Brazil, one below it declines Brazil, and a change
allows Brazil between the two. The count is 0, yet the change matters once the first has gone and
the second is ratified.

## Limits
| What | The most |
|-|-|
| Rules in the list | 200 live ones, and 220 with the unratified emergency rules |
| Conditions in a rule | 10 |
| Shops, categories or countries in a condition | 100 |
| Characters in a rule's name, and in a reason | 100, and 2,000 |
| Characters in the id of a transaction, a card or a shop | 64 |
| Cents in a purchase | 100,000,000,000 |
| Transactions in a batch of history | 1,000 |
| Transactions on a card | 10,000 |
| Reports that change a transaction's outcome | 100 |
| A person's proposals in 24 hours, not counting emergency rules | 1,000 |
| A term's value | 1,000,000,000, or 10,000 for a rate |
| Items on a page of a list | 200 |
| Time for a replay, or for a page of changes | Two minutes |
| An account's tokens | 20, so an idle token ends after 20 more logins |
| A caller's idempotency keys in a day | 100,000, and a new key beyond that gets 429 |

## What's proved, and what's tested
`stet prove` checks the proofs, and `stet test --scripts` runs the tests.

The proofs take the store's and the HTTP library's word for what they do, and believe the machine's
clock. They cover calls that return, and say nothing of rows saved before a rule was written. Those
about a purchase's facts and decision rely on `State.record_live` and `State.record_loaded` being
the only ways to add one, and on each start beginning with no summaries.

**These are proved,** for every input and through every route:
- A purchase is saved with the facts that follow from all of its own card's stored transactions, at
  its own time, and they're never rewritten. A loaded purchase's don't depend on a later purchase,
  or on an outcome that became known later. A live one knows of every outcome that was saved before
  it. A live purchase, and a report on a stored one, can't be backdated.
- A card's summary is never out of date, and gives the same facts as its whole history.
- A live purchase is saved with the decision of the first rule that matches. The rules are every
  live one, and every emergency one before its deadline, in the list's order, and no others.
- A live rule leaves the list only when a change that names it is promoted. A promoted change lands
  where it said that it would, and an emergency rule goes to the top.
- A replay compares the live list with and without the change, and decides from just the purchase
  and its saved facts. It takes each stored transaction once, or on trial, each live purchase since
  the trial began, and no others. The figures that the proposal keeps are the totals over those.
- Over a whole replay, fraud that the rest of the list stops earns no credit, and unknown outcomes
  move no figure about fraud or honest purchases.
- `hidden_by_emergency` counts exactly the purchases described above, and no change is promoted
  unless its trial's count is 0. Every other figure is then what it would have been with the
  emergency rules that were unratified at the replay all left out.
- A proposal takes its steps in order. It's on trial, or live, only with two approvals for each
  step, given in person by an analyst and a manager, neither of whom proposed it or ever corrected
  its change. The exception is an emergency rule that a second manager ratified before its deadline.
- A change and its reason can be corrected only at the stage `proposed`, so an emergency rule's
  never can. `corrected` says who last did that, and when. A correction doesn't alter who proposed
  the change, the live list or any other proposal.
- Correcting a change discards its results and approvals, and a replay is saved only if the proposal
  has the change that was replayed.
- A proposal's terms never change. A change with terms is promoted only if its trial's replay meets
  them all, however that replay's unknown outcomes turn out. Its hours run from the approval that
  started the trial.
- A scorecard has a row for each term given, in order, but none for a backtest's hours. A trial's
  rows are all `met` exactly when every term holds, both on the outcomes that the replay knew and if
  its unknown purchases all turn out for the worst.
- An approval is saved only for the proposal's latest replay at that stage. That replay is under 24
  hours old, ran against the list that is live now, and saw the last report on each of the stage's
  purchases that the change decides differently. For a trial, that's with or without the emergency
  rules that are unratified at the approval. New purchases with no report don't make it stale.
  Ratifying an emergency rule needs no replay.
- A replay never replaces one of the same change and stage that saw more purchases or reports.
- Only a manager declares an emergency rule, and its deadline is 24 hours away and never moves. Only
  whoever made a proposal withdraws it, and only someone else rejects it.
- No manager starts an emergency rule within 24 hours of having one rejected.
- A rule joins or leaves the list only by a manager's own request, a promotion or an expiry.

**It isn't proved, and isn't always so,** that a change's figures and terms still hold if one
unratified emergency rule is ratified and another goes, or if its replay was saved by an earlier
release, which counted fewer purchases as hidden.

**These are checked as the server runs,** where a failure saves nothing:
- Only the feed changes transactions, and the caller still has the role that they were let in with.
- Loaded history isn't in the future, and has no outcome from before its purchase.
- An emergency rule isn't marked as expired early, and rules that stay in the list keep their order.
- A trial's replay meets no purchase twice. The proof that it counts each once relies on this.
- The list, a card's transactions, a transaction's reports and a person's proposals stay within
  their limits.

**These are only tested:**
- Each condition means what it says, a rule needs all of its conditions, and valid requests are
  accepted, up to their limits.
- What's saved is what was sent, a batch is recorded oldest first, and replies show what's saved. A
  replay's `examples` are among those replies.
- A scorecard's row shows the right numbers, and one that isn't `met` is rightly `missed` or
  `unsettled`.
- The list of changes has just the purchases that a replay covers and decides differently, each once
  and in order, across pages. All that's proved is that each item is a stored purchase that the
  change decides differently, with the outcome that was asked for.
- A correction's refusals come in the order given, and a refused or repeated one writes nothing.
  That a proposal from an earlier release opens and can be corrected was tried by hand, on its real
  data.
- An idempotency key makes no difference to a purchase, and a token ends when this page says.
- An expired rule is marked as such, and a change of role discards waiting approvals.
- Adding an admin takes the role from every earlier one, in the same save.
- Loading by date doesn't slow down much as histories grow. slow/history_order.stet, which is run by
  hand, times a million purchases both ways.
- Each route refuses the roles that it isn't for, and saved data survives races and crashes.

Generated tests also take the server and a plain model through purchases, batches, changed outcomes,
corrections, trials, each kind of promotion, emergencies and crashes. They compare every decision,
fact, figure, scorecard, list of changes and refusal.
