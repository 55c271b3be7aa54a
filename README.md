# Fraud Rule Promotion

An HTTP service that moves card fraud rules from proposal, through a silent trial, to live use. It
judges a change by replaying transactions through the ordered rule list with and without it.

    proposed --(backtest, peer + manager)--> trial --(fresh results, peer + manager)--> live
    emergency --(a second manager, within 24 hours)--> live, or else expired

NOTES.md has the rules that must always hold, and the finer points that this page leaves out.

## Running it

    stet build
    ADMIN_NAME=root ADMIN_PASSWORD='a long password' tmp/main

It listens on 127.0.0.1:8080 and keeps its data in data/. `HOST`, `PORT` and `DATA` change those.
This takes a rule all the way to live use, in another shell:

```sh
post() { curl -s "127.0.0.1:8080$2" -H "Authorization: Bearer $1" --json "$3"; }
put() { curl -s -X PUT "127.0.0.1:8080$2" -H "Authorization: Bearer $1" --json "$3"; }
field() { grep -o "\"$1\":\"[^\"]*" | tail -1 | cut -d'"' -f4; }
enter() { curl -s "127.0.0.1:8080$1" --json '{"name":"'$2'","password":"a long password"}'; }

root=$(enter /login root | field token)
hire() {
  joined=$(enter /join $1)
  put $root /members/$(echo "$joined" | field id)/role '{"role":"'$2'"}' > /dev/null
  echo "$joined" | field token
}
feed=$(hire feed feed) ann=$(hire ann analyst) pat=$(hire pat analyst) mia=$(hire mia manager)

sale='{"card":"c1","shop":"gems","category":"5944","country":"US","channel":"online","cents":9000}'
post $feed /history '{"transactions":[
  {"id":"h1","at":"2026-05-01T10:00:00Z","purchase":'$sale'},
  {"id":"h2","at":"2026-05-01T10:02:00Z","purchase":'$sale',
   "report":{"outcome":"fraud","known_at":"2026-05-09T00:00:00Z"}}]}'

id=$(post $ann /proposals '{"reason":"Stolen cards are spent fast.","change":{"type":"add","rule":{
  "name":"Burst at unfamiliar shops","action":"decline",
  "when":[{"type":"unfamiliar_purchases","at_least":2,"within":"hour"}]}}}' | field id)
replay_and_approve() {
  replay=$(post $ann /proposals/$id/replay '{}' | field replay_id)
  for who in $pat $mia; do
    post $who /proposals/$id/approve '{"replay_id":"'$replay'"}' | field stage
  done
}
replay_and_approve  # proposed, trial

sale=$(echo "$sale" | sed s/gems/gold/)
buy() { post $feed /transactions '{"id":"'$1'","purchase":'$sale'}' | field action; }
buy t1; buy t2      # allow, allow: the trial is silent
put $feed /transactions/t2/outcome '{"outcome":"fraud"}'
replay_and_approve  # trial, live
buy t3              # decline
```

### Replacing the admin
If the admin's password leaks or is lost, restart with a new `ADMIN_PASSWORD`, and an `ADMIN_NAME`
that no admin or member has had. Every earlier admin then becomes `unassigned`, and their tokens lose
the admin's powers. If the name is unset or isn't new, or the password is refused, the server starts
with nobody's role changed. So log in as the new admin to be sure.

Other members keep their roles, including any that a thief handed out. So the new admin should then
check everyone's role in `GET /members`.

## Routes
Anyone may `POST /join`, `/login` and `/logout`, but can do nothing else until the admin gives them a
role. A reviewer is an `analyst` or a `manager`. An error has an `error` code and a `message`. A list
takes `limit` and `cursor`, and has `items` and the `next` cursor.

| Route | Who | What it does |
|-|-|-|
| `GET /members` | admin | Lists the members |
| `PUT /members/:id/role` | admin | Sets `role` to `feed`, `analyst`, `manager` or `unassigned` |
| `POST /history` | feed | Loads up to 1,000 past `transactions` |
| `POST /transactions` | feed | Decides a `purchase` that is happening now |
| `PUT /transactions/:id/outcome` | feed | Sets `outcome` to `fraud`, `honest` or `unknown` |
| `GET /transactions/:id` | reviewer | Shows it, with the facts that were known at its time |
| `GET /rules` | reviewer | Shows the live list |
| `POST /proposals` | reviewer | Proposes a `change`, for a `reason`, with optional `terms` |
| `GET /proposals`, `/proposals/:id` | reviewer | Shows results and approvals. The list takes `stage` |
| `POST /proposals/:id/correct` | reviewer | Replaces its `change` and `reason`, before its trial |
| `POST /proposals/:id/replay` | reviewer | Replays all transactions, or on trial, the trial's |
| `GET /proposals/:id/changes` | reviewer | Lists the purchases that a replay would decide differently. It takes `outcome` |
| `POST /proposals/:id/approve` | reviewer | Approves the next step, on the results in `replay_id` |
| `POST /proposals/:id/withdraw`, `/reject` | reviewer | Ends it, as its proposer or as someone else |
| `POST /emergencies` | manager | Starts a `rule` at once, for a `reason` |
| `POST /proposals/:id/ratify` | manager | Makes another manager's emergency rule last |

History can be loaded by card or in order of date. A million purchases on 1,000 cards take about 10
seconds by card, and 25 by date. So that a batch needn't read its cards' histories again, it leaves
a summary in memory of each card that already had 100 transactions. That lasts until the card's next
live purchase or report, or a restart. Summaries added a fifth to the memory for that million, whose
cards had 50 shops each. If every purchase is at a new shop, loading by date takes about a minute
and up to three times the memory. If that isn't there, a batch gets 503 or 507: restart, and load
the rest by card.

A token ends 30 days after its login, even in daily use. An account has at most 20 tokens, and a
further login ends the one that has gone unused the longest, so an idle token ends after 20 more
logins. A purchase then gets 401, and is neither decided nor recorded. **On a 401, the feed should
log in again and resend the purchase** with the same id.

`POST /transactions` takes no notice of an `Idempotency-Key` header, since a purchase's id already
makes a repeat safe. Any other write by a signed-in caller, if it's repeated under its key within a
day, gets its first answer and isn't done again. Each caller may use 100,000 keys a day, and a new
key beyond that gets 429.

## Rules and results
The first rule whose conditions all hold decides: `allow`, `review` or `decline`. If none does, the
purchase is allowed. A rule's id is that of its proposal. A change's `type` is `add` (a `rule`, at the
end or `before` another's id), `replace` (`rule_id` with `rule`) or `remove` (`rule_id`).

| A condition's `type` | Its fields |
|-|-|
| `amount_at_least`, `amount_below` | `cents` |
| `shop_in`, `category_in` | `shops`, `categories` |
| `country_in`, `country_not_in` | `countries` |
| `online`, `in_store`, `known_fraud_on_card` | none |
| `familiar_shop`, `unfamiliar_shop` | none. A shop is familiar 24 hours after the card's first visit |
| `purchases`, `unfamiliar_purchases`, `cents_spent` | `at_least`, and `within`: `ten_minutes`, `hour`, `day` or `week` |

A replay's `impact` has `extra_fraud_caught`, `honest_blocked` and `reviews_added`, and their
opposites `fraud_let_through`, `honest_unblocked` and `reviews_saved`. It also counts the `fraud`,
`honest` and `unknown` purchases that it covered, and as `unknown_changed` the unknown ones that the
change decides differently. `examples` has up to 20 changed decisions.

`GET /proposals/:id/changes` lists all of those, as a replay run now would find them: by id for a
backtest, and oldest first on trial. With `outcome=unknown` they're the ones to chase, and `fraud` or
`honest` works too. While the stage and the live list stay the same, paging repeats no purchase, and
skips none that belonged throughout. It saves nothing, and is refused wherever a replay would be.

Those figures take emergency rules as part of the list, though one may be gone tomorrow. So each
purchase has two pairs of actions, without and with the change: one from the lists as they are, and
one with the unratified emergency rules all left out of both. `hidden_by_emergency` counts the
purchases, whatever their outcome, whose pairs aren't the same, and whose action the change alters
in at least one of them. An emergency rule's own replay leaves out only the others. If a trial's
count is above 0, approving it gets 409 `hidden_by_emergency`: replay again once the emergency rule
has been ratified or has gone. The count never holds up starting a trial or ratifying.

Approving a trial's replay gets 409 `outcomes_changed` if an outcome has come in since for one of
the trial's purchases whose action the change alters in either pair. That goes by the rules that are
unratified at the approval. Starting a trial looks only at the first pair.

The count leaves out all of those rules at once, so it misses a decision that changes only if one is
ratified and another goes. Say that one allows Brazil, one below it declines Brazil, and a change
allows Brazil between the two. The count is 0, yet the change matters once the first has gone and
the second is ratified.

When an emergency rule is rejected, its author gets 409 `recently_rejected` on declaring any other
for the next 24 hours. Withdrawal and expiry start no wait, since an attack can outlast a day with
one manager on duty. So a manager can keep renewing a rule until another rejects it.

The list holds 200 live rules, and 220 with the emergency rules that are waiting to be ratified. A
rule holds 10 conditions, and a condition 100 values. A card may have 10,000 transactions, and a
transaction 100 reports. A person may make 1,000 proposals in 24 hours, not counting emergency
rules. A replay has two minutes, and so does a page of changes.

Once a card has 10,000 transactions, each new one gets 409, "That card has too many transactions.",
and no decision. The feed should treat that refusal as a decline, and have the card replaced.

## Corrections
Any reviewer can correct a proposal, any number of times, by sending a whole `change`, of any type,
and a `reason`. It keeps its id, `proposed`, its terms and its place in the list of proposals, and
shows the `by` and `at` of its latest correction as `corrected`. Earlier wordings aren't kept, and
corrections don't count as proposals. Sending what it already says gets 200 and saves nothing. Even
then, it gets 409 `wrong_stage` unless its stage is `proposed`, and next 409 `no_such_rule` if the
change names a rule that isn't in the list.

If the change itself is different:
- The backtest is discarded, with any approval that was waiting, so replay it again. A replay that
  was under way gets 409 `change_corrected`.
- Whoever corrected it is one of its authors from then on, and gets 403 `own_proposal` on approving
  either step. Only whoever proposed it can withdraw it.

Correcting just the reason does neither.

## Terms and scorecards
Fraud is reported sooner than honest purchases, so a young trial flatters a bad rule. A proposal's
`terms` say beforehand what its trial has to show, as in
`{"min_hours":48,"max_honest_blocked_per_10k":300}`. They never change, and an emergency rule can't
have any. Give one or more, each a whole number from 0 to 1,000,000,000, or to 10,000 for a rate.

| Term | What it limits |
|-|-|
| `min_hours` | Whole hours from the approval that started the trial to the replay |
| `min_purchases` | Purchases covered, whatever their outcome |
| `min_fraud_caught` | The count of `extra_fraud_caught` |
| `max_fraud_let_through_per_10k` | The count of `fraud_let_through` |
| `max_honest_blocked_per_10k` | The count of `honest_blocked` |
| `max_reviews_added_per_10k` | `reviews_added` |

A rate holds if its count times 10,000 is at most its limit times the purchases covered. Exactly
reaching any limit holds.

Each replay of a proposal with terms saves a `scorecard`, with a row for each term given, in that
order. A backtest's leaves out `min_hours`. A row has its `term` and `limit`, and:
- `known`, the count on today's outcomes.
- `could_reach`, which adds each unknown purchase that would count if it turned out to be fraud or,
  for honest purchases blocked, honest.
- `status`, which is `met` if the term holds at both numbers, `missed` if at neither, and otherwise
  `unsettled`.

Approving a trial's replay gets 409 `terms_not_met` unless every row is `met`. A scorecard never
changes, but the trial goes on, so replay again once there are more hours, purchases or outcomes. A
backtest's scorecard never holds up starting a trial.

## What's proved, and what's tested
The proofs take the store's and the HTTP library's word for what they do, and believe the machine's
clock. They cover calls that return, and say nothing of rows saved before a rule was written. Those
about a purchase's facts and decision rely on `State.record_live` and `State.record_loaded` being the
only code that adds one, and on each start beginning with no summaries.

**Proved,** for every input and through every route:
- A purchase is saved with the facts that follow from all of its own card's stored transactions, at
  its own time, and they're never rewritten. A loaded purchase's don't depend on a later purchase, or
  on an outcome that became known later. A live one knows of every outcome that was saved before it.
  A live purchase, and a report on a stored one, can't be backdated.
- A card's summary is never out of date, and gives the same facts as its whole history.
- A live purchase is saved with the decision of the first rule that matches. The rules are every
  live one, and every emergency one before its deadline, in the list's order, and no others.
- A live rule leaves the list only when a change that names it is promoted. A promoted change lands
  where it said that it would, and an emergency rule goes to the top.
- A replay compares the live list with and without the change, and decides from just the purchase
  and its saved facts. It takes each stored transaction once, or on trial, each live purchase since
  the trial began, and no others. The figures that the proposal keeps are the totals over those.
- Over a whole replay, fraud that the rest of the list stops earns no credit, and unknown outcomes
  move no figure about fraud or honest purchases.
- `hidden_by_emergency` counts exactly the purchases described above, and no change is promoted
  unless its trial's count is 0. Every other figure is then what it would have been with the
  emergency rules that were unratified at the replay all left out.
- A proposal takes its steps in order. It's on trial, or live, only with two approvals for each step,
  given in person by an analyst and a manager, neither of whom proposed it or ever corrected its
  change. The exception is an emergency rule that a second manager ratified before its deadline.
- A change and its reason can be corrected only at the stage `proposed`, so an emergency rule's
  never can. `corrected` says who last did that, and when. A correction doesn't alter who proposed
  the change, the live list or any other proposal.
- Correcting a change discards its results and approvals, and a replay is saved only if the proposal
  has the change that was replayed.
- A proposal's terms never change. A change with terms is promoted only if its trial's replay meets
  them all, however that replay's unknown outcomes turn out. Its hours run from the approval that
  started the trial.
- A scorecard has a row for each term given, in order, but none for a backtest's hours. A trial's
  rows are all `met` exactly when every term holds, both on the outcomes that the replay knew and if
  its unknown purchases all turn out for the worst.
- An approval is saved only for the proposal's latest replay at that stage. That replay is under 24
  hours old, ran against the list that is live now, and saw the last report on each of the stage's
  purchases that the change decides differently. For a trial, that's with or without the emergency
  rules that are unratified at the approval. New purchases with no report don't make it stale.
  Ratifying an emergency rule needs no replay.
- A replay never replaces one of the same change and stage that saw more purchases or reports.
- Only a manager declares an emergency rule, and its deadline is 24 hours away and never moves. Only
  whoever made a proposal withdraws it, and only someone else rejects it.
- No manager starts an emergency rule within 24 hours of having one rejected.
- A rule joins or leaves the list only by a manager's own request, a promotion or an expiry.

**Not proved, and not always so:** that a change's figures and terms still hold if one unratified
emergency rule is ratified and another goes, or if its replay was saved by an earlier release, which
counted fewer purchases as hidden.

**Checked as the server runs,** where a failure saves nothing:
- Only the feed changes transactions, and the caller still has the role that they were let in with.
- Loaded history isn't in the future, and has no outcome from before its purchase.
- An emergency rule isn't marked as expired early, and rules that stay in the list keep their order.
- A trial's replay meets no purchase twice. The proof that it counts each once relies on this.
- The limits on the list, on a card's transactions, on reports and on a person's proposals.

**Only tested:**
- What each condition means, that a rule needs all of its conditions, and that valid requests are
  accepted.
- That what's saved is what was sent, that a batch is recorded oldest first, and that replies show
  what's saved. A replay's `examples` are among those replies.
- The numbers that a scorecard's row shows, and whether one that isn't `met` is `missed` or
  `unsettled`.
- That the list of changes has just the purchases that a replay covers and decides differently, each
  once and in order, across pages. All that's proved is that each item is a stored purchase that the
  change decides differently, with the outcome that was asked for.
- The order of a correction's refusals, and that a refused or repeated one writes nothing. That a
  proposal from an earlier release opens and can be corrected was tried by hand, on its real data.
- That an idempotency key makes no difference to a purchase, and when a token ends.
- That an expired rule is marked as such, and that a change of role discards waiting approvals.
- That adding an admin takes the role from every earlier one, in the same save.
- That loading by date doesn't slow down much as histories grow. slow/history_order.stet, which the
  gate doesn't run, times a million purchases both ways.
- Who may call each route, and what survives races and crashes.

Random journeys also take the server and a plain model through purchases, batches, changed outcomes,
corrections, trials, each kind of promotion, emergencies and crashes. They compare every decision,
fact, figure, scorecard, list of changes and refusal.
