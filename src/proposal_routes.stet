// The routes that take a proposal through its life.
import error
import json { Json }
import server/http { Created, Reply, Request, Response, SignedIn }
import server/jobs
import server/saved_state { Tx }
import server/verbs { Verbs }
import ./access { Manager, Reviewer }
import ./paging { Page, PageSize }
import ./proposal { Proposal, Reason, Stage }
import ./proposal_view { ProposalView, view }
import ./purchase { Code }
import ./refusal { Refusal }
import ./replay { Example }
import ./rule { Rule }
import ./rule_list { Change, Entry }
import ./state { database, State }
import ./terms { AgreedTerms }
import ./transaction { Outcome }

pub fn add_routes(edit router: http.Router<Text>) {
  router.read("GET /rules", list_rules)
  router.read("GET /proposals", list)
  router.read("GET /proposals/:id", show)
  router.write("POST /proposals", propose)
  router.write("POST /proposals/:id/correct", correct)
  router.write("POST /proposals/:id/withdraw", withdraw)
  router.write("POST /proposals/:id/reject", reject)
  router.write("POST /emergencies", declare_emergency)
  router.write("POST /proposals/:id/ratify", ratify)

  // These run many transactions through the rule list.
  router.with(http.Options { time_limit: 120s, cpu: 5s }, group => {
    group.write("POST /proposals/:id/replay", run_replay)
    group.read("GET /proposals/:id/changes", list_changes)
    group.write("POST /proposals/:id/approve", approve)
  })

  router.background(() => {
    jobs.when_due(database, state => state.proposals.times(it => it.deadline), expire)
  })
}

data Search is http.Query { stage: Stage? = none, cursor: Text = "", limit: PageSize = 50 }

// The newest come first.
fn list(_: Reviewer, request: Request, search: Search) -> Page<ProposalView> {
  database.read(request, state => {
    page = if search.stage is some(stage) {
      state.proposals
        .all_with_key(it => it.stage, stage.name)
        .reversed()
        .page(search.cursor, search.limit, (id, row) => view(id, row))
    } else {
      state.proposals.all().reversed().page(search.cursor, search.limit, (id, row) => view(id, row))
    }

    Page { items: page.items, next: page.next }
  })
}

fn show(_: Reviewer, id: Str) -> ProposalView { view(id, database.state().proposal(id)) }

data NewProposal { change: Change, reason: Reason, terms: AgreedTerms? = none }
NewProposal is Json { null_is_none = false }

fn propose(reviewer: Reviewer, request: Request, new: NewProposal) -> Response {
  write_or_refuse(request, reviewer.caller, (state, tx) => {
    id = tx.new_id()
    if not new.change.fits(state.live_rules(tx.now)) { fail Refusal.no_such_rule }
    proposal = Proposal(access.actor(tx), new.change, new.reason, new.terms)
    state.add_proposal(id, proposal)
    Created(view(id, proposal)).respond()
  })
}

data Correction is Json { change: Change, reason: Reason }

// `take_step` always saves, and a repeated correction mustn't.
fn correct(reviewer: Reviewer, request: Request, id: Str, new: Correction) -> Response {
  write_or_refuse(request, reviewer.caller, (state, tx) => {
    state.correct(id, access.actor(tx), new.change, new.reason)
    http.json_of(200, view(id, state.proposal(id)))
  })
}

// A replay is too long for a change, so it runs on a snapshot and is saved afterward. It records
// what it ran against, so nothing that happens in between can make it pass for fresh. If the change
// is corrected in between, it isn't saved.
fn run_replay(reviewer: Reviewer, request: Request, id: Str) -> Response {
  claim before Proposal.record_replay(present, _, saved) {
    any replay.run(stored, replayed_id, replayed, at) returned results {
      identical(saved, results)
        and Clock.now returned at
        and replayed_id == id
        and identical(stored.proposals.row(id), some(replayed))
        and replayed.change == present.change
    }
  }

  claim before State.save_proposal(_, saved_id, _) { saved_id == id }

  now = Clock.now()
  (results, judged) = read_or_refuse(request, state => {
    proposal = state.proposal(id)
    (replay.run(state, id, proposal, now), copy proposal.change)
  })

  take_step(request, reviewer.caller, id, (tx, proposal) => {
    if judged != proposal.change { fail Refusal.change_corrected }
    proposal.record_replay(tx.new_id(), results)
  })
}

data ChangeSearch is http.Query {
  outcome: Outcome? = none,
  cursor: Text = "",
  limit: PageSize = 50,
}

fn list_changes(_: Reviewer, request: Request, id: Str, search: ChangeSearch) -> Page<Example> {
  (now, wanted) = (Clock.now(), paging.Wanted { cursor: search.cursor, limit: search.limit })
  read_or_refuse(
    request,
    state => replay.changes(state, id, state.proposal(id), now, search.outcome, wanted),
  )
}

data Approval is Json { replay_id: Code }

// `take_step` shows a step just the proposal, and an approval also looks at what else is stored.
fn approve(reviewer: Reviewer, request: Request, id: Str, approval: Approval) -> Response {
  write_or_refuse(request, reviewer.caller, (state, tx) => {
    state.approve(id, access.actor(tx), approval.replay_id)
    http.json_of(200, view(id, state.proposal(id)))
  })
}

fn withdraw(reviewer: Reviewer, request: Request, id: Str) -> Response {
  take_step(request, reviewer.caller, id, (tx, proposal) => proposal.withdraw(access.actor(tx)))
}

fn reject(reviewer: Reviewer, request: Request, id: Str) -> Response {
  take_step(request, reviewer.caller, id, (tx, proposal) => proposal.reject(access.actor(tx)))
}

data RuleList is Json { rules: List<Entry> }

fn list_rules(_: Reviewer) -> RuleList {
  RuleList { rules: database.state().live_rules(Clock.now()) }
}

data NewEmergency is Json { rule: Rule, reason: Reason }

fn declare_emergency(manager: Manager, request: Request, new: NewEmergency) -> Response {
  write_or_refuse(request, manager.caller, (state, tx) => {
    if state.was_recently_rejected(tx.user_id, tx.now) { fail Refusal.recently_rejected }
    id = tx.new_id()
    declared = proposal.declare_emergency(access.actor(tx), new.rule, new.reason)
    state.add_proposal(id, declared)
    Created(view(id, declared)).respond()
  })
}

fn ratify(manager: Manager, request: Request, id: Str) -> Response {
  take_step(request, manager.caller, id, (tx, proposal) => proposal.ratify(access.actor(tx)))
}

// The rule has already stopped applying. Saving that makes it final, even if the clock is set back.
fn expire(edit state: State, edit _tx: Tx, id: Str) {
  var proposal = state.proposal(id)
  proposal.expire()
  state.save_proposal(id, proposal)
}

// Takes a step that needs only the proposal, saves it in the same change, and responds with it.
inline fn take_step(
  request: Request,
  caller: SignedIn<Text>,
  id: Str,
  step: pure fn(edit Tx, edit Proposal) fails Refusal,
) -> Response {
  write_or_refuse(request, caller, (state, tx) => {
    var proposal = state.proposal(id)
    step(edit tx, edit proposal)
    state.save_proposal(id, proposal)
    http.json_of(200, view(id, proposal))
  })
}

// `database.write`, for a change that may fail with a Refusal, which the client gets as an error.
inline fn write_or_refuse(
  request: Request,
  caller: SignedIn<Text>,
  change: saved_state.Edit<State, Response, Refusal>,
) -> Response {
  database.write(request, caller, (state, tx) => {
    change(edit state, edit tx) catch Refusal(refused) { fail refused.to_error() }
  })
}

// The same for `database.read`.
inline fn read_or_refuse<T: Copy + Owned>(
  request: Request,
  look: pure fn(State) -> T fails Refusal | error.Error,
) -> T {
  database.read(request, look) catch Refusal(refused) { fail refused.to_error() }
}
