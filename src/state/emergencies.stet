// Emergency rules: their deadlines, the wait after a rejection, and what they can hide.
part of state

// The emergency rules that are waiting for a second manager.
pub fn State.unratified_ids(self) -> List<Text> {
  claim every id: Text { result.has(id) == @is_unratified(id) }

  @proposals.all_with_key(it => it.stage, Stage.emergency.name).keys()
}

pub spec fn State.is_unratified(self, id: Text) -> Bool {
  @proposals.row(id) is some(proposal) and proposal.stage is :emergency
}

const wait_after_rejection = 24h

// Whether a manager still has to wait, because an emergency rule of theirs was rejected. A
// rejection that seems to be in the future counts too, since the clock can be set back.
pub fn State.was_recently_rejected(self, author: Text, now: Moment) -> Bool {
  claim result == @has_rejection_in_day(author, now)

  since = now - wait_after_rejection
  ids = @proposals.all_by(it => it.emergency_rejected_at).after(since).keys()
  prove every id: Text {
    if @is_rejected_after(id, author, since) { ids.has(id) }
  }

  ids.any(id => @proposals.read(id, proposal => proposal.proposed.by == author) == true)
}

// ## Rules

inline fn guard_emergencies(before: State, after: State, edit tx: Tx) {
  kept_deadline = tx.keeps_rule(
    "an emergency rule's deadline is a day away, and never moves",
    keeps_deadlines(before, after, tx),
  )
  proved require kept_deadline

  tx.guard_rule("an emergency rule doesn't expire early", expires_on_time(before, after, tx))

  kept_rejections = tx.keeps_rule(
    "a rejection is dated now, and its date never moves",
    dates_rejections_now(before, after, tx),
  )
  proved require kept_rejections

  kept_in_view = tx.keeps_rule(
    "nothing is promoted on results that an emergency rule hid changes from",
    promotes_nothing_hidden(before, after),
  )
  proved require kept_in_view

  if not tx.skips_proof {
    proved require waits_after_rejections(before, after, tx.now)
  }
}

inline fn keeps_deadlines(before: State, after: State, tx: Tx) -> Bool {
  after.proposals.all_changes(before.proposals, (_, was, now) => {
    expires_at = now?.emergency?.expires_at
    if was is none {
      expires_at == if now?.stage == Stage.emergency { some(tx.now + 24h) } else { none }
    } else {
      expires_at == was?.emergency?.expires_at
    }
  })
}

fn expires_on_time(before: State, after: State, tx: Tx) -> Bool {
  after.proposals.all_changes(before.proposals, (_, was, now) => {
    not enters(:expired, was, now) or (was?.emergency is some(it) and tx.now >= it.expires_at)
  })
}

inline fn dates_rejections_now(before: State, after: State, tx: Tx) -> Bool {
  after.proposals.all_changes(before.proposals, (_, was, now) => {
    if enters(:rejected, was, now) {
      now?.ended?.at == tx.now
    } else {
      was?.stage != Stage.rejected or now?.ended == was?.ended
    }
  })
}

inline fn promotes_nothing_hidden(before: State, after: State) -> Bool {
  after.proposals.all_changes(before.proposals, (_, was, now) => {
    not is_promotion(was, now)
      or (was?.trial is some(review) and review.replay.impact.hidden_by_emergency <= 0)
  })
}

// Whatever it says, no emergency rule starts within a day of the rejection of one by its author.
spec fn waits_after_rejections(before: State, after: State, time: Moment) -> Bool {
  every id: Text {
    if after.proposals.row(id) is some(now) and enters(:emergency, before.proposals.row(id), now) {
      not before.has_rejection_in_day(now.proposed.by, time)
    }
  }
}

spec fn State.has_rejection_in_day(self, author: Text, time: Moment) -> Bool {
  any id: Text { @is_rejected_after(id, author, time - 24h) }
}

spec fn State.is_rejected_after(self, id: Text, author: Text, time: Moment) -> Bool {
  @proposals.row(id) is some(proposal)
    and proposal.proposed.by == author
    and proposal.emergency is not none
    and proposal.stage is :rejected
    and proposal.ended is some(rejection)
    and rejection.at > time
}
