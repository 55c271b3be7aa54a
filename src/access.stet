// Who may call what. A handler takes one of these as its first parameter, or `http.Staff` if it's
// for the admin.
import error
import server/http { SignedIn }
import server/saved_state { Tx }
import server/verbs { NoDatabase }
import ./proposal { Actor }
import ./role { Role }

pub check Feed { pub caller: SignedIn<Text> }

pub Feed is verbs.Caller<Text> {
  checks = ["feed"]

  fn admit(take by: SignedIn<Text>, _given: (), edit _tx: NoDatabase) -> Feed {
    require_role(by, [:feed])
    Feed { caller: by }
  }
}

// Someone who proposes and judges rules.
pub check Reviewer { pub caller: SignedIn<Text> }

pub Reviewer is verbs.Caller<Text> {
  checks = ["analyst or manager"]

  fn admit(take by: SignedIn<Text>, _given: (), edit _tx: NoDatabase) -> Reviewer {
    require_role(by, [:analyst, :manager])
    Reviewer { caller: by }
  }
}

pub check Manager { pub caller: SignedIn<Text> }

pub Manager is verbs.Caller<Text> {
  checks = ["manager"]

  fn admit(take by: SignedIn<Text>, _given: (), edit _tx: NoDatabase) -> Manager {
    require_role(by, [:manager])
    Manager { caller: by }
  }
}

// Who a change is for, which a handler can't set.
pub fn actor(tx: Tx) -> Actor {
  Actor { id: tx.user_id, role: role.from_number(tx.role), now: tx.now }
}

fn require_role(caller: SignedIn<Text>, allowed: [Role]) {
  if not allowed.has(role.from_number(caller.role)) {
    fail error.forbidden("Your role doesn't allow that.", code: "wrong_role")
  }
}
