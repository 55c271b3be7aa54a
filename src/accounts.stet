// Accounts and their roles. Anyone may join, but can do nothing until the admin gives them a role,
// so the admin never knows their password. An account is never deleted, since approvals refer to
// it.
import error
import json { Json }
import server/http { Anyone, NoLimit, Request, Response, SignedIn, Staff }
import server/members
import server/saved_state { Draft }
import server/verbs { Verbs }
import ./paging
import ./role { Role }
import ./state { database }

pub fn add_routes(edit router: http.Router<Text>) {
  router.write("POST /logout", log_out)
  router.read("GET /members", list)
  router.write("PUT /members/:id/role", set_role)

  // These hash a password, so they get a longer time limit.
  router.with(members.slow, group => {
    group.write("POST /join", join)
    group.write("POST /login", log_in)
  })
}

// Adds the admin that the settings name, if that name is new. The same change takes the role from
// every earlier admin, which is how a leaked password is shut out.
pub fn set_up_admin() {
  members.add_admin_from_env_with(
    "ADMIN_NAME",
    "ADMIN_PASSWORD",
    database,
    role: Role.admin.number,
    (Draft { tx, .. }, added) => {
      for member in tx.members.list().items {
        if member.role == Role.admin.number and member.id != added.id {
          // `as_staff` wouldn't do, since one admin doesn't outrank another.
          permission = members.allowed_by_app()
          members.set_role(edit tx, member.id, Role.unassigned.number, permission, database)
        }
      }
    },
  )
}

// server/members limits the rate of these two itself.
fn join(_: Anyone<NoLimit>, request: Request) -> Response {
  members.sign_up_by_name(request, database)
}

fn log_in(_: Anyone<NoLimit>, request: Request) -> Response {
  members.log_in_by_name(request, database)
}

fn log_out(caller: SignedIn<Text>, request: Request) -> Response {
  members.log_out(request, caller, database)
}

data MemberView is Json { id: Text, name: Text, role: Role }

fn view(member: members.Member) -> MemberView {
  MemberView { id: member.id, name: member.name, role: role.from_number(member.role) }
}

fn list(_: Staff<Text>, wanted: paging.Wanted) -> paging.Page<MemberView> {
  page = database.members().list(wanted.cursor, wanted.limit)
  paging.Page { items: page.items.map(view), next: page.next }
}

type GivenRole = Role where it is not :admin, "can't be admin"
data NewRole is Json { role: GivenRole }

fn set_role(admin: Staff<Text>, request: Request, id: Str, new: NewRole) -> Response {
  database.write(request, admin, (state, tx) => {
    is_changed = error.found(tx.members.get(id)).role != new.role.number
    members.set_role(edit tx, id, new.role.number, members.as_staff(admin), database)
    if is_changed { state.remove_waiting_approvals(id) }
    http.json_of(200, view(error.found(tx.members.get(id))))
  })
}
