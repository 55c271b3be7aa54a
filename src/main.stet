// A service that moves card fraud rules from proposal, through a silent trial, to live use.
// NOTES.md lists what must always hold, and README.md says what checks each of those rules.

import cores
import settings
import system
import server/auth
import server/config
import server/http
import server/members
import server/saved_state
import ./accounts
import ./history_routes
import ./proposal
import ./proposal_routes
import ./role { Role }
import ./state { database }
import ./transaction_routes

// Results are saved only by the route that runs the replay, whose own claim says which they are.
claim never uses proposal.Proposal.record_replay except [proposal_routes.run_replay]

fn add_routes(edit router: http.Router<Text>) {
  accounts.add_routes(edit router)
  transaction_routes.add_routes(edit router)
  history_routes.add_routes(edit router)
  proposal_routes.add_routes(edit router)
  router.health("/healthz", () => true)
}

fn sign_in(request: http.SignInRequest) -> auth.SignIn<Text> {
  members.identify_caller(request, database.members())
}

pub fn main() {
  system.private_file_modes()  // so that this machine's other users can't read what it saves
  host = settings.host("HOST") else "127.0.0.1"
  port = settings.port("PORT") else 8080
  http_config = http.Config {
    max_body: 128 << 10,  // enough for the largest rule
    staff_role: Role.admin.number,
    logged_params: ["id"],
  }

  // Check the settings first, since opening the data may upgrade it, and that can't be undone.
  http_config.validate(host)
  with saved_state.Store = database.open() {
    accounts.set_up_admin()
    cores.each(config.core_count(port), _ => {
      http.serve(
        host,
        port,
        http_config,
        sign_in,
        http.coded_errors,
        add_routes,
        store: database.upkeep(),
      )
    })
  }
}
