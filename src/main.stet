// A service that routes written job descriptions down a tree of occupation codes, and asks coders
// about the levels that are still uncertain. NOTES.md lists the rules that must always hold.

import cores
import settings
import system
import server/auth
import server/config
import server/http
import server/members
import server/saved_state
import ./access { supervisor_role }
import ./accounts
import ./answers
import ./branches
import ./handover
import ./people
import ./policy
import ./rematching
import ./reports
import ./review
import ./splitting
import ./state { database }
import ./work

fn add_routes(edit router: http.Router<Text>) {
  accounts.add_routes(edit router)
  answers.add_routes(edit router)
  branches.add_routes(edit router)
  people.add_routes(edit router)
  policy.add_routes(edit router)
  reports.add_routes(edit router)
  review.add_routes(edit router)
  splitting.add_routes(edit router)
  work.add_routes(edit router)
  policy.run_in_background(edit router)
  rematching.run_in_background(edit router)
  splitting.run_in_background(edit router)
  router.health("/healthz", () => true)
}

fn sign_in(request: http.SignInRequest) -> auth.SignIn<Text> {
  members.identify_caller(request, database.members())
}

fn main() {
  system.private_file_modes()  // so that this machine's other users can't read what it saves
  host = settings.host("HOST") else "127.0.0.1"
  port = settings.port("PORT") else 8080
  http_config = http.Config { max_body: 65_536, staff_role: supervisor_role }

  // Check the settings first, since opening the data may upgrade it, and that can't be undone.
  http_config.validate(host)
  with saved_state.Store = database.open() {
    handover.install_supervisor()
    cores.each(config.core_count(port), _ => {
      http.serve(
        host,
        port,
        http_config,
        sign_in,
        http.coded_errors,
        add_routes,
        store: database.upkeep(),
      )
    })
  }
}
