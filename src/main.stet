// The Vehicle Message Change Board, which reviews changes to the messages on a car's shared wire.
// NOTES.md lists the rules that must always hold, and README.md says what checks each of them.

import cores
import settings
import system
import server/auth
import server/config
import server/http
import server/members
import server/saved_state
import ./accounts
import ./answers
import ./freeze
import ./merges
import ./people
import ./requests
import ./sign_offs
import ./state { admin_role, database }
import ./undo

fn add_routes(edit router: http.Router<Text>) {
  accounts.add_routes(edit router)
  people.add_routes(edit router)
  freeze.add_routes(edit router)
  sign_offs.add_routes(edit router)

  // A merge or an inbox reviews many requests, which on the fullest wire takes seconds.
  router.with(http.Options { cpu: 30s }, group => {
    requests.add_routes(edit group)
    answers.add_routes(edit group)
    merges.add_routes(edit group)
    undo.add_routes(edit group)
  })

  router.health("/healthz", () => true)
}

fn sign_in(request: http.SignInRequest) -> auth.SignIn<Text> {
  members.identify_caller(request, database.members())
}

fn main() {
  system.private_file_modes()  // so that this machine's other users can't read what it saves
  host = settings.host("HOST") else "127.0.0.1"
  port = settings.port("PORT") else 8080
  http_config = http.Config { max_body: 128 << 10, staff_role: admin_role, logged_params: ["id"] }

  // Check the settings first, since opening the data may upgrade it, and that can't be undone.
  http_config.validate(host)
  with saved_state.Store = database.open() {
    people.replace_admin_from_env()
    cores.each(config.core_count(port), _ => {
      http.serve(
        host,
        port,
        http_config,
        sign_in,
        http.coded_errors,
        add_routes,
        store: database.upkeep(),
      )
    })
  }
}
