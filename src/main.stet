// A server that runs swim meets. NOTES.md lists the rules that must always hold.
//
// The sport is in meet, race, qualifying, contest and scoring, which know nothing of HTTP. state
// has the stored data and its rules, and access says who may do what. The rest are routes. No
// file of routes imports another: what they share is in checks, event_view and name_view.

import cores
import settings
import system
import server/auth
import server/config
import server/http
import server/members
import server/private_rows
import server/saved_state
import ./access
import ./accounts
import ./entries
import ./events
import ./meets
import ./people
import ./results
import ./scores
import ./squads
import ./state { database }
import ./teams

// A meet's rows can be read only by the rules, or for someone who has a role in it. That takes this
// claim and those on the two functions in access.stet.
claim never uses private_rows.read_as except [
  access.viewer_for,
  access.writer_for,
  state.State.rules,
]

fn add_routes(edit router: http.Router<Text>) {
  accounts.add_routes(edit router)
  meets.add_routes(edit router)
  people.add_routes(edit router)
  teams.add_routes(edit router)
  events.add_routes(edit router)
  entries.add_routes(edit router)
  squads.add_routes(edit router)
  results.add_routes(edit router)
  scores.add_routes(edit router)
  router.health("/healthz", () => true)
}

fn sign_in(request: http.SignInRequest) -> auth.SignIn<Text> {
  members.identify_caller(request, database.members())
}

// HOSTS lists the names that the server answers to, and DATA is the folder for its data.
fn main() {
  system.private_file_modes()  // so that this machine's other users can't read what it saves
  host = settings.host("HOST") else "127.0.0.1"
  port = settings.port("PORT") else 8080

  http_config = http.Config {
    max_body: 65_536,

    // A reply that's kept for a repeat stays in memory for a day, and an event's can be huge. This
    // has room for any squad's, since a repeat has no other way to learn a new squad's id.
    max_kept_response: 4_000,
    logged_params: ["meet", "event", "race", "swimmer", "squad"],
  }

  // Check the settings first, since opening the data may upgrade it, and that can't be undone.
  http_config.validate(host)
  with saved_state.Store = database.open() {
    // Up to four cores serve requests. They share what's provided above, and each has its own
    // copy of anything that's created inside this call.
    cores.each(config.core_count(port), _ => {
      http.serve(
        host,
        port,
        http_config,
        sign_in,
        http.coded_errors,
        add_routes,
        store: database.upkeep(),
      )
    })
  }
}
