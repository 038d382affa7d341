// A book review service that ranks by helpful votes, and discounts the votes that cliques
// coordinate. NOTES.md lists what must always hold, and README.md says what checks each rule.

import cores
import settings
import system
import server/auth
import server/config
import server/http
import server/members
import server/rules
import server/saved_state
import ./access
import ./accounts
import ./books
import ./cleanup
import ./front_page
import ./moderation
import ./openings
import ./previews
import ./reviews
import ./scans
import ./state { database }
import ./verdicts
import ./votes

fn add_routes(edit router: http.Router<Text>) {
  accounts.add_routes(edit router)
  books.add_routes(edit router)
  reviews.add_routes(edit router)
  votes.add_routes(edit router)
  front_page.add_routes(edit router)
  moderation.add_routes(edit router)
  openings.add_routes(edit router)
  verdicts.add_routes(edit router)
  previews.add_routes(edit router)
  scans.add_routes(edit router)
  cleanup.add_tasks(edit router)
  router.health("/healthz", () => true)
}

fn sign_in(request: http.SignInRequest) -> auth.SignIn<Text> {
  members.identify_caller(request, database.members())
}

// This has to finish before any request is served. It works in batches, since a change's size is
// limited.
fn fill_running_counts() {
  for reviews in database.state().library.reviews.all().keys().chunks(1_000) {
    database.change(rules.no_caller(), (state, tx) => {
      tx.allow_when_full()
      state.running_counts.fill(state.library, state.groups, reviews)
    })
  }
}

// HOSTS lists the names that the server answers to, and DATA is the folder for its data.
fn main() {
  system.private_file_modes()  // so that this machine's other users can't read what it saves
  host = settings.host("HOST") else "127.0.0.1"
  port = settings.port("PORT") else 8080

  http_config = http.Config {
    max_body: 65_536,
    staff_role: access.moderator_role,
    logged_params: ["id"],  // The log shows each write's :id, so it mustn't be a secret.
  }

  // Check the settings first, since opening the data may upgrade it, and that can't be undone.
  http_config.validate(host)
  with saved_state.Store = database.open() {
    fill_running_counts()
    members.add_admin_from_env("ADMIN_NAME", "ADMIN_PASSWORD", database, role: access.admin_role)

    // Up to four cores serve requests. They share what's provided above, and each has its own
    // copy of anything that's created inside this call.
    cores.each(config.core_count(port), _ => {
      http.serve(
        host,
        port,
        http_config,
        sign_in,
        http.coded_errors,
        add_routes,
        store: database.upkeep(),
      )
    })
  }
}
