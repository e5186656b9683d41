// Following the Footnotes: a reading queue that grows from the references of accepted papers.
// NOTES.md lists the rules that must always hold, and README.md says what's proved.

import cores
import settings
import system
import server/auth
import server/config
import server/http
import server/members
import server/private_rows
import server/saved_state
import ./access
import ./accounts
import ./duplicates
import ./judging
import ./papers
import ./projects
import ./queue
import ./reports
import ./state { database }
import ./views

// A project's texts can only be read for a member of its team, or by the rules on each change.
claim never uses private_rows.read_as except [
  access.viewer_for,
  access.writer_for,
  state.State.rules,
]

// Only `join` makes accounts. package.stet rules out the library's other ways.
claim never uses members.sign_up_by_name except [accounts.join]

fn add_routes(edit router: http.Router<Text>) {
  accounts.add_routes(edit router)
  projects.add_routes(edit router)
  papers.add_routes(edit router)
  duplicates.add_routes(edit router)
  queue.add_routes(edit router)
  judging.add_routes(edit router)
  reports.add_routes(edit router)
  router.health("/healthz", () => true)
}

fn sign_in(request: http.SignInRequest) -> auth.SignIn<Text> {
  members.identify_caller(request, database.members())
}

// HOSTS lists the names that the server answers to, DATA is the folder for its data, and JOIN_CODE
// is what someone needs to make an account.
fn main() {
  system.private_file_modes()  // so that this machine's other users can't read what it saves
  host = settings.host("HOST") else "127.0.0.1"
  port = settings.port("PORT") else 8080

  http_config = http.Config { max_body: 65_536, logged_params: ["project"] }

  // Check the settings first, since opening the data may upgrade it, and that can't be undone.
  http_config.validate(host)
  joining = access.Joining.from_settings()
  with settings.Given = settings.give(joining), saved_state.Store = database.open() {
    // Up to four cores serve requests. They share what's provided above, and each has its own
    // copy of anything that's created inside this call.
    cores.each(config.core_count(port), _ => {
      http.serve(
        host,
        port,
        http_config,
        sign_in,
        views.show_error,
        add_routes,
        store: database.upkeep(),
      )
    })
  }
}
