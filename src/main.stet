// A service that publishes a text from several manuscripts. NOTES.md lists what must always hold.
import cores
import settings
import system
import server/auth
import server/config
import server/http
import server/members
import server/private_rows
import server/saved_state
import ./access
import ./accounts
import ./choice_routes
import ./comment_routes
import ./edition_routes
import ./manuscript_routes
import ./privacy
import ./state { database }
import ./text_routes

// Unreleased work can be read only through access.stet's checks.
claim never uses private_rows.read_as except [access.scholar, access.editor]

// These routes collate a whole text. Their largest body is a transcription with every character
// escaped.
const whole_text = http.Options { max_body: 4_000_000, cpu: 30s, memory: 1_000_000_000 }

fn add_routes(edit router: http.Router<Text>) {
  accounts.add_routes(edit router)
  text_routes.add_routes(edit router)
  router.with(whole_text, group => {
    manuscript_routes.add_routes(edit group)
    choice_routes.add_routes(edit group)
    comment_routes.add_routes(edit group)
    edition_routes.add_routes(edit group)
  })

  router.health("/healthz", () => true)
}

fn sign_in(request: http.SignInRequest) -> auth.SignIn<Text> {
  members.identify_caller(request, database.members())
}

// HOSTS lists the names that the server answers to, and DATA is the folder for its data.
fn main() {
  system.private_file_modes()  // so that this machine's other users can't read what it saves
  host = settings.host("HOST") else "127.0.0.1"
  port = settings.port("PORT") else 8080

  http_config = http.Config { max_body: 65_536, logged_params: ["text"] }

  // Check the settings first, since opening the data may upgrade it, and that can't be undone.
  http_config.validate(host)
  with saved_state.Store = database.open() {
    cores.each(config.core_count(port), _ => {
      http.serve(
        host,
        port,
        http_config,
        sign_in,
        http.coded_errors,
        add_routes,
        store: database.upkeep(),
      )
    })
  }
}
