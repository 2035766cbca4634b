// Keeps a channel's commercial breaks, and packs 25 fps spots into them at 29.97 fps drop-frame.
// NOTES.md lists the rules that must always hold, and README.md has the routes and the settings.

import client
import cores
import settings
import system
import server/auth
import server/config
import server/http
import server/saved_state
import ./ingest { Feed }
import ./packer
import ./schedule
import ./state { database }

const staff_role = 1

fn add_routes(edit router: http.Router<Text>) {
  schedule.add_routes(edit router)
  packer.add_routes(edit router)
  router.health("/healthz", () => true)
}

fn sign_in(request: http.SignInRequest, staff: config.Tokens) -> auth.SignIn<Text> {
  auth.by_proof(auth.verify_token(request.bearer(), staff), staff_role)
}

fn main() {
  system.private_file_modes()
  host = settings.host("HOST") else "127.0.0.1"
  port = settings.port("PORT") else 8080
  staff = config.tokens_from_env("STAFF_TOKENS")
  feed = Feed.from_settings()
  http_config = http.Config { max_body: 65_536, staff_role, logged_params: ["date", "id"] }

  // Check the settings first, since opening the data may upgrade it, and that can't be undone.
  http_config.validate(host)
  with saved_state.Store = database.open(), settings.Given = settings.give(feed) {
    cores.each(config.core_count(port), _ => {
      // The pool is quiet because packer logs each failed call, along with its break.
      with Http = client.new_pool(quiet: true) {
        http.serve(
          host,
          port,
          http_config,
          request => sign_in(request, staff),
          http.coded_errors,
          add_routes,
          store: database.upkeep(),
        )
      }
    })
  }
}
