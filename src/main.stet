// Keeps a channel's commercial breaks, and packs 25 fps spots into them at 29.97 fps drop-frame.
// NOTES.md lists the rules that must always hold, and README.md has the routes and the settings.

import client
import cores
import settings
import system
import server/auth
import server/config
import server/http
import server/saved_state
import ./filler_routes
import ./ingest { Feed }
import ./packing_routes
import ./playout_routes
import ./schedule_routes
import ./state { database }

const staff_role = 1

fn add_routes(edit router: http.Router<Text>) {
  // Only staff can change anything.
  claim before http.Router.adds(_, route, _) { route.entry is :staff or not route.writes }

  // A stranger can only ask whether the server is up.
  claim before http.Router.adds(_, route, _) {
    route.entry is :staff | :credential or route.text == "GET /healthz"
  }

  schedule_routes.add_routes(edit router)
  filler_routes.add_routes(edit router)
  packing_routes.add_routes(edit router)
  playout_routes.add_routes(edit router)
  router.health("/healthz", () => true)
}

// A playout client is signed in with no role, so it can only read.
fn sign_in(
  request: http.SignInRequest,
  staff: config.Tokens,
  playout_clients: config.Tokens,
) -> auth.SignIn<Text> {
  if auth.verify_token(request.bearer(), staff) is some(proof) {
    return auth.by_proof(proof, staff_role)
  }

  auth.by_token(request.bearer(), playout_clients)
}

fn main() {
  system.private_file_modes()
  host = settings.host("HOST") else "127.0.0.1"
  port = settings.port("PORT") else 8080
  staff = config.tokens_from_env("STAFF_TOKENS")
  playout_clients = if settings.has("PLAYOUT_TOKENS") {
    config.tokens_from_env("PLAYOUT_TOKENS")
  } else {
    config.empty_tokens()
  }

  if playout_clients.overlaps(staff) {
    fail settings.invalid("PLAYOUT_TOKENS", "has a token that's in STAFF_TOKENS too")
  }

  feed = Feed.from_settings()
  http_config = http.Config { max_body: 65_536, staff_role, logged_params: ["date", "id"] }

  // Check the settings first, since opening the data may upgrade it, and that can't be undone.
  http_config.validate(host)
  with saved_state.Store = database.open(), settings.Given = settings.give(feed) {
    cores.each(config.core_count(port), _ => {
      // The pool is quiet because the routes log each failed call, along with its day or break.
      with Http = client.new_pool(quiet: true) {
        http.serve(
          host,
          port,
          http_config,
          request => sign_in(request, staff, playout_clients),
          http.coded_errors,
          add_routes,
          store: database.upkeep(),
        )
      }
    })
  }
}
