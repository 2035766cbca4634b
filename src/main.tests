// The server's settings, who may call it, and a search for requests that crash it. Each other topic
// has a file in scenes/.
import server/access_test { Customer }
import server/request_search
import server/scenarios { Peers, anonymous, checkpoint, run_command }
import ./scenes/fake_feed { FakeFeed }
import ./scenes/harness {
  day, has_line, pack_break, pack_day, playout_client, put_break, put_fillers, put_two_breaks,
  saved_fillers, shift, staff, staff_token, usual_settings, with_server,
}

with scenarios, Peers = FakeFeed {}

// Expects the server not to start with this setting, and to log a line that has each of `reason`.
fn expect_no_start(setting: Text, reason: [Str]) {
  scenarios.run(main, autostart: false, settings: usual_settings() + [setting], () => {
    since = checkpoint()
    expect run_command("").exit_code == 2
    expect has_line(since.log_lines(), reason)
  })
}

test "the server won't start if a playout client has a staff token" {
  expect_no_start("PLAYOUT_TOKENS=desk:{staff_token}", ["PLAYOUT_TOKENS", "in STAFF_TOKENS too"])
}

test "the server won't start unless INGEST_CALLS is a whole number from 1 to 16" {
  calls = each("0", "17", "2.5", "many", "-1", " ")
  expect_no_start("INGEST_CALLS={calls}", ["INGEST_CALLS"])
}

test "a stranger can't read or change the schedule" {
  with_server(() => {
    expect anonymous().put("{day}/breaks/news", `{"spots":[]}`).status() == 401
    expect anonymous().get(day).status() == 401
  })
}

test "a stranger can ask whether the server is up" {
  with_server(() => { expect anonymous().get("/healthz").status() == 200 })
}

test "a playout client can't change anything, and a stranger can't download the list" {
  with_server(() => {
    put_two_breaks()
    body = `{"start":"18:00:00;00","slot_frames":900,"spots":[]}`
    expect playout_client().put("{day}/breaks/news", body).status() == 403
    expect playout_client().delete("{day}/breaks/news").status() == 403
    expect playout_client().post("{day}/breaks/news/pack", "").status() == 403
    expect playout_client().post("{day}/pack", "").status() == 403

    stranger = anonymous().with_header("authorization", "Bearer [REDACTED]")
    expect stranger.get("{day}/playout.csv").status() == 401
  })
}

test "a playout client can only read the fillers, and a stranger can't" {
  with_server(() => {
    saved = put_fillers(["p20"])
    expect playout_client().put("{day}/fillers", `{"fillers":[]}`).status() == 403
    expect playout_client().delete("{day}/fillers").status() == 403
    expect anonymous().get("{day}/fillers").status() == 401
    expect saved_fillers().body == saved.body
  })
}

// There's one schedule, which all staff share, so every "customer" is the same person.
fn set_up_staff(name: Str) -> Customer {
  _ = put_break(name, "18:00:00;00", 1500, ["soap", "cars", "tea"])
  _ = put_break("{name}-late", "23:59:00;02", 1798, ["garbled"])
  _ = put_fillers(["p20", "tea", "p10"])
  _ = pack_break(name)
  _ = pack_day()
  _ = shift("18:00:00;00", -1)
  Customer { people: [staff()] }
}

test "no sequence of requests causes a panic or a 500" (seed: request_search.Seed) {
  request_search.run(with_server, seed, set_up_staff)
}
