// What the scenes share. A scene runs the real server on a simulated network, disk and clock.
import json
import tasks
import server/scenarios { Reply, TestClient, as_user, peer_address, set_peer, wait }
import ../main

pub const day = "/days/2027-03-02"
pub const staff_token = "a-token-for-traffic-staff"
pub const playout_token = "a-token-for-a-playout-client"

pub fn with_server(scene: fn()) { scenarios.run(main.main, settings: usual_settings(), scene) }

pub fn usual_settings() -> List<Text> {
  [
    "STAFF_TOKENS=ann:{staff_token}",
    "PLAYOUT_TOKENS=desk:{playout_token}",
    "INGEST_URL={peer_address("feed")}",
  ]
}

pub fn staff() -> TestClient {
  as_user("ann").with_header("authorization", "Bearer {staff_token}")
}

pub fn playout_client() -> TestClient {
  as_user("desk").with_header("authorization", "Bearer {playout_token}")
}

pub fn put_break(id: Str, starts: Str, frames: Int, spots: [Text], on: Str = day) -> Reply {
  body = json.object().put("start", starts).put("slot_frames", frames).put("spots", spots)
  staff().put("{on}/breaks/{id}", body.finish())
}

pub fn put_two_breaks() {
  expect put_break("news", "18:00:00;00", 3600, ["soap", "cars"]).status() == 201
  expect put_break("sport", "19:00:00;00", 3600, ["tea", "soap"]).status() == 201
}

pub fn pack_break(id: Str) -> Reply { staff().post("{day}/breaks/{id}/pack", "") }

pub fn pack_day(on: Str = day) -> Reply { staff().post("{on}/pack", "") }

pub fn put_fillers(ids: [Text], on: Str = day) -> Reply {
  staff().put("{on}/fillers", json.object().put("fillers", ids).finish())
}

pub fn shift(from: Str, frames: Int) -> Reply {
  staff().post("{day}/shift", json.object().put("from", from).put("frames", frames).finish())
}

pub fn status_of(id: Str) -> Text { staff().get("{day}/breaks/{id}").text_at("status") }

// Each break's id and start, in airing order.
pub fn starts(on: Str = day) -> List<Text> {
  shown = staff().get(on)
  List.filled_by(shown.int_at("breaks.size"), at => {
    "{shown.text_at("breaks.{at}.id")} {shown.text_at("breaks.{at}.start")}"
  })
}

pub fn saved_fillers() -> Reply { playout_client().get("{day}/fillers") }

pub fn download(on: Str = day) -> Reply { playout_client().get("{on}/playout.csv") }

// The playout list, without its headings.
pub fn rows(on: Str = day) -> List<Text> { download(on).body.lines()[1..].map(line => copy line) }

pub fn has_line(lines: [Text], parts: [Str]) -> Bool {
  lines.any(line => parts.all(part => line.contains(part)))
}

// Returns the reply to `slow`, during which the feed takes two seconds and `meanwhile` runs.
pub fn interrupted(slow: concurrent fn() -> Reply, meanwhile: concurrent fn()) -> Reply {
  set_peer("feed", :slow(2s))
  tasks.all(slow, () => {
    wait(1s)
    set_peer("feed", :ok)
    meanwhile()
  }).0
}
