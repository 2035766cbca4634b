// These tests run the real server on a simulated network, disk and clock.
import json
import tasks
import server/scenarios { Reply, TestClient, anonymous, as_user, kill, start }

with scenarios

const day = "/days/2027-03-02"
const staff_token = "a-token-for-traffic-staff"

fn with_server(scene: fn()) {
  scenarios.run(main, settings: ["STAFF_TOKENS=ann:{staff_token}"], scene)
}

fn staff() -> TestClient {
  as_user("ann").with_header("authorization", "Bearer {staff_token}")
}

fn put_break(id: Str, starts: Str, frames: Int, spots: [Text]) -> Reply {
  body = json.object().put("start", starts).put("slot_frames", frames).put("spots", spots)
  staff().put("{day}/breaks/{id}", body.finish())
}

test "a break survives a crash" {
  with_server(() => {
    expect put_break("news", "18:00:00;00", 1800, ["soap"]).status() == 201
    kill()
    start([])
    expect staff().get("{day}/breaks/news").json_at("spots") == `["soap"]`
    expect put_break("news", "18:00:00;00", 1800, ["cars"]).status() == 200
  })
}

test "a stranger can't read or change the schedule" {
  with_server(() => {
    expect anonymous().put("{day}/breaks/news", `{"spots":[]}`).status() == 401
    expect anonymous().get(day).status() == 401
  })
}

test "a list of spots is refused if it has a repeat, a bad id or over 100 spots" {
  with_server(() => {
    expect put_break("news", "18:00:00;00", 1800, ["soap", "cars", "soap"]).status() == 400
    expect put_break("news", "18:00:00;00", 1800, ["../admin"]).status() == 400
    expect put_break("news", "18:00:00;00", 1800, List.filled_by(101, i => "spot-{i}")).status()
      == 400
    expect put_break("news", "18:00:00;00", 1800, List.filled_by(100, i => "spot-{i}")).status()
      == 201
  })
}

test "a slot begins at a real timecode, and ends by midnight" {
  with_server(() => {
    expect put_break("news", "18:01:00;00", 1800, []).status() == 400
    expect put_break("news", "18:00:00;00", 0, []).status() == 400
    expect put_break("news", "23:59:59;00", 31, []).status() == 400
    expect put_break("news", "23:59:59;00", 30, []).status() == 201
  })
}

test "a break may begin where another ends, and no sooner" {
  with_server(() => {
    expect put_break("news", "18:00:00;00", 1800, []).status() == 201
    expect put_break("sport", "18:00:59;29", 900, []).status() == 409
    expect put_break("sport", "18:01:00;02", 900, []).status() == 201
    expect put_break("news", "18:00:00;00", 1801, []).status() == 409
  })
}

test "when two breaks want the same slot at once, only one gets it" {
  with_server(() => {
    statuses = simulate(only: [], () => {
      tasks.map_index(2, i => put_break("break-{i}", "18:00:00;00", 1800, []).status())
    })

    expect statuses.sorted() == [201, 409]
  })
}

test "a day lists its own breaks in airing order" {
  with_server(() => {
    _ = put_break("a-late", "22:00:00;00", 900, [])
    _ = put_break("b-early", "06:00:00;00", 900, [])
    listed = staff().get(day)
    expect listed.text_at("breaks.0.id") == "b-early"
    expect listed.text_at("breaks.1.start") == "22:00:00;00"
    expect staff().get("/days/2027-03-03").int_at("breaks.size") == 0
    expect staff().get("/days/2027-02-30").status() == 404
  })
}

test "deleting a break frees its slot" {
  with_server(() => {
    _ = put_break("news", "18:00:00;00", 1800, [])
    expect staff().delete("{day}/breaks/news").status() == 204
    expect staff().delete("{day}/breaks/news").status() == 404
    expect staff().get("{day}/breaks/news").status() == 404
    expect put_break("sport", "18:00:00;00", 1800, []).status() == 201
  })
}
