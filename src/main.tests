// These tests run the real server on a simulated network, disk and clock.
import json
import server/scenarios { Reply, TestClient, anonymous, as_user, kill, start }

with scenarios

const day = "/days/2027-03-02"
const staff_token = "a-token-for-traffic-staff"

fn with_server(scene: fn()) {
  scenarios.run(main, settings: ["STAFF_TOKENS=ann:{staff_token}"], scene)
}

fn staff() -> TestClient {
  as_user("ann").with_header("authorization", "Bearer {staff_token}")
}

fn put_break(id: Str, spots: [Text]) -> Reply {
  staff().put("{day}/breaks/{id}", json.object().put("spots", spots).finish())
}

test "a break survives a crash" {
  with_server(() => {
    expect put_break("news", ["soap"]).status() == 201
    kill()
    start([])
    expect put_break("news", ["cars"]).status() == 200
  })
}

test "a stranger can't change the schedule" {
  with_server(() => {
    expect anonymous().put("{day}/breaks/news", `{"spots":[]}`).status() == 401
  })
}

test "a list of spots is refused if it has a repeat, a bad id or over 100 spots" {
  with_server(() => {
    expect put_break("news", ["soap", "cars", "soap"]).status() == 400
    expect put_break("news", ["../admin"]).status() == 400
    expect put_break("news", List.filled_by(101, i => "spot-{i}")).status() == 400
    expect put_break("news", List.filled_by(100, i => "spot-{i}")).status() == 201
  })
}
