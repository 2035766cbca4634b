// These tests call a fake feed over a simulated network, so that it can send any bytes at all.
import fake_net { FakeNet, Network }
import server/fakes

with Network = fake_net.new_fake_network(fake_net.no_faults), Net, Dns = FakeNet {}

fn local_feed() -> Feed {
  Feed { api: web.Client { site: web.site("http://127.0.0.1:9000"), timeout: time_per_spot } }
}

fn ask_about_soap() -> Answer {
  local_feed().measure(["soap"]).get("soap") else panic("no answer")
}

// Returns what the feed was sent, and what its reply was taken to mean.
fn exchange(reply: Str) -> (Text, Answer) {
  tasks.all(() => fakes.serve_once(9000, reply), () => ask_about_soap())
}

fn http_reply(status: Int, body: Str) -> Text {
  "HTTP/1.1 {status} X\r\ncontent-length: {body.size}\r\nconnection: close\r\n\r\n{body}"
}

fn Answer.problem(self) -> Problem? {
  if self is :failed(failure) { failure.problem } else { none }
}

test "a spot's length is read from the feed" {
  (request, answer) = exchange(http_reply(200, `{"title":"Soap","frames":750}`))
  expect request.starts_with("GET /spots/soap HTTP/1.1\r\n")
  expect answer == :length(750)
}

test "anything but a whole number of frames, up to a day's, is malformed" {
  body = each(
    "",
    "750",
    "<html>",
    `{}`,
    `{"frames":null}`,
    `{"frames":"750"}`,
    `{"frames":750.5}`,
    `{"frames":0}`,
    `{"frames":-750}`,
    `{"frames":2160001}`,
    `{"frames":99999999999999999999}`,
    `{"frames":750,"frames":375}`,
    `{"frames":75`,
    "\{\"frames\":750,\"notes\":\"{"x".repeat(70_000)}\"}",
  )

  expect exchange(http_reply(200, body)).1.problem() == :malformed_length
}

test "a length that comes with another status isn't believed" {
  expect exchange(http_reply(404, `{"frames":750}`)).1.problem() == :unknown_spot
  for status in [202, 302, 429, 500, 503] {
    expect exchange(http_reply(status, `{"frames":750}`)).1.problem() == :feed_down
  }
}

test "a feed is down if it isn't listening, hangs up or breaks off" {
  expect ask_about_soap().problem() == :feed_down
  for reply in [
    "",
    "hello\r\n\r\n",
    "HTTP/1.1 200 X\r\ncontent-length: 14\r\n\r\n\{\"frames\":75",
  ] {
    expect exchange(reply).1.problem() == :feed_down
  }
}
