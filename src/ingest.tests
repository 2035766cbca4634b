// These tests call a fake feed over a simulated network, so that it can send any bytes at all.
import fake_net { FakeNet, Network }
import system { FakeEnv }
import server/fakes

with Network = fake_net.new_fake_network(fake_net.no_faults), Net, Dns = FakeNet {}

fn local_feed() -> Feed {
  Feed { api: web.Client { site: web.site("http://127.0.0.1:9000"), timeout: time_per_spot } }
}

fn ask_about_soap() -> Answer {
  local_feed().measure(["soap"]).answers.get("soap") else panic("no answer")
}

// Returns what the feed was sent, and what its reply was taken to mean.
fn exchange(reply: Str) -> (Text, Answer) {
  tasks.all(() => fakes.serve_once(9000, reply), () => ask_about_soap())
}

fn http_reply(status: Int, body: Str) -> Text {
  "HTTP/1.1 {status} X\r\ncontent-length: {body.size}\r\nconnection: close\r\n\r\n{body}"
}

fn Answer.problem(self) -> Problem? {
  if self is :failed(failure) { failure.problem } else { none }
}

test "a spot's length is read from the feed" {
  (request, answer) = exchange(http_reply(200, `{"title":"Soap","frames":750}`))
  expect request.starts_with("GET /spots/soap HTTP/1.1\r\n")
  expect answer == :length(750)
}

test "anything but a whole number of frames, up to a day's, is malformed" {
  body = each(
    "",
    "750",
    "<html>",
    `{}`,
    `{"frames":null}`,
    `{"frames":"750"}`,
    `{"frames":750.5}`,
    `{"frames":0}`,
    `{"frames":-750}`,
    `{"frames":2160001}`,
    `{"frames":99999999999999999999}`,
    `{"frames":750,"frames":375}`,
    `{"frames":75`,
    "\{\"frames\":750,\"notes\":\"{"x".repeat(70_000)}\"}",
  )

  expect exchange(http_reply(200, body)).1.problem() == :malformed_length
}

test "a length that comes with another status isn't believed" {
  expect exchange(http_reply(404, `{"frames":750}`)).1.problem() == :unknown_spot
  for status in [202, 302, 429, 500, 503] {
    expect exchange(http_reply(status, `{"frames":750}`)).1.problem() == :feed_down
  }
}

test "a feed is down if it isn't listening, hangs up or breaks off" {
  expect ask_about_soap().problem() == :feed_down
  for reply in [
    "",
    "hello\r\n\r\n",
    "HTTP/1.1 200 X\r\ncontent-length: 14\r\n\r\n\{\"frames\":75",
  ] {
    expect exchange(reply).1.problem() == :feed_down
  }
}

test "a 404 is an unknown spot, even if its page is too long or breaks off" {
  reply = each(http_reply(404, "x".repeat(70_000)), "HTTP/1.1 404 X\r\ncontent-length: 9\r\n\r\n")
  expect exchange(reply).1.problem() == :unknown_spot
}

test "a reply may have 64 KiB, and no more" {
  expect exchange(http_reply(200, `{"frames":750}`.pad_end(65_536))).1 == :length(750)
  expect exchange(http_reply(200, `{"frames":750}`.pad_end(65_537))).1.problem()
    == :malformed_length
}

// The simulated network doesn't give all of these. test/slow_feed.py gets them from a real one.
test "a call that runs out of time is timed out, however far it got" {
  late: List<web.SendResult> = [
    :not_sent(:timed_out),
    :timed_out,
    :canceled(none),
    :canceled(200),
    :truncated(200, :timed_out),
    :truncated(200, :stalled),
    :truncated(200, :out_of_time),
  ]

  for sent in late { expect interpret("soap", sent).problem() == :timed_out }
}

// A scene can't try this, as "NAME=" leaves its variable unset.
test "an empty INGEST_CALLS isn't taken for unset" {
  vars: Map<Text, Text> =
    Map.of_pairs([("INGEST_URL", "http://127.0.0.1:9000"), ("INGEST_CALLS", "")])
  with Env = FakeEnv { vars } {
    _ = Feed.from_settings() catch e {
      expect "{e}".contains("INGEST_CALLS")
      return
    }
  }

  panic("it was accepted")
}
