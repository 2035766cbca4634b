// Runs the real `main` between a fake feed and fake clients, and sends it SIGTERM while it's
// packing a day.
import fake_net { FakeNet, Network }
import json
import net
import system { FakeDisk, FakeEnv, FakeLog }
import tasks
import server/fakes { FakeSignal }
import ../main
import ./fake_feed { spot_ids }
import ./harness { day, playout_token, staff_token }

const server_port = 8080
const feed_port = 9000

fn environment() -> FakeEnv {
  FakeEnv {
    vars: Map.of_pairs([
      ("STAFF_TOKENS", "ann:{staff_token}"),
      ("PLAYOUT_TOKENS", "desk:{playout_token}"),
      ("INGEST_URL", "http://127.0.0.1:{feed_port}"),
    ]),
  }
}

with Network = fake_net.new_fake_network(fake_net.no_faults),
  Net, Dns = FakeNet {},
  Fs, Disk, FileInfo, FileControl = FakeDisk.new(),
  Env = environment(),
  Log = FakeLog.new()

// Runs the server until it has shut down, and returns what `client` did. The client begins a second
// after the server, and SIGTERM comes `sigterm_at` after the test began.
fn run_server(sigterm_at: Duration, client: concurrent fn() -> Text) -> Text {
  fakes.reset_process()
  with Signal = FakeSignal { at_ms: sigterm_at.ms() } {
    tasks.all(
      () => main.main(),
      () => {
        _ = tasks.sleep(1s)
        client()
      },
    ).1
  }
}

fn send(token: Str, method: Str, path: Str, body: Str = "") -> Text {
  head = "{method} {path} HTTP/1.1\r\nhost: 127.0.0.1\r\nauthorization: Bearer {token}\r\n"
    + "content-type: application/json\r\ncontent-length: {body.size}\r\nconnection: close\r\n"
  fakes.send_request(server_port, "{head}\r\n{body}", half_close: false, read_delay_ms: 0).0
}

fn put_break(id: Str, start: Str, spots: [Text]) {
  body = json.object().put("start", start).put("slot_frames", 3600).put("spots", spots).finish()
  expect send(staff_token, "PUT", "{day}/breaks/{id}", body).starts_with("HTTP/1.1 201")
}

// Restarts the server, and returns the rows that a playout client then gets, without the header.
fn playout_after_restart() -> List<Text> {
  reply = run_server(sigterm_at: 1m, () => send(playout_token, "GET", "{day}/playout.csv"))
  (_, body) = reply.cut_text("\r\n\r\n")
  (body else panic("the reply has no body")).lines()[1..].map(line => copy line)
}

test "a day whose feed answers just after SIGTERM is still packed and saved" {
  began = Clock.monotonic()
  reply = run_server(sigterm_at: 2s, () => {
    put_break("news", "18:00:00;00", ["soap"])

    // The client takes 10 ms to send and the feed 10 ms more to answer, so SIGTERM falls between.
    _ = tasks.sleep(began + 1985ms - Clock.monotonic())
    tasks.all(
      () => {
        _ = fakes.serve_once(
          feed_port,
          "HTTP/1.1 200 OK\r\ncontent-length: 14\r\n\r\n\{\"frames\":750}",
        )
        expect Clock.monotonic() > began + 2s
      },
      () => send(staff_token, "POST", "{day}/pack"),
    ).1
  })

  expect reply.starts_with("HTTP/1.1 200")
  expect playout_after_restart() == ["news,soap,placed,18:00:00;00,899,"]
}

test "a day that SIGTERM cuts off stays pending, and the feed isn't blamed" {
  // This feed takes calls and never answers, so 100 spots outlast the time that shutdown allows.
  _silent_feed = net.listen("127.0.0.1", feed_port)
  spots = spot_ids("spot", 100)
  reply = run_server(sigterm_at: 2s, () => {
    put_break("news", "18:00:00;00", spots)
    send(staff_token, "POST", "{day}/pack")
  })

  expect reply.starts_with("HTTP/1.1 504")  // the server library's reply to a write that it cut off
  expect not Log.lines.any(line => line.contains("can't be packed"))
  expect playout_after_restart() == spots.map(spot => "news,{spot},pending,,,")
}
