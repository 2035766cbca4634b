// The ingest feed that the scenes run against.
import json
import server/scenarios { FakeResponse, PeerRequest, Peers }

// The ingest feed on a good day: what it sends for each spot that it knows. It doesn't answer in
// time about a spot whose id begins with "hung".
pub shared type FakeFeed {
  pub bodies: Map<Text, Text> = Map.of_pairs([
    ("soap", `{"frames":750}`),
    ("cars", `{"frames":1500}`),
    ("tea", `{"frames":375}`),
    ("promo", `{"frames":125}`),
    ("p20", `{"frames":500}`),
    ("p15", `{"frames":375}`),
    ("q15", `{"frames":375}`),
    ("p10", `{"frames":250}`),
    ("garbled", `{"frames":"thirty seconds"}`),
  ]),
  // Other statuses and delays, for the spots that have them. A call gets those of when it came.
  pub statuses: Map<Text, Int> = Map(),
  pub delays_ms: Map<Text, Int> = Map(),
  pub sends_latin1: Bool = false,
  // It answers 429 to a call that comes while this many are open.
  pub call_limit: Int? = none,
  pub open_until: List<Moment> = [],
  pub most_open: Int = 0,
}

pub FakeFeed is Peers {
  fn respond(edit self, request: PeerRequest) -> FakeResponse {
    ["GET", "spots", spot] = request.route else panic("the feed has no such route")
    if spot.starts_with("hung") { return FakeResponse { delay_ms: 60_000 } }
    delay_ms = @delays_ms.get(spot) else 0
    @open_until.retain(end => end > request.at)
    @most_open = max(@most_open, @open_until.size + 1)
    if @open_until.size == @call_limit { return FakeResponse { status: 429 } }

    // The scene counts a delay in whole milliseconds, so the reply may leave up to one sooner.
    @open_until.push(request.at + Duration.from_ms(delay_ms) - 1ms)

    if @statuses.get(spot) is some(status) { return FakeResponse { status, delay_ms } }
    body = @bodies.get(spot) else return FakeResponse { status: 404, delay_ms }
    if @sends_latin1 { return FakeResponse { binary_body: latin1(body), delay_ms } }
    FakeResponse { body, delay_ms }
  }
}

fn latin1(text: Str) -> List<u8> { text.char_list().map(char => u8(Int(char))) }

with Peers = FakeFeed {}

// Has the feed give this length for each of the spots from now on, after this long.
pub fn stock(spots: [Text], frames: Int = 25, delay_ms: Int = 0) {
  for spot in spots {
    Peers.bodies[spot] = json.object().put("frames", frames).finish()
    Peers.delays_ms[spot] = delay_ms
    _ = Peers.statuses.swap_remove(spot)
  }
}

// Ids that the feed doesn't know until they're stocked.
pub fn spot_ids(prefix: Str, count: Int) -> List<Text> {
  List.filled_by(count, i => "{prefix}-{i}")
}

// The values that INGEST_CALLS may have.
pub type Calls = Int where 1 <= it <= 16
