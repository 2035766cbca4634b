// How long a request waits for the feed, and how many calls it has open at once.
import server/scenarios { Peers, set_peer, start }
import ./fake_feed { Calls, FakeFeed, spot_ids, stock }
import ./harness { pack_break, pack_day, put_break, put_fillers, rows, with_server }

with scenarios, Peers = FakeFeed {}

test "a full break is packed from a feed that takes 4.5 s over each spot" {
  with_server(() => {
    spots = spot_ids("spot", 100)
    stock(spots)
    _ = put_break("news", "18:00:00;00", 3600, spots)
    set_peer("feed", :slow(4500ms))
    expect pack_break("news").text_at("status") == "packed"
  })
}

type BreakSize = Int where 0 <= it <= 100
type TimelyMs = Int where 0 <= it <= 4990

test "any break is packed if the feed answers about each spot in time" (
  size: BreakSize,
  delay_ms: TimelyMs,
) {
  with_server(() => {
    set_peer("feed", :slow(Duration.from_ms(each(Int(delay_ms), 4990))))
    spots = spot_ids("spot", size)
    stock(spots)
    _ = put_break("news", "18:00:00;00", 3600, spots)
    expect pack_break("news").int_at("placed.size") == size
  })
}

test "a break of up to seven spots for each call is packed if the feed answers in time" (
  calls: Calls,
) {
  set_time_limit(120s)
  with_server(() => {
    start(["INGEST_CALLS={calls}"])
    spots = spot_ids("spot", min(7 * calls, 100))
    stock(spots, delay_ms: 4990)
    _ = put_break("news", "18:00:00;00", 3600, spots)
    expect pack_break("news").text_at("status") == "packed"
  })
}

test "a feed that limits its callers can be used, if INGEST_CALLS is within its limit" {
  calls = each(4, 1)
  with_server(() => {
    start(["INGEST_CALLS={calls}"])
    spots = spot_ids("s", 6)
    stock(spots, frames: 375, delay_ms: 50)
    Peers.call_limit = 4

    expect put_fillers(spots, on: "/days/2027-03-03").status() == 201
    _ = put_break("a", "06:00:00;00", 2700, spots)
    _ = pack_day()
    expect Peers.most_open == calls
    expect rows() == [
      "a,s-0,placed,06:00:00;00,450,",
      "a,s-1,placed,06:00:15;00,449,",
      "a,s-2,placed,06:00:29;29,450,",
      "a,s-3,placed,06:00:44;29,449,",
      "a,s-4,placed,06:00:59;28,450,",
      "a,s-5,placed,06:01:15;00,449,",
    ]
  })
}

type QuickMs = Int where 50 <= it <= 1000
type Delays = List<QuickMs> where it.size <= 20
type FeedRoute = put_fillers | pack_break | pack_day

test "every route that asks the feed has as many calls open as it may, and never more" (
  setting: Calls?,
  delays_ms: Delays,
) {
  set_time_limit(120s)
  with_server(() => {
    if setting is some(calls) { start(["INGEST_CALLS={calls}"]) }
    spots = spot_ids("spot", 20)
    for at, spot in spots { stock([spot], delay_ms: delays_ms.get(at) else 50) }
    _ = put_break("a", "06:00:00;00", 9000, spots)
    _ = put_break("b", "07:00:00;00", 9000, spots[..10])
    _ = put_break("c", "08:00:00;00", 9000, spots[10..])

    for route in FeedRoute.all {
      Peers.most_open = 0
      match route {
        :put_fillers => expect put_fillers(spots).status() == 201
        :pack_break => expect pack_break("a").text_at("status") == "packed"
        :pack_day => expect pack_day().json_at("unpacked") == "[]"
      }

      expect Peers.most_open == (setting else 16)
    }
  })
}
