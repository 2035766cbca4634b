// A day that's too long for one request is packed in turns, and every break gets one.
import json
import tasks
import server/scenarios { Peers, set_peer, start, wait }
import ./fake_feed { Calls, FakeFeed, spot_ids, stock }
import ./harness { day, pack_day, put_break, shift, staff, status_of, with_server }

with scenarios, Peers = FakeFeed {}

// Adds a break that the feed has a length for after the others, and packs the day `requests` times.
fn is_last_break_packed(requests: Int) -> Bool {
  _ = put_break("news", "18:00:00;00", 3600, ["soap"])
  set_peer("feed", :slow(4s))
  for _ in 0..requests { expect pack_day().status() == 200 }
  status_of("news") == "packed"
}

// A request to pack the day has time for just one of these breaks, and none can be packed.
fn put_slow_breaks() {
  for hour in 10..14 {
    _ = put_break("at-{hour}", "{hour}:00:00;00", 3600, spot_ids("x-{hour}", 100))
  }

  set_peer("feed", :slow(4s))
}

test "a day that a slow feed can't finish in time is reported, and done by the next request" {
  with_server(() => {
    for hour in 10..12 {
      spots = spot_ids("spot-{hour}", 100)
      stock(spots)
      _ = put_break("at-{hour}", "{hour}:00:00;00", 3600, spots)
    }

    set_peer("feed", :slow(4s))
    report = pack_day()
    expect report.json_at("unpacked") == `["at-11"]`
    expect report.text_at("breaks.1.failures.0.problem") == "timed_out"
    expect pack_day().json_at("unpacked") == "[]"
  })
}

test "breaks that the feed keeps refusing don't use up the time of those after them" {
  with_server(() => {
    put_slow_breaks()
    _ = put_break("news", "18:00:00;00", 3600, ["soap"])
    for _ in 0..3 {
      expect pack_day().text_at("breaks.4.failures.0.problem") == "timed_out"
    }

    expect pack_day().json_at("unpacked") == `["at-10","at-11","at-12","at-13"]`
  })
}

test "spots that the feed never answers about don't use up the time of later breaks" {
  with_server(() => {
    for hour in 10..12 {
      _ = put_break("at-{hour}", "{hour}:00:00;00", 3600, spot_ids("hung-{hour}", 100))
    }

    expect is_last_break_packed(requests: 3)
  })
}

test "one hung spot that every early break has doesn't hold up a later break" {
  with_server(() => {
    for hour in 10..12 {
      _ = put_break("at-{hour}", "{hour}:00:00;00", 3600, ["hung"] + spot_ids("x-{hour}", 99))
    }

    expect is_last_break_packed(requests: 3)
  })
}

test "an early break that shares its spot with the others doesn't send packing back" {
  with_server(() => {
    _ = put_break("dawn", "05:00:00;00", 3600, ["lost"])
    for hour in 10..14 {
      _ = put_break("at-{hour}", "{hour}:00:00;00", 3600, ["lost"] + spot_ids("x-{hour}", 99))
    }

    expect is_last_break_packed(requests: 6)
  })
}

test "breaks that are too long for INGEST_CALLS don't hold up the others" {
  with_server(() => {
    start(["INGEST_CALLS=1"])
    for hour in 10..12 {
      spots = spot_ids("x-{hour}", 11)
      stock(spots)
      _ = put_break("at-{hour}", "{hour}:00:00;00", 9000, spots)
    }

    expect is_last_break_packed(requests: 3)
    report = pack_day()
    expect report.json_at("unpacked") == `["at-10","at-11"]`
    expect report.text_at("breaks.0.failures.0.problem") == "timed_out"
  })
}

type SpotKind = good | unknown | hung

// How long a break is, for a request that has so many calls open at once. At 4 s for each round of
// calls, the 40 s run out in the tenth.
type Length = too_long | just_in_time | half | one_round | one_spot

// A break's first spot is `common` to others too, and the rest are its own.
data BreakMix { common: SpotKind, own: SpotKind, length: Length }
type DayMix = List<BreakMix> where it.size <= 5

fn BreakMix.spots(self, hour: Int, calls: Int) -> List<Text> {
  wanted = match @length {
    :too_long => 10 * calls
    :just_in_time => 9 * calls
    :half => 5 * calls
    :one_round => calls
    :one_spot => 1
  }

  [@common.name] + spot_ids("{@own.name}-{hour}", min(wanted, 100) - 1)
}

test "at any INGEST_CALLS, one request for each break packs all that there's time for" (
  drawn_calls: Calls,
  mix: DayMix,
) {
  set_time_limit(120s)
  setting: Calls? = each(none, some(drawn_calls))
  with_server(() => {
    if setting is some(value) { start(["INGEST_CALLS={value}"]) }
    calls = setting else 16
    var unpackable = List<Text>()
    for at, each_break in mix {
      hour = 10 + at
      spots = each_break.spots(hour, calls)
      good = spots.filter(spot => spot.starts_with("good"))
      stock(good)
      if good != spots or spots.size > 9 * calls { unpackable.push("at-{hour}") }
      _ = put_break("at-{hour}", "{hour}:00:00;00", 3600, spots)
    }

    expect is_last_break_packed(requests: mix.size + 1)
    expect staff().get(day).json_at("unpacked") == json.encode(unpackable)
  })
}

// Packs the day, and returns the breaks that it had time to ask about in full.
fn next_turn() -> List<Text> {
  report = pack_day()
  List
    .filled_by(report.int_at("breaks.size"), at => "breaks.{at}")
    .filter(path => report.text_at("{path}.failures.99.problem") == "unknown_spot")
    .map(path => report.text_at("{path}.id"))
}

test "packing a day carries on from the same break after a shift" {
  (from, frames) = each(
    ("00:00:00;00", -1),
    ("00:00:00;00", 200_000),
    ("00:00:00;00", -500_000),
    ("11:00:00;00", -100_000),
    ("12:00:00;00", -100_000),
  )

  is_during_packing = each(false, true)
  with_server(() => {
    put_slow_breaks()
    _ = tasks.all(
      () => pack_day(),
      () => {
        wait(if is_during_packing { 1s } else { 1m })
        expect shift(from, frames).status() == 200
      },
    )

    expect next_turn() == ["at-11"]
  })
}

test "if the break whose turn it was is deleted, the next one keeps its turn through a shift" {
  with_server(() => {
    put_slow_breaks()
    expect next_turn() == ["at-10"]
    _ = staff().delete("{day}/breaks/at-11")
    expect shift("12:00:00;00", -150_000).status() == 200
    expect next_turn() == ["at-12"]
  })
}
