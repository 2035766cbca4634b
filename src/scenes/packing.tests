// Packing a break or a day, one request at a time.
import server/scenarios { Peers, checkpoint, kill, set_peer, start }
import ./fake_feed { FakeFeed, stock }
import ./harness {
  day, has_line, pack_break, pack_day, put_break, put_two_breaks, rows, staff, status_of,
  with_server,
}

with scenarios, Peers = FakeFeed {}

test "a packed break has a timecode for each spot that fits, and lists the others" {
  with_server(() => {
    _ = put_break("news", "18:00:30;01", 1500, ["soap", "cars", "tea"])
    packed = pack_break("news")
    expect packed.text_at("status") == "packed" and packed.int_at("placed.size") == 2
    expect packed.json_at("placed.0")
      == `{"spot":"soap","start":"18:00:30;01","frames":899,"source_frames":750}`
    expect packed.json_at("placed.1")
      == `{"spot":"tea","start":"18:01:00;02","frames":450,"source_frames":375}`
    expect packed.json_at("not_fitting") == `["cars"]`

    kill()
    start([])
    expect staff().get("{day}/breaks/news").body == packed.body
    expect pack_break("nowhere").status() == 404
  })
}

test "the feed is asked about each id just as it was written" {
  with_server(() => {
    spots: List<Text> = [
      "ad",
      "AD",
      "ad.1",
      "ad-1",
      "ad_1",
      "7",
      "007",
      "x".repeat(63),
      "x".repeat(64),
    ]
    for at, spot in spots { stock([spot], frames: 100 + at) }

    _ = put_break("news", "18:00:00;00", 3600, spots)
    packed = pack_break("news")
    for at in 0..spots.size {
      expect packed.int_at("placed.{at}.source_frames") == 100 + at
    }
  })
}

test "a break with any bad length reports each one, and gets no timecodes" {
  with_server(() => {
    _ = put_break("news", "18:00:00;00", 3600, ["soap", "garbled", "lost"])
    report = pack_break("news")
    expect report.text_at("status") == "failed" and report.int_at("placed.size") == 0
    expect report.text_at("failures.0.spot") == "garbled"
    expect report.text_at("failures.0.problem") == "malformed_length"
    expect report.text_at("failures.1.problem") == "unknown_spot"
  })
}

test "a reply that isn't UTF-8 fails its break, even if that spot wouldn't have fitted" {
  with_server(() => {
    Peers.bodies["tea"] = `{"frames":375,"title":"thé"}`
    Peers.sends_latin1 = true
    _ = put_break("a", "18:00:00;00", 899, ["soap", "tea"])
    _ = pack_day()
    expect rows() == ["a,soap,failed,,,", "a,tea,failed,,,malformed_length"]

    Peers.sends_latin1 = false
    _ = pack_day()
    expect rows() == ["a,soap,placed,18:00:00;00,899,", "a,tea,not_fitting,,,"]
  })
}

test "packing again uses what the feed says now, and never an earlier length" {
  with_server(() => {
    _ = put_break("news", "18:00:00;00", 3600, ["soap"])
    expect pack_break("news").int_at("placed.0.frames") == 899

    set_peer("feed", :down)
    expect pack_break("news").text_at("failures.0.problem") == "feed_down"
    set_peer("feed", :stall)
    expect pack_break("news").text_at("failures.0.problem") == "timed_out"
    expect status_of("news") == "failed"

    set_peer("feed", :ok)
    stock(["soap"], frames: 500)
    expect pack_break("news").int_at("placed.0.frames") == 599
  })
}

test "a packed break keeps its lengths, so a day can air one spot at two" {
  with_server(() => {
    _ = put_break("a", "18:00:00;00", 900, ["soap"])
    _ = pack_day()
    stock(["soap"], frames: 500)
    _ = put_break("b", "19:00:00;00", 900, ["soap"])
    _ = pack_day()
    expect rows() == ["a,soap,placed,18:00:00;00,899,", "b,soap,placed,19:00:00;00,599,"]
  })
}

test "a bad length fails just the breaks that have that spot" {
  with_server(() => {
    put_two_breaks()
    _ = put_break("film", "20:00:00;00", 3600, ["soap", "garbled"])
    _ = put_break("dawn", "05:00:00;00", 3600, ["garbled"])
    _ = put_break("unsold", "06:00:00;00", 3600, [])

    since = checkpoint()
    report = pack_day()
    expect report.json_at("unpacked") == `["dawn","film"]`
    expect report.text_at("breaks.3.placed.1.start") == "19:00:15;00"
    expect since.outgoing_calls("GET").size == 4  // one for each different spot
    expect staff().get(day).body == report.body
  })
}

test "packing a day keeps its packed breaks through an outage, and catches up afterward" {
  with_server(() => {
    put_two_breaks()
    _ = pack_break("news")
    set_peer("feed", :down)
    expect pack_day().json_at("unpacked") == `["sport"]`
    set_peer("feed", :ok)
    expect pack_day().json_at("unpacked") == "[]"
  })
}

test "whatever fails, a day is saved whole or not at all, and packing again finishes it" {
  with_server(() => {
    put_two_breaks()
    reply = simulate(() => pack_day())

    saved = staff().get(day)
    if reply.end is :status(200) { expect saved.body == reply.body }
    expect (status_of("news") == "pending") == (status_of("sport") == "pending")

    whole = pack_day()
    expect whole.json_at("unpacked") == "[]"
    expect whole.int_at("breaks.0.placed.1.frames") == 1798
    expect whole.int_at("breaks.1.placed.0.frames") == 450
  })
}

test "a packing that's repeated by its key gets the first reply, and changes nothing" {
  path = each("{day}/pack", "{day}/breaks/b/pack")
  with_server(() => {
    _ = put_break("b", "18:00:00;00", 1800, ["soap"])
    client = staff().with_header("idempotency-key", "the-evening-break")
    first = client.post(path, "")
    Peers.statuses["soap"] = 404
    expect client.post(path, "").body == first.body
    expect rows() == ["b,soap,placed,18:00:00;00,899,"]
  })
}

test "feed failures and spots that don't fit are logged with their break and spot" {
  with_server(() => {
    _ = put_break("news", "18:00:00;00", 900, ["soap", "cars"])
    _ = put_break("film", "20:00:00;00", 3600, ["soap", "garbled"])

    since = checkpoint()
    _ = pack_day()
    set_peer("feed", :status(503))
    _ = pack_break("news")

    lines = since.log_lines()
    expect has_line(lines, ["doesn't fit", "2027-03-02", `break="news"`, `spot="cars"`])
    expect has_line(lines, ["malformed_length", `break="film"`, `spot="garbled"`])
    expect has_line(lines, ["feed_down", "status 503", `break="news"`, `spot="soap"`])
    expect not has_line(lines, [`break="film"`, `spot="soap"`])
  })
}
