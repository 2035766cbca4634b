// Which fillers a break airs, and what's left for the slate.
import server/scenarios { Peers, Reply, checkpoint, kill, set_peer, start }
import ./fake_feed { FakeFeed, stock }
import ./harness {
  day, interrupted, pack_break, pack_day, put_break, put_fillers, rows, staff, with_server,
}

with scenarios, Peers = FakeFeed {}

fn filler_ids(shown: Reply, at: Str = "") -> List<Text> {
  List.filled_by(shown.int_at("{at}fillers.size"), i => shown.text_at("{at}fillers.{i}.spot"))
}

test "a packed break follows the saved list at once, without asking the feed" {
  with_server(() => {
    _ = put_break("a", "18:00:30;01", 1800, ["soap", "cars"])
    bare = pack_break("a")
    expect bare.json_at("fillers") == "[]" and bare.json_at("slate") == "null"

    _ = put_fillers(["p20", "p15", "q15"])
    since = checkpoint()
    filled = staff().get("{day}/breaks/a")
    expect filled.json_at("fillers.0")
      == `{"spot":"p15","start":"18:01:00;02","frames":450,"source_frames":375}`
    expect filler_ids(filled) == ["p15", "q15"]
    expect filled.json_at("slate") == `{"start":"18:01:30;01","frames":2}`
    expect ["status", "placed", "not_fitting"].all(
      name => filled.json_at(name) == bare.json_at(name)
    )
    expect since.outgoing_calls("GET").is_empty()

    _ = staff().delete("{day}/fillers")
    expect staff().get("{day}/breaks/a").body == bare.body
  })
}

test "a filler keeps its saved length until the list is saved again" {
  with_server(() => {
    _ = put_fillers(["p20"])
    stock(["p20"], frames: 250)
    _ = put_break("a", "18:00:00;00", 1800, [])
    _ = put_break("b", "19:00:00;00", 1800, ["p20"])
    packed = pack_day()
    expect packed.int_at("breaks.0.fillers.0.frames") == 599
    expect packed.int_at("breaks.1.placed.0.frames") == 300

    _ = put_fillers(["p20"])
    expect staff().get(day).int_at("breaks.0.fillers.0.frames") == 300
  })
}

test "fillers rotate by their airings as fillers, and pending and failed breaks get none" {
  with_server(() => {
    _ = put_fillers(["p15", "q15", "tea"])
    _ = put_break("sold", "10:00:00;00", 450, ["p15"])
    _ = put_break("first", "11:00:00;00", 450, [])
    _ = put_break("failed", "12:00:00;00", 900, ["nope"])
    _ = put_break("second", "14:00:00;00", 450, [])
    _ = put_break("third", "15:00:00;00", 900, [])
    _ = put_break("fourth", "16:00:00;00", 1350, [])
    _ = pack_day()
    _ = put_break("pending", "13:00:00;00", 900, [])

    shown = staff().get(day)
    expect List.filled_by(7, at => filler_ids(shown, "breaks.{at}.").join(" "))
      == ["", "p15", "", "", "q15", "tea p15", "q15 tea p15"]
    expect shown.json_at("breaks.2.slate") == "null" and shown.json_at("breaks.3.slate") == "null"
  })
}

test "every route shows a break with the same fillers" {
  with_server(() => {
    _ = put_fillers(["p15", "q15"])
    _ = put_break("b", "19:00:00;00", 460, [])
    _ = put_break("a", "18:00:00;00", 460, [])
    packed = pack_day()
    expect filler_ids(packed, "breaks.1.") == ["q15"] and staff().get(day).body == packed.body

    expected = packed.json_at("breaks.1")
    expect staff().get("{day}/breaks/b").body == expected
    expect put_break("b", "19:00:00;00", 460, []).body == expected
    expect pack_break("b").body == expected
  })
}

test "a break is filled from the list that was saved while it was being packed" {
  with_server(() => {
    _ = put_fillers(["p20"])
    _ = put_break("a", "18:00:00;00", 1800, ["soap"])
    slow = interrupted(() => pack_break("a"), () => { _ = put_fillers(["p10"]) })
    expect slow.status() == 200 and filler_ids(slow) == ["p10"]
  })
}

test "the playout list follows a day's fillers as its list and its breaks change" {
  with_server(() => {
    _ = put_break("a", "18:00:30;01", 1800, ["soap", "cars"])
    _ = pack_break("a")
    expect rows() == ["a,soap,placed,18:00:30;01,899,", "a,cars,not_fitting,,,"]

    expect put_fillers(["p20", "p15", "q15"]).status() == 201
    expect rows() == [
      "a,soap,placed,18:00:30;01,899,",
      "a,p15,filler,18:01:00;02,450,",
      "a,q15,filler,18:01:15;02,449,",
      "a,,slate,18:01:30;01,2,",
      "a,cars,not_fitting,,,",
    ]

    _ = put_break("c", "20:00:00;00", 1798, ["soap"])
    _ = put_break("b", "19:00:00;00", 1798, ["soap"])
    _ = pack_day()
    expect put_fillers(["p20", "p15", "q15", "p10"]).status() == 200
    b = staff().get("{day}/breaks/b")
    expect filler_ids(b) == ["p15", "q15"] and b.json_at("slate") == "null"
    expect staff().get("{day}/breaks/c").json_at("slate") == "null"
    expect rows() == [
      "a,soap,placed,18:00:30;01,899,",
      "a,p20,filler,18:01:00;02,600,",
      "a,p10,filler,18:01:20;02,299,",
      "a,,slate,18:01:30;01,2,",
      "a,cars,not_fitting,,,",
      "b,soap,placed,19:00:00;00,899,",
      "b,p15,filler,19:00:29;29,450,",
      "b,q15,filler,19:00:44;29,449,",
      "c,soap,placed,20:00:00;00,899,",
      "c,p20,filler,20:00:29;29,600,",
      "c,p10,filler,20:00:49;29,299,",
    ]

    _ = put_break("a", "18:00:30;01", 1800, ["tea"])
    rotated = rows()
    expect rotated == [
      "a,tea,pending,,,",
      "b,soap,placed,19:00:00;00,899,",
      "b,p20,filler,19:00:29;29,600,",
      "b,p10,filler,19:00:49;29,299,",
      "c,soap,placed,20:00:00;00,899,",
      "c,p15,filler,20:00:29;29,450,",
      "c,q15,filler,20:00:44;29,449,",
    ]

    set_peer("feed", :down, optional: true)  // Nothing should call it.
    kill()
    start([])
    expect rows() == rotated
  })
}

test "each day has its own fillers, an empty list means slate alone, and no list means neither" {
  with_server(() => {
    _ = put_fillers(["p20", "tea"])
    _ = put_break("a", "18:00:00;00", 1800, ["soap"])
    _ = pack_day()
    first_day = rows()

    on = "/days/2027-03-03"
    expect put_fillers(["tea", "p10", "p20"], on).status() == 201
    _ = put_break("a", "06:00:00;00", 899, ["tea"], on)
    _ = put_break("b", "07:00:00;00", 1049, [], on)
    _ = pack_day(on)
    expect rows() == first_day
    expect rows(on) == [
      "a,tea,placed,06:00:00;00,450,",
      "a,p10,filler,06:00:15;00,299,",
      "a,,slate,06:00:24;29,150,",
      "b,tea,filler,07:00:00;00,450,",
      "b,p20,filler,07:00:15;00,599,",
    ]

    expect put_fillers([], on).status() == 200
    expect rows(on) == [
      "a,tea,placed,06:00:00;00,450,", "a,,slate,06:00:15;00,449,", "b,,slate,07:00:00;00,1049,",
    ]

    slow = interrupted(
      () => put_fillers(["p10"], on),
      () => { expect staff().delete("{on}/fillers").status() == 204 },
    )

    expect slow.status() == 409 and staff().get("{on}/fillers").status() == 404
    expect rows(on) == ["a,tea,placed,06:00:00;00,450,"] and rows() == first_day
  })
}
