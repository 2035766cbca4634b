// These tests run the real server on a simulated network, disk and clock.
import tasks
import server/access_test { Customer }
import server/request_search
import server/scenarios { Peers, anonymous, checkpoint, kill, run_command, set_peer, start }
import ./scenes/day_model { Clip, Plan, model_rows, model_shift, spots_of }
import ./scenes/fake_feed { FakeFeed, stock }
import ./scenes/harness {
  day, filler_ids, has_line, interrupted, pack_break, pack_day, playout_client, put_break,
  put_fillers, put_two_breaks, rows, saved_fillers, shift, staff, staff_token, starts,
  usual_settings, with_server,
}
import ./timecode { Timecode }

with scenarios, Peers = FakeFeed {}

test "a stranger can't read or change the schedule" {
  with_server(() => {
    expect anonymous().put("{day}/breaks/news", `{"spots":[]}`).status() == 401
    expect anonymous().get(day).status() == 401
  })
}

// Expects the server not to start with this setting, and to log a line that has each of `reason`.
fn expect_no_start(setting: Text, reason: [Str]) {
  scenarios.run(main, autostart: false, settings: usual_settings() + [setting], () => {
    since = checkpoint()
    expect run_command("").exit_code == 2
    expect has_line(since.log_lines(), reason)
  })
}

test "the server won't start if a playout client has a staff token" {
  expect_no_start("PLAYOUT_TOKENS=desk:{staff_token}", ["PLAYOUT_TOKENS", "in STAFF_TOKENS too"])
}

test "a playout client can't change anything, and a stranger can't download the list" {
  with_server(() => {
    put_two_breaks()
    body = `{"start":"18:00:00;00","slot_frames":900,"spots":[]}`
    expect playout_client().put("{day}/breaks/news", body).status() == 403
    expect playout_client().delete("{day}/breaks/news").status() == 403
    expect playout_client().post("{day}/breaks/news/pack", "").status() == 403
    expect playout_client().post("{day}/pack", "").status() == 403

    stranger = anonymous().with_header("authorization", "Bearer [REDACTED]")
    expect stranger.get("{day}/playout.csv").status() == 401
  })
}

test "a playout client can only read the fillers, and a stranger can't" {
  with_server(() => {
    saved = put_fillers(["p20"])
    expect playout_client().put("{day}/fillers", `{"fillers":[]}`).status() == 403
    expect playout_client().delete("{day}/fillers").status() == 403
    expect anonymous().get("{day}/fillers").status() == 401
    expect saved_fillers().body == saved.body
  })
}

test "a packed break follows the saved list at once, without asking the feed" {
  with_server(() => {
    _ = put_break("a", "18:00:30;01", 1800, ["soap", "cars"])
    bare = pack_break("a")
    expect bare.json_at("fillers") == "[]" and bare.json_at("slate") == "null"

    _ = put_fillers(["p20", "p15", "q15"])
    since = checkpoint()
    filled = staff().get("{day}/breaks/a")
    expect filled.json_at("fillers.0")
      == `{"spot":"p15","start":"18:01:00;02","frames":450,"source_frames":375}`
    expect filler_ids(filled) == ["p15", "q15"]
    expect filled.json_at("slate") == `{"start":"18:01:30;01","frames":2}`
    expect ["status", "placed", "not_fitting"].all(
      name => filled.json_at(name) == bare.json_at(name)
    )
    expect since.outgoing_calls("GET").is_empty()

    _ = staff().delete("{day}/fillers")
    expect staff().get("{day}/breaks/a").body == bare.body
  })
}

test "a filler keeps its saved length until the list is saved again" {
  with_server(() => {
    _ = put_fillers(["p20"])
    stock(["p20"], frames: 250)
    _ = put_break("a", "18:00:00;00", 1800, [])
    _ = put_break("b", "19:00:00;00", 1800, ["p20"])
    packed = pack_day()
    expect packed.int_at("breaks.0.fillers.0.frames") == 599
    expect packed.int_at("breaks.1.placed.0.frames") == 300

    _ = put_fillers(["p20"])
    expect staff().get(day).int_at("breaks.0.fillers.0.frames") == 300
  })
}

test "fillers rotate by their airings as fillers, and pending and failed breaks get none" {
  with_server(() => {
    _ = put_fillers(["p15", "q15", "tea"])
    _ = put_break("sold", "10:00:00;00", 450, ["p15"])
    _ = put_break("first", "11:00:00;00", 450, [])
    _ = put_break("failed", "12:00:00;00", 900, ["nope"])
    _ = put_break("second", "14:00:00;00", 450, [])
    _ = put_break("third", "15:00:00;00", 900, [])
    _ = put_break("fourth", "16:00:00;00", 1350, [])
    _ = pack_day()
    _ = put_break("pending", "13:00:00;00", 900, [])

    shown = staff().get(day)
    expect List.filled_by(7, at => filler_ids(shown, "breaks.{at}.").join(" "))
      == ["", "p15", "", "", "q15", "tea p15", "q15 tea p15"]
    expect shown.json_at("breaks.2.slate") == "null" and shown.json_at("breaks.3.slate") == "null"
  })
}

test "every route shows a break with the same fillers" {
  with_server(() => {
    _ = put_fillers(["p15", "q15"])
    _ = put_break("b", "19:00:00;00", 460, [])
    _ = put_break("a", "18:00:00;00", 460, [])
    packed = pack_day()
    expect filler_ids(packed, "breaks.1.") == ["q15"] and staff().get(day).body == packed.body

    expected = packed.json_at("breaks.1")
    expect staff().get("{day}/breaks/b").body == expected
    expect put_break("b", "19:00:00;00", 460, []).body == expected
    expect pack_break("b").body == expected
  })
}

test "a break is filled from the list that was saved while it was being packed" {
  with_server(() => {
    _ = put_fillers(["p20"])
    _ = put_break("a", "18:00:00;00", 1800, ["soap"])
    slow = interrupted(() => pack_break("a"), () => { _ = put_fillers(["p10"]) })
    expect slow.status() == 200 and filler_ids(slow) == ["p10"]
  })
}

test "the playout list follows a day's fillers as its list and its breaks change" {
  with_server(() => {
    _ = put_break("a", "18:00:30;01", 1800, ["soap", "cars"])
    _ = pack_break("a")
    expect rows() == ["a,soap,placed,18:00:30;01,899,", "a,cars,not_fitting,,,"]

    expect put_fillers(["p20", "p15", "q15"]).status() == 201
    expect rows() == [
      "a,soap,placed,18:00:30;01,899,",
      "a,p15,filler,18:01:00;02,450,",
      "a,q15,filler,18:01:15;02,449,",
      "a,,slate,18:01:30;01,2,",
      "a,cars,not_fitting,,,",
    ]

    _ = put_break("c", "20:00:00;00", 1798, ["soap"])
    _ = put_break("b", "19:00:00;00", 1798, ["soap"])
    _ = pack_day()
    expect put_fillers(["p20", "p15", "q15", "p10"]).status() == 200
    b = staff().get("{day}/breaks/b")
    expect filler_ids(b) == ["p15", "q15"] and b.json_at("slate") == "null"
    expect staff().get("{day}/breaks/c").json_at("slate") == "null"
    expect rows() == [
      "a,soap,placed,18:00:30;01,899,",
      "a,p20,filler,18:01:00;02,600,",
      "a,p10,filler,18:01:20;02,299,",
      "a,,slate,18:01:30;01,2,",
      "a,cars,not_fitting,,,",
      "b,soap,placed,19:00:00;00,899,",
      "b,p15,filler,19:00:29;29,450,",
      "b,q15,filler,19:00:44;29,449,",
      "c,soap,placed,20:00:00;00,899,",
      "c,p20,filler,20:00:29;29,600,",
      "c,p10,filler,20:00:49;29,299,",
    ]

    _ = put_break("a", "18:00:30;01", 1800, ["tea"])
    rotated = rows()
    expect rotated == [
      "a,tea,pending,,,",
      "b,soap,placed,19:00:00;00,899,",
      "b,p20,filler,19:00:29;29,600,",
      "b,p10,filler,19:00:49;29,299,",
      "c,soap,placed,20:00:00;00,899,",
      "c,p15,filler,20:00:29;29,450,",
      "c,q15,filler,20:00:44;29,449,",
    ]

    set_peer("feed", :down, optional: true)  // Nothing should call it.
    kill()
    start([])
    expect rows() == rotated
  })
}

test "each day has its own fillers, an empty list means slate alone, and no list means neither" {
  with_server(() => {
    _ = put_fillers(["p20", "tea"])
    _ = put_break("a", "18:00:00;00", 1800, ["soap"])
    _ = pack_day()
    first_day = rows()

    on = "/days/2027-03-03"
    expect put_fillers(["tea", "p10", "p20"], on).status() == 201
    _ = put_break("a", "06:00:00;00", 899, ["tea"], on)
    _ = put_break("b", "07:00:00;00", 1049, [], on)
    _ = staff().post("{on}/pack", "")
    expect rows() == first_day
    expect rows(on) == [
      "a,tea,placed,06:00:00;00,450,",
      "a,p10,filler,06:00:15;00,299,",
      "a,,slate,06:00:24;29,150,",
      "b,tea,filler,07:00:00;00,450,",
      "b,p20,filler,07:00:15;00,599,",
    ]

    expect put_fillers([], on).status() == 200
    expect rows(on) == [
      "a,tea,placed,06:00:00;00,450,", "a,,slate,06:00:15;00,449,", "b,,slate,07:00:00;00,1049,",
    ]

    slow = interrupted(
      () => put_fillers(["p10"], on),
      () => { expect staff().delete("{on}/fillers").status() == 204 },
    )

    expect slow.status() == 409 and staff().get("{on}/fillers").status() == 404
    expect rows(on) == ["a,tea,placed,06:00:00;00,450,"] and rows() == first_day
  })
}

// Adds a break as the plan says, and packs it if the plan does.
fn put_plan(id: Str, begins: Int, plan: Plan) {
  _ = put_break(id, "{Timecode.at(begins)}", plan.frames, stocked_ids(plan.clips))
  if plan.is_packed { _ = pack_break(id) }
}

fn stocked_ids(clips: [Clip]) -> List<Text> {
  spots = spots_of(clips)
  for spot in spots { stock([spot.id], spot.source_frames) }
  spots.map(spot => "{spot.id}")
}

test "any day's playout list agrees with a model that tries every set of fillers" (
  plans: [Plan; 10],
  fillers: [Clip; 8],
) {
  set_time_limit(120s)
  with_server(() => {
    expect put_fillers(stocked_ids(fillers)).status() == 201
    var breaks = List<(Text, Int, Plan)>()
    for at, plan in plans {
      id = "{9 - at}"  // These sort the other way from the breaks' starts.
      put_plan(id, 30 * at, plan)
      breaks.push((id, 30 * at, plan))
    }

    expect rows() == model_rows(breaks, spots_of(fillers))
  })
}

// A day with fillers, on which a and b are packed, c has failed and d is pending.
fn put_mixed_day() {
  _ = put_break("a", "17:30:00;00", 899, ["soap"])
  _ = put_break("b", "18:00:30;01", 1800, ["soap", "cars"])
  _ = put_break("c", "19:00:00;00", 899, ["nope"])
  _ = put_fillers(["p15", "q15"])
  _ = pack_day()
  _ = put_break("d", "23:50:00;00", 899, ["tea"])
}

test "a day's later breaks follow each shift, and keep their packing" {
  with_server(() => {
    put_mixed_day()
    failures = staff().get(day).json_at("breaks.2.failures")

    set_peer("feed", :down, optional: true)  // Nothing should call it.
    since = checkpoint()
    late = shift("18:00:30;01", 899)
    expect late.status() == 200 and late.body == staff().get(day).body
    expect late.json_at("unpacked") == `["c","d"]` and late.json_at("breaks.2.failures") == failures
    expect starts()[2..] == ["c 19:00:29;29", "d 23:50:29;29"]
    late_rows = rows()
    expect late_rows == [
      "a,soap,placed,17:30:00;00,899,",
      "b,soap,placed,18:01:00;02,899,",
      "b,p15,filler,18:01:30;01,450,",
      "b,q15,filler,18:01:45;01,449,",
      "b,,slate,18:02:00;02,2,",
      "b,cars,not_fitting,,,",
      "c,nope,failed,,,unknown_spot",
      "d,tea,pending,,,",
    ]

    // b is under way.
    expect shift("18:01:00;03", -899).status() == 200 and rows() == late_rows
    expect starts()[2..] == ["c 19:00:00;00", "d 23:50:00;00"]

    expect shift("00:00:00;00", -1800).status() == 200
    expect starts()[2..] == ["c 18:58:59;28", "d 23:48:59;28"]
    early_rows = rows()
    expect early_rows == [
      "a,soap,placed,17:28:59;28,899,",
      "b,soap,placed,18:00:00;00,899,",
      "b,p15,filler,18:00:29;29,450,",
      "b,q15,filler,18:00:44;29,449,",
      "b,,slate,18:00:59;28,2,",
      "b,cars,not_fitting,,,",
      "c,nope,failed,,,unknown_spot",
      "d,tea,pending,,,",
    ]

    expect since.outgoing_calls("GET").is_empty()
    kill()
    start([])
    expect rows() == early_rows
  })
}

test "a shift may take a break to the day's last frame, but not out of the day" {
  with_server(() => {
    put_mixed_day()
    since = checkpoint()
    expect shift("19:00:00;00", 17_084).status() == 400
    expect starts()[2..] == ["c 19:00:00;00", "d 23:50:00;00"]
    expect shift("19:00:00;00", 17_083).status() == 200
    latest = staff().get(day).body
    expect starts()[2..] == ["c 19:09:30;01", "d 23:59:30;01"]

    expect shift("00:00:00;00", -1_888_111).status() == 400 and staff().get(day).body == latest
    expect shift("00:00:00;00", -1800).status() == 200
    expect starts()[2..] == ["c 19:08:29;29", "d 23:58:29;29"]
    expect since.outgoing_calls("GET").is_empty()
  })
}

test "a shifted break stays packed if it's saved with its new start, but not with its old one" {
  with_server(() => {
    put_mixed_day()
    _ = shift("18:00:30;01", -901)
    same = put_break("b", "18:00:00;00", 1800, ["soap", "cars"])
    expect same.status() == 200 and same.text_at("status") == "packed"
    edited = put_break("b", "18:00:30;01", 1800, ["soap", "cars"])
    expect edited.status() == 200 and edited.text_at("status") == "pending"
  })
}

test "a shift that's refused, or has nothing to move, leaves the day as it was" {
  with_server(() => {
    put_mixed_day()
    unshifted = staff().get(day).body
    for (client, body, status) in [
      (staff(), `{"from":"18:01:00;00","frames":899}`, 400),
      (staff(), `{"from":"18:00:00;00","frames":1.5}`, 400),
      (staff(), `{"from":"18:00:00;00","frames":2589409}`, 400),
      (staff(), `{"from":"18:00:00;00"}`, 400),
      (playout_client(), `{"from":"18:00:00;00","frames":899}`, 403),
      (staff(), `{"from":"00:00:00;00","frames":0}`, 200),
      (staff(), `{"from":"23:59:00;02","frames":5000}`, 200),
    ] {
      expect client.post("{day}/shift", body).status() == status
      expect staff().get(day).body == unshifted
    }
  })
}

test "a shift needs a timecode and at most a day of frames, even if it has nothing to move" {
  with_server(() => {
    for frames in [2_589_408, -2_589_408] {
      expect shift("00:00:00;00", frames).body == staff().get(day).body
    }

    for body in [
      `{"from":"18:00:00;00","frames":2589409}`,
      `{"from":"18:00:00;00","frames":-2589409}`,
      `{"from":"18:00:00;00","frames":-9223372036854775809}`,
      `{"from":"18:00:00;00","frames":"899"}`,
      `{"from":"18:00:00;00","frames":null}`,
      `{"from":"18:00:00;00","frames":899,"until":"19:00:00;00"}`,
      `{"from":"18:00:00:00","frames":899}`,
      `{"from":"24:00:00;00","frames":0}`,
      `{"from":0,"frames":899}`,
      `{"frames":899}`,
      "",
    ] {
      expect staff().post("{day}/shift", body).status() == 400
    }

    expect anonymous().post("{day}/shift", `{"from":"18:00:00;00","frames":1}`).status() == 401
  })
}

test "a shift leaves other days alone" {
  with_server(() => {
    others = ["/days/2027-03-01", "/days/2027-03-03"]
    for on in others { _ = put_break("news", "23:59:00;02", 1798, ["tea"], on) }
    put_two_breaks()
    expect shift("00:00:00;00", 30).status() == 200
    expect starts() == ["news 18:00:01;00", "sport 19:00:01;00"]
    expect others.all(on => starts(on) == ["news 23:59:00;02"])
  })
}

test "a shift into or past a break that stays gets 409, and the fillers stay as they were" {
  with_server(() => {
    _ = put_fillers(["p15", "q15"])
    _ = put_break("a", "18:00:15;00", 450, [])
    _ = put_break("b", "18:00:30;00", 450, [])
    _ = put_break("c", "19:00:00;00", 450, ["tea"])
    packed = pack_day()
    expect rows()[..2] == ["a,p15,filler,18:00:15;00,450,", "b,q15,filler,18:00:30;00,450,"]
    for frames in [-1, -899, -900] {
      expect shift("18:00:30;00", frames).status() == 409 and staff().get(day).body == packed.body
    }
  })
}

test "a shift can't take a break past one that stays, and can be undone" {
  with_server(() => {
    _ = put_break("a", "01:00:00;00", 1800, ["tea"])
    _ = put_break("b", "01:10:00;00", 1800, ["tea"])
    packed = pack_day()
    for (frames, status) in [(-35_964, 409), (-19_782, 409), (-16_183, 409), (-200_000, 400)] {
      expect shift("01:10:00;00", frames).status() == status
      expect staff().get(day).body == packed.body
    }

    expect shift("01:10:00;00", -16_182).status() == 200
    expect starts() == ["a 01:00:00;00", "b 01:01:00;02"]
    expect shift("01:01:00;02", 16_182).body == packed.body
  })
}

test "when staff shift, pack and edit at once, both shifts count and no breaks overlap" {
  with_server(() => {
    put_two_breaks()
    (_, _, _, added) = simulate(only: [], () => {
      tasks.all(
        () => { expect shift("17:00:00;00", 30).status() == 200 },
        () => { expect shift("17:00:00;00", 60).status() == 200 },
        () => { expect pack_day().status() == 200 },
        () => put_break("film", "18:00:00;00", 30, []).status(),
      )
    })

    // The new break only has room after a shift, and then the other may move it too.
    shown = starts()
    expect shown.last_items(2) == ["news 18:00:03;00", "sport 19:00:03;00"]
    expect (added, shown.size) is (201, 3) | (409, 2)
    if added == 201 {
      expect ["film 18:00:00;00", "film 18:00:01;00", "film 18:00:02;00"].has(shown[0])
    }
  })
}

fn rows_before_and_after_shift() -> (List<Text>, List<Text>) {
  put_two_breaks()
  _ = pack_day()
  _ = put_fillers(["p15"])
  _ = shift("18:00:00;00", 899)
  shifted = rows()
  _ = shift("18:00:00;00", -899)
  unshifted = rows()
  expect shifted != unshifted
  (unshifted, shifted)
}

test "a list that's downloaded during a shift has all of it or none" {
  with_server(() => {
    (unshifted, shifted) = rows_before_and_after_shift()
    (_, during) = simulate(only: [], () => {
      tasks.all(() => shift("18:00:00;00", 899), () => List.filled_by(4, _ => rows()))
    })

    expect rows() == shifted and during.all(list => list == unshifted or list == shifted)
  })
}

test "whatever fails, a shift is saved whole or not at all, and a retry by its key moves it once" {
  with_server(() => {
    (unshifted, shifted) = rows_before_and_after_shift()
    client = staff().with_header("idempotency-key", "the-final-ran-long")
    body = `{"from":"18:00:00;00","frames":899}`
    reply = simulate(() => client.post("{day}/shift", body))

    saved = rows()
    expect saved == shifted or (saved == unshifted and reply.end is not :status(200))
    expect client.post("{day}/shift", body).status() == 200 and rows() == shifted
  })
}

type FromFrame = Int where 0 <= it < 300
type FewFrames = Int where -200 <= it <= 200

test "any day's playout list agrees with the model after each of any shifts" (
  plans: [Plan; 4],
  fillers: [Clip; 4],
  shifts: [(FromFrame, FewFrames); 8],
  is_near_midnight: Bool,
) {
  set_time_limit(120s)
  with_server(() => {
    first = if is_near_midnight { 2_589_408 - 300 } else { 0 }
    _ = put_fillers(stocked_ids(fillers))
    var breaks = List<(Text, Int, Plan)>()
    for at, plan in plans {
      id = "{9 - at}"
      begins = first + 60 * (at + 1)
      put_plan(id, begins, plan)
      breaks.push((id, begins, plan))
    }

    for (from, frames) in shifts {
      status = model_shift(edit breaks, first + from, frames)
      expect shift("{Timecode.at(first + from)}", frames).status() == status
      expect starts() == breaks.map(((id, begins, _)) => "{id} {Timecode.at(begins)}")
      expect rows() == model_rows(breaks, spots_of(fillers))
    }
  })
}

test "the server won't start unless INGEST_CALLS is a whole number from 1 to 16" {
  calls = each("0", "17", "2.5", "many", "-1", " ")
  expect_no_start("INGEST_CALLS={calls}", ["INGEST_CALLS"])
}

// There's one schedule, which all staff share, so every "customer" is the same person.
fn set_up_staff(name: Str) -> Customer {
  _ = put_break(name, "18:00:00;00", 1500, ["soap", "cars", "tea"])
  _ = put_break("{name}-late", "23:59:00;02", 1798, ["garbled"])
  _ = put_fillers(["p20", "tea", "p10"])
  _ = pack_break(name)
  _ = pack_day()
  _ = shift("18:00:00;00", -1)
  Customer { people: [staff()] }
}

test "no sequence of requests causes a panic or a 500" (seed: request_search.Seed) {
  request_search.run(with_server, seed, set_up_staff)
}
