// Shifting a day's later breaks. stale_packings.tests and turns.tests have what that does to
// packing.
import tasks
import server/scenarios { Peers, anonymous, checkpoint, kill, set_peer, start }
import ./fake_feed { FakeFeed }
import ./harness {
  day, pack_day, playout_client, put_break, put_fillers, put_two_breaks, rows, shift, staff, starts,
  with_server,
}

with scenarios, Peers = FakeFeed {}

// A day with fillers, on which a and b are packed, c has failed and d is pending.
fn put_mixed_day() {
  _ = put_break("a", "17:30:00;00", 899, ["soap"])
  _ = put_break("b", "18:00:30;01", 1800, ["soap", "cars"])
  _ = put_break("c", "19:00:00;00", 899, ["nope"])
  _ = put_fillers(["p15", "q15"])
  _ = pack_day()
  _ = put_break("d", "23:50:00;00", 899, ["tea"])
}

test "a day's later breaks follow each shift, and keep their packing" {
  with_server(() => {
    put_mixed_day()
    failures = staff().get(day).json_at("breaks.2.failures")

    set_peer("feed", :down, optional: true)  // Nothing should call it.
    since = checkpoint()
    late = shift("18:00:30;01", 899)
    expect late.status() == 200 and late.body == staff().get(day).body
    expect late.json_at("unpacked") == `["c","d"]` and late.json_at("breaks.2.failures") == failures
    expect starts()[2..] == ["c 19:00:29;29", "d 23:50:29;29"]
    late_rows = rows()
    expect late_rows == [
      "a,soap,placed,17:30:00;00,899,",
      "b,soap,placed,18:01:00;02,899,",
      "b,p15,filler,18:01:30;01,450,",
      "b,q15,filler,18:01:45;01,449,",
      "b,,slate,18:02:00;02,2,",
      "b,cars,not_fitting,,,",
      "c,nope,failed,,,unknown_spot",
      "d,tea,pending,,,",
    ]

    // b is under way.
    expect shift("18:01:00;03", -899).status() == 200 and rows() == late_rows
    expect starts()[2..] == ["c 19:00:00;00", "d 23:50:00;00"]

    expect shift("00:00:00;00", -1800).status() == 200
    expect starts()[2..] == ["c 18:58:59;28", "d 23:48:59;28"]
    early_rows = rows()
    expect early_rows == [
      "a,soap,placed,17:28:59;28,899,",
      "b,soap,placed,18:00:00;00,899,",
      "b,p15,filler,18:00:29;29,450,",
      "b,q15,filler,18:00:44;29,449,",
      "b,,slate,18:00:59;28,2,",
      "b,cars,not_fitting,,,",
      "c,nope,failed,,,unknown_spot",
      "d,tea,pending,,,",
    ]

    expect since.outgoing_calls("GET").is_empty()
    kill()
    start([])
    expect rows() == early_rows
  })
}

test "a shifted break stays packed if it's saved with its new start, but not with its old one" {
  with_server(() => {
    put_mixed_day()
    _ = shift("18:00:30;01", -901)
    same = put_break("b", "18:00:00;00", 1800, ["soap", "cars"])
    expect same.status() == 200 and same.text_at("status") == "packed"
    edited = put_break("b", "18:00:30;01", 1800, ["soap", "cars"])
    expect edited.status() == 200 and edited.text_at("status") == "pending"
  })
}

test "a shift leaves other days alone" {
  with_server(() => {
    others = ["/days/2027-03-01", "/days/2027-03-03"]
    for on in others { _ = put_break("news", "23:59:00;02", 1798, ["tea"], on) }
    put_two_breaks()
    expect shift("00:00:00;00", 30).status() == 200
    expect starts() == ["news 18:00:01;00", "sport 19:00:01;00"]
    expect others.all(on => starts(on) == ["news 23:59:00;02"])
  })
}

test "a shift may take a break to the day's last frame, but not out of the day" {
  with_server(() => {
    put_mixed_day()
    since = checkpoint()
    expect shift("19:00:00;00", 17_084).status() == 400
    expect starts()[2..] == ["c 19:00:00;00", "d 23:50:00;00"]
    expect shift("19:00:00;00", 17_083).status() == 200
    latest = staff().get(day).body
    expect starts()[2..] == ["c 19:09:30;01", "d 23:59:30;01"]

    expect shift("00:00:00;00", -1_888_111).status() == 400 and staff().get(day).body == latest
    expect shift("00:00:00;00", -1800).status() == 200
    expect starts()[2..] == ["c 19:08:29;29", "d 23:58:29;29"]
    expect since.outgoing_calls("GET").is_empty()
  })
}

test "a shift into or past a break that stays gets 409, and the fillers stay as they were" {
  with_server(() => {
    _ = put_fillers(["p15", "q15"])
    _ = put_break("a", "18:00:15;00", 450, [])
    _ = put_break("b", "18:00:30;00", 450, [])
    _ = put_break("c", "19:00:00;00", 450, ["tea"])
    packed = pack_day()
    expect rows()[..2] == ["a,p15,filler,18:00:15;00,450,", "b,q15,filler,18:00:30;00,450,"]
    for frames in [-1, -899, -900] {
      expect shift("18:00:30;00", frames).status() == 409 and staff().get(day).body == packed.body
    }
  })
}

test "a shift can't take a break past one that stays, and can be undone" {
  with_server(() => {
    _ = put_break("a", "01:00:00;00", 1800, ["tea"])
    _ = put_break("b", "01:10:00;00", 1800, ["tea"])
    packed = pack_day()
    for (frames, status) in [(-35_964, 409), (-19_782, 409), (-16_183, 409), (-200_000, 400)] {
      expect shift("01:10:00;00", frames).status() == status
      expect staff().get(day).body == packed.body
    }

    expect shift("01:10:00;00", -16_182).status() == 200
    expect starts() == ["a 01:00:00;00", "b 01:01:00;02"]
    expect shift("01:01:00;02", 16_182).body == packed.body
  })
}

test "a shift that's refused says why" {
  with_server(() => {
    _ = put_break("a", "01:00:00;00", 1800, [])
    _ = put_break("b", "01:10:00;00", 1800, [])
    _ = put_break("c", "01:20:00;00", 1800, [])
    for (frames, status, message) in [
      (-21_000, 409, "A break would pass another."),
      (-35_964, 409, "A break would overlap another."),  // b would pass a too.
      (-200_000, 400, "A break would start before 00:00:00;00."),
      (2_500_000, 400, "A break would run past midnight."),
    ] {
      refused = shift("01:10:00;00", frames)
      expect refused.status() == status and refused.text_at("message") == message
    }
  })
}

test "a shift needs a timecode and at most a day of frames, even if it has nothing to move" {
  with_server(() => {
    for frames in [2_589_408, -2_589_408] {
      expect shift("00:00:00;00", frames).body == staff().get(day).body
    }

    for body in [
      `{"from":"18:00:00;00","frames":2589409}`,
      `{"from":"18:00:00;00","frames":-2589409}`,
      `{"from":"18:00:00;00","frames":-9223372036854775809}`,
      `{"from":"18:00:00;00","frames":"899"}`,
      `{"from":"18:00:00;00","frames":null}`,
      `{"from":"18:00:00;00","frames":899,"until":"19:00:00;00"}`,
      `{"from":"18:00:00:00","frames":899}`,
      `{"from":"24:00:00;00","frames":0}`,
      `{"from":0,"frames":899}`,
      `{"frames":899}`,
      "",
    ] {
      expect staff().post("{day}/shift", body).status() == 400
    }

    expect anonymous().post("{day}/shift", `{"from":"18:00:00;00","frames":1}`).status() == 401
  })
}

test "a shift that's refused, or has nothing to move, leaves the day as it was" {
  with_server(() => {
    put_mixed_day()
    unshifted = staff().get(day).body
    for (client, body, status) in [
      (staff(), `{"from":"18:01:00;00","frames":899}`, 400),
      (staff(), `{"from":"18:00:00;00","frames":1.5}`, 400),
      (staff(), `{"from":"18:00:00;00","frames":2589409}`, 400),
      (staff(), `{"from":"18:00:00;00"}`, 400),
      (playout_client(), `{"from":"18:00:00;00","frames":899}`, 403),
      (staff(), `{"from":"00:00:00;00","frames":0}`, 200),
      (staff(), `{"from":"23:59:00;02","frames":5000}`, 200),
    ] {
      expect client.post("{day}/shift", body).status() == status
      expect staff().get(day).body == unshifted
    }
  })
}

test "when staff shift, pack and edit at once, both shifts count and no breaks overlap" {
  with_server(() => {
    put_two_breaks()
    (_, _, _, added) = simulate(only: [], () => {
      tasks.all(
        () => { expect shift("17:00:00;00", 30).status() == 200 },
        () => { expect shift("17:00:00;00", 60).status() == 200 },
        () => { expect pack_day().status() == 200 },
        () => put_break("film", "18:00:00;00", 30, []).status(),
      )
    })

    // The new break only has room after a shift, and then the other may move it too.
    shown = starts()
    expect shown.last_items(2) == ["news 18:00:03;00", "sport 19:00:03;00"]
    expect (added, shown.size) is (201, 3) | (409, 2)
    if added == 201 {
      expect ["film 18:00:00;00", "film 18:00:01;00", "film 18:00:02;00"].has(shown[0])
    }
  })
}

fn rows_before_and_after_shift() -> (List<Text>, List<Text>) {
  put_two_breaks()
  _ = pack_day()
  _ = put_fillers(["p15"])
  _ = shift("18:00:00;00", 899)
  shifted = rows()
  _ = shift("18:00:00;00", -899)
  unshifted = rows()
  expect shifted != unshifted
  (unshifted, shifted)
}

test "a list that's downloaded during a shift has all of it or none" {
  with_server(() => {
    (unshifted, shifted) = rows_before_and_after_shift()
    (_, during) = simulate(only: [], () => {
      tasks.all(() => shift("18:00:00;00", 899), () => List.filled_by(4, _ => rows()))
    })

    expect rows() == shifted and during.all(list => list == unshifted or list == shifted)
  })
}

test "whatever fails, a shift is saved whole or not at all, and a retry by its key moves it once" {
  with_server(() => {
    (unshifted, shifted) = rows_before_and_after_shift()
    client = staff().with_header("idempotency-key", "the-final-ran-long")
    body = `{"from":"18:00:00;00","frames":899}`
    reply = simulate(() => client.post("{day}/shift", body))

    saved = rows()
    expect saved == shifted or (saved == unshifted and reply.end is not :status(200))
    expect client.post("{day}/shift", body).status() == 200 and rows() == shifted
  })
}
