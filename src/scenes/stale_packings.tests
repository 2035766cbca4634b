// What becomes of a packing if, while it waits for the feed, its break is edited, shifted or packed
// by another request.
import tasks
import server/scenarios { Peers, Reply, kill, set_peer, start, wait }
import ./fake_feed { FakeFeed, stock }
import ./harness {
  day, interrupted, pack_break, pack_day, put_break, put_two_breaks, rows, shift, staff, starts,
  status_of, with_server,
}
import ./overlap_model { Packing, Scope, model_row_at, source_frames }

with scenarios, Peers = FakeFeed {}

test "packing doesn't undo an edit or a deletion that's made meanwhile" {
  with_server(() => {
    _ = put_break("news", "18:00:00;00", 3600, ["soap"])
    edited = interrupted(
      () => pack_break("news"),
      () => { _ = put_break("news", "18:00:00;00", 3600, ["tea"]) },
    )

    expect edited.status() == 409 and status_of("news") == "pending"

    deleted =
      interrupted(() => pack_break("news"), () => { _ = staff().delete("{day}/breaks/news") })
    expect deleted.status() == 409 and staff().get(day).int_at("breaks.size") == 0
  })
}

test "a packing isn't saved over a break that was changed and then put back as it was" {
  is_deleted = each(false, true)
  with_server(() => {
    _ = put_break("news", "18:00:00;00", 3600, ["soap"])
    slow = interrupted(
      () => pack_break("news"),
      () => {
        if is_deleted {
          _ = staff().delete("{day}/breaks/news")
        } else {
          _ = put_break("news", "18:00:00;00", 3600, ["tea"])
        }

        _ = put_break("news", "18:00:00;00", 3600, ["soap"])
      },
    )

    expect slow.status() == 409 and status_of("news") == "pending"
  })
}

test "a break that's edited while its day is being packed stays pending" {
  with_server(() => {
    put_two_breaks()
    report =
      interrupted(() => pack_day(), () => { _ = put_break("news", "18:00:00;00", 900, ["tea"]) })
    expect report.json_at("unpacked") == `["news"]`
    expect report.json_at("breaks.0.spots") == `["tea"]` and status_of("news") == "pending"
  })
}

test "when staff pack and edit at once, the edit stands and nothing old is placed" {
  with_server(() => {
    put_two_breaks()
    _ = simulate(only: [], () => {
      tasks.all(
        () => pack_day(),
        () => pack_break("news"),
        () => put_break("news", "18:00:00;00", 900, ["tea"]),
      )
    })

    news = staff().get("{day}/breaks/news")
    expect news.json_at("spots") == `["tea"]` and not news.contains("soap")
    expect status_of("sport") == "packed"
  })
}

test "packing doesn't undo a shift that's made meanwhile, and isn't saved even if it's shifted back" {
  is_shifted_back = each(false, true)
  with_server(() => {
    _ = put_break("news", "18:00:00;00", 3600, ["soap"])
    slow = interrupted(
      () => pack_break("news"),
      () => {
        _ = shift("18:00:00;00", 30)
        if is_shifted_back { _ = shift("18:00:00;00", -30) }
      },
    )

    expect slow.status() == 409 and status_of("news") == "pending"
    expect starts() == [if is_shifted_back { "news 18:00:00;00" } else { "news 18:00:01;00" }]
  })
}

test "a packed break that's shifted while it's packed again keeps the lengths that it had" {
  is_shifted_back = each(false, true)
  is_same_length = each(false, true)
  with_server(() => {
    _ = put_break("news", "18:00:00;00", 3600, ["soap"])
    _ = pack_break("news")
    if not is_same_length { stock(["soap"], frames: 500) }
    slow = interrupted(
      () => pack_break("news"),
      () => {
        _ = shift("18:00:00;00", 30)
        if is_shifted_back { _ = shift("18:00:00;00", -30) }
      },
    )

    expect slow.status() == if is_shifted_back and is_same_length { 200 } else { 409 }
    expect rows() == ["news,soap,placed,18:00:0{if is_shifted_back { 0 } else { 1 }};00,899,"]
  })
}

test "packing a day saves just the breaks that a shift made meanwhile didn't move" {
  (from, frames, unpacked) = each(
    ("19:00:00;00", 30, `["sport"]`),
    ("00:00:00;00", 0, "[]"),
    ("19:00:00;01", 30, "[]"),
    ("19:00:00;00", -107_892, "[]"),  // This is refused.
  )

  with_server(() => {
    put_two_breaks()
    report = interrupted(() => pack_day(), () => { _ = shift(from, frames) })
    expect report.json_at("unpacked") == unpacked and report.body == staff().get(day).body
    expect report.text_at("breaks.1.start")
      == if unpacked == "[]" { "19:00:00;00" } else { "19:00:01;00" }
  })
}

type Harmless = saved_unchanged | failed_by_outage | packed_alike

test "a packing stands if meanwhile its break was saved unchanged, failed or packed alike" {
  meanwhile = each(Harmless.all)
  with_server(() => {
    _ = put_break("news", "18:00:00;00", 3600, ["soap"])
    slow = interrupted(
      () => pack_break("news"),
      () => match meanwhile {
        :saved_unchanged => expect put_break("news", "18:00:00;00", 3600, ["soap"]).status() == 200
        :failed_by_outage => {
          set_peer("feed", :status(503))
          expect pack_break("news").text_at("status") == "failed"
        }
        :packed_alike => expect pack_break("news").text_at("status") == "packed"
      },
    )

    expect slow.status() == 200 and status_of("news") == "packed"
  })
}

test "a slow packing that fails doesn't undo a later one that worked" {
  with_server(() => {
    _ = put_break("news", "18:00:00;00", 3600, ["soap"])
    slow = interrupted(
      () => pack_break("news"),
      () => {
        _ = pack_break("news")
        Peers.bodies["soap"] = "garbage"
      },
    )

    expect slow.status() == 409 and status_of("news") == "packed"
  })
}

test "a slow packing that fails doesn't undo a later one that confirmed the old lengths" {
  with_server(() => {
    _ = put_break("news", "18:00:00;00", 3600, ["soap"])
    _ = pack_break("news")
    slow = interrupted(
      () => pack_break("news"),
      () => {
        _ = pack_break("news")
        Peers.bodies["soap"] = "garbage"
      },
    )

    expect slow.status() == 409 and status_of("news") == "packed"
  })
}

test "a break whose spot the feed has since refused isn't packed with an earlier length" {
  is_withdrawn = each(true, false)
  with_server(() => {
    _ = put_break("news", "18:00:00;00", 3600, ["soap"])
    _ = put_break("film", "20:00:00;00", 3600, ["hung"])

    // The day has soap's length at once, and then waits 5 s for the other spot.
    (report, _) = tasks.all(
      () => pack_day(),
      () => {
        wait(1s)
        if is_withdrawn {
          _ = Peers.bodies.swap_remove("soap")
        } else {
          Peers.bodies["soap"] = "garbage"
        }

        expect pack_break("news").text_at("status") == "failed"
      },
    )

    expect report.json_at("unpacked") == `["news","film"]`
    expect not rows().any(row => row.contains("placed"))
  })
}

test "a refusal doesn't stop another break that's being packed with that spot" {
  with_server(() => {
    stock(["slow"], frames: 375, delay_ms: 2000)
    _ = put_break("a", "18:00:00;00", 1800, ["soap", "slow"])
    _ = put_break("b", "19:00:00;00", 1800, ["soap"])
    (first, second) = tasks.all(
      () => pack_break("a"),
      () => {
        wait(500ms)
        Peers.statuses["soap"] = 404
        wait(500ms)
        pack_break("b")
      },
    )

    expect first.status() == 200 and second.status() == 200
    expect rows() == [
      "a,soap,placed,18:00:00;00,899,",
      "a,slow,placed,18:00:29;29,450,",
      "b,soap,failed,,,unknown_spot",
    ]
  })
}

fn Scope.pack(self, id: Str) -> Reply {
  match self {
    :whole_day => pack_day()
    :one_break => pack_break(id)
  }
}

// A field of the day's only break, in a reply to this kind of request.
fn Scope.path(self, field: Str) -> Text {
  if self == :whole_day { "breaks.0.{field}" } else { field }
}

// Packs `b` at 0 s and again at 1 s, and returns both replies. The feed changes at 0.5 s.
fn pack_twice(first: Scope, second: Scope, change_feed: concurrent fn()) -> (Reply, Reply) {
  stock(["slow"], frames: 375, delay_ms: 2000)
  _ = put_break("b", "18:00:00;00", 1800, ["soap", "slow"])
  tasks.all(
    () => first.pack("b"),
    () => {
      wait(500ms)
      change_feed()
      wait(500ms)
      second.pack("b")
    },
  )
}

test "a refusal fails its break, even if an earlier packing of it ends first" {
  (first, second) = (each(Scope.all), each(Scope.all))
  problem = each("malformed_length", "unknown_spot")
  with_server(() => {
    (_, reply) = pack_twice(first, second, () => {
      Peers.bodies["soap"] = `{"frames":"x"}`
      if problem == "unknown_spot" { Peers.statuses["soap"] = 404 }
    })

    expect reply.status() == 200 and reply.text_at(second.path("status")) == "failed"
    expect reply.text_at(second.path("failures.0.problem")) == problem
    failed_rows: List<Text> = ["b,soap,failed,,,{problem}", "b,slow,failed,,,"]
    expect rows() == failed_rows

    kill()
    start([])
    expect rows() == failed_rows
  })
}

test "a later packing's lengths stand, whichever packing ends first" {
  (first, second) = (each(Scope.all), each(Scope.all))
  was_unknown = each(false, true)
  first_ends_last = each(false, true)
  with_server(() => {
    if was_unknown { Peers.statuses["soap"] = 404 }
    (earlier, later) = pack_twice(first, second, () => {
      stock(["soap"], frames: 500)
      if first_ends_last { Peers.delays_ms.clear() }
    })

    expect later.status() == 200 and later.text_at(second.path("status")) == "packed"
    expect rows() == ["b,soap,placed,18:00:00;00,599,", "b,slow,placed,18:00:19;29,450,"]
    expect earlier.status() == if first_ends_last and first == :one_break { 409 } else { 200 }
    if first_ends_last and first == :whole_day { expect earlier.body == staff().get(day).body }
  })
}

test "an outage doesn't replace a packing that overlapped it" {
  (first, second) = (each(Scope.all), each(Scope.all))
  with_server(() => {
    (_, reply) = pack_twice(first, second, () => { Peers.statuses["soap"] = 503 })
    match second {
      :whole_day => expect reply.status() == 200 and reply.json_at("unpacked") == "[]"
      :one_break => expect reply.status() == 409
    }

    expect rows() == ["b,soap,placed,18:00:00;00,899,", "b,slow,placed,18:00:29;29,450,"]
  })
}

// Sets what the feed says about soap to the next packing, which has this turn.
fn answer_packing(packing: Packing, turn: Int) {
  stock(["soap"], source_frames(turn), packing.duration_ms(turn))
  match packing.reply {
    :length => {}
    :unknown_spot => Peers.statuses["soap"] = 404
    :malformed_length => Peers.bodies["soap"] = "garbage"
    :feed_down => Peers.statuses["soap"] = 503
    :timed_out => Peers.delays_ms["soap"] = 60_000
  }
}

test "however packings overlap, the settled one that began last stands" (packings: [Packing; 5]) {
  set_time_limit(120s)
  with_server(() => {
    _ = put_break("b", "18:00:00;00", 1800, ["soap"])
    began = Clock.monotonic()
    _ = tasks.map_index(packings.size, turn => {
      packing = packings[turn]
      wait(1s * turn)
      answer_packing(packing, turn)
      expect packing.scope.pack("b").status() is 200 | 409

      just_after = packing.end_ms(turn) + 50
      wait(began + Duration.from_ms(just_after) - Clock.monotonic())
      expect rows() == [model_row_at(packings, just_after)]
    })
  })
}
