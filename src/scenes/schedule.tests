// Saving, showing and deleting breaks.
import tasks
import server/scenarios { Peers, kill, start }
import ./fake_feed { FakeFeed, spot_ids }
import ./harness { day, pack_break, pack_day, put_break, rows, staff, status_of, with_server }

with scenarios, Peers = FakeFeed {}

test "a break survives a crash" {
  with_server(() => {
    expect put_break("news", "18:00:00;00", 1800, ["soap"]).status() == 201
    kill()
    start([])
    expect staff().get("{day}/breaks/news").json_at("spots") == `["soap"]`
    expect put_break("news", "18:00:00;00", 1800, ["cars"]).status() == 200
  })
}

test "a list of spots is refused if it has a repeat, a bad id or over 100 spots" {
  with_server(() => {
    expect put_break("news", "18:00:00;00", 1800, ["soap", "cars", "soap"]).status() == 400
    expect put_break("news", "18:00:00;00", 1800, ["../admin"]).status() == 400
    expect put_break("news", "18:00:00;00", 1800, spot_ids("spot", 101)).status() == 400
    expect put_break("news", "18:00:00;00", 1800, spot_ids("spot", 100)).status() == 201
  })
}

test "a slot begins at a real timecode, and ends by midnight" {
  with_server(() => {
    expect put_break("news", "18:01:00;00", 1800, []).status() == 400
    expect put_break("news", "18:00:00;00", 0, []).status() == 400
    expect put_break("news", "23:59:59;00", 31, []).status() == 400
    expect put_break("news", "23:59:59;00", 30, []).status() == 201
  })
}

test "a break may begin where another ends, and no sooner" {
  with_server(() => {
    expect put_break("news", "18:00:00;00", 1800, []).status() == 201
    expect put_break("sport", "18:00:59;29", 900, []).status() == 409
    expect put_break("sport", "18:01:00;02", 900, []).status() == 201
    expect put_break("news", "18:00:00;00", 1801, []).status() == 409
    expect put_break("news", "17:59:59;29", 1801, []).status() == 200  // It's not in its own way.
  })
}

test "when two breaks want the same slot at once, only one gets it" {
  with_server(() => {
    statuses = simulate(only: [], () => {
      tasks.map_index(2, i => put_break("break-{i}", "18:00:00;00", 1800, []).status())
    })

    expect statuses.sorted() == [201, 409]
  })
}

test "a day lists its own breaks in airing order" {
  with_server(() => {
    _ = put_break("a-late", "22:00:00;00", 900, [])
    _ = put_break("b-early", "06:00:00;00", 900, [])
    listed = staff().get(day)
    expect listed.text_at("breaks.0.id") == "b-early"
    expect listed.text_at("breaks.1.start") == "22:00:00;00"
    expect staff().get("/days/2027-03-03").int_at("breaks.size") == 0
    expect staff().get("/days/2027-02-30").status() == 404
  })
}

test "an edit unpacks a break, but sending it unchanged doesn't" {
  with_server(() => {
    _ = put_break("news", "18:00:00;00", 3600, ["soap"])
    _ = pack_break("news")
    expect put_break("news", "18:00:00;00", 3600, ["soap"]).text_at("status") == "packed"
    expect put_break("news", "18:00:00;00", 3599, ["soap"]).text_at("status") == "pending"
    _ = pack_break("news")
    _ = put_break("news", "18:00:00;00", 3599, ["tea"])
    expect status_of("news") == "pending"
  })
}

test "a past day can be edited, the case of an id matters, and If-Match is ignored" {
  with_server(() => {
    on = "/days/1999-12-31"
    expect put_break("news", "18:00:00;00", 900, ["soap"], on).status() == 201
    expect put_break("News", "19:00:00;00", 900, ["soap"], on).status() == 201
    _ = pack_day(on)

    plan = `{"start":"19:00:00;00","slot_frames":900,"spots":["tea"]}`
    expect staff().with_header("if-match", `"old"`).put("{on}/breaks/News", plan).status() == 200
    expect rows(on) == ["news,soap,placed,18:00:00;00,899,", "News,tea,pending,,,"]
  })
}

test "deleting a break frees its slot" {
  with_server(() => {
    _ = put_break("news", "18:00:00;00", 1800, [])
    expect staff().delete("{day}/breaks/news").status() == 204
    expect staff().delete("{day}/breaks/news").status() == 404
    expect staff().get("{day}/breaks/news").status() == 404
    expect put_break("sport", "18:00:00;00", 1800, []).status() == 201
  })
}

test "breaks with the same id on two days are kept apart" {
  with_server(() => {
    next_day = "/days/2027-03-03"
    _ = put_break("news", "18:00:00;00", 3600, ["soap"])
    expect put_break("news", "18:00:00;00", 3600, ["tea"], on: next_day).status() == 201

    _ = pack_day()
    expect staff().get("{next_day}/breaks/news").text_at("status") == "pending"
    expect staff().post("{next_day}/breaks/news/pack", "").text_at("placed.0.spot") == "tea"
    expect staff().get("{day}/breaks/news").text_at("placed.0.spot") == "soap"

    expect staff().delete("{day}/breaks/news").status() == 204
    expect rows().is_empty() and rows(on: next_day) == ["news,tea,placed,18:00:00;00,450,"]
  })
}
