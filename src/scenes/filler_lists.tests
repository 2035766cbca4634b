// Saving, showing and deleting a day's list of fillers.
import tasks
import server/scenarios { Peers, checkpoint, kill, set_peer, start }
import ./fake_feed { FakeFeed, spot_ids, stock }
import ./harness {
  day, has_line, interrupted, pack_break, pack_day, playout_client, put_break, put_fillers,
  put_two_breaks, rows, saved_fillers, staff, with_server,
}

with scenarios, Peers = FakeFeed {}

test "a day's fillers are saved with their lengths, shown, replaced and deleted" {
  with_server(() => {
    expect saved_fillers().status() == 404 and staff().delete("{day}/fillers").status() == 404

    saved = put_fillers(["p20", "p15"])
    expect saved.status() == 201
    expect saved.body
      == `{"fillers":[{"spot":"p20","source_frames":500},{"spot":"p15","source_frames":375}]}`

    kill()
    start([])
    expect saved_fillers().body == saved.body
    expect staff().get("/days/2027-03-03/fillers").status() == 404

    stock(["p15"], frames: 376)
    expect put_fillers(["p15"]).status() == 200
    expect saved_fillers().body == `{"fillers":[{"spot":"p15","source_frames":376}]}`
    expect put_fillers([]).status() == 200 and saved_fillers().body == `{"fillers":[]}`

    expect staff().delete("{day}/fillers").status() == 204
    expect saved_fillers().status() == 404 and staff().delete("{day}/fillers").status() == 404
    expect put_fillers([]).status() == 201
  })
}

test "anything but 0 to 20 different ids is refused, without asking the feed" {
  with_server(() => {
    ids = spot_ids("promo", 21)
    stock(ids)

    since = checkpoint()
    expect put_fillers(ids).status() == 400
    for body in [
      `{"fillers":["p10","p10"]}`,
      `{"fillers":["../admin"]}`,
      `{"fillers":[10]}`,
      `{"fillers":"p10"}`,
      `{"fillers":null}`,
      `{"fillers":[],"slate":true}`,
      `{}`,
      `["p10"]`,
      `{"fillers":[`,
    ] {
      expect staff().put("{day}/fillers", body).status() == 400
    }

    expect since.outgoing_calls("GET").is_empty() and saved_fillers().status() == 404

    set_peer("feed", :slow(4900ms))
    expect put_fillers(ids[..20]).int_at("fillers.size") == 20
  })
}

test "fillers with no good length are reported and logged, and the old list stays" {
  with_server(() => {
    saved = put_fillers(["p20"])
    since = checkpoint()
    refused = put_fillers(["garbled", "p10", "nope", "hung"])
    expect refused.status() == 502

    _ = put_break("news", "18:00:00;00", 3600, ["garbled", "p10", "nope", "hung"])
    lines = since.log_lines()
    expect refused.json_at("failures") == pack_break("news").json_at("failures")
    expect refused.int_at("failures.size") == 3
    expect has_line(lines, ["fillers", "2027-03-02", `spot="garbled"`, "malformed_length"])
    expect has_line(lines, ["fillers", "2027-03-02", `spot="nope"`, "unknown_spot"])
    expect has_line(lines, ["fillers", "2027-03-02", `spot="hung"`, "timed_out"])

    set_peer("feed", :down)
    expect put_fillers(["p20"]).text_at("failures.0.problem") == "feed_down"
    expect saved_fillers().body == saved.body
  })
}

test "a list of fillers that's refused leaves the saved list and the playout list as they were" {
  with_server(() => {
    put_two_breaks()
    _ = pack_day()
    list = put_fillers(["p20", "p15", "q15", "p10"]).body
    filled = rows()

    refused = put_fillers(["p10", "nope"])
    expect refused.status() == 502 and refused.int_at("failures.size") == 1
    expect refused.text_at("failures.0.spot") == "nope"
    expect refused.text_at("failures.0.problem") == "unknown_spot"
    expect put_fillers(["p10", "p10"]).status() == 400
    expect put_fillers(spot_ids("promo", 21)).status() == 400
    expect playout_client().put("{day}/fillers", `{"fillers":["p10"]}`).status() == 403
    expect rows() == filled and saved_fillers().body == list
  })
}

test "a save that's repeated by its key asks the feed again, but changes nothing" {
  with_server(() => {
    client = staff().with_header("idempotency-key", "the-evening-fillers")
    body = `{"fillers":["promo"]}`
    first = client.put("{day}/fillers", body)
    expect first.status() == 201 and first.int_at("fillers.0.source_frames") == 125

    stock(["promo"], frames: 250)
    second = client.put("{day}/fillers", body)
    expect second.status() == 201 and second.body == first.body

    Peers.statuses["promo"] = 404
    third = client.put("{day}/fillers", body)
    expect third.status() == 502 and third.text_at("error") == "no_length"
    expect saved_fillers().body == `{"fillers":[{"spot":"promo","source_frames":125}]}`
  })
}

type ListChange = save | delete

test "fillers aren't saved over a list that was saved or deleted meanwhile, even if it's as it was" {
  had_list = each(false, true)
  meanwhile: List<ListChange> = each([:save], [:delete, :save], [:delete, :save, :delete])
  with_server(() => {
    if had_list { _ = put_fillers(["p20"]) }
    slow = interrupted(
      () => put_fillers(["p10"]),
      () => {
        for change in meanwhile {
          _ = match change {
            :save => put_fillers(["p20"])
            :delete => staff().delete("{day}/fillers")
          }
        }
      },
    )

    expect slow.status() == 409
    if meanwhile.last() == :delete {
      expect saved_fillers().status() == 404
    } else {
      expect saved_fillers().text_at("fillers.0.spot") == "p20"
    }
  })
}

test "a slow save of fillers stands if nothing else changed that day's list" {
  with_server(() => {
    slow = interrupted(
      () => put_fillers(["p10"]),
      () => {
        expect put_fillers(["nope"]).status() == 502
        expect staff().delete("{day}/fillers").status() == 404
        expect put_fillers(["p20"], on: "/days/2027-03-03").status() == 201
        put_two_breaks()
        _ = pack_day()
      },
    )

    expect slow.status() == 201 and saved_fillers().body == slow.body
  })
}

test "a save of fillers that fails gets 502, even if the list changed meanwhile" {
  with_server(() => {
    slow = interrupted(() => put_fillers(["nope"]), () => { _ = put_fillers(["p20"]) })
    expect slow.status() == 502 and saved_fillers().text_at("fillers.0.spot") == "p20"
  })
}

test "when staff save fillers at once, one list is saved and the others get 409" {
  with_server(() => {
    set_peer("feed", :slow(2s))
    ids: List<Text> = ["p10", "p15", "p20"]
    replies = simulate(only: [], () => tasks.map(ids, id => put_fillers([id])))
    expect replies.map(reply => reply.status()).sorted() == [201, 409, 409]
    expect replies.any(reply => reply.body == saved_fillers().body)
  })
}

test "whatever fails while fillers are saved, the whole day follows the old list or the new one" {
  with_server(() => {
    put_two_breaks()
    _ = pack_day()
    _ = put_fillers(["p20", "p10"])
    with_new = rows()
    _ = put_fillers(["p15"])
    with_old = rows()

    reply = simulate(() => put_fillers(["p20", "p10"]))
    is_new = saved_fillers().text_at("fillers.0.spot") == "p20"
    expect rows() == if is_new { with_new } else { with_old }
    if reply.end is :status(200) { expect is_new }
  })
}

test "a list that's downloaded while fillers are saved has the old ones or the new ones" {
  with_server(() => {
    put_two_breaks()
    _ = pack_day()
    _ = put_fillers(["p15"])
    with_old = rows()
    (_, during) = simulate(only: [], () => {
      tasks.all(() => put_fillers(["p20", "p10"]), () => List.filled_by(4, _ => rows()))
    })

    with_new = rows()
    expect with_new != with_old and during.all(list => list == with_old or list == with_new)
  })
}
