// Downloading the playout list.
import tasks
import server/scenarios { Peers }
import ./fake_feed { FakeFeed }
import ./harness {
  day, download, pack_day, put_break, put_fillers, put_two_breaks, rows, staff, with_server,
}

with scenarios, Peers = FakeFeed {}

test "the playout list has every requested spot once, and timecodes only for those that air" {
  with_server(() => {
    _ = put_break("film", "20:00:00;00", 3600, ["soap", "garbled"])
    _ = put_break("news", "18:00:30;01", 1500, ["soap", "cars", "tea"])
    _ = pack_day()
    _ = put_break("dawn", "05:00:00;00", 3600, ["tea"])

    list = download()
    expect list.header("content-type") == "text/csv; charset=utf-8"
    expect list.header("content-disposition").contains("playout-2027-03-02.csv")
    expect staff().get("{day}/playout.csv").body == list.body
    expect list.body.lines() == [
      "break,spot,status,start,frames,problem",
      "dawn,tea,pending,,,",
      "news,soap,placed,18:00:30;01,899,",
      "news,tea,placed,18:01:00;02,450,",
      "news,cars,not_fitting,,,",
      "film,soap,failed,,,",
      "film,garbled,failed,,,malformed_length",
    ]
  })
}

test "a pending break with no spots has a row, whether or not its day has fillers" {
  with_server(() => {
    _ = put_break("a", "01:00:00;00", 450, ["tea"])
    _ = put_break("c", "01:20:00;00", 450, ["tea"])
    _ = pack_day()
    _ = put_break("e", "01:10:00;00", 1800, [])
    (a, c) = ("a,tea,placed,01:00:00;00,450,", "c,tea,placed,01:20:00;00,450,")
    expect rows() == [a, "e,,pending,,,", c]

    expect put_fillers(["promo"]).status() == 201
    expect rows() == [a, "e,,pending,,,", c]

    _ = pack_day()
    expect rows() == [a, "e,promo,filler,01:10:00;00,150,", "e,,slate,01:10:05;00,1650,", c]

    _ = staff().delete("{day}/fillers")
    expect rows() == [a, c]
  })
}

test "a list that's downloaded while its day is packed has all of the packing or none" {
  with_server(() => {
    put_two_breaks()
    unpacked = rows()
    (_, during) = simulate(only: [], () => {
      tasks.all(() => pack_day(), () => List.filled_by(4, _ => rows()))
    })

    packed = rows()
    expect packed.count(row => row.contains(",placed,")) == 4
    expect unpacked.count(row => row.contains(",pending,")) == 4
    expect during.all(list => list == unpacked or list == packed)
  })
}
