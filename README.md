# Commercial Break Packer

An HTTP service that keeps a channel's commercial breaks, and packs spots from a 25 fps ingest feed
into them at 29.97 fps drop-frame. It rounds each break's running total and not each spot, so the
error never builds up. NOTES.md has the open questions, including the feed's format.

## Running it
Build it with `stet build`, which writes tmp/main. To try it, let a folder of files play the feed:

    mkdir -p tmp/feed/spots
    echo '{"frames": 750}' > tmp/feed/spots/soap
    echo '{"frames": 1500}' > tmp/feed/spots/cars
    echo '{"frames": 375}' > tmp/feed/spots/tea
    python3 -m http.server 9000 --bind 127.0.0.1 --directory tmp/feed &
    STAFF_TOKENS=ann:[REDACTED] INGEST_URL=http://127.0.0.1:9000 tmp/main &

Then schedule a break, pack the day, and download its playout list:

    auth='Authorization: Bearer [REDACTED]'
    day=127.0.0.1:8080/days/2027-03-02
    curl -H "$auth" -X PUT $day/breaks/news \
      --json '{"start": "18:00:30;01", "slot_frames": 1500, "spots": ["soap", "cars", "tea"]}'
    curl -H "$auth" -X POST $day/pack
    curl -H "$auth" $day/playout.csv

The last of those prints:

    break,spot,status,start,frames,problem
    news,soap,placed,18:00:30;01,899,
    news,tea,placed,18:01:00;02,450,
    news,cars,not_fitting,,,

| Setting | What it is |
|-|-|
| `INGEST_URL` | The feed, where `GET /spots/ID` answers `{"frames": 750}` at 25 fps. Required |
| `STAFF_TOKENS` | `name:token` pairs, separated by commas, for those who may do everything. Required |
| `PLAYOUT_TOKENS` | The same, for clients that may only read |
| `HOST`, `PORT`, `DATA` | Where it listens and keeps its data. By default 127.0.0.1, 8080 and data/ |
| `HOSTS` | The names that other machines call it by |

## Routes
| Route | What it does |
|-|-|
| `PUT /days/:date/breaks/:id` | Saves a break's `start`, its `slot_frames` at 29.97 fps, and its `spots` in airing order |
| `GET`, `DELETE` on that path | Shows or deletes the break |
| `POST /days/:date/breaks/:id/pack` | Packs the break with fresh lengths, even if it's packed already |
| `POST /days/:date/pack` | Packs the day's breaks that aren't packed yet, and shows the day |
| `GET /days/:date` | Shows the day's `breaks` in airing order, and the ids of those that are `unpacked` |
| `GET /days/:date/playout.csv` | Sends a row for each requested spot. Only those that are `placed` air |
| `GET /healthz` | Says whether the server is ready. It needs no token |

A break's `status` is `pending`, `packed` or `failed`. A packed one lists its spots as `placed` or
`not_fitting`. A failed one has no timecodes, and its `failures` give each bad spot's `problem`:
`feed_down`, `timed_out`, `unknown_spot` or `malformed_length`. Packing answers 200 either way, so
check `status` or `unpacked`. Failures and spots that don't fit are also logged.

## What's proved, and what isn't
Proved, for any slot and any lengths:
- After every spot, the frames aired are within half a frame of the exact total, and no spot gains
  or loses a whole frame.
- Spots run back to back from the slot's start, and never past its end.
- Each spot is either placed or listed as not fitting, as often as it was asked for, and is only
  left out if it wouldn't fit.
- No timecode has a dropped label. Every frame of the day converts to a timecode and back, and
  every timecode reads back from its text.
- Given the feed's answers, a break is packed just when each spot has a length, and with those
  lengths. Otherwise every failure is listed.

Checked at run time: breaks don't overlap, a slot ends by midnight, no break lists a spot twice, and
a packed break's stored lengths are for its own spots.

Only tested:
- That spots air in the order requested, and that labels follow the standard count all day.
- Reading the feed's replies, writing a packing as JSON and CSV, the log, and who may do what.
- That a crash, a shutdown or an edit during packing leaves nothing stale or half saved.
- The largest day, of 500 breaks with 100 spots each. It packs in about 2 s from a local feed.
