# Commercial Break Packer

This is an HTTP service for a TV channel's traffic staff, who schedule its commercials. They enter
each day's commercial breaks and ask the service to pack them. They, or the playout system that puts
the channel on air, then download a playout list, which says on which frame each item starts.

- A **spot** is one commercial. Its length comes from the **feed**, an overseas ingest service.
- A break's **slot** is the stretch of the day that it may take up: a start and a number of frames.
- **Packing** a break asks the feed for its spots' lengths, and fits them into the slot in order.
- **Fillers** are spare spots, such as the channel's own promos. If a day has a list of them, they
  take up what each break's spots leave of its slot.
- The **slate** is a still picture, which is held for any frames that the fillers leave.
- A **shift** moves the rest of a day's breaks when a programme runs long or short.

The feed times spots at 25 frames a second, but the channel airs at 29.97 with drop-frame timecode,
so lengths have to be rounded. The service rounds each break's running total and not each spot, so
the error never builds up. NOTES.md has the rules that it keeps.

## Trying it
You need `stet`, Python 3 and curl 7.82 or later, and ports 8080 and 9000 have to be free. Paste
this into a shell in the project's folder. It builds the service, starts it with a folder of files
playing the feed, and waits until both are up.

    stet build
    mkdir -p tmp/feed/spots
    echo '{"frames": 750}' > tmp/feed/spots/soap
    echo '{"frames": 1500}' > tmp/feed/spots/cars
    echo '{"frames": 375}' > tmp/feed/spots/tea
    echo '{"frames": 125}' > tmp/feed/spots/promo
    python3 -m http.server 9000 --bind 127.0.0.1 --directory tmp/feed > tmp/feed.log 2>&1 &
    feed=$!
    STAFF_TOKENS=ann:[REDACTED] INGEST_URL=http://127.0.0.1:9000 DATA=tmp/data \
      tmp/main > tmp/server.log 2>&1 &
    server=$!
    curl -s -w '\n' --retry 5 --retry-connrefused 127.0.0.1:9000/spots/soap 127.0.0.1:8080/healthz

Then schedule a break, pack the day, name its fillers, and download its playout list:

    auth='Authorization: Bearer [REDACTED]'
    day=127.0.0.1:8080/days/2027-03-02
    curl -w '\n' -H "$auth" -X PUT $day/breaks/news \
      --json '{"start": "18:00:30;01", "slot_frames": 1500, "spots": ["soap", "cars", "tea"]}'
    curl -w '\n' -H "$auth" -X POST $day/pack
    curl -w '\n' -H "$auth" -X PUT $day/fillers --json '{"fillers": ["promo"]}'
    curl -H "$auth" $day/playout.csv

The last of those prints this list. `cars` is too long for what `soap` leaves, so it doesn't air.

    break,spot,status,start,frames,problem
    news,soap,placed,18:00:30;01,899,
    news,tea,placed,18:01:00;02,450,
    news,promo,filler,18:01:15;02,150,
    news,,slate,18:01:20;02,1,
    news,cars,not_fitting,,,

If the programme before it overruns by 30 seconds, move that break and all later ones:

    curl -w '\n' -H "$auth" $day/shift --json '{"from": "18:00:30;01", "frames": 899}'

When you've finished, stop the service and the feed. The example's data and logs stay in tmp/.

    kill $server $feed

## Settings
The service reads these environment variables as it starts.

| Setting | What it is |
|-|-|
| `INGEST_URL` | The feed, where `GET /spots/ID` answers `{"frames": 750}` at 25 fps. Required |
| `INGEST_CALLS` | The most calls to the feed that one request has open at once, from 1 to 16. By default 16 |
| `STAFF_TOKENS` | `name:token` pairs, separated by commas, for those who may do everything. Required |
| `PLAYOUT_TOKENS` | The same, for clients that may only read |
| `HOST`, `PORT`, `DATA` | Where it listens and keeps its data. By default 127.0.0.1, 8080 and data/ |
| `HOSTS` | The names that other machines call it by |

`INGEST_CALLS` applies to packing and to saving fillers. Requests that are made at the same time
each have their own calls, so two of them may have twice as many open.

Whatever the setting, a spot gets 5 s and all of a request's spots get 40 s. That's always enough
for 7 × `INGEST_CALLS` spots, and for about 40 × `INGEST_CALLS` ÷ t if the feed takes t seconds over
each. So a low setting may leave a longer break, or a longer list of fillers, `timed_out` at every
try. Repeating a day's packing still gives every other break its turn.

## Routes
Send a token in the header `Authorization: Bearer TOKEN`.

| Route | What it does |
|-|-|
| `PUT /days/:date/breaks/:id` | Saves a break's `start`, its `slot_frames` at 29.97 fps, and its `spots` in airing order |
| `GET`, `DELETE` on that path | Shows or deletes the break |
| `POST /days/:date/breaks/:id/pack` | Packs the break with fresh lengths, even if it's packed already |
| `POST /days/:date/pack` | Packs the day's breaks that aren't packed yet, and shows the day |
| `POST /days/:date/shift` | Moves the breaks that start at or after `from` by `frames`, earlier if that's negative, and shows the day |
| `PUT /days/:date/fillers` | Saves the day's `fillers`, 0 to 20 ids in order of preference, with fresh lengths |
| `GET`, `DELETE` on that path | Shows or deletes the list |
| `GET /days/:date` | Shows the day's `breaks` in airing order, and the ids of those that are `unpacked` |
| `GET /days/:date/playout.csv` | Sends a row for each requested spot, filler and slate, and for a pending break with no spots. Only `placed`, `filler` and `slate` rows air |
| `GET /healthz` | Says whether the server is ready. It needs no token |

A break's `status` is `pending`, `packed` or `failed`. A packed one lists its spots as `placed` or
`not_fitting`. A failed one has no timecodes, and its `failures` give each bad spot's `problem`:
`feed_down`, `timed_out`, `unknown_spot` or `malformed_length`. Packing answers 200 either way, so
check `status` or `unpacked`. Failures and spots that don't fit are also logged. NOTES.md says what
happens if a break changes while it's being packed.

On a day with a list, a packed break also has `fillers`, in the form of `placed`, and a `slate` with
a `start` and `frames` if any are left. Otherwise those are empty and null. Saving a list gets 502
with `failures` if a filler has no good length, and 409 if the list changed while the feed was
asked.

A shift keeps each break's status and packing. It gets 400 if a break would leave the day, and 409
if one would overlap or pass a break that stays. Sending it twice moves the breaks twice, so to
retry safely, send both with the same `Idempotency-Key` header. The repeat then gets the first
reply, or 409 `already_done` if that was too large to keep.

## What's proved, and what's only tested
`stet prove` checks the proofs, and `stet test --scripts` runs the tests. The proofs trust Stet's
libraries, such as the store, and suppose that memory and time don't run out. They also rely on
checks made at run time: a slot ends by midnight, no list has a spot twice, a day has at most 20
fillers, and a packed break's lengths are for its own spots.

### Proved
- **Rounding.** After every spot and filler, a break is within half a frame of its exact total.
- **Timecodes.** None has a dropped label, and each converts back to the frame that it came from.
- **Spots.** They air back to back in the order requested, each just if it fits the slot after the
  earlier ones. The rest are listed as not fitting.
- **Fillers.** They never change a break's spots. No other set that it may air leaves fewer frames
  over, and ties go by their rank, which NOTES.md defines. With the spots and the slate, they cover
  each frame of the slot exactly once.
- **Lengths.** A packing succeeds just when the feed gave that request every spot's length, and it
  uses those lengths. Fillers are only saved with the lengths that the feed gave.
- **The schedule.** No frame belongs to two breaks, and no day has over 500. A break whose spots or
  slot length change becomes pending.
- **Overlapping requests.** A packing isn't saved if its break was edited, shifted or deleted
  meanwhile. Otherwise, of those that the feed settles, by giving every length or refusing a spot,
  the last to begin stands.
- **Shifts.** One moves all of its breaks by just that many frames, or none. It keeps their order,
  their status, and the frames that each placed spot airs for.
- **What's shown.** A day's JSON and playout list show its stored breaks in airing order, with each
  requested spot once. A break that isn't packed is listed, and its spots have no timecodes.
- **Access.** Writing needs staff, and every other route but `/healthz` needs a token.

### Only tested
- **Requests.** Each makes all of its change, just once, and no other. A crash or a shutdown leaves
  nothing half saved, and a download never has half of a change.
- **HTTP.** Tests cover which tokens and bodies are accepted, that replies reach the client, their
  status codes, the replies to writes and about lists of fillers, the list's headings and `problem`
  column, and the log.
- **The feed.** Tests cover the address that's called, the range of lengths, which `problem` a
  failure gets, which answers settle a packing, the time limits and `INGEST_CALLS`.
- **Packing a day.** It asks about just the unpacked breaks, and reaches them all if it's repeated,
  even after a shift.
- **Fillers.** They keep their rank when a break's own spots are left out of it. A save notices any
  change to the list that's made while it waits for the feed.
- **Timecodes.** Their labels follow the standard count, on every frame of a day.
- **Speed.** The largest day, of 500 breaks with 100 spots each, packs in a few seconds from a
  local feed. It downloads in about 0.1 s, even with 20 fillers, and shifts in about 0.3 s.
