# Commercial Break Packer

An HTTP service that keeps a channel's commercial breaks, and packs spots from a 25 fps ingest feed
into them at 29.97 fps drop-frame. It rounds each break's running total and not each spot, so the
error never builds up. If a day has a list of fillers, they and the slate take up what the spots
leave of each break. When a programme runs long or short, one request shifts the rest of the day.
NOTES.md has the rules that it keeps.

## Running it
Build it with `stet build`, which writes tmp/main. To try it, let a folder of files play the feed:

    mkdir -p tmp/feed/spots
    echo '{"frames": 750}' > tmp/feed/spots/soap
    echo '{"frames": 1500}' > tmp/feed/spots/cars
    echo '{"frames": 375}' > tmp/feed/spots/tea
    echo '{"frames": 125}' > tmp/feed/spots/promo
    python3 -m http.server 9000 --bind 127.0.0.1 --directory tmp/feed &
    STAFF_TOKENS=ann:[REDACTED] INGEST_URL=http://127.0.0.1:9000 tmp/main &

Then schedule a break, pack the day, name its fillers, and download its playout list:

    auth='Authorization: Bearer [REDACTED]'
    day=127.0.0.1:8080/days/2027-03-02
    curl -H "$auth" -X PUT $day/breaks/news \
      --json '{"start": "18:00:30;01", "slot_frames": 1500, "spots": ["soap", "cars", "tea"]}'
    curl -H "$auth" -X POST $day/pack
    curl -H "$auth" -X PUT $day/fillers --json '{"fillers": ["promo"]}'
    curl -H "$auth" $day/playout.csv

The last of those prints:

    break,spot,status,start,frames,problem
    news,soap,placed,18:00:30;01,899,
    news,tea,placed,18:01:00;02,450,
    news,promo,filler,18:01:15;02,150,
    news,,slate,18:01:20;02,1,
    news,cars,not_fitting,,,

If the programme before it overruns by 30 seconds, move that break and all later ones:

    curl -H "$auth" $day/shift --json '{"from": "18:00:30;01", "frames": 899}'

| Setting | What it is |
|-|-|
| `INGEST_URL` | The feed, where `GET /spots/ID` answers `{"frames": 750}` at 25 fps. Required |
| `INGEST_CALLS` | The most calls to the feed that one request has open at once, from 1 to 16. By default 16 |
| `STAFF_TOKENS` | `name:token` pairs, separated by commas, for those who may do everything. Required |
| `PLAYOUT_TOKENS` | The same, for clients that may only read |
| `HOST`, `PORT`, `DATA` | Where it listens and keeps its data. By default 127.0.0.1, 8080 and data/ |
| `HOSTS` | The names that other machines call it by |

`INGEST_CALLS` applies to packing and to saving fillers. Requests that are made at the same time
each have their own calls, so two of them may have twice as many open.

Whatever the setting, a spot gets 5 s and all of a request's spots get 40 s. That's always enough
for 7 × `INGEST_CALLS` spots, and for about 40 × `INGEST_CALLS` ÷ t if the feed takes t seconds over
each. So a low setting may leave a longer break, or a longer list of fillers, `timed_out` at every
try. Repeating a day's packing still gives every other break its turn.

## Routes
| Route | What it does |
|-|-|
| `PUT /days/:date/breaks/:id` | Saves a break's `start`, its `slot_frames` at 29.97 fps, and its `spots` in airing order |
| `GET`, `DELETE` on that path | Shows or deletes the break |
| `POST /days/:date/breaks/:id/pack` | Packs the break with fresh lengths, even if it's packed already |
| `POST /days/:date/pack` | Packs the day's breaks that aren't packed yet, and shows the day |
| `POST /days/:date/shift` | Moves the breaks that start at or after `from` by `frames`, earlier if that's negative, and shows the day |
| `PUT /days/:date/fillers` | Saves the day's `fillers`, 0 to 20 ids in order of preference, with fresh lengths |
| `GET`, `DELETE` on that path | Shows or deletes the list |
| `GET /days/:date` | Shows the day's `breaks` in airing order, and the ids of those that are `unpacked` |
| `GET /days/:date/playout.csv` | Sends a row for each requested spot, filler and slate, and for a pending break with no spots. Only `placed`, `filler` and `slate` rows air |
| `GET /healthz` | Says whether the server is ready. It needs no token |

A break's `status` is `pending`, `packed` or `failed`. A packed one lists its spots as `placed` or
`not_fitting`. A failed one has no timecodes, and its `failures` give each bad spot's `problem`:
`feed_down`, `timed_out`, `unknown_spot` or `malformed_length`. Packing answers 200 either way, so
check `status` or `unpacked`. Failures and spots that don't fit are also logged. If two packings of
a break overlap, the one that began later stands, unless it only met an outage or a timeout.

On a day with a list, a packed break also has `fillers`, in the form of `placed`, and a `slate` with
a `start` and `frames` if any are left. Otherwise those are empty and null. Saving a list gets 502
with `failures` if a filler has no good length, and 409 if the list changed while the feed was asked.

A shift keeps each break's status and packing. It gets 400 if a break would leave the day, and 409
if one would overlap or pass a break that stays. Sending it twice moves the breaks twice, so to
retry safely, send both with the same `Idempotency-Key` header. The repeat then gets the first
reply, or 409 `already_done` if that was too large to keep.

## What's proved, and what isn't
The proofs take the word of Stet's libraries, such as the store, and suppose that memory and time
don't run out.

For the routes that write, the proofs say what a change does. It's only tested that a request makes
its change exactly once, makes all of it, and makes no other.

**Packing and timecodes.** Proved, for any slot and any lengths:
- After every spot, the frames aired are within half a frame of the exact total, and no spot gains
  or loses a whole frame.
- Spots run back to back from the slot's start, and never past its end.
- Spots air in the order requested. Each is placed just if it fits after the earlier ones, so it
  never gives way to a later one. The rest are listed as not fitting.
- No timecode has a dropped label. Every frame of the day converts to a timecode and back, and
  every timecode reads back from its text.

That labels follow the standard count is only tested, on every frame of a day.

**Filling.** Proved, for any packed break and any list:
- Each frame of the slot belongs to exactly one spot, filler or slate, and no frame outside it does.
- After every filler, the frames aired are within half a frame of the exact total.
- A break's spots and its status are the same whatever the list is, or if there's none.
- Its fillers come from the day's list, each once at most, and none is among its requested spots.
- No set of fillers that fits leaves fewer frames over.
- Fillers are ranked by how often they air as fillers in the day's earlier breaks, fewest first, and
  then by the list's order.
- They air in rank order. Of two sets that leave equally few frames, the one with the best-ranked
  filler that the other lacks wins.

That the rank order is kept when a break's own spots are left out of it is only tested.

**What's sent.** Proved, from the stored breaks to the JSON and the CSV text:
- A day has each of its breaks once, in airing order, and `unpacked` has just those that aren't
  packed.
- A packed break has each requested spot exactly once, as placed or not fitting, and no other. A
  placed spot has the start and the frames that the packing gave it.
- Its fillers and slate are as the filling gave them, and their rows come between the placed spots
  and those that don't fit. A day with no list has neither.
- In a pending or failed break, no spot has a timecode, and there's no filler or slate. The playout
  list still has one row for each spot, or if there are none, one with just the break's id and
  status.
- A break is shown alone just as it is in its day.
- The JSON of a day, a break or a list of fillers reads back as what was written, and so does the
  playout list.

Only tested: that the text reaches the client, the playout list's headings and its `problem` column,
the replies to saving and packing, and those about a list of fillers.

**The schedule.** Proved for every route, including any that's added later:
- No frame belongs to two breaks, and no day has over 500.
- A new break is pending. So is one whose slot changes length, or whose spots change.
- A route that writes needs staff, and every other one but `/healthz` needs a token. Which tokens
  count as which is only tested.

**Saving and deleting.** Proved:
- A break's `PUT` saves the slot and the spots that were sent. It's only in conflict if the day is
  full or another break is in the way. Any change that it makes, even to the start alone, leaves the
  break pending.
- Deleting a break changes no other break. Saving or deleting a list of fillers changes no break,
  and no other day's list.

**Changes while the feed is being asked.** Proved:
- A packing isn't saved if its break was edited, shifted or deleted meanwhile, even if it was then
  put back as it had been. If nothing happened to the break, the packing is saved.
- The feed settles a packing by giving every length or refusing a spot. If the break is left alone,
  the last settled packing to begin stands. Once it's saved, no earlier one can be, and saving an
  earlier one doesn't stop it.
- A packing that the feed doesn't settle isn't saved if a settled one was saved meanwhile, and
  doesn't stop any other.
- A packing counts as begun before it asks the feed.
- A list of fillers is saved just if nobody saved or deleted that day's list meanwhile.

Only tested: which of the feed's answers settle a packing, and that for a list of fillers,
"meanwhile" begins before the feed is asked.

**Shifts.** Proved, for any day and any shift:
- Each break of that day that starts at or after `from` moves by just the `frames` that were sent.
  No other break changes, and nor does any list of fillers.
- It never changes the order in which a day's breaks air.
- It's refused just if a break would leave the day, or overlap or pass another, and then nothing
  moves. One of 0, or with no break to move, changes nothing.
- A break that moves keeps its status and its failures. The same spots are placed, for the same
  frames, and each one's timecode moves as far as the break.

Only tested: which bodies are accepted, whether a refusal is a 400 or a 409, the reply, that the feed
isn't asked, and that packing the day carries on from the same break afterward.

**The feed.** Proved:
- A spot has a length just when its call gets a whole 200 whose JSON gives one.
- A break is packed just when each spot has a length, and with those lengths. Otherwise every
  failure is listed.
- The two packing routes only save what they made from that request's answers.
- The route that saves fillers only saves the ids that were sent, with that request's lengths.

Only tested: the address that's called, the range of lengths that's accepted, which `problem` a
failure gets, the time limits, and `INGEST_CALLS`. So is that a break of up to 7 × `INGEST_CALLS`
spots can be packed if the feed answers in time, and that packing a day asks about just its unpacked
breaks, and reaches them all if it's repeated. A script tries the time limits on the built server,
with a slow feed.

**Checked at run time:** a slot ends by midnight, no break lists a spot twice, a packed break's
stored lengths are for its own spots, and a day has at most 20 fillers, each once. The proofs above
rely on those.

**Also only tested:**
- That a crash or a shutdown during packing leaves nothing half saved, and that a download never has
  half of a packing. The same goes for saving fillers, and for a shift.
- The log.
- The largest day, of 500 breaks with 100 spots each. It packs in about 2 s from a local feed.
  With 20 fillers it downloads in about 0.1 s, even if its slots take up the whole day. Shifting
  all of it takes about 0.3 s.
