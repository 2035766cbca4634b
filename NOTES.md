# Notes

## Rules that must always hold
1. No spot falls behind. After every spot and every filler in a break, the frames aired so far are
   within half a frame of the exact converted total.
2. Every timecode is a real one. It never labels frame 00 or 01 at the start of a minute that isn't
   a multiple of ten, and it converts back to the frame count that it came from.
3. A break never runs longer than its slot, and never into another break. On a day with a list of
   fillers, each frame of a packed break's slot belongs to exactly one spot, filler or slate.
4. No spot is lost or aired twice. Each requested spot is in its break exactly once, or is listed
   as not fitting.
5. No length is guessed. A packing that gets no good length for a spot gives no timecodes to the
   breaks that have it, and reports them unless it's stale. If it's a filler, the list isn't saved.
6. The playout list never airs an old version of a break, or half of a packing or a shift, whatever
   is edited or shut down meanwhile.
7. Every pending or failed break has a row in the playout list.
8. Fillers never move, shorten or displace a spot, or change a break's status.
9. A shift moves all of its breaks by just that many frames, or none of them. It never changes the
   order in which they air, a break's status, which of its spots are placed, or the frames that any
   of them airs for.
10. Of a break's overlapping packings that the feed settles, the one that began last stands, unless
    the break is edited, shifted or deleted meanwhile. The feed settles a packing if it gives every
    length, or refuses a spot (`unknown_spot` or `malformed_length`).

## Other rules

### The schedule
- An id has 1 to 64 ASCII letters, digits, `-`, `_` or `.`, and begins with a letter or a digit.
  Case matters.
- A break has at most 100 spots, and a spot may be in any number of breaks.
- A day runs from 00:00:00;00 to 23:59:59;29 of its date. One with no breaks is empty, and not a
  404. Past days can be edited, and are kept.
- A timecode needs its semicolon. One that drop-frame skips gets 400, and isn't moved to the next.
- A slot that overlaps another of its day gets 409. It may begin on the frame after another ends.
- Of two edits to a break the later wins, with no warning. `If-Match` is ignored.
- Any change to a break by its `PUT` makes it pending, even if only the start changes. Saving it
  unchanged keeps its packing.

### Packing
- A spot or a filler fits if the break's rounded total does. Each break rounds afresh from its own
  start. On a day with no list of fillers, unused frames are left at its end.
- A break with no spots packs as empty, and then has rows only for its fillers and slate.
- A packed break keeps its lengths until staff pack it again, even if the feed withdraws a spot or
  changes its length. So one playout list can air a spot at two lengths.
- One bad length fails the whole break, even if that spot might not have fitted, and even if the
  break was packed before. So packing a packed break during an outage fails it.
- Packing the day again carries on from the first break with a spot that didn't get its whole 5 s,
  wherever a shift has put it, and wraps around. It passes over the break that the last request
  began with, which had all of the time. A break that a request had no time for is `timed_out`,
  whatever was reported of it before.
- A day's packing is saved in one change. If a shutdown cuts it off first, it gets 504, and nothing
  is saved or blamed on the feed.
- The playout list is plain CSV for programs, so a spreadsheet may show the id 007 as 7.

### Stale packings
- A stale packing isn't saved. Packing one break then gets 409, unless the break is just as that
  packing would have left it. Packing a day shows that break as it now is.
- A packing is stale if its break was edited, shifted or deleted meanwhile, even if it was put back
  as it had been.
- A settled packing is also stale once a settled one that began later has been saved, even if an
  outage has failed the break since. Until then it's saved as it ends, and may air.
- A packing that only met `feed_down` or `timed_out` is stale if a settled one was saved meanwhile.
  It never makes another stale.
- A refusal only concerns packings of the same break. Another break that's being packed with that
  spot keeps the length that its own request was given.

### The feed
- A request asks the feed once about each spot, with no credential. It doesn't retry, except that a
  call that's dropped on a reused connection may be sent again.
- A length is a JSON whole number from 1 to 2,160,000 (a day), in a 200 of at most 64 KiB. Other
  fields are ignored, but a body that isn't all UTF-8 is `malformed_length`.
- A 404 is `unknown_spot`, any other status is `feed_down`, and a 200 whose body comes too late is
  `timed_out`. If a feed sends no content-length and breaks off, that can't be told from bad JSON,
  and is `malformed_length`.
- Any `INGEST_CALLS` but a whole number from 1 to 16 stops the server from starting, even an empty
  one.

### Fillers
- A filler keeps its length until the list is saved again. Every packed break follows the saved
  list at once, and pending and failed breaks get nothing.
- Repeating a save asks the feed again, even under the same `Idempotency-Key`. So the repeat may get
  502, though the first one saved the list.
- A save gets its 409 even if the list was changed back to what it had been, but a 502 comes first.
  A request that was refused doesn't count as a change.
- Fillers follow a break's last spot back to back. It airs each once at most, and never one that's
  among its own requested spots, even one that didn't fit. An empty list means slate alone.
- For each break, fillers are ranked by how often they air as fillers in the day's earlier breaks,
  fewest first, and then by the list's order. Of two sets that leave equally few frames, the one
  with the best-ranked filler that the other lacks wins. They air in rank order. So a change to one
  break may change the fillers of later ones.

### Shifts
- A break that starts before `from` stays, even if it's under way then.
- A break that moves keeps its lengths and its failures, and the feed isn't asked.
- `frames` is a whole number, at most a day (2,589,408) either way.
- A shift that could get both 400 and 409 gets 400.
- A shift of 0, or one that finds no break to move, gets 200 and changes nothing.
