# Notes

## Open questions
None.

## Rules that must always hold
1. No spot falls behind. After every spot and every filler in a break, the frames aired so far are
   within half a frame of the exact converted total.
2. Every timecode is a real one. It never labels frame 00 or 01 at the start of a minute that isn't
   a multiple of ten, and it converts back to the frame count that it came from.
3. A break never runs longer than its slot, and never into another break.
4. No spot is lost or aired twice. Each requested spot is in its break exactly once, or is listed
   as not fitting.
5. No length is guessed. A packing that gets no good length for a spot gives no timecodes to the
   breaks that have it, and reports them unless it's stale. If it's a filler, the list isn't saved.
6. The playout list never airs an old version of a break, or half of a packing, whatever is edited
   or shut down meanwhile.
7. On a day with a list of fillers, each frame of a packed break's slot belongs to exactly one spot,
   filler or slate, and none of them runs past the slot.
8. Fillers never move, shorten or displace a spot, or change a break's status.
9. A shift moves all of its breaks by just that many frames, or none of them, and the playout list
   never shows half of one.
10. A shift never changes a break's status, which of its spots are placed, or the frames that any of
    them airs for.
11. Of a break's overlapping packings that the feed settles, the one that began last stands, unless
    the break is edited, shifted or deleted meanwhile. The feed settles a packing if it gives every
    length, or refuses a spot (`unknown_spot` or `malformed_length`).
12. A shift never changes the order in which a day's breaks air.
13. Every pending or failed break has a row in the playout list.

## Other rules
- An id has 1 to 64 ASCII letters, digits, `-`, `_` or `.`, and begins with a letter or a digit.
  Case matters.
- A day has at most 500 breaks, and a break at most 100 spots. A break with no spots packs as empty.
- A break can't list a spot twice, but a spot may be in any number of breaks.
- A day runs from 00:00:00;00 to 23:59:59;29 of its date, and a break can't cross midnight.
- A timecode needs its semicolon. One that drop-frame skips gets 400, and isn't moved to the next.
- A slot that overlaps another of its day gets 409. It may begin on the frame after another ends.
- Of two edits to a break the later wins, with no warning. `If-Match` is ignored.
- The order of the request is both the airing order and the priority. A spot that doesn't fit is
  skipped, and a later, shorter one may still air.
- A spot or a filler fits if the break's rounded total does. Each break rounds afresh from its own
  start. On a day with no list of fillers, unused frames are left at its end.
- Changing a break's slot or spots by its `PUT` makes it pending, even if only the start changes.
  Saving it unchanged keeps its packing.
- A packed break keeps its lengths until staff pack it again, even if the feed withdraws a spot or
  changes its length. So one playout list can air a spot at two lengths.
- One bad length fails the whole break, even if that spot might not have fitted, and even if the
  break was packed before. So packing a packed break during an outage fails it.
- A refusal only concerns packings of the same break. Another break that's being packed with that
  spot keeps the length that its own request was given.
- The feed is asked with no credential.
- A length is a JSON whole number from 1 to 2,160,000 (a day), in a 200 of at most 64 KiB. Other
  fields are ignored. A 404 is `unknown_spot`, and any other status is `feed_down`. If a feed sends
  no content-length and breaks off, that can't be told from bad JSON, and is `malformed_length`.
- The feed must send UTF-8. Anything else is `malformed_length`, even in a field that's ignored.
- A request asks the feed once about each spot, `INGEST_CALLS` at a time. It doesn't retry, except
  that a call that's dropped on a reused connection may be sent again. A spot gets 5 s and all of
  them 40 s. Those that are left are `timed_out`, and so is a 200 whose body comes too late.
- Any `INGEST_CALLS` but a whole number from 1 to 16 stops the server from starting, even an empty
  one.
- Packing the day again carries on from the first break with a spot that didn't get its whole 5 s,
  and wraps around. It passes over the break that the last request began with, which had all of the
  time, so every break gets its turn. A break that a request had no time for is `timed_out`,
  whatever was reported of it before.
- A packing is stale, and isn't saved, if its break was edited, shifted or deleted meanwhile, even
  if it was put back as it had been. Packing one break then gets 409, unless the break is just as
  that packing would have left it. Packing a day shows that break as it now is.
- A settled packing is also stale once a settled one that began later has been saved, even if an
  outage has failed the break since. Until then it's saved as it ends, and may air.
- A packing that only met `feed_down` or `timed_out` is stale if a settled one was saved meanwhile.
  It never makes another stale.
- A day's packing is saved in one change. If a shutdown cuts it off first, it gets 504, and nothing
  is saved or blamed on the feed.
- A date with no breaks is an empty day, and not a 404. Past days can be edited, and are kept.
- A pending break with no spots has one row, with just its id and `pending`. Once it's packed, it
  has rows only for its fillers and slate, so none on a day with no list.
- The playout list is plain CSV for programs, so a spreadsheet may show the id 007 as 7.

### Fillers
- A day's list has 0 to 20 ids, each once, in order of preference. Saving it asks the feed for every
  length afresh, and those lengths stand until it's saved again.
- Repeating a save asks the feed again, even under the same `Idempotency-Key`. So the repeat may get
  502, though the first one saved the list.
- If a filler has no good length, the save gets 502 with the `failures`, and the old list stays.
- A save that would have succeeded gets 409 if, while it waited for the feed, another request saved
  or deleted that day's list. That holds even if the list ended up as it had been. A request that
  was refused doesn't count.
- Every packed break follows the saved list at once. Pending and failed breaks get nothing.
- Fillers follow a break's last spot back to back. It airs each once at most, and never one that's
  among its own requested spots, even one that didn't fit.
- Of the sets of fillers that fit, a break takes one that leaves the fewest frames over. The slate
  gets those frames, so an empty list means slate alone.
- For each break, fillers are ranked by how often they air as fillers in the day's earlier breaks,
  fewest first, and then by the list's order. Of two sets that leave equally few frames, the one
  with the best-ranked filler that the other lacks wins. They air in rank order. So a change to one
  break may change the fillers of later ones.

### Shifts
- A shift moves each break of its day that starts at or after `from`. One that starts before `from`
  stays, even if it's under way then.
- Only the start moves. A break keeps its status, its lengths and its failures, and the feed isn't
  asked.
- `frames` is a whole number, at most a day (2,589,408) either way.
- If a break would start before 00:00:00;00 or run past midnight, the shift gets 400. Otherwise, if
  one would overlap or pass a break that stays, it gets 409. Either way nothing moves.
- A shift of 0, or one that finds no break to move, gets 200 and changes nothing.
- To a packing that's under way, a shift that moves its break is an edit, even if it's shifted back.
- Packing the day again carries on from the same break, wherever a shift has put it.
