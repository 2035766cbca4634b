# Notes

## Open questions
SPEC.md leaves these open. Each is followed by what the service does today.
- **When the feed withdraws a spot or changes its length, should breaks that are already packed with
  it follow?** They don't, until each is packed again by itself. So one playout list can air a spot
  in one break and report it as unknown in another, or air it at two lengths. The alternative is to
  fail or repack all of them, but then one bad reply could take a day's packed breaks off the air.
- **Should two staff who edit the same break be warned?** They aren't: the later `PUT` replaces the
  earlier, and `If-Match` is ignored. The alternative is to send a version and require it back.
- **What does the real ingest feed look like?** We assume that `GET /spots/ID` answers
  `{"frames": 750}`, counted at 25 fps, and needs no credential.
- **Which spots give way when a break is oversold?** The order of the request is both the airing
  order and the priority. A spot that doesn't fit is skipped, and a later, shorter one may still air.
- **May a spot air twice in one break?** No. The spec speaks of a set, and of "exactly once", so a
  list that repeats a spot is refused. A spot may be in any number of different breaks.
- **Should a packed break survive a failed attempt to pack it again?** No. Its old lengths may be
  why it's being packed again, so it's reported as failed until the feed answers.
- **Does the broadcast day run from midnight to midnight?** We assume so. A break lies between
  00:00:00;00 and 23:59:59;29 of its date, and can't cross midnight.

## Rules that must always hold
1. No spot falls behind. After every spot in a break, the frames aired so far are within half a
   frame of the exact converted total.
2. Every timecode is a real one. It never labels frame 00 or 01 at the start of a minute that isn't
   a multiple of ten, and it converts back to the frame count that it came from.
3. A break never runs longer than its slot, and never into another break.
4. No spot is lost or aired twice. Each requested spot is in its break exactly once, or is listed
   as not fitting.
5. No length is guessed. If the feed gives no good length for a spot, the breaks that were being
   packed with it are reported and get no timecodes.
6. The playout list never airs an old version of a break, or half of a packing, whatever is edited
   or shut down meanwhile.

## Other rules
- An id has 1 to 64 ASCII letters, digits, `-`, `_` or `.`, and begins with a letter or a digit.
  Case matters.
- A day has at most 500 breaks, and a break at most 100 spots. A break with no spots packs as empty.
- A timecode needs its semicolon. One that drop-frame skips gets 400, and isn't moved to the next.
- A slot that overlaps another of its day gets 409. It may begin on the frame after another ends.
- A spot fits if the break's rounded total does. Each break rounds afresh from its own start, and
  unused frames are left at its end.
- Changing a break's slot or spots makes it pending. Saving it unchanged keeps its packing.
- One bad length fails the whole break, even if that spot might not have fitted.
- A length is a JSON whole number from 1 to 2,160,000 (a day), in a 200 of at most 64 KiB. Other
  fields are ignored. A 404 is `unknown_spot`, and any other status is `feed_down`. If a feed sends
  no content-length and breaks off, that can't be told from bad JSON, and is `malformed_length`.
- A request asks the feed once about each spot, 16 at a time, and doesn't retry. A spot gets 5 s and
  all of them 40 s. Those that are left are `timed_out`, and so is a 200 whose body comes too late.
- Packing the day again carries on from the first break with a spot that didn't get its whole 5 s,
  and wraps around. Each request has time for at least one break, so every break gets its turn. A
  break that a request had no time for is `timed_out`, whatever was reported of it before.
- An attempt isn't saved if, meanwhile, its break was edited, deleted or packed with another result,
  or the feed refused one of its spots (`unknown_spot` or `malformed_length`). Packing one break then
  gets 409, and packing a day shows that break as it now is. That holds even if the break was put
  back as it had been. Another attempt that only met `feed_down` or `timed_out` doesn't count.
- A day's packing is saved in one change. If a shutdown cuts it off first, it gets 504, and nothing
  is saved or blamed on the feed.
- A date with no breaks is an empty day, and not a 404. Past days can be edited, and are kept.
- The playout list is plain CSV for programs, so a spreadsheet may show the id 007 as 7.
