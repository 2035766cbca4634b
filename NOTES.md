# Notes

## Open questions
SPEC.md leaves these open. Each is followed by what the service does today.
- **What does the real ingest feed look like?** We assume that `GET /spots/ID` answers
  `{"frames": 750}`, counted at 25 fps, and needs no credential.
- **Which spots give way when a break is oversold?** The order of the request is both the airing
  order and the priority. A spot that doesn't fit is skipped, and a later, shorter one may still air.
- **May a spot air twice in one break?** No. The spec speaks of a set, and of "exactly once", so a
  list that repeats a spot is refused. A spot may be in any number of different breaks.
- **Should a packed break survive a failed attempt to pack it again?** No. Its old lengths may be
  why it's being packed again, so it's reported as failed until the feed answers.
- **Does the broadcast day run from midnight to midnight?** We assume so. A break lies between
  00:00:00;00 and 23:59:59;29 of its date, and can't cross midnight.

## Rules that must always hold
1. No spot falls behind. After every spot in a break, the frames aired so far are within half a
   frame of the exact converted total.
2. Every timecode is a real one. It never labels frame 00 or 01 at the start of a minute that isn't
   a multiple of ten, and it converts back to the frame count that it came from.
3. A break never runs longer than its slot, and never into another break.
4. No spot is lost or aired twice. Each requested spot is in its break exactly once, or is listed
   as not fitting.
5. No length is guessed. If the feed gives no good length for a spot, its breaks are reported and
   get no timecodes.
6. The playout list never airs an old version of a break, or half of a packing, whatever is edited
   or shut down meanwhile.
