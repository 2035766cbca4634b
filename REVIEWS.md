# Reviews

## 2027-01-07, at f485b81
**No bug found.**

### What was tried
All of it ran on the built server, with a feed over HTTP.
- 8,400 random edits, deletions, packings, lists of fillers and shifts, with kills in between, and
  many near the ends of the day. After each, the playout list matched a separate model that counts
  labels, uses exact fractions and tries every set of fillers.
- Over 40 odd replies from the feed, odd dates and shift bodies, and the routes as a stranger and as
  a playout client.
- 300 shifts from many callers at once, 40 under one `Idempotency-Key`, and a keyed retry after a
  kill. Also 30 full breaks packed at once from a feed that takes 4.3 s for each spot.
- A shift, a refusal by the feed and a SIGTERM during packing. A day with hung spots, shifted and
  restarted between packings, still reached its last break.
- The largest day, with 50,000 different spots and 64-character ids, from a good feed and from five
  broken ones. A shift took about 0.3 s, and a download about 0.1 s.
- Data from the first release, a second server on the same data, and a journal that was cut short or
  damaged. None lost a break without saying so.

### For the owner to decide
Each of these was seen. They look deliberate, or fairly could be, but they could hurt a user.
1. **An earlier shift that passes a break can't be undone by the opposite shift** (open question 2).
   With `a` at 01:00:00;00 and `b` at 01:10:00;00, shifting from 01:10:00;00 by -35964 gets 200 and
   puts `b` first, at 00:50:00;00. Shifting from there by 35964 restores `b`, but also takes `a` to
   01:20:00;00. A smaller slip, of -17500, gets 409 (question 1). Should passing get 409 too?
2. **A shift throws away a packing that's under way** (open question 3). Shift a day while its
   packing waits for the feed, and both requests get 200, but the moved breaks stay unpacked and
   don't air. They even keep old failures that the feed has since mended. Only `unpacked` tells.
3. **Packing a packed break during an outage takes it off the air.** With the feed answering 503,
   `POST …/breaks/b/pack` replaces its timecodes with `feed_down`, and they can't be had back until
   the feed is. NOTES.md says so. Should an outage leave the last packing in place?
4. **A pending break with no spots isn't in the playout list at all.** On a day with fillers, such a
   break is meant to be all fillers and slate. Until it's packed it's dead air, and unlike other
   pending breaks it has no row to warn of that. The day's JSON does have it in `unpacked`.
5. **A refusal only stops other packings of the same break.** Pack `a` (x, slow). While it waits for
   slow, withdraw x and pack `b` (x), which fails with `unknown_spot`. `a` is then saved with x
   placed. That's just as if `a` had finished first, but NOTES.md says that an attempt isn't saved if
   "the feed refused one of its spots" meanwhile, and rule 5 can be read that way too.

Two smaller things, which did no harm:
- A repeat of `PUT …/fillers` under the same `Idempotency-Key` gets 502 if the feed has gone down,
  though the first one saved the list.
- A call that's dropped on a reused connection is sent again, though NOTES.md says that a request
  asks once about each spot and doesn't retry.

### What the proofs permit
In a scratch copy, `stet prove` still passed with all five of these slips. The program has none.
- The shift route makes its shift twice.
- Packing a day saves only its first break.
- Deleting a day's fillers also deletes a break.
- A packing doesn't count as settling its break (`Outcome.is_settled`), so a slower one can replace it.
- Leaving out a break's own spots reverses the fillers' rank (`allowed_in`).

## 2027-01-07, at a03e5d0
**One bug found,** a small one, which needs two packings of a break to overlap.

### The bug
**A break airs a spot that the feed refused while that break was being packed, and no reply reports
it.**

Input: save `b` at 18:00:00;00, with 1800 frames and the spots soap and slow. The feed answers 750
for soap at once, and 375 for slow after 2 s.
1. At 0 s, Ann sends `POST /days/2027-03-04/pack`.
2. At 0.5 s, the feed starts to answer `{"frames":"x"}` for soap.
3. At 1 s, Bob sends the same request, and the feed gives it that answer at once.

The right answer: `b` is `failed`, with `malformed_length` for soap, and has no timecodes. Rule 5 of
NOTES.md says that if the feed gives no good length for a spot, "the breaks that were being packed
with it are reported and get no timecodes". NOTES.md also says that an attempt isn't saved if,
meanwhile, "the feed refused one of its spots", so Ann's shouldn't be.

What it did, on every try: both got 200, with nothing in `unpacked` or `failures`. The log says of
`b` that "a break can't be packed", but the playout list has these rows, and packing the day again
leaves them:

    b,soap,placed,18:00:00;00,899,
    b,slow,placed,18:00:29;29,450,

It's the same with a 404 for soap, or if Ann packs just `b`. If Bob packs just `b`, he gets 409
`changed`, which says nothing of soap. Unlike case 5 above, both requests are for the same break.

The list is no worse than if Ann had finished before Bob began, and the message of 5a53880 says that
"the first to be settled stands". NOTES.md doesn't, so if the owner wants that, both rules must change.

### What else was tried
All of it ran on the built server, in places that the review above doesn't list. Nothing went wrong.
- 53,000 requests from 12 callers at once, with a feed that kept changing its lengths and failing.
  Every day that was shown had whole breaks, lengths that the feed had given, and no drift.
- Feed replies that were late, doubled, chunked, dribbled or sent after a 1xx, and idle connections
  closed with a 408. No spot got another's length.
- An `INGEST_URL` with a path, or with a key in its query. The key didn't show in a failure or the log.
- The largest filled day under 100 callers at once, where the slowest reply took 2.7 s. Also 200
  breaks packed at once, a caller that hangs up, a SIGTERM while fillers wait, and an unread log.
- Two years of packed days through restarts, 15 kills amid keyed shifts, data behind a link, and
  files that can't grow. Each write that was accepted was kept, and no shift was made twice.
- Data from 4b29714, c421021 and 6a6eb9c, and then going back to those builds. The two that would
  have lost the fillers refused to start.
- One `Idempotency-Key` across staff, days and bodies, ids that look like routes, and bodies with
  missing, null or misspelled fields.

### For the owner to decide
Both were seen, and follow from NOTES.md.
1. **A working feed that can't take 16 calls at once fails a break at every try.** With one that
   serves a call at a time, in 0.4 s each, a break of 16 spots had 4 `timed_out`. With one that
   answers 429 beyond 4 calls at once, a break of 6 had 2 `feed_down`. Packing again asks about all
   of them again, and no setting lowers the 16. Can the real feed take that many?
2. **A feed that writes Latin-1 has good lengths refused.** `{"title":"café","frames":750}` in that
   encoding is `malformed_length`, though other fields are otherwise ignored. It isn't valid JSON,
   and the `detail` says why. Does the overseas feed always send UTF-8?
