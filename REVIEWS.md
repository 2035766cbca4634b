# Reviews

## 2027-01-07, at f485b81
**No bug found.**

### What was tried
All of it ran on the built server, with a feed over HTTP.
- 8,400 random edits, deletions, packings, lists of fillers and shifts, with kills in between, and
  many near the ends of the day. After each, the playout list matched a separate model that counts
  labels, uses exact fractions and tries every set of fillers.
- Over 40 odd replies from the feed, odd dates and shift bodies, and the routes as a stranger and as
  a playout client.
- 300 shifts from many callers at once, 40 under one `Idempotency-Key`, and a keyed retry after a
  kill. Also 30 full breaks packed at once from a feed that takes 4.3 s for each spot.
- A shift, a refusal by the feed and a SIGTERM during packing. A day with hung spots, shifted and
  restarted between packings, still reached its last break.
- The largest day, with 50,000 different spots and 64-character ids, from a good feed and from five
  broken ones. A shift took about 0.3 s, and a download about 0.1 s.
- Data from the first release, a second server on the same data, and a journal that was cut short or
  damaged. None lost a break without saying so.

### For the owner to decide
Each of these was seen. They look deliberate, or fairly could be, but they could hurt a user.
1. **An earlier shift that passes a break can't be undone by the opposite shift** (open question 2).
   With `a` at 01:00:00;00 and `b` at 01:10:00;00, shifting from 01:10:00;00 by -35964 gets 200 and
   puts `b` first, at 00:50:00;00. Shifting from there by 35964 restores `b`, but also takes `a` to
   01:20:00;00. A smaller slip, of -17500, gets 409 (question 1). Should passing get 409 too?
2. **A shift throws away a packing that's under way** (open question 3). Shift a day while its
   packing waits for the feed, and both requests get 200, but the moved breaks stay unpacked and
   don't air. They even keep old failures that the feed has since mended. Only `unpacked` tells.
3. **Packing a packed break during an outage takes it off the air.** With the feed answering 503,
   `POST …/breaks/b/pack` replaces its timecodes with `feed_down`, and they can't be had back until
   the feed is. NOTES.md says so. Should an outage leave the last packing in place?
4. **A pending break with no spots isn't in the playout list at all.** On a day with fillers, such a
   break is meant to be all fillers and slate. Until it's packed it's dead air, and unlike other
   pending breaks it has no row to warn of that. The day's JSON does have it in `unpacked`.
5. **A refusal only stops other packings of the same break.** Pack `a` (x, slow). While it waits for
   slow, withdraw x and pack `b` (x), which fails with `unknown_spot`. `a` is then saved with x
   placed. That's just as if `a` had finished first, but NOTES.md says that an attempt isn't saved if
   "the feed refused one of its spots" meanwhile, and rule 5 can be read that way too.

Two smaller things, which did no harm:
- A repeat of `PUT …/fillers` under the same `Idempotency-Key` gets 502 if the feed has gone down,
  though the first one saved the list.
- A call that's dropped on a reused connection is sent again, though NOTES.md says that a request
  asks once about each spot and doesn't retry.

### What the proofs permit
In a scratch copy, `stet prove` still passed with all five of these slips. The program has none.
- The shift route makes its shift twice.
- Packing a day saves only its first break.
- Deleting a day's fillers also deletes a break.
- A packing doesn't count as settling its break (`Outcome.is_settled`), so a slower one can replace it.
- Leaving out a break's own spots reverses the fillers' rank (`allowed_in`).
