// Where packing a day carries on. One request may not have time for all of a day's breaks, so they
// take turns: the next request begins at the day's resume point, and wraps around. Otherwise early
// breaks that can't be packed would use up every request's time.
//
// The resume point is the frame at which the next break in turn starts. It's a frame, and not that
// break's id or position, because breaks come and go between requests. If that one is deleted or
// packed, the turn falls to the one after it. A day with no resume point begins at its first break.
part of state

// A day's breaks that aren't packed, in the order that the feed is asked about them.
pub fn State.waiting_on(self, date: Date) -> List<(Text, Break)> {
  claim every (id, row) in result {
    @breaks.row((date, id)) == row and row.outcome is not :packed(_)
  }

  claim every id: Text {
    if @breaks.row((date, id)) is some(row) and row.outcome is not :packed(_) {
      any listed in result { listed.0 == id }
    }
  }

  from = @resume_points.get(date) else 0
  waiting = @breaks_on(date).filter(((_, row)) => row.outcome is not :packed(_))
  waiting.filter(((_, row)) => row.slot.start >= from)
    + waiting.filter(((_, row)) => row.slot.start < from)
}

// Moves the resume point past the breaks that have had their turn. `asked` is what `waiting_on`
// gave the request, and `late` has the spots that didn't get their whole time.
pub fn State.advance_resume_point(
  edit self,
  date: Date,
  asked: [(Text, Break)],
  late: Set<SpotId>,
) {
  (id, seen) = asked.get(turns_taken(asked, late)) else return @resume_points.remove(date)

  // That break may have been moved or deleted while the feed was asked.
  next = @breaks.get((date, id)) else seen
  @resume_points.put(date, next.slot.start)
}

// How many of these breaks have had their turn. The first had all of the request's time, so it has,
// even if that wasn't enough.
fn turns_taken(asked: [(Text, Break)], late: Set<SpotId>) -> Int {
  // Packing always moves on, and never past a break that didn't have time.
  claim min(1, asked.size) <= result <= asked.size
  claim every at in 1..result {
    every spot in asked[at].1.spots { not late.has(spot) }
  }

  for at in 1..asked.size {
    if asked[at].1.spots.any(spot => late.has(spot)) { return at }
  }

  asked.size
}

// Keeps the resume point at the same break through a shift. Both lists have all of the day's slots,
// in airing order.
fn State.shift_resume_point(edit self, date: Date, before: [Slot], after: [Slot]) {
  point = @resume_points.get(date) else return
  at = before.find_where(slot => slot.start >= point) else return @resume_points.remove(date)
  @resume_points.put(date, after[at].start)
}
