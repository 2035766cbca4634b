// Where packing a day carries on.
part of state

// A day's breaks that aren't packed, in the order that the feed is asked about them. That begins at
// the day's resume point and wraps around, so that early breaks can't use up every request's time.
pub fn State.waiting_on(self, date: Date) -> List<(Text, Break)> {
  claim every (id, row) in result {
    @breaks.row((date, id)) == row and row.outcome is not :packed(_)
  }

  claim every id: Text {
    if @breaks.row((date, id)) is some(row) and row.outcome is not :packed(_) {
      any listed in result { listed.0 == id }
    }
  }

  from = @resume_points.get(date) else 0
  waiting = @breaks_on(date).filter(((_, row)) => row.outcome is not :packed(_))
  waiting.filter(((_, row)) => row.slot.start >= from)
    + waiting.filter(((_, row)) => row.slot.start < from)
}

pub fn State.set_resume_point(edit self, date: Date, start: DayFrame?) {
  if start is some(frame) { @resume_points.put(date, frame) } else { @resume_points.remove(date) }
}
