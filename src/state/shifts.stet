// Shifting a day's later breaks.
part of state

// Moves all of a shift's breaks, or fails and moves none. Each gets a new revision, so a packing
// of it that began before the shift is stale.
pub fn State.shift(edit self, date: Date, shift: Shift) {
  // It's only refused if a break would leave the day, or overlap or pass another. Then none moves.
  claim succeeds == (old self).has_room_to_shift(date, shift)
  claim if fails { identical(self, old self) }

  // Otherwise each of its breaks moves by just that many frames, and nothing else about it changes.
  claim if succeeds {
    every key: (Date, Text) { is_shifted(old self, self, date, shift, key) }
  }

  // No break ever comes to air ahead of one that it followed.
  claim keeps_order(old self, self)

  claim every day: Date {
    @breaks.count_in(:under(day)) == (old @breaks).count_in(:under(day))
  }

  claim identical(@fillers, old @fillers) and @last_revision >= old @last_revision

  // One with nothing to move changes nothing.
  claim if every id: Text {
    if (old @breaks).row((date, id)) is some(row) {
      shift.frames == 0 or row.slot.start < shift.from
    }
  } {
    identical(self, old self)
  }

  rows = @breaks_on(date)
  current = rows.map(((_, row)) => row.slot)
  slots = shift.applied_to(current)
  if slots == current { return }
  for at, (id, row) in rows {
    invariant every done in 0..at {
      is_shifted(old self, self, date, shift, (date, rows[done].0))
    }

    invariant every key: (Date, Text) {
      @breaks.row(key) == (old @breaks).row(key)
        or any done in 0..at { key == (date, rows[done].0) }
    }

    if slots[at] == row.slot { continue }
    @breaks.put((date, id), @revised(Break { ..row, slot: slots[at] }))
  }

  @shift_resume_point(date, current, slots)
}

spec fn State.has_room_to_shift(self, date: Date, shift: Shift) -> Bool {
  every id: Text {
    if @breaks.row((date, id)) is some(row) {
      shift.keeps_in_day(row.slot) and every other_id: Text {
        if other_id != id and @breaks.row((date, other_id)) is some(other) {
          shift.keeps_clear(row.slot, other.slot)
        }
      }
    }
  }
}

// If the shift is for this break, it has a new start and revision. Otherwise it's as it was.
spec fn is_shifted(
  before: State,
  after: State,
  date: Date,
  shift: Shift,
  key: (Date, Text),
) -> Bool {
  if before.breaks.row(key) is some(was)
      and key.0 == date
      and was.slot.start >= shift.from
      and shift.frames != 0 {
    after.breaks.row(key) is some(now)
      and now.slot.start == was.slot.start + shift.frames
      and now.slot.frames == was.slot.frames
      and now.spots == was.spots
      and now.outcome == was.outcome
      and before.last_revision < now.update_ended <= after.last_revision
      and now.update_began == now.update_ended
  } else {
    after.breaks.row(key) == before.breaks.row(key)
  }
}

spec fn keeps_order(before: State, after: State) -> Bool {
  every date: Date {
    every first: Text {
      every second: Text {
        if before.airs_before(date, first, second) { after.airs_before(date, first, second) }
      }
    }
  }
}

spec fn State.airs_before(self, date: Date, first: Text, second: Text) -> Bool {
  @breaks.row((date, first)) is some(one)
    and @breaks.row((date, second)) is some(other)
    and one.slot.start < other.slot.start
}
