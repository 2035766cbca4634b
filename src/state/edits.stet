// Adding, editing and deleting breaks.
part of state

const max_breaks_per_day = 500

// Adds or edits a break, which makes it pending, and returns it. Saving it unchanged does nothing.
pub fn State.save_plan(edit self, date: Date, id: Str, slot: Slot, spots: SpotList) -> Break {
  // It's only refused if the day is full or another break is in the way.
  spec was = (old @breaks).row((date, id))
  claim succeeds
    == (was?.slot == slot
      or ((old self).has_room_for(date, id) and (old self).is_clear(date, slot, apart_from: id)))

  claim @breaks.differs_only_at(old @breaks, (date, id))
  claim if succeeds {
    result.slot == slot and result.spots == spots and @breaks.row((date, id)) == result
  }

  claim if fails or have_same_plan(was, result) {
    identical(self, old self)
  } else {
    result.outcome == :pending and old @last_revision < result.update_ended <= @last_revision
  }

  // allow(slow-guard): a pending break has no lengths to loop over
  plan = Break { slot, spots }
  current = @breaks.get((date, id))
  if current is some(same) and same.has_same_plan(plan) { return same }
  if current is none and @breaks.count_under(date) >= max_breaks_per_day {
    fail error.conflict("The day has 500 breaks.")
  }

  if current?.slot != slot and not @is_free(date, slot, apart_from: id) {
    fail error.conflict("That slot overlaps another break.")
  }

  row = @revised(plan)
  @breaks.put((date, id), row)
  row
}

pub fn State.delete(edit self, date: Date, id: Str) {
  // That break goes, and no other.
  claim succeeds == ((old @breaks).row((date, id)) is not none)
  claim @breaks.row((date, id)) is none and @breaks.differs_only_at(old @breaks, (date, id))

  if not @breaks.has((date, id)) { fail error.not_found() }
  @breaks.remove((date, id))
}

spec fn State.has_room_for(self, date: Date, id: Str) -> Bool {
  @breaks.row((date, id)) is not none or @breaks.count_in(:under(date)) < 500
}

spec fn have_same_plan(row: Break?, other: Break) -> Bool {
  row is some(one) and one.slot == other.slot and one.spots == other.spots
}

fn State.is_free(self, date: Date, slot: Slot, apart_from: Str) -> Bool {
  claim result == @is_clear(date, slot, apart_from)

  for row in @breaks.all().under(date) {
    (_, id) = row.key()
    if id != apart_from and row.read(other => other.slot.overlaps(slot)) {
      prove @breaks.row((date, id)) is some(other) and other.slot.overlaps(slot)
      return false
    }
  }

  true
}

// Each of the day's other breaks ends before `slot` begins, or begins after it ends.
spec fn State.is_clear(self, date: Date, slot: Slot, apart_from: Str) -> Bool {
  every id: Text {
    if id != apart_from and @breaks.row((date, id)) is some(other) {
      other.slot.start + other.slot.frames <= slot.start
        or slot.start + slot.frames <= other.slot.start
    }
  }
}

fn adds_within_limit(before: State, after: State) -> Bool {
  after.breaks.all_changes(before.breaks, ((date, _), old_row, _) => {
    old_row is not none or after.breaks.count_under(date) <= max_breaks_per_day
  })
}

spec fn State.has_no_overfull_day(self) -> Bool {
  every date: Date { @breaks.count_in(:under(date)) <= 500 }
}

fn adds_no_overlap(before: State, after: State) -> Bool {
  after.breaks.all_changes(before.breaks, ((date, id), old_row, new_row) => {
    row = new_row else return true
    old_row?.slot == row.slot or after.is_free(date, row.slot, apart_from: id)
  })
}

// No frame of a day belongs to two breaks.
spec fn State.has_no_shared_frame(self) -> Bool {
  every date: Date {
    every id: Text {
      if @breaks.row((date, id)) is some(row) { @is_clear(date, row.slot, apart_from: id) }
    }
  }
}

fn unpacks_edits(before: State, after: State) -> Bool {
  after.breaks.all_changes(before.breaks, (_, old_row, new_row) => {
    row = new_row else return true
    if row.outcome == :pending { return true }
    was = old_row else return false
    was.has_same_plan(row) or was.is_same_but_for_start(row)
  })
}
