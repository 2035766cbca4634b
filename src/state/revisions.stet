// How a request that has waited for the feed finds out that it's stale, and mustn't be saved.
//
// Revisions come from one counter, `last_revision`, so they say what happened first. A packing
// takes one as it begins, before it asks the feed, and that's its `began`.
//
// A break is updated when it's added, edited or shifted, and when a packing that the feed settled
// is saved. It keeps the revisions at which its last update began and ended. They only differ if
// that was a packing, since the others take no time.
//
// - A settled packing is stale if it began before `update_began`. So the last to begin stands,
//   whichever ends first.
// - One that only met an outage or a timeout is stale if it began before `update_ended`. So it
//   never replaces a settled one that it overlapped. Saving it isn't an update, so it's in nobody's
//   way.
// - Either kind is stale if its break is gone. A break that's added again gets a later revision.
//
// A day's list of fillers counts its own revisions instead. Of two saves that overlap, the first to
// end stands, so nothing has to record which began first. A save just reads the day's count before
// it asks the feed, and is stale if that has changed. As a save may well find no list, deleting one
// leaves its count behind.
part of state

fn State.new_revision(edit self) -> Int {
  @last_revision += 1
  @last_revision
}

// Marks a break as just added, edited or shifted, so that every packing under way is stale.
fn State.revised(edit self, take row: Break) -> Break {
  revision = @new_revision()
  Break { ..row, update_began: revision, update_ended: revision }
}

// Whether it's too late to save a packing of this break that began at this revision.
spec fn State.is_stale(self, key: (Date, Text), began: Int, is_settled: Bool) -> Bool {
  row = @breaks.row(key) else return true
  began <= if is_settled { row.update_began } else { row.update_ended }
}

// A row needs a new revision or the one that it has, so a stale copy can't be put back.
fn revises_updates(before: State, after: State) -> Bool {
  after.last_revision >= before.last_revision
    and after.breaks.all_changes(before.breaks, (_, old_row, new_row) => {
      row = new_row else return true
      if before.last_revision < row.update_ended <= after.last_revision { return true }
      was = old_row else return false
      was.update_ended == row.update_ended
        and was.has_same_plan(row)
        and not row.outcome.is_settled()
    })
}

// `update_began` only moves on, to a revision that's been given out, and an edit needs a new one.
fn orders_updates(before: State, after: State) -> Bool {
  after.breaks.all_changes(before.breaks, (_, old_row, new_row) => {
    row = new_row else return true
    if before.last_revision < row.update_began <= after.last_revision { return true }
    was = old_row else return false
    was.has_same_plan(row)
      and (row.update_began == was.update_began
        or was.update_began < row.update_began <= after.last_revision)
  })
}

// No break has a revision that's still to be given out.
spec fn State.has_known_revisions(self) -> Bool {
  every key: (Date, Text) {
    if @breaks.row(key) is some(row) {
      row.update_ended <= @last_revision and row.update_began <= @last_revision
    }
  }
}

// Editing, shifting or deleting a break makes every packing of it that has begun stale. Settling it
// does that to those that the feed doesn't settle.
spec fn outdates_what_changes(before: State, after: State) -> Bool {
  every key: (Date, Text) {
    every began: Int {
      if before.breaks.row(key) is some(was) and began <= before.last_revision {
        if after.breaks.row(key) is some(now) and have_same_plan(was, now) {
          now == was
            or not now.outcome.is_settled()
            or after.is_stale(key, began, is_settled: false)
        } else {
          after.is_stale(key, began, is_settled: true)
            and after.is_stale(key, began, is_settled: false)
        }
      }
    }
  }
}

// Once a packing has begun and is stale, it stays stale, even if its break is put back as it was.
spec fn keeps_stale(before: State, after: State) -> Bool {
  before.last_revision <= after.last_revision and every key: (Date, Text) {
    every began: Int {
      every is_settled: Bool {
        if began <= before.last_revision and before.is_stale(key, began, is_settled) {
          after.is_stale(key, began, is_settled)
        }
      }
    }
  }
}
