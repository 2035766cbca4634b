// How a stale packing is known.
part of state

fn State.new_revision(edit self) -> Int {
  @last_revision += 1
  @last_revision
}

// A break that has just been added, edited or shifted, so that every packing under way is stale.
fn State.revised(edit self, take row: Break) -> Break {
  revision = @new_revision()
  Break { ..row, revision, as_of: revision }
}

// Whether it's too late to save a packing of this break that began at this revision.
spec fn State.is_stale(self, key: (Date, Text), began: Int, is_settled: Bool) -> Bool {
  row = @breaks.row(key) else return true
  began <= if is_settled { row.as_of } else { row.revision }
}

// A row needs a new revision or the one that it has, so a stale copy can't be put back.
fn revises_updates(before: State, after: State) -> Bool {
  after.last_revision >= before.last_revision
    and after.breaks.all_changes(before.breaks, (_, old_row, new_row) => {
      row = new_row else return true
      if before.last_revision < row.revision <= after.last_revision { return true }
      was = old_row else return false
      was.revision == row.revision and was.has_same_plan(row) and not row.outcome.is_settled()
    })
}

// `as_of` only moves on, to a revision that's been given out, and an edit needs a new one.
fn orders_updates(before: State, after: State) -> Bool {
  after.breaks.all_changes(before.breaks, (_, old_row, new_row) => {
    row = new_row else return true
    if before.last_revision < row.as_of <= after.last_revision { return true }
    was = old_row else return false
    was.has_same_plan(row)
      and (row.as_of == was.as_of or was.as_of < row.as_of <= after.last_revision)
  })
}

// No break has a revision that's still to be given out.
spec fn State.has_known_revisions(self) -> Bool {
  every key: (Date, Text) {
    if @breaks.row(key) is some(row) {
      row.revision <= @last_revision and row.as_of <= @last_revision
    }
  }
}

// Editing, shifting or deleting a break makes every packing of it that has begun stale. Settling it
// does that to those that the feed doesn't settle.
spec fn outdates_what_changes(before: State, after: State) -> Bool {
  every key: (Date, Text) {
    every began: Int {
      if before.breaks.row(key) is some(was) and began <= before.last_revision {
        if after.breaks.row(key) is some(now) and have_same_plan(was, now) {
          now == was
            or not now.outcome.is_settled()
            or after.is_stale(key, began, is_settled: false)
        } else {
          after.is_stale(key, began, is_settled: true)
            and after.is_stale(key, began, is_settled: false)
        }
      }
    }
  }
}

// Once a packing has begun and is stale, it stays stale, even if its break is put back as it was.
spec fn keeps_stale(before: State, after: State) -> Bool {
  before.last_revision <= after.last_revision and every key: (Date, Text) {
    every began: Int {
      every is_settled: Bool {
        if began <= before.last_revision and before.is_stale(key, began, is_settled) {
          after.is_stale(key, began, is_settled)
        }
      }
    }
  }
}
