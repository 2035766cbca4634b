// Saving and deleting a day's list of fillers.
part of state

pub fn State.fillers_on(self, date: Date) -> DayFillers { @fillers.get(date) else DayFillers {} }

// Saves a day's list, unless it has been saved or deleted since it had `seen_revision`.
pub fn State.save_fillers(edit self, date: Date, list: FillerList, seen_revision: Int) {
  claim succeeds == ((old self).fillers_on(date).revision == seen_revision)
  claim if succeeds { @fillers_on(date).list == some(list) } else { identical(self, old self) }
  claim if succeeds { @fillers_on(date).revision > seen_revision }
  claim changes_only_fillers(old self, self, date)

  if @fillers_on(date).revision != seen_revision {
    fail error.conflict("The day's fillers changed while these were being saved.", code: "changed")
  }

  @fillers.put(date, DayFillers { list, revision: seen_revision + 1 })
}

pub fn State.delete_fillers(edit self, date: Date) {
  claim succeeds == ((old self).fillers_on(date).list is not none)
  claim @fillers_on(date).list is none and changes_only_fillers(old self, self, date)

  current = @fillers_on(date)
  if current.list is none { fail error.not_found() }
  @fillers.put(date, DayFillers { list: none, revision: current.revision + 1 })
}

// No break changes, and nor does another day's list.
spec fn changes_only_fillers(before: State, after: State, date: Date) -> Bool {
  identical(after, State { ..before, fillers: after.fillers })
    and after.fillers.differs_only_at(before.fillers, date)
}

fn raises_filler_revisions(before: State, after: State) -> Bool {
  after.fillers.all_changes(before.fillers, (_, old_row, new_row) => {
    new_row is some(row) and row.revision > (old_row?.revision else 0)
  })
}

// A day's revision only rises, and does whenever its list changes. So a stale save stays stale.
spec fn revises_fillers(before: State, after: State) -> Bool {
  every date: Date {
    after.fillers.row(date) == before.fillers.row(date)
      or (after.fillers.row(date)?.revision else 0) > (before.fillers.row(date)?.revision else 0)
  }
}
