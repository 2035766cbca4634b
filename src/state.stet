// The stored schedule, and the rules that every change to it has to pass.
import error
import time { Date }
import server/saved_state { Tx }
import server/store
import ./breaks { Break, SpotList }
import ./slot { Slot }

const max_breaks_per_day = 500

// A break's key is its date and its id.
pub type State {
  pub readonly breaks: store.Table<(Date, Text), Break> = store.Table(),
  last_revision: Int = 0,
}

pub State is store.Tables

pub const database = saved_state.Database<State>.new()

// A day's breaks with their ids, in airing order.
pub fn State.breaks_on(self, date: Date) -> List<(Text, Break)> {
  var rows = @breaks.all().under(date).map(row => (copy row.key().1, row.value()))
  rows.sort_by(((_, row)) => row.slot.start)
  rows
}

// Adds or edits a break, which makes it pending, and returns it. Saving it unchanged does nothing.
pub fn State.save_plan(edit self, date: Date, id: Str, slot: Slot, spots: SpotList) -> Break {
  plan = Break { slot, spots }
  if @breaks.get((date, id)) is some(same) and same.has_same_plan(plan) { return same }
  row = Break { ..plan, revision: @new_revision() }
  @breaks.put((date, id), row)
  row
}

pub fn State.delete(edit self, date: Date, id: Str) {
  if not @breaks.has((date, id)) { fail error.not_found() }
  @breaks.remove((date, id))
}

// Saves an attempt to pack a break, unless the break has been edited, deleted or packed since the
// attempt began. Returns whether the break is now as the attempt says.
pub fn State.save_attempt(edit self, date: Date, id: Str, attempt: Break) -> Bool {
  current = @breaks.get((date, id)) else return false
  if not current.has_same_plan(attempt) { return false }
  if current.revision != attempt.revision { return current.outcome == attempt.outcome }

  // A failure keeps the revision, so that it doesn't stand in the way of an attempt that works.
  revision = if attempt.outcome is :packed(_) { @new_revision() } else { current.revision }
  @breaks.put((date, id), Break { ..attempt, revision })
  true
}

fn State.new_revision(edit self) -> Int {
  @last_revision += 1
  @last_revision
}

fn State.is_free(self, date: Date, slot: Slot, apart_from: Str) -> Bool {
  for row in @breaks.all().under(date) {
    (_, id) = row.key()
    if id != apart_from and row.value().slot.overlaps(slot) { return false }
  }

  true
}

pub State is saved_state.Stored {
  fn rules(before: State, after: State, edit tx: Tx) {
    State { breaks, last_revision: _ } = after

    within_limit = breaks.all_changes(before.breaks, ((date, _), _, _) => {
      breaks.count_under(date) <= max_breaks_per_day
    })

    tx.guard_rule("a day has at most 500 breaks", within_limit, message: "The day has 500 breaks.")

    no_overlap = breaks.all_changes(before.breaks, ((date, id), old_row, new_row) => {
      row = new_row else return true
      old_row?.slot == row.slot or after.is_free(date, row.slot, apart_from: id)
    })

    tx.guard_rule("no two breaks overlap", no_overlap, message: "That slot overlaps another break.")
  }
}
