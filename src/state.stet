// The stored schedule, and the rules that every change to it has to pass.
import time { Date }
import server/saved_state { Tx }
import server/store
import ./breaks { Break }
import ./slot { Slot }

const max_breaks_per_day = 500

// A break's key is its date and its id.
pub type State { pub breaks: store.Table<(Date, Text), Break> = store.Table() }
pub State is store.Tables

pub const database = saved_state.Database<State>.new()

// A day's breaks with their ids, in airing order.
pub fn State.breaks_on(self, date: Date) -> List<(Text, Break)> {
  var rows = @breaks.all().under(date).map(row => (copy row.key().1, row.value()))
  rows.sort_by(((_, row)) => row.slot.start)
  rows
}

// Saves an attempt to pack `seen`, which was read before the feed was asked. Returns false, and
// saves nothing, if the break has since been edited or deleted, or if someone else has packed it
// with another result.
pub fn State.save_attempt(edit self, date: Date, id: Str, seen: Break, attempt: Break) -> Bool {
  current = @breaks.get((date, id)) else return false
  if not current.has_same_plan(attempt) { return false }
  if current.outcome is :packed(_) and current != seen and current != attempt { return false }
  @breaks.put((date, id), attempt)
  true
}

fn State.is_free(self, date: Date, slot: Slot, apart_from: Str) -> Bool {
  for row in @breaks.all().under(date) {
    (_, id) = row.key()
    if id != apart_from and row.value().slot.overlaps(slot) { return false }
  }

  true
}

pub State is saved_state.Stored {
  fn rules(before: State, after: State, edit tx: Tx) {
    State { breaks } = after

    within_limit = breaks.all_changes(before.breaks, ((date, _), _, _) => {
      breaks.count_under(date) <= max_breaks_per_day
    })

    tx.guard_rule("a day has at most 500 breaks", within_limit, message: "The day has 500 breaks.")

    no_overlap = breaks.all_changes(before.breaks, ((date, id), old_row, new_row) => {
      row = new_row else return true
      old_row?.slot == row.slot or after.is_free(date, row.slot, apart_from: id)
    })

    tx.guard_rule("no two breaks overlap", no_overlap, message: "That slot overlaps another break.")
  }
}
