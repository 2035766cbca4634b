// The stored schedule, and the rules that every change to it has to pass. Each topic has a part in
// state/, with its changes, its rules and the terms that their claims use.
part state/edits, state/filler_lists, state/packings, state/revisions, state/shifts, state/turns

import error
import time { Date }
import server/saved_state { Tx }
import server/store
import ./breaks { Break, Packing, SpotList }
import ./fillers { DayFillers, FillerList }
import ./ids { SpotId }
import ./shifting { Shift }
import ./slot { Slot }
import ./timecode { DayFrame }

// A break's key is its date and its id.
pub type State {
  pub readonly breaks: store.Table<(Date, Text), Break> = store.Table(),
  last_revision: Int = 0,
  resume_points: store.Table<Date, DayFrame> = store.Table(),
  fillers: store.Table<Date, DayFillers> = store.Table(),
}

pub State is store.Tables

pub const database = saved_state.Database<State>.new()

// A day's breaks with their ids, in airing order.
pub fn State.breaks_on(self, date: Date) -> List<(Text, Break)> {
  claim every (id, row) in result { @breaks.row((date, id)) == row }
  claim result.all_distinct(listed => listed.0)
  claim every id: Text {
    if @breaks.row((date, id)) is not none {
      any listed in result { listed.0 == id }
    }
  }

  claim every at in 1..result.size { result[at - 1].1.slot.start <= result[at].1.slot.start }

  var rows = List<(Text, Break)>()
  for row in @breaks.all().under(date) {
    invariant every listed in rows { @breaks.row((date, listed.0)) == listed.1 }
    invariant rows.all_distinct(listed => listed.0)
    invariant every listed in rows { _rest.rows_left().get((date, listed.0)) is none }
    invariant every id: Text {
      if @breaks.row((date, id)) is not none and _rest.rows_left().get((date, id)) is none {
        any listed in rows { listed.0 == id }
      }
    }

    rows.push((copy row.key().1, row.value()))
  }

  spec unsorted = rows
  rows.sort_by(((_, row)) => row.slot.start)
  proof permutation_distinct(unsorted, rows, listed => listed.0)
  rows
}

pub State is saved_state.Stored {
  fn rules(before: State, after: State, edit tx: Tx) {
    // A new table won't compile until it's listed here, so that its rules aren't forgotten.
    State { breaks: _, last_revision: _, resume_points: _, fillers: _ } = after

    kept_within_limit =
      tx.keeps_rule("a day has at most 500 breaks", adds_within_limit(before, after))
    proved require kept_within_limit

    kept_no_overlap = tx.keeps_rule("no two breaks overlap", adds_no_overlap(before, after))
    proved require kept_no_overlap

    kept_edits_unpack = tx.keeps_rule(
      "a new or edited break is pending, unless only its start moved",
      unpacks_edits(before, after),
    )
    proved require kept_edits_unpack

    kept_revised = tx.keeps_rule(
      "editing or settling a break gives it a new revision",
      revises_updates(before, after),
    )
    proved require kept_revised

    kept_in_order = tx.keeps_rule(
      "a break never goes back to before an edit or a packing",
      orders_updates(before, after),
    )
    proved require kept_in_order

    kept_fillers_revised = tx.keeps_rule(
      "changing a day's fillers raises their revision",
      raises_filler_revisions(before, after),
    )
    proved require kept_fillers_revised

    // These never run. They say what the rules above add up to, for every change.
    if not tx.skips_proof {
      proved require if before.has_no_overfull_day() { after.has_no_overfull_day() }
      proved require if before.has_no_shared_frame() { after.has_no_shared_frame() }
      proved require if before.has_known_revisions() { after.has_known_revisions() }
      proved require outdates_what_changes(before, after) and keeps_stale(before, after)
      proved require revises_fillers(before, after)
    }
  }
}

pub proof fn new_state_is_valid() {
  claim State {}.has_no_overfull_day()
    and State {}.has_no_shared_frame()
    and State {}.has_known_revisions()
}
