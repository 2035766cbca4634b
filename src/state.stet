// The stored schedule, and the rules that every change to it has to pass.
import time { Date }
import server/saved_state { Tx }
import server/store
import ./breaks { Break }

const max_breaks_per_day = 500

// A break's key is its date and its id.
pub type State { pub breaks: store.Table<(Date, Text), Break> = store.Table() }
pub State is store.Tables

pub const database = saved_state.Database<State>.new()

pub State is saved_state.Stored {
  fn rules(before: State, after: State, edit tx: Tx) {
    State { breaks } = after

    within_limit = breaks.all_changes(before.breaks, ((date, _), _, _) => {
      breaks.count_under(date) <= max_breaks_per_day
    })

    tx.guard_rule("a day has at most 500 breaks", within_limit, message: "The day has 500 breaks.")
  }
}
