// Each test breaks a rule in `State.rules` on purpose, so that it's noticed if one is weakened.

fn march(day: Int) -> Date { Date.of(2027, 3, day) else panic("that's a date") }

// Whether the rules let `row` be saved under this key.
fn may_put(before: State, date: Date, id: Str, row: Break) -> Bool {
  var after = copy before, tx = saved_state.fake_tx("ann", Moment.epoch())
  after.breaks.put((date, id), row)
  saved_state.run_rules(before, after, edit tx)
  tx.broken_rule is none
}

test "a day has at most 500 breaks" {
  var state = State {}
  row = Break { spots: [] }
  for i in 0..499 { state.breaks.insert((march(1), "{i}"), row) }
  expect may_put(state, march(1), "499", row)

  state.breaks.insert((march(1), "499"), row)
  expect not may_put(state, march(1), "500", row)
  expect may_put(state, march(2), "500", row)
}
