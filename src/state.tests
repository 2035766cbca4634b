// Each test breaks a rule in `State.rules` on purpose, so that it's noticed if one is weakened.
import ./breaks { Outcome }
import ./ingest { Failure, Problem }
import ./placing { Spot }

fn march(day: Int) -> Date { Date.of(2027, 3, day) else panic("that's a date") }

fn allows(before: State, change: fn(edit State)) -> Bool {
  var after = copy before, tx = saved_state.fake_tx("ann", Moment.epoch())
  change(edit after)
  saved_state.run_rules(before, after, edit tx)
  tx.broken_rule is none
}

// Whether the rules let `row` be saved under this key, with a new revision.
fn may_put(before: State, date: Date, id: Str, row: Break) -> Bool {
  allows(before, (edit after) => after.breaks.put((date, id), after.revised(row)))
}

fn empty_break(start: Int, frames: Int) -> Break {
  Break { slot: Slot { start, frames }, spots: [] }
}

test "a day has at most 500 breaks" {
  var state = State {}
  for i in 0..499 { state.breaks.insert((march(1), "{i}"), empty_break(i, 1)) }
  expect may_put(state, march(1), "499", empty_break(499, 1))

  state.breaks.insert((march(1), "499"), empty_break(499, 1))
  expect not may_put(state, march(1), "500", empty_break(500, 1))
  expect may_put(state, march(2), "500", empty_break(500, 1))
}

test "no two breaks of a day overlap" {
  var state = State {}
  state.breaks.insert((march(1), "news"), empty_break(100, 50))
  for (start, frames) in [(90, 11), (149, 10), (110, 10), (0, 1000), (100, 50)] {
    expect not may_put(state, march(1), "sport", empty_break(start, frames))
    expect may_put(state, march(2), "sport", empty_break(start, frames))
    expect may_put(state, march(1), "news", empty_break(start, frames))
  }

  expect may_put(state, march(1), "sport", empty_break(90, 10))
  expect may_put(state, march(1), "sport", empty_break(150, 10))
}

test "a new or edited break is pending" {
  var state = State {}
  _ = state.save_plan(march(1), "news", Slot { start: 100, frames: 50 }, [])
  packed = Break { ..empty_break(100, 50), outcome: :packed([]) }
  expect may_put(state, march(1), "news", packed)
  expect not may_put(state, march(2), "news", packed)
  expect not may_put(state, march(1), "news", Break {
    ..packed,
    slot: Slot { start: 100, frames: 49 },
  })

  expect not may_put(state, march(1), "news", Break {
    ..packed,
    spots: ["tea"],
    outcome: :failed([]),
  })
}

test "a break that's given another start keeps its outcome only if nothing else changes" {
  var state = State {}
  packed = Break {
    slot: Slot { start: 100, frames: 50 },
    spots: ["tea"],
    outcome: :packed([Spot { id: "tea", source_frames: 25 }]),
  }

  state.breaks.insert((march(1), "news"), packed)
  moved = Break { ..packed, slot: Slot { start: 200, frames: 50 } }
  expect may_put(state, march(1), "news", moved)
  expect may_put(state, march(1), "news", Break { ..moved, outcome: :pending })
  for row in [
    Break { ..moved, slot: Slot { start: 200, frames: 49 } },
    Break { ..moved, outcome: :packed([Spot { id: "tea", source_frames: 26 }]) },
    Break { ..moved, outcome: :failed([]) },
    Break { ..moved, spots: [], outcome: :packed([]) },
  ] {
    expect not may_put(state, march(1), "news", row)
  }

  expect not allows(state, (edit after) => after.breaks.put((march(1), "news"), moved))
}

fn failed_with(problems: [Problem]) -> Outcome {
  :failed(problems.map(problem => Failure { spot: "tea", problem, detail: "" }))
}

test "editing or settling a break gives it a new revision" {
  var state = State {}
  first = state.save_plan(march(1), "news", Slot { start: 100, frames: 50 }, [])
  second = state.save_plan(march(1), "news", Slot { start: 200, frames: 50 }, [])
  key = (march(1), "news")
  for row in [
    first,
    Break { ..second, update_ended: first.update_ended },
    Break { ..second, update_ended: second.update_ended + 1 },
    Break { ..second, spots: ["tea"] },
    Break { ..second, outcome: :packed([]) },
    Break { ..second, outcome: failed_with([:unknown_spot]) },
    Break { ..second, outcome: failed_with([:timed_out, :malformed_length]) },
  ] {
    expect not allows(state, (edit after) => after.breaks.put(key, row))
  }

  expect not allows(state, (edit after) => after.breaks.put((march(2), "news"), second))
  expect not allows(state, (edit after) => after.last_revision -= 1)
  expect allows(state, (edit after) => after.breaks.put(key, Break {
    ..second,
    outcome: :failed([]),
  }))

  unanswered = Break { ..second, outcome: failed_with([:feed_down, :timed_out]) }
  expect allows(state, (edit after) => after.breaks.put(key, unanswered))
}

test "a break never goes back to before an edit or a packing" {
  var state = State {}
  key = (march(1), "news")
  pending = state.save_plan(march(1), "news", Slot { start: 100, frames: 50 }, [])
  packed = Break { ..pending, outcome: :packed([]) }
  (first, second, third) = (state.begin_packing(), state.begin_packing(), state.begin_packing())
  expect state.save_packing(march(1), pending.packing_from("news", Map()), second)

  moved = Break { ..packed, slot: Slot { start: 200, frames: 50 } }
  for (row, update_began, is_allowed) in [
    (packed, first, false),
    (packed, third, true),
    (packed, state.last_revision + 2, false),
    (moved, third, false),
    (moved, state.last_revision + 1, true),
  ] {
    expect is_allowed == allows(state, (edit after) => {
      after.breaks.put(key, Break { ..row, update_ended: after.new_revision(), update_began })
    })
  }
}

test "changing a day's fillers raises their revision" {
  promos: FillerList = [Spot { id: "p20", source_frames: 500 }]
  var state = State {}
  expect not allows(state, (edit after) => after.fillers.put(march(1), DayFillers { list: promos }))

  state.save_fillers(march(1), promos, seen_revision: 0)
  for revision in 0..=2 {
    deleted = DayFillers { list: none, revision }
    expect allows(state, (edit after) => after.fillers.put(march(1), deleted)) == (revision == 2)
  }

  expect not allows(state, (edit after) => after.fillers.remove(march(1)))
}

test "fillers aren't saved over a list that has come and gone, but other days don't matter" {
  var state = State {}
  seen = state.fillers_on(march(1)).revision
  state.save_fillers(march(1), [], seen)
  state.delete_fillers(march(1))
  expect state.save_fillers(march(1), [], seen) fails error.Error { status: 409, .. }
  expect state.delete_fillers(march(1)) fails error.Error { status: 404, .. }

  state.save_fillers(march(2), [], seen)
  expect state.fillers_on(march(1)).list is none and state.fillers_on(march(2)).list is some([])
}
