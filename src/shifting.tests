// Each of these slots has 100 frames.
fn starts_after(from: DayFrame, frames: ShiftFrames, starts: [Int]) -> List<Int> {
  slots = starts.map(start => Slot { start, frames: 100 })
  Shift { from, frames }.applied_to(slots).map(slot => Int(slot.start))
}

test "a slot moves if it starts at or after `from`, and not if it's under way then" {
  expect starts_after(from: 500, frames: 7, [0, 500, 600]) == [0, 507, 607]
  expect starts_after(from: 501, frames: 7, [0, 500, 600]) == [0, 500, 607]
  expect starts_after(from: 500, frames: -7, [600, 0, 500]) == [593, 0, 493]
  expect starts_after(from: 0, frames: frames_per_day, []) == []
}

test "a slot may reach the day's first or last frame, and no further" {
  last = frames_per_day - 100
  expect starts_after(from: 0, frames: -500, [500, 900]) == [0, 400]
  expect starts_after(from: 0, frames: -501, [500, 900]) fails error.Error { status: 400, .. }
  expect starts_after(from: 0, frames: last, [0]) == [last]
  expect starts_after(from: 0, frames: last + 1, [0]) fails error.Error { status: 400, .. }
}

test "a slot may touch one that stays, but not overlap it or pass it" {
  expect starts_after(from: 900, frames: -300, [500, 900]) == [500, 600]

  frames = each(-301, -400, -499, -500, -900)
  expect starts_after(from: 900, frames, [500, 900]) fails error.Error { status: 409, .. }
  expect starts_after(from: 900, frames, [900, 500]) fails error.Error { status: 409, .. }
}

test "an overlap is found even if the first slot to move is clear" {
  expect starts_after(from: 900, frames: -700, [500, 900, 1200]) fails error.Error {
    status: 409,
    ..,
  }
}

test "leaving the day is reported before an overlap or a pass" {
  expect starts_after(from: 900, frames: -901, [500, 900]) fails error.Error { status: 400, .. }
  expect starts_after(from: 900, frames: -901, [0, 900]) fails error.Error { status: 400, .. }
}
