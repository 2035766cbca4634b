import ./placing { SourceFrames }

fn spot(id: Str, source_frames: SourceFrames) -> Spot { Spot { id, source_frames } }

fn fill_frames(frames: Int, spots: [Spot], ranked: FillerList) -> Filling {
  fill(Slot { start: 100, frames }, spots, ranked)
}

fn Filling.aired(self) -> List<(Text, Int, Int)> {
  @fillers.map(each => ("{each.spot.id}", Int(each.start), each.frames))
}

// By itself, either filler would round to 450.
test "fillers carry on the spots' running total, and the slate takes the rest" {
  filled = fill_frames(1800, [spot("soap", 750)], [spot("p15", 375), spot("q15", 375)])
  expect filled.aired() == [("p15", 999, 450), ("q15", 1449, 449)]
  expect filled.slate == Slate { start: 1898, frames: 2 }
}

test "a filler may end on the slot's last frame, and no later" {
  exact = fill_frames(1798, [spot("soap", 750)], [spot("p30", 750)])
  expect exact.aired() == [("p30", 999, 899)] and exact.slate is none

  short = fill_frames(1797, [spot("soap", 750)], [spot("p30", 750)])
  expect short.aired() == [] and short.slate == Slate { start: 999, frames: 898 }
}

test "a requested spot is never a filler, even if it didn't fit or has another length there" {
  spots = [spot("tea", 375), spot("cars", 1500)]
  filled = fill_frames(1800, spots, [spot("cars", 250), spot("tea", 375), spot("p10", 250)])
  expect filled.aired() == [("p10", 550, 299)]
}

test "a full break gets nothing, and an empty one with no fillers is all slate" {
  expect fill_frames(899, [spot("soap", 750)], [spot("blink", 1)])
    == Filling { fillers: [], slate: none }
  expect fill_frames(1, [], []).slate == Slate { start: 100, frames: 1 }
}

test "a slot of a whole day is filled up to midnight" {
  whole_day = Slot { start: 0, frames: 2_589_408 }
  filled = fill(whole_day, [], [spot("too-long", 2_160_000), spot("long", 2_159_997)])
  expect filled.aired() == [("long", 0, 2_589_407)]
  expect filled.slate == Slate { start: 2_589_407, frames: 1 }
  expect fill(whole_day, [spot("long", 2_159_997)], [spot("blink", 1)]).slate is none
}

test "a filler fits just when a spot of its length would" {
  for frames in 1..=2500 {
    slot = Slot { start: 0, frames }
    longest = longest_source_frames(slot)
    expect placing.place(slot, [spot("a", longest + 1)]).placed.is_empty()
    expect fill(slot, [], [spot("a", longest)]).fillers
      == placing.place(slot, [spot("a", longest)]).placed
    expect fill(slot, [], [spot("a", longest)]).fillers.size == 1
  }
}
