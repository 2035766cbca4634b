fn spots_of(lengths: [SourceFrames]) -> List<Spot> {
  List.filled_by(lengths.size, i => Spot { id: "spot-{i}", source_frames: lengths[i] })
}

fn place_lengths(slot_frames: Int, lengths: [SourceFrames]) -> Placing {
  place(Slot { start: 100, frames: slot_frames }, spots_of(lengths))
}

fn Placing.frames(self) -> List<Int> { @placed.map(placement => placement.frames) }

test "a length that converts exactly isn't rounded" {
  expect place_lengths(9000, [1001, 2002]).frames() == [1200, 2400]
}

// Each is 899.1009 frames, so the fifth takes the total past another half.
test "30-second spots make up the frame that they would otherwise lose" {
  placing = place_lengths(9000, [750, 750, 750, 750, 750, 750])
  expect placing.frames() == [899, 899, 899, 899, 900, 899]
  expect placing.placed.map(placement => Int(placement.start)) == [100, 999, 1898, 2797, 3696, 4596]
}

test "a spot may end on the slot's last frame, and no later" {
  expect place_lengths(1798, [750, 750]).frames() == [899, 899]
  expect place_lengths(1797, [750, 750]).frames() == [899]
}

test "a short spot still airs after a long one didn't fit" {
  placing = place_lengths(1500, [750, 1500, 375])
  expect placing.placed.map(placement => placement.spot.id) == ["spot-0", "spot-2"]
  expect placing.not_fitting.map(spot => spot.id) == ["spot-1"]
  expect placing.frames() == [899, 450]
}

test "the shortest and longest lengths, and no spots at all" {
  whole_day = Slot { start: 0, frames: 2_589_408 }
  expect place_lengths(10, [1, 1, 1, 1, 1]).frames() == [1, 1, 2, 1, 1]
  expect place(whole_day, spots_of([2_160_000, 2_159_998])).frames() == [2_589_408]
  expect place_lengths(10, []) == Placing { placed: [], not_fitting: [] }
}

type ShortLength = Int where 1 <= it <= 3000
type ShortSlot = Int where 1 <= it <= 9000

test "placing agrees with a model in seconds" (slot_frames: ShortSlot, lengths: List<ShortLength>) {
  spots = spots_of(lengths.map(length => SourceFrames(length)))
  var seconds = 0.0, ends = List<(Text, Int)>()
  for spot in spots {
    later = seconds + F64(spot.source_frames) / 25.0
    end = (later * 30_000.0 / 1001.0).round().to_int() else panic("it's a small number")
    if end > slot_frames { continue }
    seconds = later
    ends.push((spot.id, end))
  }

  placed = place(Slot { start: 0, frames: slot_frames }, spots).placed
  expect placed.map(placement => ("{placement.spot.id}", placement.start + placement.frames))
    == ends
}
