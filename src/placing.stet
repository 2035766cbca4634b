// Fits spots that are timed at 25 fps into a slot at 29.97 fps.
//
// A source frame lasts 1/25 s and a broadcast frame 1001/30000 s, so 1001 source frames are exactly
// 1200 broadcast frames. Rounding each spot by itself would let the errors add up. So it's the
// running total that's rounded, and a spot gets the frames between one total and the next.
import ./ids { SpotId }
import ./slot { Slot }
import ./timecode { DayFrame }

// A spot's length at 25 fps, from one frame to a whole day.
pub type SourceFrames = Int where 1 <= it <= 25 * 60 * 60 * 24

pub data Spot { id: SpotId, source_frames: SourceFrames }

// Where a spot airs, and for how many broadcast frames.
pub data Placement { spot: Spot, start: DayFrame, frames: Int }

pub data Placing { placed: List<Placement>, not_fitting: List<Spot> }

// Airs the spots back to back from the start of the slot, in the order given. One that doesn't fit
// in what's left is skipped, and later ones are still tried.
pub fn place(slot: Slot, spots: [Spot]) -> Placing {
  claim never panics

  // After every spot, the frames aired are within half a frame of the exact total.
  claim every count in 0..=result.placed.size {
    is_within_half_a_frame(aired(result.placed[..count]), sourced(result.placed[..count]))
  }

  // Each spot starts on the frame after the one before it ends, and the break fits its slot.
  claim every at, placement in result.placed {
    placement.start == slot.start + aired(result.placed[..at])
  }

  claim aired(result.placed) <= slot.frames

  // Each spot is placed or left out as often as it was asked for, so none is lost or made up.
  claim every spot: Spot {
    result.placed.count(placement => placement.spot == spot)
        + result.not_fitting.count(other => other == spot)
      == spots.count(other => other == spot)
  }

  // The same goes for each id, which is all that a client sees.
  claim every id: Text {
    result.placed.count(placement => placement.spot.id == id)
        + result.not_fitting.count(spot => spot.id == id)
      == spots.count(spot => spot.id == id)
  }

  // Spots air in the order requested, and each is placed just if it fits after the earlier ones.
  claim spots_in(result.placed) == first_come(slot, spots)

  // A spot is only left out if the break would be over half a frame too long with it.
  claim every spot in result.not_fitting {
    2 * 1200 * (sourced(result.placed) + spot.source_frames) > 1001 * (2 * slot.frames + 1)
  }

  // No advertiser pays for the rounding: a spot never gains or loses a whole frame.
  claim every placement in result.placed {
    (1001 * placement.frames - 1200 * placement.spot.source_frames).abs() < 1001
  }

  var placed = List<Placement>(), not_fitting = List<Spot>()
  var source_total = 0, aired_total = 0
  for at, spot in spots {
    invariant spots_in(placed) == first_come(slot, spots[..at])
    invariant source_total == first_come(slot, spots[..at]).sum(each => each.source_frames)

    end = nearest_broadcast_frames(source_total + spot.source_frames)
    if end > slot.frames {
      not_fitting.push(spot)
      continue
    }

    placed.push(Placement { spot, start: slot.start + aired_total, frames: end - aired_total })
    source_total += spot.source_frames
    aired_total = end
  }

  Placing { placed, not_fitting }
}

// A spot never gives way to a later one: the same spots air first, whatever follows them in the
// request.
pub proof fn later_spots_change_nothing(slot: Slot, spots: [Spot], count: Int) {
  require 0 <= count <= spots.size
  claim spots_in(place(slot, spots[..count]).placed)
    .is_prefix_of(spots_in(place(slot, spots).placed))

  first_come_grows(slot, spots, count)
}

// Of any two spots that air, the one that airs first was asked for first.
pub proof fn airs_in_order(slot: Slot, spots: [Spot], first: Int, second: Int) {
  require 0 <= first < second < place(slot, spots).placed.size
  claim any at in 0..spots.size {
    spots[at] == place(slot, spots).placed[second].spot
      and spots[..at].has(place(slot, spots).placed[first].spot)
  }

  first_come_keeps_order(slot, spots, first, second)
}

// Wherever a slot starts, the same spots air for the same frames, at the same distance from its
// start.
pub proof fn start_changes_only_timecodes(slot: Slot, moved: Slot, spots: [Spot]) {
  require moved.frames == slot.frames

  spec was = place(slot, spots).placed
  spec now = place(moved, spots).placed
  claim now.size == was.size and every at, placement in was {
    now[at].spot == placement.spot
      and now[at].frames == placement.frames
      and now[at].start - placement.start == moved.start - slot.start
  }

  first_come_ignores_start(slot, moved, spots)

  // Only one whole number of frames is within half a frame of each total.
  prove every count in 0..=was.size { aired(now[..count]) == aired(was[..count]) } by {
    rounds_alike(was[..count], now[..count])
  }

  // A spot airs for the frames between one total and the next.
  prove every at in 0..was.size { now[at].frames == was[at].frames } by {
    prove aired(was[..at + 1]) == aired(was[..at]) + was[at].frames

    // The same goes for the moved slot, whose totals are the same.
    prove aired(now[..at + 1]) == aired(now[..at]) + now[at].frames
  }
}

// There are no ties to break, because 1001 is odd.
pub fn nearest_broadcast_frames(source_frames: Size) -> Int { (source_frames * 1200 + 500) / 1001 }

// The spots that air, if each in turn takes the room that the earlier ones left.
spec fn first_come(slot: Slot, spots: [Spot]) -> [Spot] {
  claim every spot in result { spots.has(spot) }

  last = spots.last() else return []
  earlier = first_come(slot, spots[..spots.size - 1])
  total = earlier.sum(spot => spot.source_frames) + last.source_frames
  if 2 * 30_000 * total < 25 * 1001 * (2 * slot.frames + 1) { earlier + [last] } else { earlier }
}

proof fn first_come_ignores_start(slot: Slot, moved: Slot, spots: [Spot]) {
  require moved.frames == slot.frames
  claim first_come(moved, spots) == first_come(slot, spots)

  if spots.size > 0 {
    first_come_ignores_start(slot, moved, spots[..spots.size - 1])
  }
}

proof fn rounds_alike(one: [Placement], other: [Placement]) {
  require spots_in(one) == spots_in(other)
  require is_within_half_a_frame(aired(one), sourced(one))
  require is_within_half_a_frame(aired(other), sourced(other))
  claim aired(one) == aired(other)

  prove sourced(one) == sourced(other)
}

proof fn first_come_grows(slot: Slot, spots: [Spot], count: Int) {
  require 0 <= count <= spots.size
  claim first_come(slot, spots[..count]).is_prefix_of(first_come(slot, spots))

  if count < spots.size { first_come_grows(slot, spots[..spots.size - 1], count) }
}

proof fn first_come_keeps_order(slot: Slot, spots: [Spot], first: Int, second: Int) {
  require 0 <= first < second < first_come(slot, spots).size
  claim any at in 0..spots.size {
    spots[at] == first_come(slot, spots)[second] and spots[..at].has(first_come(slot, spots)[first])
  }

  earlier = spots[..spots.size - 1]
  if second < first_come(slot, earlier).size {
    first_come_keeps_order(slot, earlier, first, second)
  }
}

pub spec fn spots_in(placed: [Placement]) -> [Spot] { placed.map(placement => placement.spot) }

pub spec fn aired(placed: [Placement]) -> Int { placed.sum(placement => placement.frames) }

pub spec fn sourced(placed: [Placement]) -> Int {
  placed.sum(placement => placement.spot.source_frames)
}

// The exact total is source_frames / 25 seconds, at 30000 / 1001 frames a second. Both sides are
// multiplied by 25 * 1001, to keep to whole numbers.
pub spec fn is_within_half_a_frame(broadcast_frames: Int, source_frames: Int) -> Bool {
  2 * (broadcast_frames * 25 * 1001 - source_frames * 30_000).abs() <= 25 * 1001
}
