// Fits spots that are timed at 25 fps into a slot at 29.97 fps.
//
// A source frame lasts 1/25 s and a broadcast frame 1001/30000 s, so 1001 source frames are exactly
// 1200 broadcast frames. Rounding each spot by itself would let the errors add up. So it's the
// running total that's rounded, and a spot gets the frames between one total and the next.
import ./ids { SpotId }
import ./slot { Slot }
import ./timecode { DayFrame }

// A spot's length at 25 fps, from one frame to a whole day.
pub type SourceFrames = Int where 1 <= it <= 25 * 60 * 60 * 24

pub data Spot { id: SpotId, source_frames: SourceFrames }

// Where a spot airs, and for how many broadcast frames.
pub data Placement { spot: Spot, start: DayFrame, frames: Int }

pub data Packing { placed: List<Placement>, not_fitting: List<Spot> }

// Airs the spots back to back from the start of the slot, in the order given. One that doesn't fit
// in what's left is skipped, and later ones are still tried.
pub fn pack(slot: Slot, spots: [Spot]) -> Packing {
  claim never panics

  // After every spot, the frames aired are within half a frame of the exact total.
  claim every count in 0..=result.placed.size {
    is_within_half_a_frame(aired(result.placed[..count]), sourced(result.placed[..count]))
  }

  // Each spot starts on the frame after the one before it ends, and the break fits its slot.
  claim every at, placement in result.placed {
    placement.start == slot.start + aired(result.placed[..at])
  }

  claim aired(result.placed) <= slot.frames

  // Each spot is placed or left out as often as it was asked for, so none is lost or made up.
  claim every spot: Spot {
    result.placed.count(placement => placement.spot == spot)
        + result.not_fitting.count(other => other == spot)
      == spots.count(other => other == spot)
  }

  // A spot is only left out if the break would be over half a frame too long with it.
  claim every spot in result.not_fitting {
    2 * 1200 * (sourced(result.placed) + spot.source_frames) > 1001 * (2 * slot.frames + 1)
  }

  // No advertiser pays for the rounding: a spot never gains or loses a whole frame.
  claim every placement in result.placed {
    (1001 * placement.frames - 1200 * placement.spot.source_frames).abs() < 1001
  }

  var placed = List<Placement>(), not_fitting = List<Spot>()
  var source_total = 0, aired_total = 0
  for spot in spots {
    end = nearest_broadcast_frames(source_total + spot.source_frames)
    if end > slot.frames {
      not_fitting.push(spot)
      continue
    }

    placed.push(Placement { spot, start: slot.start + aired_total, frames: end - aired_total })
    source_total += spot.source_frames
    aired_total = end
  }

  Packing { placed, not_fitting }
}

// There are no ties to break, because 1001 is odd.
fn nearest_broadcast_frames(source_frames: Size) -> Int { (source_frames * 1200 + 500) / 1001 }

spec fn aired(placed: [Placement]) -> Int { placed.sum(placement => placement.frames) }

spec fn sourced(placed: [Placement]) -> Int {
  placed.sum(placement => placement.spot.source_frames)
}

// The exact total is source_frames / 25 seconds, at 30000 / 1001 frames a second. Both sides are
// multiplied by 25 * 1001, to keep to whole numbers.
spec fn is_within_half_a_frame(broadcast_frames: Int, source_frames: Int) -> Bool {
  2 * (broadcast_frames * 25 * 1001 - source_frames * 30_000).abs() <= 25 * 1001
}
