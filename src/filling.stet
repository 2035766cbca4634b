// Fills what a break's spots leave of its slot, with fillers and then the slate.
import ./choosing
import ./fillers { FillerList, max_fillers }
import ./packing { Placement, Spot, nearest_broadcast_frames }
import ./slot { Slot }
import ./timecode { DayFrame }

// The station's still picture, which can be held for any length.
pub data Slate { start: DayFrame, frames: Int }

pub data Filling { fillers: List<Placement>, slate: Slate? }

// Puts first the fillers that have aired least, so that they rotate. Ties keep the list's order.
pub fn rank(list: FillerList, airings: Map<Text, Int>) -> List<Spot> {
  list.sorted_by(filler => airings.get(filler.id) else 0)
}

// Returns what airs after `packing.pack(slot, spots)`. `ranked` has the day's fillers, best first.
pub fn fill(slot: Slot, spots: [Spot], ranked: [Spot]) -> Filling {
  require ranked.size <= max_fillers

  placed = packing.pack(slot, spots).placed
  var source_total = placed.sum(placement => placement.spot.source_frames)
  var aired_total = placed.sum(placement => placement.frames)

  allowed = ranked.filter(filler => not spots.any(spot => spot.id == filler.id))
  var airing = List<Placement>()
  for spot in choosing.choose(allowed, room: longest_source_frames(slot) - source_total) {
    source_total += spot.source_frames
    end = nearest_broadcast_frames(source_total)
    airing.push(Placement { spot, start: slot.start + aired_total, frames: end - aired_total })
    aired_total = end
  }

  if aired_total == slot.frames { return Filling { fillers: airing, slate: none } }
  slate = Slate { start: slot.start + aired_total, frames: slot.frames - aired_total }
  Filling { fillers: airing, slate }
}

// The longest total at 25 fps that fits the slot once it's rounded.
fn longest_source_frames(slot: Slot) -> Int { (slot.frames * 1001 + 500) / 1200 }
