// Fills what a break's spots leave of its slot, with fillers and then the slate.
import ./choosing { among, length_of }
import ./fillers { FillerList }
import ./placing {
  Placement, Spot, aired, is_within_half_a_frame, nearest_broadcast_frames, sourced, spots_in,
}
import ./slot { Slot }
import ./timecode { DayFrame }

// The station's still picture, which can be held for any length.
pub data Slate { start: DayFrame, frames: Int }

pub data Filling { fillers: List<Placement>, slate: Slate? }

// Puts first the fillers that have aired least, so that they rotate. Ties keep the list's order.
pub fn rank(list: FillerList, airings: Map<Text, Int>) -> FillerList {
  claim is_permutation(result, list)
  claim every at in 1..result.size {
    first = airings.get(result[at - 1].id) else 0
    second = airings.get(result[at].id) else 0
    first < second or (first == second and appears_before(list, result[at - 1], result[at]))
  }

  list.sorted_by(filler => airings.get(filler.id) else 0)
}

// Returns what airs after `placing.place(slot, spots)`. `ranked` has the day's fillers, best first.
pub fn fill(slot: Slot, spots: [Spot], ranked: FillerList) -> Filling {
  spec before = placing.place(slot, spots).placed

  // After every filler, the frames aired are within half a frame of the exact total.
  claim every count in 0..=result.fillers.size {
    is_within_half_a_frame(
      aired(before) + aired(result.fillers[..count]),
      sourced(before) + sourced(result.fillers[..count]),
    )
  }

  // Fillers follow the last spot back to back, and the slate has just the frames that are left.
  claim every at, filler in result.fillers {
    filler.start == slot.start + aired(before) + aired(result.fillers[..at]) and filler.frames > 0
  }

  claim aired(before) + aired(result.fillers) + (result.slate?.frames else 0) == slot.frames
  claim if result.slate is some(slate) {
    slate.frames > 0 and slate.start + slate.frames == slot.start + slot.frames
  }

  // The fillers are the best choice for the gap. The proofs below say what that comes to in frames.
  claim spots_in(result.fillers)
    == choosing.choose(allowed_in(spots, ranked), longest_source_frames(slot) - sourced(before))
  claim is_within_half_a_frame(
    slot.frames - (result.slate?.frames else 0),
    sourced(before) + length_of(spots_in(result.fillers)),
  )

  // Each is one of the day's fillers, and none is among the break's own spots.
  claim every filler in result.fillers {
    ranked.has(filler.spot) and not spots.any(spot => spot.id == filler.spot.id)
  }

  placed = placing.place(slot, spots).placed
  var source_total = placed.sum(placement => placement.spot.source_frames)
  var aired_total = placed.sum(placement => placement.frames)

  chosen =
    choosing.choose(allowed_in(spots, ranked), room: longest_source_frames(slot) - source_total)
  var airing = List<Placement>()
  for at, spot in chosen {
    invariant spots_in(airing) == chosen[..at]
    invariant source_total == sourced(placed) + sourced(airing)
      and sourced(airing) == length_of(chosen[..at])
    invariant aired_total == aired(placed) + aired(airing)
    invariant is_within_half_a_frame(aired_total, source_total)

    source_total += spot.source_frames
    end = nearest_broadcast_frames(source_total)
    airing.push(Placement { spot, start: slot.start + aired_total, frames: end - aired_total })
    aired_total = end
  }

  if aired_total == slot.frames { return Filling { fillers: airing, slate: none } }
  slate = Slate { start: slot.start + aired_total, frames: slot.frames - aired_total }
  Filling { fillers: airing, slate }
}

fn allowed_in(spots: [Spot], ranked: FillerList) -> List<Spot> {
  ranked.filter(filler => not spots.any(spot => spot.id == filler.id))
}

// The longest total at 25 fps that fits the slot once it's rounded.
fn longest_source_frames(slot: Slot) -> Int { (slot.frames * 1001 + 500) / 1200 }

// No frame is dead air or airs twice, and nothing airs outside the slot.
pub proof fn each_frame_airs_once(slot: Slot, spots: [Spot], ranked: FillerList, frame: Int) {
  spec filled = fill(slot, spots, ranked)
  claim airing_at(placing.place(slot, spots).placed, frame)
      + airing_at(filled.fillers, frame)
      + (if filled.slate is some(slate) and slate.start <= frame < slate.start + slate.frames {
        1
      } else {
        0
      })
    == if slot.start <= frame < slot.start + slot.frames { 1 } else { 0 }

  placed = placing.place(slot, spots).placed
  back_to_back_airs_once(placed, slot.start, frame)
  back_to_back_airs_once(filled.fillers, slot.start + aired(placed), frame)
}

// A break airs a filler once at most, in rank order.
pub proof fn airs_in_rank_order(slot: Slot, spots: [Spot], ranked: FillerList) {
  spec chosen = spots_in(fill(slot, spots, ranked).fillers)
  claim chosen == among(allowed_in(spots, ranked), chosen)

  has_distinct_ids(ranked)
  choosing.keeps_rank_order(
    allowed_in(spots, ranked),
    longest_source_frames(slot) - sourced(placing.place(slot, spots).placed),
  )
}

// Any other set of fillers would overrun the slot, or leave at least as many frames over.
pub proof fn leaves_fewest_frames(
  slot: Slot,
  spots: [Spot],
  ranked: FillerList,
  set: [Spot],
  over: Int,
) {
  require over >= 0, would_leave(slot, spots, ranked, set, over)
  claim (fill(slot, spots, ranked).slate?.frames else 0) <= over

  placed = placing.place(slot, spots).placed
  filled = fill(slot, spots, ranked)
  longer_airs_longer(
    slot.frames - over,
    sourced(placed) + length_of(among(allowed_in(spots, ranked), set)),
    slot.frames - (filled.slate?.frames else 0),
    sourced(placed) + length_of(spots_in(filled.fillers)),
  )
  prove sourced(placed) + length_of(among(allowed_in(spots, ranked), set))
    <= longest_source_frames(slot)
  choosing.no_set_comes_nearer(
    allowed_in(spots, ranked),
    longest_source_frames(slot) - sourced(placing.place(slot, spots).placed),
    set,
  )
}

// If another set leaves as few, the best-ranked filler that only one of the two has is the chosen
// set's.
pub proof fn ties_go_by_rank(slot: Slot, spots: [Spot], ranked: FillerList, set: [Spot], at: Int) {
  spec allowed = allowed_in(spots, ranked)

  require 0 <= at < allowed.size

  spec filled = fill(slot, spots, ranked)

  require would_leave(slot, spots, ranked, set, over: filled.slate?.frames else 0)
  require every better in allowed[..at] { set.has(better) == spots_in(filled.fillers).has(better) }

  claim if set.has(allowed[at]) { spots_in(filled.fillers).has(allowed[at]) }

  placed = placing.place(slot, spots).placed
  end = slot.frames - (filled.slate?.frames else 0)
  longer_airs_longer(
    end,
    sourced(placed) + length_of(among(allowed, set)),
    end,
    sourced(placed) + length_of(spots_in(filled.fillers)),
  )
  prove length_of(among(allowed, set)) == length_of(spots_in(filled.fillers))
  has_distinct_ids(ranked)
  choosing.wins_ties(
    allowed,
    longest_source_frames(slot) - sourced(placing.place(slot, spots).placed),
    set,
    at,
  )
}

// Whether the break would end `over` frames early, if it aired those of `set` that it may.
spec fn would_leave(slot: Slot, spots: [Spot], ranked: FillerList, set: [Spot], over: Int) -> Bool {
  allowed = ranked.filter(filler => not spots.any(spot => spot.id == filler.id))
  is_within_half_a_frame(
    slot.frames - over,
    sourced(placing.place(slot, spots).placed) + length_of(among(allowed, set)),
  )
}

spec fn airing_at(placed: [Placement], frame: Int) -> Int {
  placed.count(each => each.start <= frame < each.start + each.frames)
}

proof fn back_to_back_airs_once(placed: [Placement], start: Int, frame: Int) {
  require every at, each in placed {
    each.start == start + aired(placed[..at]) and each.frames > 0
  }

  claim aired(placed) >= 0
  claim airing_at(placed, frame) == if start <= frame < start + aired(placed) { 1 } else { 0 }

  if placed.size > 0 {
    back_to_back_airs_once(placed[..placed.size - 1], start, frame)
  }
}

proof fn longer_airs_longer(frames: Int, source: Int, other_frames: Int, other_source: Int) {
  require is_within_half_a_frame(frames, source), is_within_half_a_frame(other_frames, other_source)
  claim (frames < other_frames) == (source < other_source)
    and (frames > other_frames) == (source > other_source)
}

proof fn has_distinct_ids(list: FillerList) { claim list.all_distinct(filler => filler.id) }
