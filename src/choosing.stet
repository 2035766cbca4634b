// Chooses the fillers that come nearest to filling a gap. Lengths here are at 25 fps. A longer
// total always airs for more broadcast frames, so the longest that fits leaves the fewest over.
//
// Twenty fillers make a million sets, which is too many to try for each break. So the work goes by
// totals, at one step for each filler and each frame of the gap. Breaks can't overlap, so a whole
// day takes at most 20 times 2,160,000 steps, whatever the lengths are.
import ./fillers { max_fillers }
import ./packing { Spot }

// Returns a set of fillers with the longest total that's at most `room`, in rank order. Of two such
// sets, the one that has the best-ranked filler that the other lacks wins.
pub fn choose(ranked: [Spot], room: Size) -> List<Spot> {
  require ranked.size <= max_fillers

  reach = reach_of(ranked, min(room, ranked.sum(filler => filler.source_frames)))
  var left = reach.find_last_where(tails => tails > 0) else panic("no fillers at all make 0")
  var chosen = List<Spot>()
  for at, filler in ranked {
    // A filler is taken whenever those ranked after it can make up the rest.
    if filler.source_frames <= left and reach[left - filler.source_frames] > at + 1 {
      chosen.push(filler)
      left -= filler.source_frames
    }
  }

  chosen
}

// For each total up to `limit`, counts the tails of `ranked` that have a set with just that total.
// So `result[total] > at` says that some of `ranked[at..]` add up to it.
fn reach_of(ranked: [Spot], limit: Size) -> List<u8> {
  require ranked.size <= max_fillers

  var reach = List.filled(limit + 1, u8(0))
  reach[0] = u8(ranked.size + 1)
  for at, filler in reverse ranked {
    tails = u8(at + 1)
    length = filler.source_frames
    for total in reverse length..reach.size {
      reach[total] = max(reach[total], if reach[total - length] > tails { tails } else { 0 })
    }
  }

  reach
}
