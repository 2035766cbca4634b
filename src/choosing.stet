// Chooses the fillers that come nearest to filling a gap. Lengths here are at 25 fps. A longer
// total always airs for more broadcast frames, so the longest that fits leaves the fewest over.
//
// Twenty fillers make a million sets, which is too many to try for each break. So the work goes by
// totals, at one step for each filler and each frame of the gap. Breaks can't overlap, so a whole
// day takes at most 20 times 2,160,000 steps, whatever the lengths are.
import ./fillers { max_fillers }
import ./placing { Spot }

// Returns a set of fillers with the longest total that's at most `room`, in rank order. Of two such
// sets, the one that has the best-ranked filler that the other lacks wins.
pub fn choose(ranked: [Spot], room: Size) -> List<Spot> {
  require ranked.size <= max_fillers
  claim length_of(result) <= room and result == first_making(ranked, length_of(result))
  claim every total in length_of(result) + 1..=room { not can_make(ranked, total) }

  reach = reach_of(ranked, min(room, ranked.sum(filler => filler.source_frames)))
  var left = reach.find_last_where(tails => tails > 0) else panic("no fillers at all make 0")
  spec longest = left
  var chosen = List<Spot>()
  for at, filler in ranked {
    invariant 0 <= left <= longest and length_of(chosen) + left == longest
    invariant can_make(ranked[at..], left)
    invariant chosen + first_making(ranked[at..], left) == first_making(ranked, longest)

    // A filler is taken whenever those ranked after it can make up the rest.
    if filler.source_frames <= left and reach[left - filler.source_frames] > at + 1 {
      chosen.push(filler)
      left -= filler.source_frames
    }
  }

  chosen
}

// For each total up to `limit`, counts the tails of `ranked` that have a set with just that total.
// So `result[total] > at` says that some of `ranked[at..]` add up to it.
fn reach_of(ranked: [Spot], limit: Size) -> List<u8> {
  require ranked.size <= max_fillers
  claim result.size == limit + 1
  claim every total, tails in result { is_reach(tails, ranked, total, from: 0) }

  var reach = List.filled(limit + 1, u8(0))
  reach[0] = u8(ranked.size + 1)
  for at, filler in reverse ranked {
    invariant every total in 0..=limit { is_reach(reach[total], ranked, total, from: at) }

    tails = u8(at + 1)
    length = filler.source_frames
    for total in reverse length..reach.size {
      invariant every other in 0..=limit {
        is_reach(reach[other], ranked, other, from: if other >= total { at } else { at + 1 })
      }

      reach[total] = max(reach[total], if reach[total - length] > tails { tails } else { 0 })
    }
  }

  reach
}

// No set that fits is longer than the one that's chosen.
pub proof fn no_set_comes_nearer(ranked: [Spot], room: Size, set: [Spot]) {
  require ranked.size <= max_fillers, length_of(among(ranked, set)) <= room
  claim length_of(among(ranked, set)) <= length_of(choose(ranked, room))

  any_set_can_be_made(ranked, set)
}

pub spec fn length_of(fillers: [Spot]) -> Int { fillers.sum(filler => filler.source_frames) }

// Those of `ranked` that are in `set`, in rank order.
pub spec fn among(ranked: [Spot], set: [Spot]) -> [Spot] {
  ranked.filter(filler => set.has(filler))
}

// Whether some of these fillers add up to just `total`.
spec fn can_make(ranked: [Spot], total: Int) -> Bool {
  claim if result { 0 <= total <= length_of(ranked) }

  first = ranked.first() else return total == 0
  can_make(ranked[1..], total) or can_make(ranked[1..], total - first.source_frames)
}

// Of the sets that add up to `total`, the one that wins their tie.
spec fn first_making(ranked: [Spot], total: Int) -> [Spot] {
  claim every filler in result { ranked.has(filler) }

  first = ranked.first() else return []
  rest = total - first.source_frames
  if can_make(ranked[1..], rest) {
    [first] + first_making(ranked[1..], rest)
  } else {
    first_making(ranked[1..], total)
  }
}

// Whether `tails` says which tails of `ranked` can make `total`, of those that begin at `from` or
// later.
spec fn is_reach(tails: Int, ranked: [Spot], total: Int, from: Int) -> Bool {
  0 <= from
    and (tails == 0 or tails > from)
    and every at in from..=ranked.size { (tails > at) == can_make(ranked[at..], total) }
}

proof fn any_set_can_be_made(ranked: [Spot], set: [Spot]) {
  claim can_make(ranked, length_of(among(ranked, set)))

  if ranked.size > 0 { any_set_can_be_made(ranked[1..], set) }
}

// A set as long as the chosen one has no filler that it lacks, until it has lacked a better-ranked
// one.
pub proof fn wins_ties(ranked: [Spot], room: Size, set: [Spot], at: Int) {
  require ranked.size <= max_fillers,
    ranked.all_distinct(filler => filler.id),
    0 <= at < ranked.size
  require length_of(among(ranked, set)) == length_of(choose(ranked, room))
  require every better in ranked[..at] { set.has(better) == choose(ranked, room).has(better) }
  claim if set.has(ranked[at]) { choose(ranked, room).has(ranked[at]) }

  first_making_wins(ranked, set, at)
}

proof fn first_making_wins(ranked: [Spot], set: [Spot], at: Int) {
  require ranked.all_distinct(filler => filler.id), 0 <= at < ranked.size
  require every i in 0..at {
    set.has(ranked[i]) == first_making(ranked, length_of(among(ranked, set))).has(ranked[i])
  }

  claim if set.has(ranked[at]) {
    first_making(ranked, length_of(among(ranked, set))).has(ranked[at])
  }

  any_set_can_be_made(ranked[1..], set)
  if at > 0 { first_making_wins(ranked[1..], set, at - 1) }
}

// The chosen fillers are some of `ranked`, each once, in rank order.
pub proof fn keeps_rank_order(ranked: [Spot], room: Size) {
  require ranked.size <= max_fillers, ranked.all_distinct(filler => filler.id)
  claim choose(ranked, room) == among(ranked, choose(ranked, room))

  first_making_keeps_order(ranked, length_of(choose(ranked, room)))
}

proof fn first_making_keeps_order(ranked: [Spot], total: Int) {
  require ranked.all_distinct(filler => filler.id)
  claim first_making(ranked, total) == among(ranked, first_making(ranked, total))

  if ranked.size > 0 {
    first_making_keeps_order(ranked[1..], total)
    first_making_keeps_order(ranked[1..], total - ranked[0].source_frames)
    prove not ranked[1..].has(ranked[0])
    rest = first_making(ranked[1..], total - ranked[0].source_frames)
    among_ignores_others(ranked[1..], ranked[0], rest)
  }
}

proof fn among_ignores_others(ranked: [Spot], other: Spot, set: [Spot]) {
  require not ranked.has(other)
  claim among(ranked, [other] + set) == among(ranked, set)
}
