import ./placing { SourceFrames }

// The positions of the fillers that are chosen from these lengths.
fn chosen_of(lengths: [SourceFrames], room: Size) -> List<Int> {
  ranked = List.filled_by(lengths.size, at => Spot { id: "{at}", source_frames: lengths[at] })
  choose(ranked, room).map(filler => filler.id.to_int() else panic("an id is a position"))
}

test "a better-ranked filler gives way to a set that leaves less over" {
  expect chosen_of([500, 375, 375], room: 751) == [1, 2]
  expect chosen_of([500, 375, 375], room: 749) == [0]
}

test "a tie goes to the best-ranked filler that the other set lacks" {
  expect chosen_of([500, 375, 375, 250], room: 750) == [0, 3]
  expect chosen_of([375, 500, 250, 375], room: 750) == [0, 3]
  expect chosen_of([100, 250, 500, 750, 250], room: 850) == [0, 1, 2]
}

test "no room, no fillers, and room for them all" {
  expect chosen_of([1, 2], room: 0) == [] and chosen_of([], room: 750) == []
  expect chosen_of([2_160_000], room: 2_159_999) == []
  expect chosen_of(List.filled(20, 3), room: 750) == List.filled_by(20, at => at)
}

test "twenty fillers whose sets all differ fill a gap exactly" {
  powers = List.filled_by(20, at => SourceFrames(1 << at))
  expect chosen_of(powers, room: 0b1000_0000_0100_0000_0101) == [0, 2, 10, 19]
}

// Short lengths tie often.
type ShortLength = Int where 1 <= it <= 12
type FewLengths = List<ShortLength> where it.size <= 9
type SmallRoom = Int where 0 <= it <= 60

test "the choice is that of trying every set" (lengths: FewLengths, room: SmallRoom) {
  var best = List<Int>(), best_total = 0
  for bits in 0..(1 << lengths.size) {
    set = List.filled_by(lengths.size, at => at).filter(at => ((bits >> at) & 1) == 1)
    total = set.sum(at => lengths[at])
    first_difference = (set + best).filter(at => set.has(at) != best.has(at)).min()
    wins_tie = first_difference is some(at) and set.has(at)
    if total <= room and (total > best_total or (total == best_total and wins_tie)) {
      best = set
      best_total = total
    }
  }

  expect chosen_of(lengths.map(length => SourceFrames(length)), room) == best
}
