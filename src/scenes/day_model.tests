// A slow model of a filled day, which tries every set of fillers in every break.
import ../placing { Spot }
import ../timecode { Timecode }

// With so few ids and such short lengths, sets often tie, and fillers are often requested spots
// too.
pub type Name = a | b | c | d | e | f
pub type Length = Int where 1 <= it <= 9
pub type SlotLength = Int where 1 <= it <= 30

pub data Clip { name: Name, length: Length }
pub type FewClips = List<Clip> where it.size <= 3
pub data Plan { frames: SlotLength, clips: FewClips, is_packed: Bool }

// The first clip of each name.
pub fn spots_of(clips: [Clip]) -> List<Spot> {
  var spots = List<Spot>()
  for clip in clips {
    if spots.any(spot => spot.id == clip.name.name) { continue }
    spots.push(Spot { id: clip.name.name, source_frames: clip.length })
  }

  spots
}

fn rounded(spots: [Spot]) -> Int {
  seconds = F64(spots.sum(spot => spot.source_frames)) / 25.0
  (seconds * 30_000.0 / 1001.0).round().to_int() else panic("it's a small number")
}

// `earlier` has the id of each filler that has aired so far.
fn model_fillers(plan: Plan, placed: [Spot], list: [Spot], earlier: [Text]) -> List<Spot> {
  ranked = List
    .filled_by(list.size, at => (earlier.count(id => id == list[at].id), at))
    .sorted()
    .map(((_, at)) => list[at])
  var best = List<Spot>()
  for bits in 0..(1 << ranked.size) {
    set = ranked.filter(filler => ranked.find(filler) is some(at) and ((bits >> at) & 1) == 1)
    if set.any(filler => plan.clips.any(clip => clip.name.name == filler.id)) { continue }

    over = plan.frames - rounded(placed + set)
    best_over = plan.frames - rounded(placed + best)
    decider = ranked.first_where(filler => set.has(filler) != best.has(filler))
    wins_tie = decider is some(filler) and set.has(filler)
    if over >= 0 and (over < best_over or (over == best_over and wins_tie)) { best = set }
  }

  best
}

// The playout list's rows, for breaks that have these ids and begin at these frames.
pub fn model_rows(breaks: [(Text, Int, Plan)], list: [Spot]) -> List<Text> {
  var rows = List<Text>(), earlier = List<Text>()
  for (id, start, plan) in breaks {
    spots = spots_of(plan.clips)
    if not plan.is_packed {
      if spots.is_empty() { rows.push("{id},,pending,,,") }
      rows.append(spots.map(spot => "{id},{spot.id},pending,,,"))
      continue
    }

    var placed = List<Spot>()
    for spot in spots {
      if rounded(placed + [spot]) <= plan.frames { placed.push(spot) }
    }

    fillers = model_fillers(plan, placed, list, earlier)
    for filler in fillers { earlier.push(filler.id) }

    airing = placed + fillers
    for at, spot in airing {
      status = if at < placed.size { "placed" } else { "filler" }
      from = rounded(airing[..at])
      frames = rounded(airing[..at + 1]) - from
      rows.push("{id},{spot.id},{status},{Timecode.at(start + from)},{frames},")
    }

    over = plan.frames - rounded(airing)
    if over > 0 {
      rows.push("{id},,slate,{Timecode.at(start + rounded(airing))},{over},")
    }

    for spot in spots {
      if not placed.has(spot) { rows.push("{id},{spot.id},not_fitting,,,") }
    }
  }

  rows
}

// The status that a shift gets. `breaks` are in airing order, and are moved if it's 200.
pub fn model_shift(edit breaks: List<(Text, Int, Plan)>, from: Int, frames: Int) -> Int {
  var moved = copy breaks, taken = List<Int>()
  for edit each_break in moved {
    if each_break.1 >= from { each_break.1 += frames }
    for frame in 0..each_break.2.frames { taken.push(each_break.1 + frame) }
  }

  if taken.any(frame => frame < 0 or frame >= 2_589_408) { return 400 }
  if Set.of(taken).size < taken.size { return 409 }
  if moved.sorted_by(each_break => each_break.1) != moved { return 409 }
  breaks = moved
  200
}
