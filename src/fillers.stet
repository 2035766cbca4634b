// A day's list of fillers, as it's stored.
import ./ids { has_no_repeats }
import ./placing { Spot }

pub const max_fillers = 20

// The fillers with their lengths, in order of preference.
pub type FillerList = List<Spot>
  where it.size <= max_fillers and has_no_repeats(it.map(filler => filler.id))

// `revision` counts the times that the day's list has been saved or deleted. state/revisions.stet
// says why it's not counted as a break's revisions are.
pub data DayFillers { list: FillerList? = none, revision: Int = 0 }
