// A commercial break, as it's stored.
import ./ids { SpotId }
import ./slot { Slot }

const max_spots = 100

// The spots that are wanted in a break, in airing order.
pub type SpotList = List<SpotId>
  where it.size <= max_spots and has_no_repeats(it), "must list at most 100 spots, each once"

fn has_no_repeats(spots: [SpotId]) -> Bool {
  spots.all(spot => spots.count(other => other == spot) == 1)
}

pub data Break { slot: Slot, spots: SpotList }
