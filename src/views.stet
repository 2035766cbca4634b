// The schedule as clients see it in JSON.
import json { Json }
import time { Date }
import ./breaks { Break }
import ./ids { SpotId }
import ./ingest { Failure }
import ./packing { Placement }
import ./state { State }
import ./timecode { Timecode }

// `unpacked` has the ids of the breaks that are pending or have failed.
pub data DayView is Json { date: Date, unpacked: List<Text>, breaks: List<BreakView> }

pub type Status = pending | packed | failed

pub data BreakView is Json {
  id: Text,
  start: Timecode,
  slot_frames: Int,
  spots: List<SpotId>,
  status: Status = :pending,
  placed: List<PlacementView> = [],
  not_fitting: List<SpotId> = [],
  failures: List<Failure> = [],
}

pub data PlacementView { spot: SpotId, start: Timecode, frames: Int, source_frames: Int }

pub fn of_day(state: State, date: Date) -> DayView {
  breaks = state.breaks_on(date).map(((id, row)) => of_break(id, row))
  unpacked = breaks.filter(view => view.status != :packed).map(view => view.id)
  DayView { date, unpacked, breaks }
}

pub fn of_break(id: Str, row: Break) -> BreakView {
  var view = BreakView {
    id,
    start: Timecode.at(row.slot.start),
    slot_frames: row.slot.frames,
    spots: row.spots,
  }

  match row.outcome {
    :pending => {}
    :packed(spots) => {
      packed = packing.pack(row.slot, spots)
      view.status = :packed
      view.placed = packed.placed.map(placement => of_placement(placement))
      view.not_fitting = packed.not_fitting.map(spot => spot.id)
    }
    :failed(failures) => {
      view.status = :failed
      view.failures = failures
    }
  }

  view
}

fn of_placement(placement: Placement) -> PlacementView {
  PlacementView {
    spot: placement.spot.id,
    start: Timecode.at(placement.start),
    frames: placement.frames,
    source_frames: placement.spot.source_frames,
  }
}
