// The schedule as clients see it in JSON. Only this module can make or change a view, so its claims
// cover whatever a route sends.
import error
import json { Json }
import time { Date }
import ./breaks { Break }
import ./filling { Slate }
import ./ids { SpotId }
import ./ingest { Failure }
import ./packing { Packing, Placement, Spot }
import ./state { State }
import ./timecode { Timecode }

// `unpacked` has the ids of the breaks that are pending or have failed.
pub type DayView {
  pub readonly date: Date,
  pub readonly unpacked: List<Text>,
  pub readonly breaks: List<BreakView>,
}

pub DayView is Json

pub type Status = pending | packed | failed

pub type BreakView {
  pub readonly id: Text,
  pub readonly start: Timecode,
  pub readonly slot_frames: Int,
  pub readonly spots: List<SpotId>,
  pub readonly status: Status = :pending,
  pub readonly placed: List<PlacementView> = [],
  pub readonly fillers: List<PlacementView> = [],
  pub readonly slate: SlateView? = none,
  pub readonly not_fitting: List<SpotId> = [],
  pub readonly failures: List<Failure> = [],
}

pub BreakView is Json { writes_null = true }

pub data PlacementView { spot: SpotId, start: Timecode, frames: Int, source_frames: Int }

pub data SlateView { start: Timecode, frames: Int }

pub type FillersView { pub readonly fillers: List<FillerView> }

pub FillersView is Json

pub data FillerView { spot: SpotId, source_frames: Int }

pub fn of_fillers(list: [Spot]) -> FillersView {
  FillersView {
    fillers: list.map(filler => FillerView {
      spot: filler.id,
      source_frames: filler.source_frames,
    }),
  }
}

pub fn of_day(state: State, date: Date) -> DayView {
  // It has each of the day's breaks once, in airing order, and no others.
  claim result.date == date
  claim result.breaks.all_distinct(view => view.id)
  claim every id: Text {
    if state.breaks.row((date, id)) is not none {
      any view in result.breaks { view.id == id }
    }
  }

  claim every view in result.breaks {
    state.breaks.row((date, view.id)) is some(row)
      and any ranked: List<Spot>? { view == of_row(view.id, row, ranked) }
  }

  claim every at in 1..result.breaks.size {
    result.breaks[at - 1].start.frame() <= result.breaks[at].start.frame()
  }

  claim every id: Text {
    result.unpacked.has(id)
      == (state.breaks.row((date, id)) is some(row) and row.outcome is not :packed(_))
  }

  list = state.fillers_on(date).list
  var breaks = List<BreakView>(), airings = Map<Text, Int>()
  for (id, row) in state.breaks_on(date) {
    view = of_row(id, row, list.map(fillers => filling.rank(fillers, airings)))
    for filler in view.fillers { airings.increment(filler.spot) }
    breaks.push(view)
  }

  unpacked = breaks.filter(view => view.status != :packed).map(view => view.id)
  DayView { date, unpacked, breaks }
}

// Fails with 404 if there's no such break.
pub fn of_break(state: State, date: Date, id: Str) -> BreakView {
  row = error.found(state.breaks.get((date, id)))
  if row.outcome is not :packed(_) or state.fillers_on(date).list is none {
    return of_row(id, row, ranked: none)
  }

  // Its fillers depend on those of the day's earlier breaks.
  of_day(state, date).breaks.first_where(view => view.id == id)
    else panic("a day has all its breaks")
}

// `ranked` has the day's fillers as they rank for this break, or is none if the day has no list.
pub fn of_row(id: Str, row: Break, ranked: List<Spot>?) -> BreakView {
  claim result.id == id and result.spots == row.spots
  claim result.start.frame() == row.slot.start and result.slot_frames == row.slot.frames

  // Only a packed break has timecodes, and they're the ones that its packing gave.
  claim match row.outcome {
    :packed(spots) => result.status == :packed
      and result.failures == []
      and result.shows(packing.pack(row.slot, spots))
    :failed(failures) => result.status == :failed
      and result.failures == failures
      and result.placed == []
      and result.not_fitting == []
    :pending => result.status == :pending
      and result.failures == []
      and result.placed == []
      and result.not_fitting == []
  }

  // A packed break has each requested spot exactly once, and no other.
  claim if result.status == :packed {
    every spot: Text {
      result.placed.count(placed => placed.spot == spot)
          + result.not_fitting.count(other => other == spot)
        == if row.spots.any(other => other == spot) { 1 } else { 0 }
    }
  }

  var view = BreakView {
    id,
    start: Timecode.at(row.slot.start),
    slot_frames: row.slot.frames,
    spots: row.spots,
  }

  match row.outcome {
    :pending => {}
    :packed(spots) => {
      packed = packing.pack(row.slot, spots)
      view.status = :packed
      view.placed = packed.placed.map(placement => of_placement(placement))
      view.not_fitting = packed.not_fitting.map(spot => spot.id)
      if ranked is some(fillers) {
        filled = filling.fill(row.slot, spots, fillers)
        view.fillers = filled.fillers.map(placement => of_placement(placement))
        view.slate = filled.slate.map(slate => of_slate(slate))
      }
    }
    :failed(failures) => {
      view.status = :failed
      view.failures = failures
    }
  }

  view
}

fn of_placement(placement: Placement) -> PlacementView {
  PlacementView {
    spot: placement.spot.id,
    start: Timecode.at(placement.start),
    frames: placement.frames,
    source_frames: placement.spot.source_frames,
  }
}

fn of_slate(slate: Slate) -> SlateView {
  SlateView { start: Timecode.at(slate.start), frames: slate.frames }
}

pub spec fn BreakView.shows(self, packed: Packing) -> Bool {
  @not_fitting == packed.not_fitting.map(spot => spot.id)
    and @placed.size == packed.placed.size
    and every at, placement in packed.placed {
      @placed[at].spot == placement.spot.id
        and @placed[at].start.frame() == placement.start
        and @placed[at].frames == placement.frames
        and @placed[at].source_frames == placement.spot.source_frames
    }
}

// A client that reads the JSON gets just what the view holds.
pub proof fn json_reads_back(day: DayView, view: BreakView) {
  claim json.try_decode<BreakView>(json.encode(view)) == view
  claim json.try_decode<DayView>(json.encode(day)) == day
}
