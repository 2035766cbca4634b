// The schedule as clients see it in JSON. Only this module can make or change a view, so its claims
// cover whatever a route sends.
import error
import json { Json }
import time { Date }
import ./breaks { Break }
import ./fillers { FillerList }
import ./filling { Filling, Slate }
import ./ids { SpotId }
import ./ingest { Failure }
import ./placing { Placing, Placement, Spot }
import ./state { State }
import ./timecode { Timecode }

// `unpacked` has the ids of the breaks that are pending or have failed.
pub type DayView {
  pub readonly date: Date,
  pub readonly unpacked: List<Text>,
  pub readonly breaks: List<BreakView>,
}

pub DayView is Json

pub type Status = pending | packed | failed

pub type BreakView {
  pub readonly id: Text,
  pub readonly start: Timecode,
  pub readonly slot_frames: Int,
  pub readonly spots: List<SpotId>,
  pub readonly status: Status = :pending,
  pub readonly placed: List<PlacementView> = [],
  pub readonly fillers: List<PlacementView> = [],
  pub readonly slate: SlateView? = none,
  pub readonly not_fitting: List<SpotId> = [],
  pub readonly failures: List<Failure> = [],
}

pub BreakView is Json { writes_null = true }

pub data PlacementView { spot: SpotId, start: Timecode, frames: Int, source_frames: Int }

pub data SlateView { start: Timecode, frames: Int }

pub type FillersView { pub readonly fillers: List<FillerView> }

pub FillersView is Json

pub data FillerView { spot: SpotId, source_frames: Int }

pub fn of_fillers(list: [Spot]) -> FillersView {
  claim result.fillers.size == list.size and every at, filler in list {
    result.fillers[at].spot == filler.id
      and result.fillers[at].source_frames == filler.source_frames
  }

  FillersView {
    fillers: list.map(filler => FillerView {
      spot: filler.id,
      source_frames: filler.source_frames,
    }),
  }
}

pub fn of_day(state: State, date: Date) -> DayView {
  // It has each of the day's breaks once, in airing order, and no others.
  claim result.date == date
  claim result.breaks.all_distinct(view => view.id)
  claim every id: Text {
    if state.breaks.row((date, id)) is not none {
      any view in result.breaks { view.id == id }
    }
  }

  claim every at, view in result.breaks {
    state.breaks.row((date, view.id)) is some(row)
      and view.is_shown_after(result.breaks[..at], row, state.fillers_on(date).list)
  }

  claim every at in 1..result.breaks.size {
    result.breaks[at - 1].start.frame() <= result.breaks[at].start.frame()
  }

  claim every id: Text {
    result.unpacked.has(id)
      == (state.breaks.row((date, id)) is some(row) and row.outcome is not :packed(_))
  }

  breaks = of_rows(state.breaks_on(date), state.fillers_on(date).list)
  unpacked = breaks.filter(view => view.status != :packed).map(view => view.id)
  DayView { date, unpacked, breaks }
}

// Shows a day's breaks in turn, and rotates the fillers through them.
fn of_rows(rows: [(Text, Break)], list: FillerList?) -> List<BreakView> {
  claim result.size == rows.size
  claim every at, view in result {
    view.id == rows[at].0
      and view.start.frame() == rows[at].1.slot.start
      and (view.status == :packed) == (rows[at].1.outcome is :packed(_))
  }

  claim every at, view in result { view.is_shown_after(result[..at], rows[at].1, list) }

  var breaks = List<BreakView>(), airings = Map<Text, Int>()
  for at, (id, row) in rows {
    invariant breaks.size == at
    invariant every spot: Text { (airings.get(spot) else 0) == airings_in(breaks, spot) }

    // Each view depends only on those before it, so adding one leaves the others right.
    invariant every i, view in breaks { view.is_shown_after(breaks[..i], rows[i].1, list) }

    ranked = list.map(fillers => filling.rank(fillers, airings))
    prove is_ranking(ranked, list, earlier: breaks)
    view = of_row(id, row, ranked)
    for done, filler in view.fillers {
      invariant every spot: Text {
        (airings.get(spot) else 0)
          == airings_in(breaks, spot) + view.fillers[..done].count(each => each.spot == spot)
      }

      airings.get_or_insert(filler.spot, 0) += 1
    }

    breaks.push(view)
  }

  breaks
}

// Fails with 404 if there's no such break.
pub fn of_break(state: State, date: Date, id: Str) -> BreakView {
  // A break is shown alone just as it is in its day.
  claim succeeds == (state.breaks.row((date, id)) is not none)
  claim if succeeds { result.id == id }
  claim if of_day(state, date) returns day {
    every view in day.breaks {
      if view.id == id { succeeds and view == result }
    }
  }

  row = error.found(state.breaks.get((date, id)))
  if row.outcome is not :packed(_) or state.fillers_on(date).list is none {
    return of_row(id, row, ranked: none)
  }

  // Its fillers depend on those of the day's earlier breaks.
  of_day(state, date).breaks.first_where(view => view.id == id)
    else panic("a day has all its breaks")
}

// `ranked` has the day's fillers as they rank for this break, or is none if the day has no list.
pub fn of_row(id: Str, row: Break, ranked: FillerList?) -> BreakView {
  claim result.id == id and result.spots == row.spots
  claim result.start.frame() == row.slot.start and result.slot_frames == row.slot.frames

  // Only a packed break has timecodes, and they're the ones that its packing gave.
  claim match row.outcome {
    :packed(spots) => result.status == :packed
      and result.failures == []
      and result.shows(placing.place(row.slot, spots))
    :failed(failures) => result.status == :failed
      and result.failures == failures
      and result.placed == []
      and result.not_fitting == []
    :pending => result.status == :pending
      and result.failures == []
      and result.placed == []
      and result.not_fitting == []
  }

  // It only has fillers or a slate if it's packed and its day has a list.
  claim if row.outcome is :packed(spots) and ranked is some(fillers) {
    result.shows_filling(filling.fill(row.slot, spots, fillers))
  } else {
    result.fillers == [] and result.slate is none
  }

  claim every filler in result.fillers { not row.spots.any(spot => spot == filler.spot) }

  // A packed break has each requested spot exactly once, and no other.
  claim if result.status == :packed {
    every spot: Text {
      result.placed.count(placed => placed.spot == spot)
          + result.not_fitting.count(other => other == spot)
        == if row.spots.any(other => other == spot) { 1 } else { 0 }
    }
  }

  var view = BreakView {
    id,
    start: Timecode.at(row.slot.start),
    slot_frames: row.slot.frames,
    spots: row.spots,
  }

  match row.outcome {
    :pending => {}
    :packed(spots) => {
      packed = placing.place(row.slot, spots)
      view.status = :packed
      view.placed = packed.placed.map(placement => of_placement(placement))
      view.not_fitting = packed.not_fitting.map(spot => spot.id)
      prove every spot: Text {
        view.placed.count(placed => placed.spot == spot)
            + view.not_fitting.count(other => other == spot)
          == spots.count(each => each.id == spot)
      }

      prove every spot: Text {
        spots.count(each => each.id == spot)
          == if row.spots.any(other => other == spot) { 1 } else { 0 }
      }

      if ranked is some(fillers) {
        filled = filling.fill(row.slot, spots, fillers)
        view.fillers = filled.fillers.map(placement => of_placement(placement))
        view.slate = filled.slate.map(slate => of_slate(slate))
      }
    }
    :failed(failures) => {
      view.status = :failed
      view.failures = failures
    }
  }

  view
}

fn of_placement(placement: Placement) -> PlacementView {
  PlacementView {
    spot: placement.spot.id,
    start: Timecode.at(placement.start),
    frames: placement.frames,
    source_frames: placement.spot.source_frames,
  }
}

fn of_slate(slate: Slate) -> SlateView {
  SlateView { start: Timecode.at(slate.start), frames: slate.frames }
}

pub spec fn BreakView.shows(self, packed: Placing) -> Bool {
  @not_fitting == packed.not_fitting.map(spot => spot.id)
    and show_placements(@placed, packed.placed)
}

pub spec fn BreakView.shows_filling(self, filled: Filling) -> Bool {
  show_placements(@fillers, filled.fillers)
    and @slate?.start.frame() == filled.slate?.start
    and @slate?.frames == filled.slate?.frames
}

spec fn show_placements(shown: [PlacementView], placed: [Placement]) -> Bool {
  shown.size == placed.size and every at, placement in placed {
    shown[at].spot == placement.spot.id
      and shown[at].start.frame() == placement.start
      and shown[at].frames == placement.frames
      and shown[at].source_frames == placement.spot.source_frames
  }
}

// Whether this shows `row`, with the day's fillers as they rank after the `earlier` breaks.
spec fn BreakView.is_shown_after(
  self,
  earlier: [BreakView],
  row: Break,
  list: FillerList?,
) -> Bool {
  any ranked: FillerList? {
    is_ranking(ranked, list, earlier) and self == of_row(@id, row, ranked)
  }
}

// Fillers that have aired less come first, and those that tie keep the list's order.
spec fn is_ranking(ranked: FillerList?, list: FillerList?, earlier: [BreakView]) -> Bool {
  saved = list else return ranked is none
  order = ranked else return false
  is_permutation(order, saved) and every at in 1..order.size {
    first = airings_in(earlier, order[at - 1].id)
    second = airings_in(earlier, order[at].id)
    first < second or (first == second and appears_before(saved, order[at - 1], order[at]))
  }
}

spec fn airings_in(breaks: [BreakView], spot: Str) -> Int {
  breaks.sum(view => view.fillers.count(filler => filler.spot == spot))
}

// No advertiser gains or loses by a shift, even if it changes how the fillers rank.
pub proof fn shift_moves_only_timecodes(
  id: Str,
  row: Break,
  moved: Break,
  ranked: FillerList?,
  reranked: FillerList?,
) {
  require moved.slot.frames == row.slot.frames,
    moved.spots == row.spots,
    moved.outcome == row.outcome

  spec was = of_row(id, row, ranked)
  spec now = of_row(id, moved, reranked)
  claim now.status == was.status and now.failures == was.failures
  claim now.placed.size == was.placed.size and every at, placed in was.placed {
    now.placed[at].spot == placed.spot
      and now.placed[at].frames == placed.frames
      and now.placed[at].start.frame() - placed.start.frame() == moved.slot.start - row.slot.start
  }

  if row.outcome is :packed(spots) {
    placing.start_changes_only_timecodes(row.slot, moved.slot, spots)
  }
}

// A client that reads the JSON gets just what the view holds.
pub proof fn json_reads_back(day: DayView, view: BreakView, fillers: FillersView) {
  claim json.try_decode<FillersView>(json.encode(fillers)) == fillers
  claim json.try_decode<BreakView>(json.encode(view)) == view
  claim json.try_decode<DayView>(json.encode(day)) == day
}
