// The day as a CSV playout list. Every requested spot has a row, and so does every break that isn't
// packed, so that it shows up in the list. Only what airs has a start and a length.
import csv
import ./breaks { Break }
import ./fillers { FillerList }
import ./filling
import ./ids { SpotId }
import ./placing { Spot }
import ./timecode { Timecode }
import ./views { BreakView, DayView, PlacementView }

type Row = List<Text>

const header: Row = ["break", "spot", "status", "start", "frames", "problem"]

// Where the claims find each cell of a row.
const break_cell = 0
const spot_cell = 1
const status_cell = 2
const start_cell = 3
const frames_cell = 4

pub fn sheet_of(day: DayView) -> csv.Writer {
  claim holds(result, table_of(day.breaks))

  // Playout needs each cell exactly as it is, and no id can be a spreadsheet's formula.
  var sheet = csv.Writer.for_programs(',')
  write_rows(edit sheet, [header], written: proof_only([]))
  for at, view in day.breaks {
    invariant holds(sheet, table_of(day.breaks[..at]))

    write_rows(edit sheet, rows_of(view), written: proof_only(table_of(day.breaks[..at])))
  }

  sheet
}

fn write_rows(edit sheet: csv.Writer, rows: [Row], written: ProofOnly<List<Row>>) {
  proved require holds(sheet, written) and every row in rows { row.size > 0 }
  claim holds(sheet, written + rows)

  for at, row in rows {
    // The text so far reads back as the rows so far, and the lemma below adds one more.
    invariant holds(sheet, written + rows[..at])

    spec before = sheet.pending_text()
    sheet.write_row(row)
    proof csv.written_table_grows(
      sheet.pending_text(),
      before,
      written + rows,
      written.size + at,
      sheet,
    )
  }
}

fn rows_of(view: BreakView) -> List<Row> {
  if view.status == :packed { packed_rows(view) } else { unpacked_rows(view) }
}

fn packed_rows(view: BreakView) -> List<Row> {
  claim every row in result { row.size == 6 and row[break_cell] == view.id }
  claim every spot: Text {
    rows_for(result, spot)
      == view.placed.count(placed => placed.spot == spot)
        + view.not_fitting.count(other => other == spot)
  }

  // There's a row for each thing that airs, in airing order, and then for each spot that doesn't.
  claim result.size
    == view.placed.size
      + view.fillers.size
      + (if view.slate is none { 0 } else { 1 })
      + view.not_fitting.size

  claim every at, row in result {
    if view.placed.get(at) is some(placed) {
      airs(row, placed.spot, "placed", placed.start.frame(), placed.frames)
    } else if view.fillers.get(at - view.placed.size) is some(filler) {
      airs(row, filler.spot, "filler", filler.start.frame(), filler.frames)
    } else if at == view.placed.size + view.fillers.size and view.slate is some(slate) {
      airs(row, "", "slate", slate.start.frame(), slate.frames)
    } else {
      is_idle(row, "not_fitting")
    }
  }

  placed = airing_rows(view.id, view.placed, "placed")
  filled = airing_rows(view.id, view.fillers, "filler") + slate_rows(view)
  left_out = view.not_fitting.map(spot => idle_row(view.id, spot, "not_fitting", ""))
  prove every spot: Text { rows_for(filled, spot) == 0 }
  prove every spot: Text {
    rows_for(placed, spot) == view.placed.count(each => each.spot == spot)
  }

  placed + filled + left_out
}

fn unpacked_rows(view: BreakView) -> List<Row> {
  if view.spots.is_empty() { return [idle_row(view.id, "", view.status.name, "")] }
  view.spots.map(spot => {
    failure = view.failures.first_where(failure => failure.spot == spot)
    idle_row(view.id, spot, view.status.name, failure?.problem.name else "")
  })
}

fn airing_rows(id: Str, placements: [PlacementView], status: Str) -> List<Row> {
  placements.map(each => airing_row(id, each.spot, status, each.start, each.frames))
}

fn slate_rows(view: BreakView) -> List<Row> {
  slate = view.slate else return []
  [airing_row(view.id, "", "slate", slate.start, slate.frames)]
}

fn airing_row(id: Str, spot: Str, status: Str, start: Timecode, frames: Int) -> Row {
  claim airs(result, spot, status, start.frame(), frames) and result[break_cell] == id

  [id, spot, status, "{start}", "{frames}", ""]
}

fn idle_row(id: Str, spot: Str, status: Str, problem: Str) -> Row {
  [id, spot, status, "", "", problem]
}

pub spec fn table_of(breaks: [BreakView]) -> [Row] {
  [header] + breaks.flat_map(view => rows_of(view))
}

// Whether the sheet's text reads back as just these rows.
pub spec fn holds(sheet: csv.Writer, table: [Row]) -> Bool {
  not sheet.escapes_formulas()
    and sheet.separator_byte() == ','
    and csv.is_written_table(sheet.pending_text(), table, ',', false)
}

// Whether a playout system would air this row from `start`, for this many frames.
spec fn airs(row: Row, spot: Str, status: Str, start: Int, frames: Int) -> Bool {
  row.size == 6
    and row[spot_cell] == spot
    and row[status_cell] == status
    and Timecode.read(row[start_cell])?.frame() == start
    and row[frames_cell].to_int() == frames
}

spec fn is_idle(row: Row, status: Str) -> Bool {
  row.size == 6 and row[status_cell] == status and row[start_cell] == "" and row[frames_cell] == ""
}

spec fn is_filling(row: Row) -> Bool {
  row.size == 6 and (row[status_cell] == "filler" or row[status_cell] == "slate")
}

// How many rows list this spot, other than as a filler.
spec fn rows_for(rows: [Row], spot: Str) -> Int {
  rows.count(row => row.size == 6 and row[spot_cell] == spot and not is_filling(row))
}

// Apart from fillers and slate, there's exactly one row for each of these spots, and no others.
spec fn has_each_once(rows: [Row], spots: [SpotId]) -> Bool {
  every spot: Text {
    rows_for(rows, spot) == if spots.any(other => other == spot) { 1 } else { 0 }
  }
}

pub proof fn lists_each_packed_spot_once(id: Str, stored: Break, ranked: FillerList?) {
  require stored.outcome is :packed(_)
  claim has_each_once(rows_of(views.of_row(id, stored, ranked)), stored.spots)
}

// A break that won't air is never missing from the list. It has a row for each of its spots, or if
// it has none, one row with just its id and status.
pub proof fn lists_each_unpacked_break(id: Str, stored: Break, ranked: FillerList?) {
  require stored.outcome is not :packed(_)

  spec rows = rows_of(views.of_row(id, stored, ranked))
  spec status = if stored.outcome == :pending { "pending" } else { "failed" }
  claim every row in rows { is_idle(row, status) and row[break_cell] == id }
  claim if stored.spots.is_empty() {
    rows == [[id, "", status, "", "", ""]]
  } else {
    rows.size == stored.spots.size and has_each_once(rows, stored.spots)
  }
}

// Its first rows air just as it was packed, and no other row has a timecode but fillers and slate.
pub proof fn airs_as_packed(id: Str, stored: Break, ranked: FillerList?) {
  claim every at, row in rows_of(views.of_row(id, stored, ranked)) {
    match stored.outcome {
      :packed(spots) => if placing.place(stored.slot, spots).placed.get(at) is some(placement) {
        airs(row, placement.spot.id, "placed", placement.start, placement.frames)
      } else {
        is_idle(row, "not_fitting") or (ranked is not none and is_filling(row))
      }
      :failed(_) => is_idle(row, "failed")
      :pending => is_idle(row, "pending")
    }
  }
}

// On a day with a list, the rows after those air just as it was filled.
pub proof fn airs_as_filled(id: Str, stored: Break, spots: List<Spot>, ranked: FillerList) {
  require stored.outcome is :packed(measured) and measured == spots

  spec rows = rows_of(views.of_row(id, stored, ranked))
  spec filled = filling.fill(stored.slot, spots, ranked)
  spec first = placing.place(stored.slot, spots).placed.size
  spec end = first + filled.fillers.size
  claim rows.size >= end + if filled.slate is none { 0 } else { 1 }
  claim every at, filler in filled.fillers {
    airs(rows[first + at], filler.spot.id, "filler", filler.start, filler.frames)
  }

  claim every at in end..rows.size {
    if at == end and filled.slate is some(slate) {
      airs(rows[at], "", "slate", slate.start, slate.frames)
    } else {
      is_idle(rows[at], "not_fitting")
    }
  }
}

// No filler or slate row names one of the break's requested spots.
pub proof fn fills_with_no_requested_spot(id: Str, stored: Break, ranked: FillerList?) {
  claim every row in rows_of(views.of_row(id, stored, ranked)) {
    if is_filling(row) { not stored.spots.any(spot => spot == row[spot_cell]) }
  }
}
