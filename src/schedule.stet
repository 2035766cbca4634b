// The routes that keep a day's schedule.
import error
import json { Json }
import time { Date }
import server/http { Request, Response, SignedIn, Staff }
import server/verbs { Verbs }
import ./breaks { Break, SpotList }
import ./ids { BreakId }
import ./slot { Slot, SlotFrames }
import ./state { database }
import ./timecode { Timecode, frames_per_day }
import ./views { BreakView, DayView }

pub fn add_routes(edit router: http.Router<Text>) {
  router.read("GET /days/:date", show_day)
  router.read("GET /days/:date/breaks/:id", show_break)
  router.write("PUT /days/:date/breaks/:id", put_break)
  router.write("DELETE /days/:date/breaks/:id", delete_break)
}

fn show_day(_: SignedIn<Text>, request: Request, date: Date) -> DayView {
  database.read(request, state => views.of_day(state, date))
}

fn show_break(_: SignedIn<Text>, request: Request, date: Date, id: BreakId) -> BreakView {
  database.read(request, state => views.of_break(id, error.found(state.breaks.get((date, id)))))
}

data BreakBody is Json { start: Timecode, slot_frames: SlotFrames, spots: SpotList }

fn BreakBody.slot(self) -> Slot {
  start = @start.frame()
  if start + @slot_frames > frames_per_day {
    fail error.bad_request("The slot runs past midnight.")
  }

  Slot { start, frames: @slot_frames }
}

// An edit makes a break pending again. Sending it unchanged keeps its packing.
fn put_break(
  caller: Staff<Text>,
  request: Request,
  date: Date,
  id: BreakId,
  body: BreakBody,
) -> Response {
  slot = body.slot()
  database.write(request, caller, (state, _) => {
    current = state.breaks.get((date, id))
    row = Break { slot, spots: body.spots }
    if current is some(same) and same.has_same_plan(row) {
      return http.json_of(200, views.of_break(id, same))
    }

    state.breaks.put((date, id), row)
    http.json_of(if current is none { 201 } else { 200 }, views.of_break(id, row))
  })
}

fn delete_break(caller: Staff<Text>, request: Request, date: Date, id: BreakId) -> Response {
  database.write(request, caller, (state, _) => {
    if not state.breaks.has((date, id)) { fail error.not_found() }
    state.breaks.remove((date, id))
    http.empty(204)
  })
}
