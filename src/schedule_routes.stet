// The routes that keep a day's schedule.
import error
import json { Json }
import time { Date }
import server/http { Request, Response, SignedIn, Staff }
import server/verbs { Verbs }
import ./breaks { SpotList }
import ./ids { BreakId }
import ./shifting { Shift, ShiftFrames }
import ./slot { Slot, SlotFrames }
import ./state { State, database }
import ./timecode { Timecode, frames_per_day }
import ./views { BreakView, DayView }

pub fn add_routes(edit router: http.Router<Text>) {
  router.read("GET /days/:date", show_day)
  router.read("GET /days/:date/breaks/:id", show_break)
  router.write("PUT /days/:date/breaks/:id", put_break)
  router.write("DELETE /days/:date/breaks/:id", delete_break)

  // Shifting the largest day takes about 300 ms in all, which is too near the default CPU limit.
  router.with(http.Options { cpu: 2s }, group => group.write("POST /days/:date/shift", shift_day))
}

fn show_day(_: SignedIn<Text>, request: Request, date: Date) -> DayView {
  claim if succeeds { views.of_day(_, date) returned result }

  database.read(request, state => views.of_day(state, date))
}

fn show_break(_: SignedIn<Text>, request: Request, date: Date, id: BreakId) -> BreakView {
  claim if succeeds { views.of_break(_, date, id) returned result }

  database.read(request, state => views.of_break(state, date, id))
}

data BreakBody is Json { start: Timecode, slot_frames: SlotFrames, spots: SpotList }

fn BreakBody.slot(self) -> Slot {
  start = @start.frame()
  if start + @slot_frames > frames_per_day {
    fail error.bad_request("The slot runs past midnight.")
  }

  Slot { start, frames: @slot_frames }
}

fn put_break(
  caller: Staff<Text>,
  request: Request,
  date: Date,
  id: BreakId,
  body: BreakBody,
) -> Response {
  // What's saved is what was sent.
  claim before State.save_plan(_, saved_date, saved_id, saved_slot, spots) {
    saved_date == date
      and saved_id == id
      and spots == body.spots
      and saved_slot.start == body.start.frame()
      and saved_slot.frames == body.slot_frames
  }

  slot = body.slot()
  database.write(request, caller, (state, _) => {
    status: u16 = if state.breaks.has((date, id)) { 200 } else { 201 }
    _ = state.save_plan(date, id, slot, body.spots)
    http.json_of(status, views.of_break(state, date, id))
  })
}

fn delete_break(caller: Staff<Text>, request: Request, date: Date, id: BreakId) -> Response {
  claim before State.delete(_, deleted_date, deleted_id) {
    deleted_date == date and deleted_id == id
  }

  database.write(request, caller, (state, _) => {
    state.delete(date, id)
    http.empty(204)
  })
}

data ShiftBody is Json { from: Timecode, frames: ShiftFrames }

fn shift_day(caller: Staff<Text>, request: Request, date: Date, body: ShiftBody) -> Response {
  // The shift that's made is the one that was sent.
  claim before State.shift(_, shifted_date, made) {
    shifted_date == date and made.from == body.from.frame() and made.frames == body.frames
  }

  shift = Shift { from: body.from.frame(), frames: body.frames }
  database.write(request, caller, (state, _) => {
    state.shift(date, shift)
    http.json_of(200, views.of_day(state, date))
  })
}
