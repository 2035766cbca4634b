// The routes that keep a day's schedule.
import error
import json { Json }
import time { Date }
import server/http { Request, Response, Staff }
import server/verbs { Verbs }
import ./breaks { Break, SpotList }
import ./ids { BreakId }
import ./slot { Slot, SlotFrames }
import ./state { database }
import ./timecode { Timecode, frames_per_day }

pub fn add_routes(edit router: http.Router<Text>) {
  router.write("PUT /days/:date/breaks/:id", put_break)
}

data BreakBody is Json { start: Timecode, slot_frames: SlotFrames, spots: SpotList }

fn BreakBody.slot(self) -> Slot {
  start = @start.frame()
  if start + @slot_frames > frames_per_day {
    fail error.bad_request("The slot runs past midnight.")
  }

  Slot { start, frames: @slot_frames }
}

fn put_break(
  caller: Staff<Text>,
  request: Request,
  date: Date,
  id: BreakId,
  body: BreakBody,
) -> Response {
  slot = body.slot()
  database.write(request, caller, (state, _) => {
    is_new = not state.breaks.has((date, id))
    state.breaks.put((date, id), Break { slot, spots: body.spots })
    http.json_of(if is_new { 201 } else { 200 }, body)
  })
}
