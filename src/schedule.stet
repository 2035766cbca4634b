// The routes that keep a day's schedule.
import json { Json }
import time { Date }
import server/http { Request, Response, Staff }
import server/verbs { Verbs }
import ./breaks { Break, SpotList }
import ./ids { BreakId }
import ./state { database }

pub fn add_routes(edit router: http.Router<Text>) {
  router.write("PUT /days/:date/breaks/:id", put_break)
}

data BreakBody is Json { spots: SpotList }

fn put_break(
  caller: Staff<Text>,
  request: Request,
  date: Date,
  id: BreakId,
  body: BreakBody,
) -> Response {
  database.write(request, caller, (state, _) => {
    is_new = not state.breaks.has((date, id))
    state.breaks.put((date, id), Break { spots: body.spots })
    http.json_of(if is_new { 201 } else { 200 }, body)
  })
}
