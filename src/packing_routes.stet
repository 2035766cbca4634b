// The routes that pack breaks. Each takes a revision to show when it began, asks the feed, and then
// saves its breaks in one change.
import error
import logging
import settings
import time { Date }
import server/http { Request, Response, Staff }
import server/verbs { Verbs }
import ./breaks { Break, Packing }
import ./ids { BreakId }
import ./ingest { Feed }
import ./placing
import ./state { State, database }
import ./views

pub fn add_routes(edit router: http.Router<Text>) {
  // When the feed is down, the largest day logs 50,000 lines at a stretch. That takes about 100 ms,
  // which is too near the default CPU limit for a slower machine.
  router.with(http.Options { time_limit: 60s, cpu: 2s }, group => {
    group.write("POST /days/:date/pack", pack_day)
    group.write("POST /days/:date/breaks/:id/pack", pack_break)
  })
}

// Breaks that are already packed are left alone. So this can be repeated until the day is whole,
// and an outage of the feed can't cost the day what it has.
fn pack_day(caller: Staff<Text>, request: Request, date: Date) -> Response {
  // All that's saved comes from the feed's answers to this request.
  claim before State.save_packings(_, _, saved, _) {
    any Feed.measure(_, _) returned survey {
      every packing in saved { Break.packing_from(_, _, survey.answers) returned packing }
    }
  }

  // It takes its revision before it asks the feed, and is saved with that one.
  claim before Feed.measure(_, _) { State.begin_packing returned _ }
  claim before State.save_packings(_, _, _, began) { State.begin_packing returned began }

  (began, waiting) =
    database.change(caller, (state, _) => (state.begin_packing(), state.waiting_on(date)))
  survey = settings.Given<Feed>.get().measure(waiting.flat_map(((_, row)) => row.spots))
  packings = waiting.map(((id, row)) => row.packing_from(id, survey.answers))
  for packing in packings { log_problems(date, packing) }
  database.write(request, caller, (state, _) => {
    // A stale packing isn't saved, and the reply shows its break as it is now.
    state.save_packings(date, packings, began)
    state.advance_resume_point(date, waiting, survey.late)
    http.json_of(200, views.of_day(state, date))
  })
}

// A failure of the feed is a result to save and report, so it gets 200 too.
fn pack_break(caller: Staff<Text>, request: Request, date: Date, id: BreakId) -> Response {
  claim before State.save_packing(_, _, saved, _) {
    any Feed.measure(_, _) returned survey {
      Break.packing_from(_, _, survey.answers) returned saved
    }
  }

  claim before Feed.measure(_, _) { State.begin_packing returned _ }
  claim before State.save_packing(_, _, _, began) { State.begin_packing returned began }

  (began, seen) = database.change(caller, (state, _) => {
    (state.begin_packing(), error.found(state.breaks.get((date, id))))
  })

  packing = seen.packing_from(id, settings.Given<Feed>.get().measure(seen.spots).answers)
  log_problems(date, packing)
  database.write(request, caller, (state, _) => {
    if not state.save_packing(date, packing, began) {
      fail error.conflict("The break changed while it was being packed.", code: "changed")
    }

    http.json_of(200, views.of_break(state, date, id))
  })
}

fn log_problems(date: Date, packing: Packing) {
  with Log = logging.ExtraFields { fields: [("date", "{date}"), ("break", "{packing.break_id}")] } {
    match packing.outcome {
      :pending => {}
      :packed(spots) => for spot in placing.place(packing.slot, spots).not_fitting {
        logging.warn("a spot doesn't fit its break", [("spot", "{spot.id}")])
      }
      :failed(failures) => for failure in failures {
        logging.error("a break can't be packed, as the feed gave no length", failure.log_fields())
      }
    }
  }
}
