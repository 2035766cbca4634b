// The routes that pack breaks. Each takes a revision to show when it began, asks the feed, and then
// saves its breaks in one change.
import error
import logging
import settings
import time { Date }
import server/http { Request, Response, Staff }
import server/verbs { Verbs }
import ./breaks { Break }
import ./ids { BreakId, SpotId }
import ./ingest { Feed }
import ./placing
import ./state { State, database }
import ./views

pub fn add_routes(edit router: http.Router<Text>) {
  // When the feed is down, the largest day logs 50,000 lines at a stretch. That takes about 100 ms,
  // which is too near the default CPU limit for a slower machine.
  router.with(http.Options { time_limit: 60s, cpu: 2s }, group => {
    group.write("POST /days/:date/pack", pack_day)
    group.write("POST /days/:date/breaks/:id/pack", pack_break)
  })
}

// Breaks that are already packed are left alone. So this can be repeated until the day is whole,
// and an outage of the feed can't cost the day what it has.
fn pack_day(caller: Staff<Text>, request: Request, date: Date) -> Response {
  // All that's saved comes from the feed's answers to this request.
  claim before State.save_attempts(_, _, saved, _) {
    any Feed.measure(_, _) returned survey {
      every (_, attempt) in saved { Break.with_answers(_, survey.answers) returned attempt }
    }
  }

  // It takes its revision before it asks the feed, and is saved as of that one.
  claim before Feed.measure(_, _) { State.begin_packing returned _ }
  claim before State.save_attempts(_, _, _, as_of) { State.begin_packing returned as_of }

  (began, waiting) =
    database.change(caller, (state, _) => (state.begin_packing(), state.waiting_on(date)))
  survey = settings.Given<Feed>.get().measure(waiting.flat_map(((_, row)) => row.spots))
  attempts = waiting.map(((id, row)) => (copy id, row.with_answers(survey.answers)))
  next = next_to_ask(waiting, survey.late).map(at => copy waiting[at])
  for (id, attempt) in attempts { log_problems(date, id, attempt) }
  database.write(request, caller, (state, _) => {
    // A stale attempt isn't saved, and the reply shows its break as it is now.
    state.save_attempts(date, attempts, began)

    // The next break may have been shifted meanwhile.
    state.set_resume_point(
      date,
      next.map(((id, row)) => state.breaks.get((date, id))?.slot.start else row.slot.start),
    )
    http.json_of(200, views.of_day(state, date))
  })
}

// Where in `waiting` the next request should begin, or none if every break has had its turn. The
// first had all of this request's time, so it has had its turn even if that wasn't enough.
fn next_to_ask(waiting: [(Text, Break)], late: Set<SpotId>) -> Int? {
  // It always moves on, and never past a break that didn't have time.
  claim if result is some(at) { 1 <= at < waiting.size }
  claim every at in 1..(result else waiting.size) {
    every spot in waiting[at].1.spots { not late.has(spot) }
  }

  for at in 1..waiting.size {
    if waiting[at].1.spots.any(spot => late.has(spot)) { return at }
  }

  none
}

// A failure of the feed is a result to save and report, so it gets 200 too.
fn pack_break(caller: Staff<Text>, request: Request, date: Date, id: BreakId) -> Response {
  claim before State.save_attempt(_, _, _, saved, _) {
    any Feed.measure(_, _) returned survey { Break.with_answers(_, survey.answers) returned saved }
  }

  claim before Feed.measure(_, _) { State.begin_packing returned _ }
  claim before State.save_attempt(_, _, _, _, as_of) { State.begin_packing returned as_of }

  (began, seen) = database.change(caller, (state, _) => {
    (state.begin_packing(), error.found(state.breaks.get((date, id))))
  })

  attempt = seen.with_answers(settings.Given<Feed>.get().measure(seen.spots).answers)
  log_problems(date, id, attempt)
  database.write(request, caller, (state, _) => {
    if not state.save_attempt(date, id, attempt, began) {
      fail error.conflict("The break changed while it was being packed.", code: "changed")
    }

    http.json_of(200, views.of_break(state, date, id))
  })
}

fn log_problems(date: Date, id: Str, attempt: Break) {
  with Log = logging.ExtraFields { fields: [("date", "{date}"), ("break", "{id}")] } {
    match attempt.outcome {
      :pending => {}
      :packed(spots) => for spot in placing.place(attempt.slot, spots).not_fitting {
        logging.warn("a spot doesn't fit its break", [("spot", "{spot.id}")])
      }
      :failed(failures) => for failure in failures {
        logging.error("a break can't be packed, as the feed gave no length", failure.log_fields())
      }
    }
  }
}
