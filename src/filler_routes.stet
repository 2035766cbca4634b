// The routes that keep a day's list of fillers.
import error
import json { Json }
import logging
import settings
import time { Date }
import server/http { Request, Response, SignedIn, Staff }
import server/verbs { Verbs }
import ./fillers { FillerList, max_fillers }
import ./ids { SpotId, has_no_repeats }
import ./ingest { Failure, Feed }
import ./state { State, database }
import ./views { FillersView }

pub fn add_routes(edit router: http.Router<Text>) {
  router.read("GET /days/:date/fillers", show_fillers)
  router.write("DELETE /days/:date/fillers", delete_fillers)

  // A save waits for the feed, so it has a time limit of its own, as packing does.
  router.with(http.Options { time_limit: 60s }, group => {
    group.write("PUT /days/:date/fillers", put_fillers)
  })
}

fn show_fillers(_: SignedIn<Text>, request: Request, date: Date) -> FillersView {
  database.read(request, state => views.of_fillers(error.found(state.fillers_on(date).list)))
}

type FillerIds = List<SpotId>
  where it.size <= max_fillers and has_no_repeats(it), "must list at most 20 spots, each once"

data FillersBody is Json { fillers: FillerIds }

// It has `error` and `message` as every other error does.
data FeedError is Json { error: Text, message: Text, failures: List<Failure> }

fn put_fillers(caller: Staff<Text>, request: Request, date: Date, body: FillersBody) -> Response {
  // What's saved is the list that was sent, with the lengths that the feed gave this request.
  claim before State.save_fillers(_, saved_date, list, _) {
    saved_date == date
      and list.map(filler => filler.id) == body.fillers
      and any Feed.measure(_, _) returned survey {
        every filler in list {
          survey.answers.get(filler.id) == some(:length(filler.source_frames))
        }
      }
  }

  seen_revision = database.read(request, state => state.fillers_on(date).revision)
  survey = settings.Given<Feed>.get().measure(body.fillers)
  (measured, failures) = ingest.split_answers(body.fillers, survey.answers)
  if not failures.is_empty() {
    log_failures(date, failures)
    message = "The feed gave no length for a filler."
    return http.json(502, json.encode(FeedError { error: "no_length", message, failures }))
  }

  database.write(request, caller, (state, _) => {
    status: u16 = if state.fillers_on(date).list is none { 201 } else { 200 }
    state.save_fillers(date, measured, seen_revision)
    http.json_of(status, views.of_fillers(measured))
  })
}

fn delete_fillers(caller: Staff<Text>, request: Request, date: Date) -> Response {
  claim before State.delete_fillers(_, deleted_date) { deleted_date == date }

  database.write(request, caller, (state, _) => {
    state.delete_fillers(date)
    http.empty(204)
  })
}

fn log_failures(date: Date, failures: [Failure]) {
  for failure in failures {
    fields: List<(LogLine, LogLine)> = [("date", "{date}")] + failure.log_fields()
    logging.error("a day's fillers can't be saved, as the feed gave no length", fields)
  }
}
