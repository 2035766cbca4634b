// Asks the ingest feed how long spots are.
import error
import json { Json }
import settings
import tasks
import web
import ./ids { SpotId }
import ./placing { SourceFrames, Spot }

const time_per_spot = 5s
const max_calls_at_once = 16

// At the feed's slowest this covers seven rounds of calls, which is a full break at 16 a round.
const time_for_all_spots = 40s

// `calls_at_once` is for each request.
pub type Feed { api: web.Client, calls_at_once: Int = max_calls_at_once }

pub type Problem = feed_down | timed_out | unknown_spot | malformed_length

// Whether the feed answered that it has no good length, as opposed to not answering.
pub fn Problem.is_refusal(self) -> Bool {
  match self {
    :unknown_spot | :malformed_length => true
    :feed_down | :timed_out => false
  }
}

// Why a spot has no length. `detail` is for whoever has to mend the feed.
pub data Failure is Json { spot: SpotId, problem: Problem, detail: Text }

pub fn Failure.log_fields(self) -> [(LogLine, LogLine); 3] {
  [("spot", "{@spot}"), ("problem", "{@problem}"), ("detail", "{@detail}")]
}

pub type Answer = length(SourceFrames) | failed(Failure)

// A spot is `late` if its call began too near the end of the time to get its whole `time_per_spot`.
pub data Survey { answers: Map<SpotId, Answer>, late: Set<SpotId> }

data LengthBody is Json { frames: SourceFrames }

pub fn Feed.from_settings() -> Feed {
  url = settings.url("INGEST_URL") else fail settings.invalid("INGEST_URL", "is required")

  // `settings` would take an empty value for unset, and 16 calls may swamp the feed.
  if Env.get("INGEST_CALLS") is some(value) and value.is_blank() {
    fail settings.invalid("INGEST_CALLS", "is empty")
  }

  calls_at_once = settings.int("INGEST_CALLS", 1, max_calls_at_once) else max_calls_at_once
  Feed { api: web.Client { site: web.site(url), timeout: time_per_spot }, calls_at_once }
}

// Returns an answer for each spot, and asks just once about one that's listed twice. Spots are
// asked about in order, and those that are left when time runs out are `:timed_out`.
pub fn Feed.measure(self, spots: [SpotId]) -> Survey {
  claim if succeeds {
    every spot in spots { result.answers.has(spot) }
  }

  claim if succeeds {
    every spot, answer in result.answers { Feed.ask(_, spot) returned answer }
  }

  distinct = Set.of(spots).keys()
  late_from = Clock.monotonic() + time_for_all_spots - time_per_spot
  calls = tasks.limit_waits(time_for_all_spots, () => {
    tasks.map(distinct, max_tasks: @calls_at_once, spot => {
      began = Clock.monotonic()
      (copy spot, @ask(spot), began)
    })
  })

  // Calls that a shutdown cut off say nothing about the feed, so they mustn't be reported.
  if tasks.is_canceled() {
    fail error.new(503, "Packing was interrupted.", code: "interrupted")
  }

  Survey {
    answers: Map.of_pairs(calls.map(((spot, answer, _)) => (copy spot, copy answer))),
    late: Set.of(
      calls.filter(((_, _, began)) => began > late_from).map(((spot, _, _)) => copy spot)
    ),
  }
}

// Returns the spots that have a length and the failures of the others, each in the order of
// `spots`. `answers` has to have all of them.
pub fn split_answers(spots: [SpotId], answers: Map<SpotId, Answer>) -> (List<Spot>, List<Failure>) {
  var measured = List<Spot>(), failures = List<Failure>()
  for id in spots {
    match answers.get(id) else panic("the feed was asked about every spot") {
      :length(source_frames) => measured.push(Spot { id, source_frames })
      :failed(failure) => failures.push(failure)
    }
  }

  (measured, failures)
}

fn Feed.ask(self, spot: SpotId) -> Answer {
  claim any web.Client.send(_, _, _) returned sent { interpret(spot, sent) returned result }

  interpret(spot, @api.send("/spots/{spot}", web.Request { max_body: 65_536 }))
}

fn interpret(spot: SpotId, sent: web.SendResult) -> Answer {
  // No length is guessed: there's one just when a whole 200 gives it.
  claim every frames: SourceFrames {
    (result == :length(frames))
      == (sent is :response(response)
        and response.status == 200
        and json.decode<LengthBody>(response.body) returns parsed
        and parsed.frames == frames)
  }

  claim if result is :failed(failure) { failure.spot == spot }

  // If the status isn't 200, it alone says what the problem is, whatever became of the body.
  if sent.status() is some(status) and status != 200 {
    return failed(spot, if status == 404 { :unknown_spot } else { :feed_down }, "status {status}")
  }

  match sent {
    :response(response) => read_length(spot, response.body)
    :too_large(_, _) => failed(spot, :malformed_length, sent.describe())
    // Time can run out before the call is sent, while it waits, or partway through the body.
    :not_sent(:timed_out)
        | :timed_out
        | :canceled(_)
        | :truncated(_, :timed_out | :stalled | :out_of_time) => {
      failed(spot, :timed_out, "no answer in time")
    }
    :truncated(_, _) | :not_sent(_) | :invalid(_) | :lost(_) => {
      failed(spot, :feed_down, sent.describe())
    }
  }
}

fn read_length(spot: SpotId, body: [u8]) -> Answer {
  parsed = json.decode<LengthBody>(body) catch e { return failed(spot, :malformed_length, "{e}") }
  :length(parsed.frames)
}

fn failed(spot: SpotId, problem: Problem, detail: Str) -> Answer {
  :failed(Failure { spot, problem, detail })
}
