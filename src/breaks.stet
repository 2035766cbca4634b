// A commercial break, as it's stored, and a packing that's yet to be saved in it.
import server/store
import ./ids { SpotId, has_no_repeats }
import ./ingest { Answer, Failure }
import ./placing { Spot }
import ./slot { Slot }

const max_spots = 100

// The spots that are wanted in a break, in airing order.
pub type SpotList = List<SpotId>
  where it.size <= max_spots and has_no_repeats(it), "must list at most 100 spots, each once"

// What came of the last packing of a break. A packed break stores only the feed's lengths, so
// every timecode that's shown comes straight from `placing.place`.
pub type Outcome = pending | packed(List<Spot>) | failed(List<Failure>)

// Whether the feed settled it, by giving every length or by refusing a spot.
pub fn Outcome.is_settled(self) -> Bool {
  match self {
    :pending => false
    :packed(_) => true
    :failed(failures) => failures.any(failure => failure.problem.is_refusal())
  }
}

pub data Break {
  slot: Slot,
  spots: SpotList,
  outcome: Outcome = :pending,
  // The revisions at which its last update ended and began. state/revisions.stet explains them.
  update_ended: Int = 0,
  update_began: Int = 0,
} where is_for_spots(outcome, spots)

pub Break is store.Row {
  update_ended as "revision"
  update_began as "as_of"
}

// A packed break has a length for each of its own spots, in order, and for no others.
fn is_for_spots(outcome: Outcome, spots: [SpotId]) -> Bool {
  :packed(measured) = outcome else return true
  measured.map(spot => spot.id) == spots
}

pub fn Break.has_same_plan(self, other: Break) -> Bool {
  @slot == other.slot and @spots == other.spots
}

// Revisions aren't compared.
pub fn Break.is_same_but_for_start(self, other: Break) -> Bool {
  @slot.frames == other.slot.frames and @spots == other.spots and @outcome == other.outcome
}

// One request's try at packing a break: the slot and spots that it saw as it began, and what came
// of asking the feed about them.
pub data Packing { break_id: Text, slot: Slot, spots: SpotList, outcome: Outcome }
  where is_for_spots(outcome, spots)

// `answers` has to have each of the break's spots.
pub fn Break.packing_from(self, id: Str, answers: Map<SpotId, Answer>) -> Packing {
  claim result.break_id == id and result.slot == @slot and result.spots == @spots

  // The break is packed if the feed gave a length for every spot, and then with just those lengths.
  claim (result.outcome is :packed(_)) == @spots.all(spot => answers.get(spot) is some(:length(_)))
  claim if result.outcome is :packed(measured) {
    every spot in measured { answers.get(spot.id) == some(:length(spot.source_frames)) }
  }

  // Otherwise, every failure is reported.
  claim every spot in @spots {
    if answers.get(spot) is some(:failed(failure)) {
      result.outcome is :failed(failures) and failures.has(failure)
    }
  }

  (measured, failures) = ingest.split_answers(@spots, answers)
  Packing {
    break_id: id,
    slot: @slot,
    spots: @spots,
    outcome: if failures.is_empty() { :packed(measured) } else { :failed(failures) },
  }
}
