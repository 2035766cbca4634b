// The schedule as clients see it in JSON.
import json { Json }
import time { Date }
import ./breaks { Break }
import ./state { State }
import ./timecode { Timecode }

pub data DayView is Json { date: Date, breaks: List<BreakView> }
pub data BreakView is Json { id: Text, start: Timecode, slot_frames: Int, spots: List<Text> }

pub fn of_day(state: State, date: Date) -> DayView {
  DayView { date, breaks: state.breaks_on(date).map(((id, row)) => of_break(id, row)) }
}

pub fn of_break(id: Str, row: Break) -> BreakView {
  BreakView {
    id,
    start: Timecode.at(row.slot.start),
    slot_frames: row.slot.frames,
    spots: row.spots.map(spot => spot),
  }
}
