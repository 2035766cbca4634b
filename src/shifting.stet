// Works out where a shift puts a day's breaks.
import error
import ./slot { Slot }
import ./timecode { DayFrame, frames_per_day }

pub type ShiftFrames = Int where -frames_per_day <= it <= frames_per_day

// Moves every break that starts at or after `from`. It's later if `frames` is positive.
pub data Shift { from: DayFrame, frames: ShiftFrames }

// Returns where each of a day's slots is after the shift. It fails with 400 if one would leave the
// day, and otherwise with 409 if two would overlap.
pub fn Shift.applied_to(self, slots: [Slot]) -> List<Slot> {
  var shifted = List<Slot>()
  for slot in slots {
    start = if slot.start >= @from { slot.start + @frames } else { slot.start }
    if start < 0 {
      fail error.bad_request("A break would start before 00:00:00;00.")
    }

    if start + slot.frames > frames_per_day {
      fail error.bad_request("A break would run past midnight.")
    }

    shifted.push(Slot { start, frames: slot.frames })
  }

  for at, slot in shifted {
    if shifted[..at].any(other => other.overlaps(slot)) {
      fail error.conflict("A break would overlap another.")
    }
  }

  shifted
}
