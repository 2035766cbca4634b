// Works out where a shift puts a day's breaks.
import error
import ./slot { Slot }
import ./timecode { DayFrame, frames_per_day }

pub type ShiftFrames = Int where -frames_per_day <= it <= frames_per_day

// Moves every break that starts at or after `from`. It's later if `frames` is positive.
pub data Shift { from: DayFrame, frames: ShiftFrames }

// Returns where each of a day's slots is after the shift. It fails with 400 if one would leave the
// day, and otherwise with 409 if two would overlap or change places.
pub fn Shift.applied_to(self, slots: [Slot]) -> List<Slot> {
  claim if succeeds {
    result.size == slots.size and every at, slot in slots {
      result[at].start == @start_of(slot) and result[at].frames == slot.frames
    }
  }

  // The slots air in the same order as before.
  claim if succeeds {
    every one in 0..slots.size {
      every other in 0..slots.size {
        if slots[one].start < slots[other].start { result[one].start < result[other].start }
      }
    }
  }

  // It's only refused if a slot would leave the day, or two would share a frame or change places.
  claim succeeds == every at, slot in slots {
    @keeps_in_day(slot) and every earlier in 0..at { @keeps_clear(slots[earlier], slot) }
  }

  var shifted = List<Slot>()
  for slot in slots {
    start = if slot.start >= @from { slot.start + @frames } else { slot.start }
    if start < 0 {
      fail error.bad_request("A break would start before 00:00:00;00.")
    }

    if start + slot.frames > frames_per_day {
      fail error.bad_request("A break would run past midnight.")
    }

    shifted.push(Slot { start, frames: slot.frames })
  }

  for at, slot in shifted {
    if shifted[..at].any(other => other.overlaps(slot)) {
      fail error.conflict("A break would overlap another.")
    }
  }

  for at, slot in slots {
    for earlier in 0..at {
      if (slots[earlier].start < slot.start) != (shifted[earlier].start < shifted[at].start) {
        fail error.conflict("A break would pass another.")
      }
    }
  }

  shifted
}

// Where the slot is meant to start after the shift.
pub spec fn Shift.start_of(self, slot: Slot) -> Int {
  if slot.start < @from { slot.start } else { slot.start + @frames }
}

pub spec fn Shift.keeps_in_day(self, slot: Slot) -> Bool {
  0 <= @start_of(slot) <= 2_589_408 - slot.frames
}

// Whichever starts first before the shift has ended, after it, by the time that the other starts.
pub spec fn Shift.keeps_clear(self, one: Slot, other: Slot) -> Bool {
  if one.start < other.start {
    @start_of(one) + one.frames <= @start_of(other)
  } else {
    @start_of(other) + other.frames <= @start_of(one)
  }
}
