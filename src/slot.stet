// The stretch of a day that a break may fill.
import ./timecode { DayFrame, frames_per_day }

pub type SlotFrames = Int where 1 <= it <= frames_per_day

pub data Slot { start: DayFrame, frames: SlotFrames } where start + frames <= frames_per_day

// The first frame after the slot.
pub fn Slot.end(self) -> Int { @start + @frames }

pub fn Slot.overlaps(self, other: Slot) -> Bool {
  claim result == (max(@start, other.start) < min(@start + @frames, other.start + other.frames))

  @start < other.end() and other.start < @end()
}
