// Drop-frame timecode at 29.97 fps. Frames are labeled as if there were 30 to a second. To keep up
// with the clock, the labels 00 and 01 are skipped as each minute begins, except every tenth
// minute.

const frames_per_whole_minute = 60 * 30
const frames_per_short_minute = frames_per_whole_minute - 2
const frames_per_ten_minutes = frames_per_whole_minute + 9 * frames_per_short_minute

pub const frames_per_day = 24 * 6 * frames_per_ten_minutes

// A broadcast frame, counted from 00:00:00;00.
pub type DayFrame = Int where 0 <= it < frames_per_day

pub type Timecode {
  hours: Int where 0 <= it < 24,
  minutes: Int where 0 <= it < 60,
  seconds: Int where 0 <= it < 60,
  frames: Int where 0 <= it < 30,
}
  // No timecode has a label that drop-frame skips.
  claim if @minutes % 10 != 0 and @seconds == 0 { @frames >= 2 }

pub fn Timecode.at(frame: DayFrame) -> Timecode {
  claim never panics
  claim result.frame() == frame

  rest = frame % frames_per_ten_minutes
  short_minutes_begun = if rest < frames_per_whole_minute {
    0
  } else {
    1 + (rest - frames_per_whole_minute) / frames_per_short_minute
  }

  label = frame + 2 * (9 * (frame / frames_per_ten_minutes) + short_minutes_begun)
  Timecode {
    hours: label / (60 * frames_per_whole_minute),
    minutes: label / frames_per_whole_minute % 60,
    seconds: label / 30 % 60,
    frames: label % 30,
  }
}

pub fn Timecode.frame(self) -> DayFrame {
  claim never panics

  minutes = @hours * 60 + @minutes
  skipped = 2 * (minutes - minutes / 10)
  (minutes * 60 + @seconds) * 30 + @frames - skipped
}

// A timecode that staff typed comes back as they typed it, so no two name the same frame.
pub proof fn frame_has_one_label(timecode: Timecode) {
  claim Timecode.at(timecode.frame()) == timecode
}

pub Timecode is Shown {
  fn text(self) -> Text {
    claim never panics

    "{@hours.zero_pad(2)}:{@minutes.zero_pad(2)}:{@seconds.zero_pad(2)};{@frames.zero_pad(2)}"
  }
}

pub Timecode is FromText {
  misfit = "must be a drop-frame timecode that exists, such as 18:01:00;02"

  // The semicolon is required, because a colon there marks a timecode that isn't drop-frame.
  fn read(text: Str) -> Timecode? {
    claim never panics
    claim every timecode: Timecode {
      if text == timecode.text() { result == timecode }
    }

    prove every timecode: Timecode { spells(timecode.text(), timecode) } by {
      text_spells(timecode)
    }

    if text.size != 11 or text[2] != ':' or text[5] != ':' or text[8] != ';' { return none }
    hours = try two_digits(text, at: 0)
    minutes = try two_digits(text, at: 3)
    seconds = try two_digits(text, at: 6)
    frames = try two_digits(text, at: 9)
    if hours >= 24 or minutes >= 60 or seconds >= 60 or frames >= 30 { return none }
    if minutes % 10 != 0 and seconds == 0 and frames < 2 { return none }
    Timecode { hours, minutes, seconds, frames }
  }
}

fn two_digits(text: Str, at: Size) -> Int? {
  Int(try text[at].to_digit(10)) * 10 + Int(try text[at + 1].to_digit(10))
}

pub proof fn text_reads_back(timecode: Timecode) {
  claim Timecode.read(timecode.text()) == timecode
}

// Whether `text` is HH:MM:SS;FF for this timecode.
spec fn spells(text: [u8], timecode: Timecode) -> Bool {
  text.size == 11
    and text[2] == ':'
    and text[5] == ':'
    and text[8] == ';'
    and has_digits(text, 0, timecode.hours)
    and has_digits(text, 3, timecode.minutes)
    and has_digits(text, 6, timecode.seconds)
    and has_digits(text, 9, timecode.frames)
}

spec fn has_digits(text: [u8], at: Int, number: Int) -> Bool {
  0 <= at < text.size - 1 and text[at] == '0' + number / 10 and text[at + 1] == '0' + number % 10
}

proof fn text_spells(timecode: Timecode) { claim spells(timecode.text(), timecode) }
