fn label(frame: DayFrame) -> Text { "{Timecode.at(frame)}" }

test "the labels around a drop are the standard ones" {
  expect label(0) == "00:00:00;00"
  expect label(1799) == "00:00:59;29" and label(1800) == "00:01:00;02"
  expect label(17_981) == "00:09:59;29" and label(17_982) == "00:10:00;00"
  expect label(107_892) == "01:00:00;00"
  expect label(2_589_407) == "23:59:59;29" and frames_per_day == 2_589_408
}

// This counts labels one by one, as a timecode generator does, and shares no arithmetic with `at`.
test "every frame of a day gets the next label that isn't dropped" {
  set_time_limit(120s)
  var frame = 0
  for hours in 0..24 {
    for minutes in 0..60 {
      for seconds in 0..60 {
        first = if seconds == 0 and minutes % 10 != 0 { 2 } else { 0 }
        for frames in first..30 {
          expect Timecode.at(frame) == Timecode { hours, minutes, seconds, frames }
          frame += 1
        }
      }
    }
  }

  expect frame == frames_per_day
}

test "a timecode's text converts back to its frame" (frame: DayFrame) {
  expect Timecode.read(label(frame))?.frame() == frame
}

test "text that isn't a drop-frame timecode is refused" {
  dropped = ["00:01:00;00", "00:01:00;01", "23:59:00;01"]
  out_of_range = ["24:00:00;00", "00:60:00;00", "00:00:60;00", "00:00:00;30"]
  misspelled = ["", "10:00:00:00", "1:00:00;00", "+1:00:00;00", "10:00:00;00 ", "é:00:00;00"]
  for text in dropped { expect Timecode.read(text) is none }
  for text in out_of_range { expect Timecode.read(text) is none }
  for text in misspelled { expect Timecode.read(text) is none }
}
