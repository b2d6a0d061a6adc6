// Readings for tests.
import time
import ./readings { Reading }

// There are few to choose from, so that generated readings often repeat and conflict.
pub type Choice = Int where 0 <= it <= 2
pub data Sample { minute: Choice, sensor: Choice, value: Choice }

pub fn Sample.reading(self) -> Reading {
  reading("2027-01-05T00:0{@minute}:00Z", "s{@sensor}", "{@value}")
}

pub fn reading(instant: Str, sensor: Str, value: Str) -> Reading {
  Reading { time: time.Timestamp.parse(instant) catch e { panic("{e}") }, sensor, value }
}

// One line of a tower's file, for a day of January.
pub fn line(day: Int, minute: Int, value: Str = "20") -> Text {
  "2027-01-{day.zero_pad(2)}T00:{minute.zero_pad(2)}:00Z,temp,{value}\n"
}
