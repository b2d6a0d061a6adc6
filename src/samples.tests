// Readings for generated tests. There are few of them, so that they often repeat and conflict.
import time
import ./readings { Reading }

pub type Choice = Int where 0 <= it <= 2
pub data Sample { minute: Choice, sensor: Choice, value: Choice }

pub fn Sample.reading(self) -> Reading {
  reading("2027-01-05T00:0{@minute}:00Z", "s{@sensor}", "{@value}")
}

pub fn reading(instant: Str, sensor: Str, value: Str) -> Reading {
  Reading { time: time.Timestamp.parse(instant) catch e { panic("{e}") }, sensor, value }
}
