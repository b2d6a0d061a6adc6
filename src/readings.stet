// Readings, and the files in which the towers send them.
import csv
import time

pub type Sensor = Text where it.size > 0

// The value is kept as the tower wrote it, so that nothing is lost to rounding. Readings are
// ordered by their fields, which puts those that conflict next to each other.
pub data Reading { time: time.Timestamp, sensor: Sensor, value: Text }

pub Reading is Ordered

pub fn Reading.day(self) -> time.Date { time.date(@time.moment()) }

pub fn Reading.conflicts_with(self, other: Reading) -> Bool {
  claim result == (@time == other.time and @sensor == other.sensor and self != other)

  @time == other.time and @sensor == other.sensor and @value != other.value
}

pub data Malformed { line: Size, problem: Problem }

pub table Problem | message: LogLine {
  not_utf8        | "it isn't UTF-8"
  cut_short       | "it has no line ending, so it may have been cut short"
  not_csv         | "it isn't CSV"
  spans_lines     | "a quote isn't closed on its own line"
  wrong_cells     | "expected a time, a sensor and a value"
  bad_time        | "expected a time such as 2027-01-05T14:30:00Z"
  no_sensor       | "the sensor has no name"
}

pub Malformed is Shown {
  fn text(self) -> LogLine { "line {@line}: {@problem.message}" }
}

// Reads all of a tower's file or none of it, since the file can only be removed as a whole.
pub fn parse(contents: [u8]) -> List<Reading> {
  // No reading has swallowed the lines after it.
  claim if succeeds {
    every one in result { not one.sensor.has('\n') and not one.value.has('\n') }
  }

  text = contents.utf8() else fail Malformed { line: first_bad_line(contents), problem: :not_utf8 }

  // An upload that broke off in the middle of 21.53 would otherwise pass for a reading of 21.
  if not text.is_empty() and not text.ends_with("\n") {
    fail Malformed { line: text.count("\n") + 1, problem: :cut_short }
  }

  var rows = csv.reader(text, ','), readings = List<Reading>()
  loop {
    // A row's first cell that spans lines begins on the row's own first line.
    has_row = rows.next() catch e {
      fail Malformed {
        line: rows.line,
        problem: if e.line > rows.line { :spans_lines } else { :not_csv },
      }
    }

    if not has_row { return readings }
    if rows.row.any(cell => cell.has('\n')) {
      fail Malformed { line: rows.line, problem: :spans_lines }
    }

    if rows.row is ["time", "sensor", "value"] { continue }
    readings.push(from_cells(rows.row) catch problem {
      fail Malformed { line: rows.line, problem }
    })
  }
}

pub fn from_cells(cells: [Text]) -> Reading {
  [instant, sensor, value] = cells else fail Problem.wrong_cells
  Reading {
    time: time.Timestamp.parse(instant) catch _ { fail Problem.bad_time },
    sensor: Sensor.of(sensor) else fail Problem.no_sensor,
    value,
  }
}

fn first_bad_line(contents: [u8]) -> Size {
  var number = 1
  for line in contents.split('\n') {
    if line.utf8() is none { break }
    number += 1
  }

  number
}
