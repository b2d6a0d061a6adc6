import time
import ./readings { Sensor }
import ./samples { Sample, reading }

test "a table is sorted by time, drops repeats and flags conflicts" {
  table = Table.of([
    reading("2027-01-05T00:01:00.5Z", "temp", "20"),
    reading("2027-01-05T00:01:00Z", "temp", "22"),
    reading("2027-01-05T00:00:00Z", "temp", "21"),
    reading("2027-01-05T00:01:00Z", "note", "wet, \"very\""),
    reading("2027-01-04T20:00:00-04:00", "temp", "21"),
    reading("2027-01-05T00:01:00Z", "temp", "19"),
  ])
  expect table.encode() == """
    time,sensor,value,flag
    2027-01-05T00:00:00Z,temp,21,
    2027-01-05T00:01:00Z,note,"wet, ""very""\",
    2027-01-05T00:01:00Z,temp,19,conflict
    2027-01-05T00:01:00Z,temp,22,conflict
    2027-01-05T00:01:00.5Z,temp,20,

    """
}

test "a row is flagged if another has its minute and sensor" (samples: List<Sample>) {
  lines = Table.of(samples.map(sample => sample.reading())).encode().lines()
  expect lines.size == Set.of(samples).size + 1
  for one in samples {
    has_rival = samples.any(other => {
      other.minute == one.minute and other.sensor == one.sensor and other.value != one.value
    })

    flag = if has_rival { "conflict" } else { "" }
    expect lines.has("2027-01-05T00:0{one.minute}:00Z,s{one.sensor},{one.value},{flag}")
  }
}

test "any readings are read back as they were written" (cells: List<(Int, Sensor, Text)>) {
  table = Table.of(cells.map(((nanos, sensor, value)) => {
    Reading { time: time.Timestamp.from_nanos(nanos), sensor, value }
  }))

  expect Table.decode(table.encode()) == table
}

test "awkward cells are read back as they were written" {
  cell = each("\r", "\n", "\r\n", "\"", ",", " ", "\u{feff}", "\u{0}", "conflict")
  table = Table.of([reading("0000-01-01T00:00:00.000000001Z", cell, cell)])
  expect Table.decode(table.encode()) == table
}

expect Table.decode("") is none
expect Table.decode("{columns}\n2027-01-05T00:00:00Z,temp,21\n") is none
