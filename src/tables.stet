// A table is a sorted set of one station's readings, and is saved as CSV.
import csv
import ./readings { Reading }

pub type Table { pub readonly readings: List<Reading> }
  // A table is sorted, and has no reading twice.
  claim every j in 0..@readings.size {
    every i in 0..j { @readings[i] < @readings[j] }
  }

pub data Row { reading: Reading, is_conflict: Bool }

pub const columns = "time,sensor,value,flag"

pub fn Table.of(take readings: List<Reading>) -> Table {
  claim every reading: Reading { result.readings.has(reading) == (old readings).has(reading) }

  readings.sort()
  readings.dedup()
  Table { readings }
}

pub fn Table.has_conflict_at(self, at: Size) -> Bool {
  require at < @readings.size
  claim result == any other in @readings { @readings[at].conflicts_with(other) }

  (at > 0 and @readings[at].conflicts_with(@readings[at - 1]))
    or (at + 1 < @readings.size and @readings[at].conflicts_with(@readings[at + 1]))
}

pub fn Table.rows(self) -> List<Row> {
  // Every reading has its row, which is flagged exactly if another reading conflicts with it.
  claim result.size == @readings.size
  claim every at, row in result { row.reading == @readings[at] }
  claim every row in result {
    row.is_conflict == any other in @readings { row.reading.conflicts_with(other) }
  }

  List.filled_by(@readings.size, at => {
    Row { reading: @readings[at], is_conflict: @has_conflict_at(at) }
  })
}

pub fn Row.cells(self) -> List<Text> {
  ["{@reading.time}", @reading.sensor, @reading.value, if @is_conflict { "conflict" } else { "" }]
}

pub fn Table.encode(self) -> Text {
  var writer = csv.Writer.for_programs(',', line_ending: :lf)
  for row in @rows() { writer.write_row(row.cells()) }
  "{columns}\n{writer.take_text()}"
}

// Returns none if the text isn't a table. The flags follow from the readings, so they aren't read.
pub fn Table.decode(text: Str) -> Table? {
  var rows = csv.reader(try text.strip_prefix("{columns}\n"), ','), found = List<Reading>()
  while rows.next() catch _ { return none } {
    if rows.row.size != 4 { return none }
    found.push(readings.from_cells(rows.row[..3]) catch _ { return none })
  }

  Table.of(found)
}
