// What the commands that only read print. Like any other reader, they take no lock.
import csv
import io
import time
import ./archive
import ./inbox
import ./packs
import ./tables

// Passes on the rows of the listed tables as CSV, a day at a time. Repeats aren't dropped, so this
// shows just what a reader of the list gets.
pub fn show(out: io.Folder, station: Text?, day: time.Date?, add: fn([u8]) fails io.Error) {
  wanted = archive.read_list(out).entries.filter(entry => {
    (station is none or station == entry.station) and (day is none or day == entry.day)
  })

  add("station,{tables.columns}\n")
  var writer = csv.Writer.for_programs(',', line_ending: :lf)
  for entries in wanted.chunks_by(entry => (entry.day, entry.station)) {
    rows = entries.flat_map(entry => archive.read_table(out, entry).rows())
    for row in rows.sorted_by(row => row.reading) {
      writer.write_cell(entries[0].station)
      for cell in row.cells() { writer.write_cell(cell) }
      writer.end_row()
    }

    add(writer.take_text())
  }
}

// Returns a line of CSV for each station.
pub fn status(out: io.Folder, shelved: [packs.Entry]) -> Text {
  history = archive.read_history(out)
  var writer = csv.Writer.for_programs(',', line_ending: :lf)
  var listed = archive.read_list(out).entries.group_by(entry => entry.station)
  var counts = Map<Text, Int>()
  for entry in shelved { counts.increment(inbox.station_of(entry.path)) }
  for station in Set.of(listed.keys() + counts.keys()).keys().sorted() {
    entries = listed.get_or_insert(station, [])
    writer.write_row([
      station,
      "{entries.count(entry => entry.kind is :whole)}",
      if entries.last() is some(last) { "{last.day}" } else { "" },
      "{entries.count(entry => entry.kind is :supplement)}",
      "{entries.sum(entry => entry.rows)}",
      "{entries.sum(entry => entry.conflicts)}",
      if history.usual(station) is some(late) { "{late.seconds().ceil_div(60)}" } else { "" },
      "{counts.get(station) else 0}",
    ])
  }

  "station,days,last_day,supplements,rows,conflicts,usual_minutes_late,shelved\n{writer.take_text()}"
}

// Returns a line of CSV for each entry.
pub fn shelf(shelved: [packs.Entry]) -> Text {
  var writer = csv.Writer.for_programs(',', line_ending: :lf)
  for entry in shelved {
    writer.write_row([entry.path, "{entry.bytes}", entry.reason])
  }

  "path,bytes,reason\n{writer.take_text()}"
}
