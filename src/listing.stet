// The published list, which tells readers which tables to open.
import csv
import time
import ./integrity
import ./tables { Table }

pub type Kind = whole | supplement

// One line of the list. The path is relative to the list's folder.
pub data Entry {
  station: Text,
  day: time.Date,
  kind: Kind,
  rows: Size,
  conflicts: Size,
  sha256: Text,
  path: Text,
}

Entry is csv.Csv { is_saved = true }

pub const tables_folder = "tables"

pub fn year_folder(station: Str, day: time.Date) -> Text {
  "{tables_folder}/{station}/{day.year.zero_pad(4)}"
}

// A table is named after its contents, so a path from an older list never leads to other rows.
fn path_of(station: Str, day: time.Date, sha256: Str) -> Text {
  "{year_folder(station, day)}/{day}.{sha256.first_bytes(16)}.csv"
}

pub fn Entry.describing(station: Str, day: time.Date, kind: Kind, table: Table) -> Entry {
  claim result.station == station and result.day == day and result.kind == kind

  sha256 = integrity.checksum(table.encode())
  Entry {
    station,
    day,
    kind,
    rows: table.readings.size,
    conflicts: table.rows().count(row => row.is_conflict),
    path: path_of(station, day, sha256),
    sha256,
  }
}

// Returns none for a name that no table could have.
pub fn day_of_table(name: Str) -> time.Date? {
  [day, sum, "csv"] = name.split('.').list() else return none
  if sum.size == 16 { time.Date.parse(day) } else { none }
}

pub fn Entry.is_for(self, station: Str, day: time.Date) -> Bool {
  @day == day and @station == station
}

pub type Listing { pub readonly entries: List<Entry> }

pub fn Listing.empty() -> Listing { Listing { entries: [] } }

pub spec fn Listing.has_no_repeats(self) -> Bool {
  every entry: Entry { @entries.count(other => other == entry) <= 1 }
}

pub fn Listing.of_day(self, station: Str, day: time.Date) -> List<Entry> {
  claim every entry: Entry {
    result.has(entry) == (@entries.has(entry) and entry.station == station and entry.day == day)
  }

  @entries.filter(entry => entry.is_for(station, day))
}

// A whole table takes the place of its own day's tables, and nothing else leaves the list. No line
// gets into it twice.
pub spec fn Listing.is_after_adding(self, was: Listing, new: Entry) -> Bool {
  (every entry: Entry {
    is_replaced = new.kind == :whole and entry.station == new.station and entry.day == new.day
    @entries.has(entry) == (entry == new or (was.entries.has(entry) and not is_replaced))
  })
    and if was.has_no_repeats() and (new.kind == :whole or not was.entries.has(new)) {
      @has_no_repeats()
    }
}

pub fn Listing.add(edit self, new: Entry) {
  claim @is_after_adding(old self, new)

  if new.kind is :whole {
    @entries.retain(entry => not entry.is_for(new.station, new.day))
  }

  at = @entries.partition_point(
    entry => (entry.station[..], entry.day) <= (new.station[..], new.day)
  )
  @entries.insert(at, new)
}

pub fn Listing.encode(self) -> Text {
  var writer = csv.Writer.for_programs(',', line_ending: :lf)
  writer.write_header<Entry>()
  for entry in @entries {
    writer.write_record(entry) catch e { panic("an entry fits a row: {e}") }
  }

  writer.take_text()
}

pub type Flaw = cut_short | named_twice(Text) | wrong_path(Text)

pub Flaw is Shown {
  fn text(self) -> LogLine {
    match self {
      :cut_short => "its last line has no ending"
      :named_twice(path) => "it names {path} twice"
      :wrong_path(path) => "{path} isn't the path for its line's station, day and checksum"
    }
  }
}

pub fn Listing.decode(text: Str) -> Listing {
  claim if succeeds { text.ends_with("\n") and result.is_sound() }

  if not text.ends_with("\n") { fail Flaw.cut_short }
  entries = csv.decode<Entry>(text, ',')
  var named = Set<Str>()
  for entry in entries {
    if entry.path != path_of(entry.station, entry.day, entry.sha256) {
      fail Flaw.wrong_path(entry.path)
    }

    if not named.add(entry.path) { fail Flaw.named_twice(entry.path) }
  }

  Listing { entries }
}

// Each line has its own table's path, and no table is named twice.
pub spec fn Listing.is_sound(self) -> Bool {
  (every entry in @entries {
    entry.path == path_of(entry.station, entry.day, entry.sha256)
  })
    and every j in 0..@entries.size {
      every i in 0..j { @entries[i].path != @entries[j].path }
    }
}
