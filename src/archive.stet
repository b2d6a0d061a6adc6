// The folder of tables, and the list that publishes them.
//
// A change saves its new tables under names that no list has, and then replaces the list by one
// rename. So whenever it's cut off, readers see all of it or none.
import file_details
import io
import json
import system
import time
import ./coverage { Stored }
import ./day_plan
import ./integrity { Damaged }
import ./lateness { History }
import ./listing { Entry, Kind, Listing }
import ./readings { Reading }
import ./saving { Saver }
import ./spares
import ./tables { Table }

pub const list_name = "list.csv"
const history_name = "lateness.json"

// Starts the list in a new archive. One that has tables but has lost its list isn't new.
pub fn prepare(out: io.Folder) {
  claim before publish {
    io.Folder.exists(_, list_name) returned false
      and io.Folder.exists(_, listing.tables_folder) returned false
  }

  claim before publish(list: first) { first.entries.is_empty() }
  claim never uses files except [files.read, publish]

  if not out.exists(list_name) and not out.exists(listing.tables_folder) {
    publish(Saver { out, loan: :denied }, Listing.empty())
  }

  _ = read_list(out)
}

pub fn read_list(out: io.Folder) -> Listing {
  claim if succeeds { result.is_sound() }
  claim if succeeds {
    any io.Folder.read_text(_, path, _) returned text {
      path == list_name and Listing.decode(text) returns list and list == result
    }
  }

  // A cut may fall inside a character.
  text = out.read_text(list_name) catch io.Error { reason: :not_utf8, .. } {
    fail Damaged { path: out.name_of(list_name), why: "it isn't UTF-8" }
  }

  Listing.decode(text) catch e { fail Damaged { path: out.name_of(list_name), why: "{e}" } }
}

fn publish(saver: Saver, list: Listing) {
  claim if succeeds {
    any Saver.save(_, path, bytes) returned _ { path == list_name and bytes == list.encode().bytes }
  }

  saver.save(list_name, list.encode())
}

// Makes the list that's there durable, both its bytes and its name.
pub fn sync_list(out: io.Folder) {
  claim if succeeds {
    io.Folder.sync(_, list_name) returned _ and io.Folder.sync(_, "") returned _
  }

  out.sync(list_name)
  out.sync()
}

pub fn read_table(out: io.Folder, entry: Entry) -> Table {
  claim if succeeds {
    any io.Folder.read_text(_, path, _) returned text {
      path == entry.path
        and integrity.checksum(text) == entry.sha256
        and Table.decode(text) == result
    }
  }

  text = out.read_text(entry.path)
  if integrity.checksum(text) == entry.sha256 and Table.decode(text) is some(table) { return table }
  fail Damaged { path: out.name_of(entry.path), why: "it isn't the table that the list describes" }
}

// Every table that has been read or saved is the one that `stored` has at its path. A proof can't
// see the disk, so the claims here are about whichever `stored` agrees with it.
pub spec fn agrees_with(stored: Stored) -> Bool {
  (every read_table(_, entry) returned table { stored.get(entry.path) == table })
    and every save_table(table: table) returned entry { stored.get(entry.path) == table }
}

pub fn read_together(out: io.Folder, entries: [Entry]) -> Table {
  claim every stored: Stored {
    if succeeds and agrees_with(stored) {
      every reading: Reading {
        result.readings.has(reading)
          == any entry in entries { coverage.holds(stored, entry, reading) }
      }
    }
  }

  var found = List<Reading>()
  for at, entry in entries {
    invariant every stored: Stored {
      if agrees_with(stored) {
        every reading: Reading {
          found.has(reading) == any done in entries[..at] { coverage.holds(stored, done, reading) }
        }
      }
    }

    found.extend(read_table(out, entry).readings)
  }

  Table.of(found)
}

// Returns those of the readings that the station's listed tables have. A day whose tables can't be
// read is a problem, and none of its readings are found.
pub fn find_listed(
  out: io.Folder,
  station: Str,
  wanted: [Reading],
  edit problems: List<LogLine>,
) -> Set<Reading> {
  claim if succeeds {
    last read_list returned list and every stored: Stored {
      if agrees_with(stored) {
        every reading in result { coverage.covers(stored, list, station, reading) }
      }
    }
  }

  list = read_list(out)
  var found = Set<Reading>()
  for day, readings in wanted.group_by(reading => reading.day()) {
    table = read_together(out, list.of_day(station, day)) catch e {
      problems.push("{e}")
      continue
    }

    published = Set.of(table.readings)
    found.extend(readings.filter(reading => published.has(reading)))
  }

  found
}

// When this returns, each of the readings is durably in a listed table. Adding a reading again
// changes nothing, which is all the recovery that a kill needs. Returns the new entries.
pub fn add(saver: Saver, station: Str, arrived: [Reading], max_supplements: Size) -> List<Entry> {
  claim if succeeds { publish returned _ }

  // The new list covers the old one's readings and the new ones, each exactly once, and no others.
  claim before publish(list: now) {
    last read_list returned earlier and every stored: Stored {
      if agrees_with(stored) and coverage.is_exact(stored, earlier) {
        coverage.is_exact(stored, now) and coverage.gains(stored, earlier, now, station, arrived)
      }
    }
  }

  // Nothing is merged into a damaged list.
  claim before save_table { last read_list returned earlier and earlier.is_sound() }

  claim before publish { last read_list returned earlier and earlier.is_sound() }

  // No table is saved, and no line of the list changes, for another station or another day.
  claim before save_table(station: whose, day: day) { whose == station and has_day(arrived, day) }
  claim before publish(list: now) {
    last read_list returned earlier and differs_only_for(earlier, now, station, arrived)
  }

  // No list is published unless all its new tables were saved.
  claim before publish { save_table never failed }
  claim before save_table { publish never called }

  // A table that leaves the list has first been marked, so that the sweep lets it linger.
  claim before publish(list: now) {
    last read_list returned earlier and any mark_replaced(_, marked) returned _ {
      every entry in earlier.entries { now.entries.has(entry) or marked.has(entry) }
    }
  }

  claim never uses files except [files.read, save_table, mark_replaced, publish]

  var list = read_list(saver.out), added = List<Entry>(), replaced = List<Entry>()
  spec was = list
  by_day = arrived.group_by(reading => reading.day())
  for day, readings in by_day {
    invariant save_table never failed
    invariant differs_only_for(was, list, station, arrived)
    invariant every had in was.entries { list.entries.has(had) or replaced.has(had) }
    invariant every stored: Stored {
      if agrees_with(stored) and coverage.is_exact(stored, was) {
        coverage.is_exact(stored, list) and every whose: Text, reading: Reading {
          coverage.covers(stored, list, whose, reading)
            == (coverage.covers(stored, was, whose, reading)
              or (whose == station and arrived.has(reading) and not _rest.has(reading.day())))
        }
      }
    }

    listed = list.of_day(station, day)
    entry = add_day(saver, edit list, station, day, readings, max_supplements) else continue
    if entry.kind is :whole { replaced.extend(listed) }
    added.push(entry)
  }

  mark_replaced(saver.out, replaced)

  // This is needed even if nothing was added. An earlier run may have been cut off after its list
  // became visible, but before it was durable.
  publish(saver, list)

  // Readers got the old list until now, however long that took. The first mark is for a kill here.
  mark_replaced(saver.out, replaced)
  added.sorted_by(entry => entry.day)
}

// The most that `add` takes for these days: a table for each, the tables' folders and a list.
pub fn slots_needed(out: io.Folder, station: Str, days: Set<time.Date>) -> spares.Count {
  folders = Set.of(days.map(day => listing.year_folder(station, day))).keys()
  missing = Set.of(folders.flat_map(folder => saving.missing_folders(out, folder)))
  spares.Count { files: days.size + 1, folders: missing.size }
}

spec fn has_day(arrived: [Reading], day: time.Date) -> Bool {
  any reading in arrived { reading.day() == day }
}

spec fn differs_only_for(was: Listing, now: Listing, station: Str, arrived: [Reading]) -> Bool {
  every entry: Entry {
    now.entries.has(entry) == was.entries.has(entry)
      or (entry.station == station and has_day(arrived, entry.day))
  }
}

// Saves the table that one day's readings call for, if any, and puts it in the list.
fn add_day(
  saver: Saver,
  edit list: Listing,
  station: Str,
  day: time.Date,
  arrived: [Reading],
  max_supplements: Size,
) -> Entry? {
  proved require every reading in arrived { reading.day() == day }
  claim if succeeds { save_table never failed }
  claim every stored: Stored {
    if succeeds and agrees_with(stored) { coverage.gains(stored, old list, list, station, arrived) }
  }

  claim every stored: Stored {
    if succeeds and agrees_with(stored) and coverage.is_exact(stored, old list) {
      coverage.is_exact(stored, list)
    }
  }

  claim if succeeds {
    every had in (old list).entries {
      list.entries.has(had)
        or (result is some(new) and new.kind == :whole and had.is_for(station, day))
    }
  }

  claim every entry: Entry {
    list.entries.has(entry) == (old list).entries.has(entry) or entry.is_for(station, day)
  }

  listed = list.of_day(station, day)
  has_room = listed.count(entry => entry.kind is :supplement) < max_supplements
  entry = match day_plan.plan(read_together(saver.out, listed), arrived, has_room) {
    :nothing_new => return none
    :supplement(late) => save_table(saver, station, day, :supplement, late)
    :whole_day(table) => save_table(saver, station, day, :whole, table)
  }

  list.add(entry)
  prove every stored: Stored {
    if agrees_with(stored) and coverage.is_exact(stored, old list) {
      coverage.is_exact(stored, list)
    }
  } by {
    prove stored.get(entry.path) is some(saved)
      and if entry.kind == :supplement {
        saved.readings.size > 0 and coverage.holds(stored, entry, saved.readings[0])
      }

    coverage.stays_exact(stored, old list, list, entry)
  }

  entry
}

fn save_table(saver: Saver, station: Str, day: time.Date, kind: Kind, table: Table) -> Entry {
  claim if succeeds {
    result.station == station and result.day == day and result.kind == kind
  }

  claim if succeeds {
    any Saver.save(_, path, bytes) returned _ {
      path == result.path and bytes == table.encode().bytes
    }
  }

  entry = Entry.describing(station, day, kind, table)
  saver.make_folders(listing.year_folder(station, day))
  saver.save(entry.path, table.encode())
  entry
}

// A replaced table stays for readers who have an older list. Its modification time says since when.
fn mark_replaced(out: io.Folder, entries: [Entry]) {
  claim if succeeds {
    every entry in entries { was_marked(entry) }
  }

  now = system.FileTime.of(Clock.now())
  for entry in entries {
    file_details.set_metadata(out, entry.path, modified: now)
    out.sync(entry.path)
  }
}

spec fn was_marked(entry: Entry) -> Bool {
  file_details.set_metadata(path: entry.path) returned _
    and io.Folder.sync(_, entry.path) returned _
}

pub fn read_history(out: io.Folder) -> History {
  text = out.read_text(history_name) catch io.Error { reason: :missing, .. } {
    return History.empty()
  }

  json.decode_saved<History>(text) catch e {
    fail Damaged { path: out.name_of(history_name), why: "{e}" }
  }
}

pub fn save_history(saver: Saver, history: History) {
  saver.save(history_name, "{json.encode(history)}\n")
}
