// Removes the tables that the list no longer needs.
//
// Being unlisted isn't enough. The list may have been put back from a backup, or a merge may have
// been killed before it published, and then a table can hold the only copy of a reading.
import file_trees
import io
import time
import ./archive
import ./coverage { Stored }
import ./listing { Entry, Listing }
import ./tables { Table }

pub data NotCovered { path: Text }

pub NotCovered is Shown {
  fn text(self) -> LogLine {
    "{@path} is kept, since it has readings that no listed table has"
  }
}

// Removes what has been unlisted for `linger`, and returns the problems that it met.
pub fn sweep(out: io.Folder, linger: Duration, now: Moment) -> List<LogLine> {
  // Nothing is removed until a list that doesn't name it is durable, and the list isn't changed.
  claim before io.Folder.remove(_, removed, _) {
    last archive.read_list returned durable
      and archive.sync_list returned _
      and every entry in durable.entries { entry.path != removed }
  }

  claim before archive.read_list(_) { archive.sync_list never called }

  claim before remove_if_covered(list: judged_by) {
    last archive.read_list returned durable and judged_by == durable
  }

  claim never uses files except [files.read, io.Folder.sync, io.Folder.remove]

  if not out.exists(listing.tables_folder) { return [] }
  list = archive.read_list(out)
  listed = Set.of(list.entries.map(entry => entry.path))
  unlisted = out.walk(listing.tables_folder, enter: _ => true).filter(file => {
    file.stat.kind is :file
      and not listed.has("{listing.tables_folder}/{file.name}")
      and now - file.stat.modified.moment() >= linger
  })

  if unlisted.is_empty() { return [] }

  // The list that was read may not be durable yet, if the last merge was cut off. Saving it again
  // would take a free slot.
  archive.sync_list(out)
  var problems = List<LogLine>()
  for file in unlisted {
    [station, _, name] = file.name.split('/').list() else continue
    path = "{listing.tables_folder}/{file.name}"
    {
      if file_trees.is_unfinished(name) {
        out.remove(path)
      } else if listing.day_of_table(name) is some(day) {
        remove_if_covered(out, list, station, day, path)
      }
    } catch e {
      problems.push("{e}")
    }
  }

  problems
}

fn remove_if_covered(out: io.Folder, list: Listing, station: Str, day: time.Date, path: Str) {
  claim before io.Folder.remove(_, removed, _) {
    removed == path
      and last read_own_table(path: checked) returned some(table)
      and checked == path
      and last archive.read_together returned published
      and every reading in table.readings { published.readings.has(reading) }
  }

  // Each of its readings is in a table that this list has for the same station.
  claim before io.Folder.remove {
    last read_own_table returned some(table) and every stored: Stored {
      if archive.agrees_with(stored) {
        every reading in table.readings { coverage.covers(stored, list, station, reading) }
      }
    }
  }

  table = read_own_table(out, station, day, path) else return
  published = Set.of(archive.read_together(out, list.of_day(station, day)).readings)
  if not table.readings.all(reading => published.has(reading)) {
    fail NotCovered { path: out.name_of(path) }
  }

  out.remove(path)
}

// Returns none for a file that this program didn't write, such as someone's copy of a table.
fn read_own_table(out: io.Folder, station: Str, day: time.Date, path: Str) -> Table? {
  table = try Table.decode(try out.read(path).utf8())
  if Entry.describing(station, day, :whole, table).path == path { table } else { none }
}
