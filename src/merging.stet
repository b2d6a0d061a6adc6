// One merge: the readings are published, and only then are their files removed.
import io
import time
import ./archive
import ./folders
import ./inbox { Fate, Stamp }
import ./jobs { Job }
import ./listing { Entry }
import ./readings { Reading }
import ./spares
import ./workspace { Workspace }

pub type Original {
  pub readonly path: Text,
  pub readonly stamp: Stamp,
  pub readonly contents: List<u8>,
  pub readonly readings: List<Reading>,
}
  // The readings that get published are those of the very bytes that are checked before a removal.
  claim readings.parse(@contents) == @readings

pub fn Original.read(from: io.Folder, path: Str, stamp: Stamp, max_bytes: Int) -> Original {
  claim if succeeds {
    result.path == path and any io.Folder.read(_, name, _) returned bytes {
      name == path and bytes == result.contents
    }
  }

  contents = from.read(path, max_bytes)
  Original { path, stamp, readings: readings.parse(contents), contents }
}

// There's a fate for each original, in order.
pub data Outcome { added: List<Entry>, fates: List<Fate>, problems: List<LogLine> }

pub type Days = through(time.Date) | only(time.Date)

fn Days.has(self, day: time.Date) -> Bool {
  match self {
    :through(last) => day <= last
    :only(picked) => day == picked
  }
}

// Publishes the originals' readings of these days.
pub fn merge(
  workspace: Workspace,
  job: Job,
  days: Days,
  originals: [Original],
  max_supplements: Size,
) -> Outcome {
  proved require every original in originals { inbox.station_of(original.path) == job.station }

  // A file is only offered for removal once all the readings in it have been published, as its own
  // station's. With a picked day, the other days' may be found in the list, once that's been saved.
  claim before inbox.remove_if_unchanged(path: path, safe: merged) {
    any archive.add(station: whose, arrived: published) returned _ {
      any original in originals {
        original.path == path
          and whose == inbox.station_of(path)
          and original.contents == merged
          and every reading in original.readings {
            published.has(reading) or (days is :only(_) and was_found_listed(whose, reading))
          }
      }
    }
  }

  claim before archive.find_listed { archive.add returned _ }

  // And once it's been seen, after that, that they went where readers look.
  claim before inbox.remove_if_unchanged { folders.check_in_place returned _ }
  claim before folders.check_in_place { archive.add returned _ }

  claim before inbox.remove_if_unchanged(trust_settle: is_trusted) {
    is_trusted == job.trust_settle
  }

  // Nothing is published for a station unless one of its own files had it.
  claim before archive.add(station: whose, arrived: published) {
    every reading in published {
      any original in originals {
        whose == inbox.station_of(original.path) and original.readings.has(reading)
      }
    }
  }

  // With a picked day, all of its readings are published, and no others.
  claim before archive.add(station: whose, arrived: published) {
    whose == job.station
      and if days is :only(day) {
        (every reading in published { reading.day() == day }) and every original in originals {
          every reading in original.readings {
            if reading.day() == day { published.has(reading) }
          }
        }
      }
  }

  arrived = originals.flat_map(original => original.readings).filter(one => days.has(one.day()))
  added = archive.add(job.saver(workspace), job.station, arrived, max_supplements)

  // Earlier runs may have published a file's other days, and then this is the last that it needs.
  var listed = Set<Reading>(), problems = List<LogLine>()
  if days is :only(day) {
    others = originals.flat_map(original => original.readings.filter(one => one.day() != day))
    listed = archive.find_listed(workspace.out, job.station, others, edit problems)
  }

  fates = jobs.remove_each(workspace, originals.size, edit problems, at => {
    original = originals[at]
    if original.readings.all(one => days.has(one.day()) or listed.has(one)) {
      job.remove(workspace, original.path, original.contents)
    } else {
      :has_other_days
    }
  })

  Outcome { added, fates, problems }
}

// What merging these originals would do to the disk's slots.
pub fn balance(out: io.Folder, station: Str, days: Days, originals: [Original]) -> spares.Balance {
  var published = Set<time.Date>(), staying = Set<Text>()
  for original in originals {
    for reading in original.readings {
      day = reading.day()
      if days.has(day) { published.add(day) } else { staying.add(original.path) }
    }
  }

  needs = archive.slots_needed(out, station, published)
  spares.Balance { needs, frees: originals.size - staying.size }
}

spec fn was_found_listed(station: Str, reading: Reading) -> Bool {
  any archive.find_listed(station: whose) returned found { whose == station and found.has(reading) }
}
