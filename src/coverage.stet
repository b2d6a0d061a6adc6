// What a reader gets from a list, in terms that claims can use. None of this is built.
import ./listing { Entry, Listing }
import ./readings { Reading }
import ./tables { Table }

// The table that's at each path.
pub type Stored = Map<Text, Table>

pub spec fn holds(stored: Stored, entry: Entry, reading: Reading) -> Bool {
  stored.get(entry.path) is some(table) and table.readings.has(reading)
}

pub spec fn covers(stored: Stored, list: Listing, station: Str, reading: Reading) -> Bool {
  any entry in list.entries { entry.station == station and holds(stored, entry, reading) }
}

// Each reading is listed just once, under its own day, and in one table with all its rivals.
pub spec fn is_exact(stored: Stored, list: Listing) -> Bool {
  list.has_no_repeats() and has_right_days(stored, list) and has_no_overlap(stored, list)
}

spec fn has_right_days(stored: Stored, list: Listing) -> Bool {
  every entry in list.entries {
    every reading: Reading {
      if holds(stored, entry, reading) { reading.day() == entry.day }
    }
  }
}

spec fn has_no_overlap(stored: Stored, list: Listing) -> Bool {
  every one in list.entries {
    every other in list.entries {
      if one != other and one.station == other.station and one.day == other.day {
        are_apart(stored, one, other)
      }
    }
  }
}

// No sensor has a reading for the same instant in both tables.
spec fn are_apart(stored: Stored, one: Entry, other: Entry) -> Bool {
  every a: Reading, b: Reading {
    if holds(stored, one, a) and holds(stored, other, b) {
      a.time != b.time or a.sensor != b.sensor
    }
  }
}

// `now` covers all that `was` did, and these readings of this station, and nothing else.
pub spec fn gains(
  stored: Stored,
  was: Listing,
  now: Listing,
  station: Str,
  arrived: [Reading],
) -> Bool {
  every whose: Text, reading: Reading {
    covers(stored, now, whose, reading)
      == (covers(stored, was, whose, reading) or (whose == station and arrived.has(reading)))
  }
}

// A table may be listed if it has just its own day's readings. A supplement also has to have
// something new, and no repeat or rival of a reading that's listed for its day.
pub spec fn fits(stored: Stored, list: Listing, new: Entry) -> Bool {
  (every reading: Reading {
    if holds(stored, new, reading) { reading.day() == new.day }
  })
    and if new.kind == :supplement {
      (any reading: Reading { holds(stored, new, reading) }) and every had in list.entries {
        if had.station == new.station and had.day == new.day { are_apart(stored, new, had) }
      }
    }
}

pub proof fn starts_exact(stored: Stored) { claim is_exact(stored, Listing.empty()) }

pub proof fn stays_exact(stored: Stored, was: Listing, now: Listing, new: Entry) {
  require is_exact(stored, was), fits(stored, was, new), now.is_after_adding(was, new)
  claim is_exact(stored, now)

  // A supplement can't be listed already, or it would overlap with itself.
  prove new.kind == :whole or not was.entries.has(new)
  prove has_right_days(stored, now)
}
