// The originals that are waiting, by station and day. This only guides when files are merged. A
// merge reads them again, so nothing is lost if it's out of date.
import time
import ./inbox { Stamp }
import ./readings { Reading }
import ./schedule { Arrivals }

// A file that spans several days is merged with its first and with its last. Waiting for each day
// between would read a long file over and over.
pub type State = waiting(first: time.Date, last: time.Date) | refused

pub data Known { stamp: Stamp, state: State }

pub type Backlog { pub files: Map<Text, Known> = Map() }

// A file with no readings is removed along with those of the day when it arrived.
pub fn Backlog.wait_for(edit self, path: Str, stamp: Stamp, readings: [Reading]) {
  state: State = if readings.min() is some(first) and readings.max() is some(last) {
    :waiting(first: first.day(), last: last.day())
  } else {
    :waiting(first: time.date(stamp.arrived), last: time.date(stamp.arrived))
  }

  @files[path] = Known { stamp, state }
}

// The files that wait for one day of one station.
pub data Batch { station: Text, day: time.Date, paths: List<Text>, arrivals: Arrivals }

// Returns the batches, oldest day first.
pub fn Backlog.batches(self) -> List<Batch> {
  var by_day = Map<(time.Date, Text), Batch>()
  for path, known in @files {
    :waiting(first, last) = known.state else continue
    station = inbox.station_of(path)
    arrived = known.stamp.arrived
    for day in Set.of([first, last]) {
      edit batch = by_day.get_or_insert_by((day, station), () => {
        Batch { station, day, paths: [], arrivals: Arrivals { first: arrived, last: arrived } }
      })

      batch.paths.push(path)
      batch.arrivals.first = min(batch.arrivals.first, arrived)
      batch.arrivals.last = max(batch.arrivals.last, arrived)
    }
  }

  by_day.values().sorted_by(batch => (batch.day, batch.station[..]))
}
