// The originals that are waiting, by station and day. This only guides when files are merged. A
// merge reads them again, so nothing is lost if it's out of date.
import time
import ./inbox { Stamp }
import ./readings { Reading }
import ./schedule { Arrivals, Shelvable }

// A file that spans several days is merged with its first and with its last. Waiting for each day
// between would read a long file over and over.
pub type State =
  | waiting(first: time.Date, last: time.Date)
  | shelvable    // it's refused for its contents
  | unshelvable  // it's refused, and its size or its name keeps it off the shelf
  | maybe_open   // Linux can't say whether it's still being written

pub data Known { stamp: Stamp, state: State }

pub type Backlog { pub files: Map<Text, Known> = Map() }

// A file with no readings is removed along with those of the day when it arrived.
pub fn Backlog.wait_for(edit self, path: Str, stamp: Stamp, readings: [Reading]) {
  state: State = if readings.min() is some(first) and readings.max() is some(last) {
    :waiting(first: first.day(), last: last.day())
  } else {
    :waiting(first: time.date(stamp.arrived), last: time.date(stamp.arrived))
  }

  @files[path] = Known { stamp, state }
}

// Such a file is in no batch, so it neither hastens nor delays the other files of its day.
pub fn Backlog.set_aside(edit self, path: Str, stamp: Stamp) {
  @files[path] = Known { stamp, state: :maybe_open }
}

pub fn Backlog.maybe_open(self) -> List<Text> {
  @files.filter_map((path, known) => if known.state is :maybe_open { path } else { none })
}

pub fn Backlog.shelvable(self) -> List<Shelvable> {
  @files.filter_map((path, known) => {
    if known.state is :shelvable { Shelvable { path, stamp: known.stamp } } else { none }
  })
}

// The files that wait for one day of one station.
pub type Batch {
  pub readonly station: Text,
  pub readonly day: time.Date,
  pub readonly paths: List<Text>,
  pub readonly arrivals: Arrivals,
  carried_over: Set<Text> = Set(),  // the paths that have readings of earlier days too
}
  claim every path in @paths { inbox.station_of(path) == @station }

// Parts that can be merged even if an earlier day's table stops the whole: the files that don't
// need one, and then each of the others alone. There are none if they'd be the same batch.
pub fn Batch.parts(self) -> List<Batch> {
  if @carried_over.is_empty() or @paths.size == 1 { return [] }
  var parts: List<Batch> = [@without_earlier_days()]
  for path in @paths {
    if @carried_over.has(path) {
      parts.push(Batch { station: @station, day: @day, paths: [path], arrivals: @arrivals })
    }
  }

  parts
}

fn Batch.with_earlier_days(self) -> Batch {
  Batch { ..self, paths: @paths.filter(path => @carried_over.has(path)) }
}

fn Batch.without_earlier_days(self) -> Batch {
  Batch { ..self, paths: @paths.filter(path => not @carried_over.has(path)), carried_over: Set() }
}

// An order for when file slots are short. A day takes one table however many files it frees, so
// the fullest go first. A file with earlier days may need a table for each, so those go last.
pub fn fullest_first(batches: [Batch]) -> List<Batch> {
  claim every batch in batches {
    every path in batch.paths {
      any piece in result { piece.day == batch.day and piece.paths.has(path) }
    }
  }

  one_day = batches.map(batch => batch.without_earlier_days())
  one_day.sorted_by(batch => -batch.paths.size) + batches.map(batch => batch.with_earlier_days())
}

// The batch has this file, and its arrivals span the file's.
spec fn Batch.covers(self, path: Text, day: time.Date, arrived: Moment) -> Bool {
  @day == day and @paths.has(path) and @arrivals.first <= arrived <= @arrivals.last
}

// Returns the batches, oldest day first.
pub fn Backlog.batches(self) -> List<Batch> {
  // No waiting file is left out, and newer files never make its batch look younger than it is.
  claim every path, known in @files {
    if known.state is :waiting(first, last) {
      (any batch in result { batch.covers(path, first, known.stamp.arrived) })
        and any batch in result { batch.covers(path, last, known.stamp.arrived) }
    }
  }

  var by_day = Map<(time.Date, Text), Batch>()
  for path, known in @files {
    invariant is_filed_right(by_day)
    invariant every done, had in @files {
      if not _rest.has(done) and had.state is :waiting(first, last) {
        is_filed(by_day, done, first, had.stamp.arrived)
          and is_filed(by_day, done, last, had.stamp.arrived)
      }
    }

    :waiting(first, last) = known.state else continue
    file(edit by_day, path, first, known.stamp.arrived, is_carried_over: false)
    if last != first {
      file(edit by_day, path, last, known.stamp.arrived, is_carried_over: true)
    }
  }

  by_day.values().sorted_by(batch => (batch.day, batch.station[..]))
}

type ByDay = Map<(time.Date, Text), Batch>

fn file(edit by_day: ByDay, path: Text, day: time.Date, arrived: Moment, is_carried_over: Bool) {
  proved require is_filed_right(by_day)
  claim is_filed_right(by_day) and is_filed(by_day, path, day, arrived)
  claim every other: Text, on: time.Date, at: Moment {
    if is_filed(old by_day, other, on, at) { is_filed(by_day, other, on, at) }
  }

  station = inbox.station_of(path)
  edit batch = by_day.get_or_insert_by((day, station), () => {
    Batch { station, day, paths: [], arrivals: Arrivals { first: arrived, last: arrived } }
  })

  batch.paths.push(path)
  if is_carried_over { batch.carried_over.add(path) }
  batch.arrivals.first = min(batch.arrivals.first, arrived)
  batch.arrivals.last = max(batch.arrivals.last, arrived)
}

spec fn is_filed(by_day: ByDay, path: Text, day: time.Date, arrived: Moment) -> Bool {
  by_day.get((day, inbox.station_of(path))) is some(batch) and batch.covers(path, day, arrived)
}

spec fn is_filed_right(by_day: ByDay) -> Bool {
  every key, batch in by_day { key == (batch.day, batch.station) }
}
