// What's been learned about each station. A day's lateness is how long after its end its last file
// arrived.
import json { Json }
import time

const days_remembered = 28
const days_needed = 3

// This stands in for the usual lateness of a station that's too new to have one.
pub const first_guess = 6h

pub type History { stations: Map<Text, Map<time.Date, time.Seconds>> = Map() }

pub History is Json { is_saved = true }

pub fn History.empty() -> History { History {} }

pub fn end_of(day: time.Date) -> Moment { day.start_of_day() + 24h }

// A day that isn't over says nothing about lateness. If those were kept, a tower whose clock ran
// years ahead would push all its real days out.
pub fn History.learn(edit self, station: Str, day: time.Date, arrived: Moment, now: Moment) {
  if now < end_of(day) { return }

  edit days = @stations.get_or_insert(station, Map())
  edit late = days.get_or_insert(day, 0s)
  late = max(late, Duration.from_seconds((arrived - end_of(day)).seconds()))
  if days.size > days_remembered and days.keys().min() is some(oldest) {
    days.retain((other, _) => other != oldest)
  }
}

pub fn History.usual(self, station: Str) -> Duration? {
  days = try @stations.get(station)
  if days.size < days_needed { return none }
  upper_quartile(days.map((_, late) => late))
}

// Three days in four are no later than this, so one outage or a few stragglers don't move it.
fn upper_quartile(take days: List<Duration>) -> Duration {
  require days.size > 0

  days.sort()
  days[(3 * days.size).ceil_div(4) - 1]
}
