// When a day's waiting files are worth merging, and when refused ones are shelved.
import time
import ./inbox { Stamp }
import ./lateness
import ./shortage

pub type Wait = Duration where 0s <= it <= 8760h

pub data Policy {
  settle: Wait,        // how long nothing has to arrive, so that a burst of files makes one table
  max_wait: Wait,      // the most lateness that's waited for
  shelve_after: Wait,  // how long a refused file is left to be mended
}

pub data Arrivals { first: Moment, last: Moment }

// A file's time can be in the future, if the clock has been put back since. Such a file counts as
// old, or it would wait until the clock caught up.
pub fn age(arrived: Moment, now: Moment) -> Duration { max(now - arrived, arrived - now) }

pub fn Policy.is_due(
  self,
  day: time.Date,
  arrivals: Arrivals,
  usual: Duration,
  now: Moment,
) -> Bool {
  // No file waits forever, whatever its day, and however many more keep arriving.
  claim if now - arrivals.first >= 24h + @max_wait + @settle { result }

  // An ordinary day isn't merged while its files are still expected.
  claim if day.start_of_day() <= arrivals.first <= now and usual <= @max_wait {
    if now < day.start_of_day() + 24h + usual { not result }
  }

  // Once they're no longer expected, and have stopped arriving, it is.
  claim if now >= day.start_of_day() + 24h + usual + @settle and now - arrivals.last >= @settle {
    result
  }

  is_complete = now >= lateness.end_of(day) + min(usual, @max_wait) + @settle
  is_quiet = age(arrivals.last, now) >= @settle
  is_overdue = age(arrivals.first, now) >= 24h + @max_wait + @settle
  (is_complete and is_quiet) or is_overdue
}

// A file that's refused for its contents, and waits in the inbox until it's due for the shelf.
pub data Shelvable { path: Text, stamp: Stamp }

// Picks from one station's files.
pub fn Policy.due_for_shelf(
  self,
  refused: [Shelvable],
  is_short: Bool,
  now: Moment,
) -> List<Shelvable> {
  // No file is left for longer than --shelve-after, and none goes sooner unless slots are short.
  claim every file in refused {
    if now - file.stamp.arrived >= @shelve_after { result.has(file) }
  }

  claim every file in result {
    refused.has(file)
      and if file.stamp.arrived <= now {
        now - file.stamp.arrived >= @shelve_after
          or (is_short and refused.size >= 60 and now - file.stamp.arrived >= @settle)
      }
  }

  settled = refused.count(file => age(file.stamp.arrived, now) >= @settle)
  is_pressed = is_short and settled >= shortage.worth_merging_early
  wait = if is_pressed { min(@settle, @shelve_after) } else { @shelve_after }
  refused.filter(file => age(file.stamp.arrived, now) >= wait)
}
