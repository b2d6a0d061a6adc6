// One run of `watch` or `merge`. It keeps track of the inbox, and decides what to merge and shelve,
// which the modules merging and shelving then do. A problem with one file or one day is reported,
// and doesn't hold up the others.
part session/surveying, session/vetting, session/rounds, session/batches, session/reporting

import io
import system
import time
import ./archive
import ./backlog { Backlog, Batch, Known, State }
import ./folders
import ./inbox { Fate, Stamp }
import ./jobs { Job }
import ./lateness { History }
import ./listing { Entry }
import ./merging { Original }
import ./other_archives
import ./pathnames
import ./readings
import ./remembered_inboxes
import ./saving { Saver }
import ./schedule { Policy, Shelvable }
import ./shelf { Refused }
import ./shelving
import ./shortage
import ./spares { Balance }
import ./sweeping
import ./workspace { Workspace }

pub type Megabytes = Int where 1 <= it <= 1_000_000

pub data Options {
  policy: Policy,
  max_supplements: Size,
  linger: Duration,
  min_free_slots: shortage.Percent,
  max_file_mb: Megabytes,
  trust_settle: Bool = false,  // for the files of which Linux can't say whether they're open
  only_station: Text? = none,
  only_day: time.Date? = none,
}

fn Options.picks(self, station: Str, day: time.Date) -> Bool {
  (@only_station is none or @only_station == station) and (@only_day is none or @only_day == day)
}

pub type Session {
  pub readonly workspace: Workspace,
  options: Options,
  history: History,
  backlog: Backlog = Backlog {},
  last_reported: Map<Text, MonotonicTime> = Map(),  // by station, for files that may be open
  put_off: Set<Text> = Set(),  // the files that aren't shelved until their next event or survey
  said: Set<Text> = Set(),  // what's been said of the shelf and of archives since the last survey
  pub readonly has_met_problem: Bool = false,
}

pub fn Session.open(inbox_path: Path, out_path: Path, options: Options) -> Session {
  workspace = Workspace.open(inbox_path, out_path)
  archive.prepare(workspace.out)
  history = archive.read_history(workspace.out)
  _ = spares.reserve(workspace.out)
  var work = Session { workspace, options, history }

  // A full disk doesn't stop the start, since each merge and each shelving tries this again.
  work.workspace.remember_inbox() catch io.Error(e) { work.report("{e}") }
  work
}

// Fails if the folders can no longer be used. A disk that merely doesn't answer may come back.
pub fn Session.check_folders(edit self) {
  @workspace.check() catch io.Error(e) { @report("{e}") }
}

// Makes any spares that are missing, and returns how many OUT then holds.
fn Session.reserve(edit self) -> spares.Count {
  spares.reserve(@workspace.out) catch e {
    @report("{e}")
    spares.Count {}
  }
}

pub fn Session.sweep(edit self) {
  problems = sweeping.sweep(@workspace.out, @options.linger, Clock.now()) catch e {
    return @report("{e}")
  }

  for problem in problems { @report(problem) }
  _ = @reserve()
}
