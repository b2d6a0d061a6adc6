// dayfold folds the towers' small files into sorted daily tables.
import cli
import io
import time
import ./archive
import ./inbox
import ./lateness
import ./merging
import ./packs
import ./remembered_inboxes
import ./reports
import ./restoring
import ./schedule { Policy, Wait }
import ./session { Megabytes, Session }
import ./shelf
import ./shelving
import ./shortage { Percent }
import ./spares
import ./sweeping
import ./watcher { Interval }

// There's no way around the claims of the functions that remove and publish.
claim never uses inbox.remove_if_unchanged except [merging.merge, shelving.shelve]
claim never uses packs.save except [shelf.add, shelf.take_off]
claim never uses shelf.take_off except [restoring.restore]

claim never uses files except [
  files.read,
  io.Folder.open_to_edit,
  io.Folder.open_or_create,
  io.Folder.lock,
  io.Folder.sync,
  io.Folder.remove_folder_if_empty,
  archive.prepare,
  archive.add,
  archive.save_history,
  inbox.remove_if_unchanged,
  remembered_inboxes.remember,
  packs.save,
  restoring.put,
  shelf.prepare,
  shelf.take_off,
  shelf.take_turn,
  spares.reserve,
  sweeping.sweep,
]

// Folds small sensor files into sorted daily tables.
type Command =
  | watch(inbox: cli.File, out: cli.File, Watching, Tuning)  // keep merging days as they come due
  | merge(inbox: cli.File, out: cli.File, Merging, Tuning)  // merge the days that are due, and exit
  | show(out: cli.File, Selection)  // print the published readings
  | status(out: cli.File)  // print a summary of each station
  | shelf(out: cli.File, Picking)  // print the refused files that have been shelved
  | restore(out: cli.File, dir: cli.File, Picking)  // move shelved files to their paths below DIR

Command is cli.Cli

data Tuning {
  settle: Wait = 10m,            // how long a day has to get no new file before it's merged
  max_wait: Wait = 72h,          // the most lateness to wait for after a day's end
  linger: Wait = 24h,            // how long to keep a replaced table, or an empty dated folder
  shelve_after: Wait = 72h,      // how long a refused file stays unchanged before it's shelved
  max_supplements: Size = 4,     // rewrite a day rather than give it more supplements than this
  min_free_slots: Percent = 5,   // merge early when fewer file slots than this are free
  max_file_mb: Megabytes = 100,  // refuse a file of more megabytes than this
  trust_settle: Bool,            // if Linux can't say whether a file is open, go by --settle
}

data Watching {
  rescan: Interval = 10m,  // how often to look through the whole inbox
}

data Merging {
  now: Bool,        // merge every finished file, whether or not its day is due
  station: Text?,   // only this station's
  day: time.Date?,  // only this day's readings, with nothing shelved
}

data Selection {
  station: Text?,   // only this station's
  day: time.Date?,  // only this day's
}

data Picking {
  under: Text?,  // only this file, or those below this folder, by its path within the inbox
}

Tuning is cli.Cli { min_free_slots as "--min-free-slots PERCENT" }
Watching is cli.Cli
Merging is cli.Cli { station as "--station NAME", day as "--day YYYY-MM-DD" }
Selection is cli.Cli { station as "--station NAME", day as "--day YYYY-MM-DD" }
Picking is cli.Cli { under as "--under PATH" }

fn Tuning.options(
  self,
  only_station: Text? = none,
  only_day: time.Date? = none,
) -> session.Options {
  session.Options {
    policy: Policy { settle: @settle, max_wait: @max_wait, shelve_after: @shelve_after },
    max_supplements: @max_supplements,
    linger: @linger,
    min_free_slots: @min_free_slots,
    max_file_mb: @max_file_mb,
    trust_settle: @trust_settle,
    only_station,
    only_day,
  }
}

spec fn is_picked(command: Command, station: Str, day: time.Date) -> Bool {
  if command is :merge(_, _, asked, _) {
    (if asked.station is some(name) { station == name })
      and if asked.day is some(date) { day == date }
  }
}

fn run(command: Command) -> u8 {
  // Nothing is published, and no lateness is learned, for a station or a day that wasn't picked.
  claim before archive.add(station: station, arrived: published) {
    every reading in published { is_picked(command, station, reading.day()) }
  }

  claim before lateness.History.learn(station: station, day: day) {
    is_picked(command, station, day)
  }

  // With --day, nothing is shelved.
  claim if command is :merge(_, _, asked, _) and asked.day is not none {
    shelving.shelve never called
  }

  match command {
    :watch(from, out, watching, tuning) => {
      var work = Session.open(from.path(), out.path(), tuning.options())

      // This is how often it asks which days are due.
      tick = min(max(tuning.settle, 1s), min(watching.rescan, 1m))
      watcher.run(edit work, tick, watching.rescan)
      0
    }
    :merge(from, out, asked, tuning) => {
      var work = Session.open(from.path(), out.path(), tuning.options(asked.station, asked.day))
      work.survey()
      if asked.now { work.merge_all() } else { work.merge_due() }
      work.report_maybe_open()
      work.sweep()
      if work.has_met_problem { 1 } else { 0 }
    }
    :status(out) => {
      folder = io.Folder.open_to_read(out.path())
      contents = shelf.read(folder)
      io.write_stdout(reports.status(folder, contents.entries()))
      report_all(contents.problems)
    }
    :shelf(out, only) => {
      contents = shelf.read(io.Folder.open_to_read(out.path())).under(only.under)
      io.write_stdout(reports.shelf(contents.entries()))
      report_all(contents.problems)
    }
    :restore(out, dir, only) => {
      outcome = restoring.restore(out.path(), dir.path(), only.under)
      code = report_all(outcome.problems)
      io.write_stdout("{outcome.count.with_noun("file", "files")} restored\n")
      code
    }
    :show(out, only) => {
      folder = io.Folder.open_to_read(out.path())
      io.with_stdout(add => reports.show(folder, only.station, only.day, add))
      0
    }
  }
}

// Returns the exit code.
fn report_all(problems: [LogLine]) -> u8 {
  for problem in problems { Log.line(problem) }
  if problems.is_empty() { 0 } else { 1 }
}

fn main() -> u8 {
  command = cli.read<Command>("dayfold") catch e { return cli.report(e) }
  run(command) catch e { io.report(1, "dayfold: {e}") }
}
