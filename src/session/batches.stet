// Merging one batch, and shelving one. Both take the same steps:
//
// 1. Pass over the files that are in an archive.
// 2. Read the others again, and keep those that are finished.
// 3. Begin a job, which has OUT remember the inbox and asks for a loan of the spares.
// 4. Do the job, which makes the files safe in OUT and then removes them.
// 5. Record each file's fate, and sync the removals.
//
// One difference in order matters. A merge reads first, since the readings decide how many slots it
// needs. A shelving begins first, and takes its turn at the shelf, so that it doesn't read its
// files in every round while a restore has the shelf. The turn needs the shelf's folder, and so the
// loan.
part of session

fn Session.merge(edit self, batch: Batch) {
  // Nothing is published from a file that may be half written.
  claim before merging.merge(originals: published) {
    every original in published { was_finished(original) }
  }

  // Nothing is removed on trust unless --trust-settle was given.
  claim before merging.merge(job: job) { job.trust_settle == (old @options).trust_settle }

  // Nor is anything published until OUT has accepted this inbox.
  claim before merging.merge { remembered_inboxes.remember returned _ }

  // Nothing is taken from an archive.
  claim before merging.merge(originals: published) {
    every original in published { was_outside_archives(pathnames.parent(original.path)) }
  }

  if not @options.picks(batch.station, batch.day) { return }
  clear = @outside_archives(batch.paths)
  originals = @read_finished_originals(batch, clear)
  if originals.is_empty() { return }

  days = if @options.only_day is some(day) { merging.Days.only(day) } else { :through(batch.day) }
  job = @begin_job(batch.station, out => merging.balance(out, batch.station, days, originals))
  outcome = merging.merge(@workspace, job, days, originals, @options.max_supplements)
  for problem in outcome.problems { @report(problem) }

  now = Clock.now()
  for at, original in originals {
    if not original.readings.is_empty() {
      @history.learn(batch.station, batch.day, original.stamp.arrived, now)
    }

    @record_fate(original.path, original.stamp, outcome.fates[at])
    if outcome.fates[at] is :has_other_days and days is :through(last) {
      later = original.readings.filter(reading => reading.day() > last)
      @backlog.wait_for(original.path, original.stamp, later)
    }
  }

  @sync_removals(batch.paths)
  for entry in outcome.added { announce_table(entry) }
}

// The batch's files leave the backlog, so that any which can't be merged or removed wait for the
// next survey, and aren't tried over and over.
fn Session.read_finished_originals(edit self, batch: Batch, clear: Set<Text>) -> List<Original> {
  var originals = List<Original>()
  for path in batch.paths {
    _ = @backlog.files.swap_remove(path)
    if not clear.has(pathnames.parent(path)) { continue }
    original = @read(path) else continue
    {
      if @check_finished(path, original.stamp) { originals.push(original) }
    } catch e {
      @report_unless_missing(e)
    }
  }

  originals
}

// A restore may be long, or suspended, and merging mustn't wait for it.
const wait_for_restore = 2s

fn Session.shelve(
  edit self,
  station: Str,
  batch: [Shelvable],
  edit damage: List<LogLine>,
) -> ShelfAttempt {
  // Nothing is shelved that may be half written, or that has changed since it came due.
  claim before shelving.shelve(files: shelved) {
    every file in shelved {
      any due in batch {
        due.path == file.path and Session.check_finished(_, due.path, due.stamp) returned true
      }
    }
  }

  // Nor is anything that was no longer refused when it was read again.
  claim before shelving.shelve(files: shelved) {
    every file in shelved {
      any shelving.read_refused returned found { found == file }
    }
  }

  // No more of a file is read than it had when it was refused.
  claim before shelving.read_refused(max_bytes: max_bytes) {
    any due in batch { max_bytes == due.stamp.size }
  }

  claim before shelving.shelve(job: job) { job.trust_settle == (old @options).trust_settle }

  claim before shelving.shelve { remembered_inboxes.remember returned _ }

  claim before shelving.shelve(files: shelved) {
    every file in shelved { was_outside_archives(pathnames.parent(file.path)) }
  }

  clear = @outside_archives(batch.map(due => due.path))
  if clear.is_empty() { return :done(removed: 0) }

  job = @begin_job(station, out => shelving.balance(out, batch.size))
  shelf.prepare(job.saver(@workspace))
  turn = shelf.take_turn(@workspace.out, wait_for_restore) else return :shelf_in_use
  (files, stamps) = @read_finished_refused(batch, clear)
  if files.is_empty() { return :done(removed: 0) }

  fates = shelving.shelve(@workspace, job, turn, files, edit damage)
  for at, file in files { @record_fate(file.path, stamps[at], fates[at]) }
  @sync_removals(files.map(file => file.path))
  :done(removed: fates.count(fate => fate is :removed))
}

// Returns the files that are still refused, and each one's stamp. They stay in the backlog, so that
// one which can't be shelved isn't reported as refused again.
fn Session.read_finished_refused(
  edit self,
  batch: [Shelvable],
  clear: Set<Text>,
) -> (List<Refused>, List<Stamp>) {
  var files = List<Refused>(), stamps = List<Stamp>()
  for due in batch {
    if not clear.has(pathnames.parent(due.path)) { continue }
    {
      if shelving.read_refused(@workspace.inbox, due.path, due.stamp.size) is some(file) {
        if @check_finished(due.path, due.stamp) {
          files.push(file)
          stamps.push(due.stamp)
        }
      } else {
        _ = @backlog.files.swap_remove(due.path)
      }
    } catch e {
      if e.reason is not (:too_large | :changed) { @report_unless_missing(e) }
    }
  }

  (files, stamps)
}

// A job changes nothing in OUT before this. `balance` is given OUT, and says what the job would do
// to the disk's slots.
fn Session.begin_job(
  edit self,
  station: Str,
  balance: fn(io.Folder) -> Balance fails io.Error,
) -> Job {
  @workspace.remember_inbox()
  held = @reserve()
  Job { station, loan: held.loan_for(balance(@workspace.out)), trust_settle: @options.trust_settle }
}

fn Session.record_fate(edit self, path: Str, stamp: Stamp, fate: Fate) {
  match fate {
    :removed => _ = @backlog.files.swap_remove(path)
    :changed => Log.line("{@workspace.inbox.name_of(path)} changed after it was read, so it stays")
    :maybe_open => @backlog.set_aside(path, stamp)
    :has_other_days => {}
    :stuck(why) => @report("can't remove {@workspace.inbox.name_of(path)}: {why}")
  }
}

fn Session.sync_removals(edit self, paths: [Text]) {
  inbox.sync_removals(@workspace.inbox, paths) catch e { @report("{e}") }
}
