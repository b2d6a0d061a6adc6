// Keeps track of the inbox, and merges its batches and shelves its refused files. A problem with
// one file or one day is reported, and doesn't hold up the others.
import io
import system
import time
import ./archive
import ./backlog { Backlog, Batch, Known, State }
import ./folders
import ./inbox { Fate, Stamp }
import ./jobs { Job }
import ./lateness { History }
import ./listing { Entry }
import ./merging { Original }
import ./other_archives
import ./pathnames
import ./readings
import ./remembered_inboxes
import ./saving { Saver }
import ./schedule { Policy, Shelvable }
import ./shelf { Refused }
import ./shelving
import ./shortage
import ./spares { Balance }
import ./sweeping
import ./workspace { Workspace }

pub type Megabytes = Int where 1 <= it <= 1_000_000

pub data Options {
  policy: Policy,
  max_supplements: Size,
  linger: Duration,
  min_free_slots: shortage.Percent,
  max_file_mb: Megabytes,
  trust_settle: Bool = false,  // for the files of which Linux can't say whether they're open
  only_station: Text? = none,
  only_day: time.Date? = none,
}

fn Options.picks(self, station: Str, day: time.Date) -> Bool {
  (@only_station is none or @only_station == station) and (@only_day is none or @only_day == day)
}

pub type Session {
  pub readonly workspace: Workspace,
  options: Options,
  history: History,
  backlog: Backlog = Backlog {},
  last_reported: Map<Text, MonotonicTime> = Map(),  // by station, for files that may be open
  put_off: Set<Text> = Set(),  // the files that aren't shelved until their next event or survey
  said: Set<Text> = Set(),  // what's been said of the shelf and of archives since the last survey
  pub readonly has_met_problem: Bool = false,
}

pub fn Session.open(inbox_path: Path, out_path: Path, options: Options) -> Session {
  workspace = Workspace.open(inbox_path, out_path)
  archive.prepare(workspace.out)
  history = archive.read_history(workspace.out)
  _ = spares.reserve(workspace.out)
  var work = Session { workspace, options, history }

  // A full disk doesn't stop the start, since each merge and each shelving tries this again.
  work.workspace.remember_inbox() catch io.Error(e) { work.report("{e}") }
  work
}

// Fails if the folders can no longer be used. A disk that merely doesn't answer may come back.
pub fn Session.check_folders(edit self) {
  @workspace.check() catch io.Error(e) { @report("{e}") }
}

// Looks through the inbox, or the picked station, and reads the files that are new or have changed.
// It also removes the dated folders that have stayed empty, since they take up file slots too.
pub fn Session.survey(edit self) {
  earlier = replace(edit @backlog, Backlog {})
  @put_off.clear()
  @said.clear()
  var unread = List<Text>()
  search = inbox.each_original(@workspace.inbox, @options.only_station, (path, stamp) => {
    if earlier.files.get(path) is some(known) and known.stamp == stamp {
      @backlog.files[path] = known
    } else {
      unread.push(path)
    }
  }) catch e {
    return @report("{e}")
  }

  for failure in search.failures { @report("{failure}") }
  for folder in search.archives { @report_archive(folder) }

  // Linux may come to tell about a file that hasn't changed.
  for path in @backlog.maybe_open() {
    if @is_maybe_open(path) { continue }
    _ = @backlog.files.swap_remove(path)
    unread.push(path)
  }

  for path in unread { @take_in(path) }
  for (folder, since) in search.empty_dated_folders {
    if Clock.now() - since < @options.linger { continue }
    _ = @workspace.inbox.remove_folder_if_empty(folder, durable: false) catch e { @report("{e}") }
  }
}

// Brings the backlog up to date for one path, whatever has happened there.
pub fn Session.notice(edit self, path: Str) {
  if not inbox.is_original(path) { return }
  _ = @put_off.swap_remove(path)
  stamp = inbox.stamp(@workspace.inbox, path) catch e { return @report("{e}") }
  if stamp == @backlog.files.get(path)?.stamp { return }
  _ = @backlog.files.swap_remove(path)
  if stamp is not none and @is_outside_archives(pathnames.parent(path)) { @take_in(path) }
}

// Returns those of the files' folders that are in no archive. One may have come since the survey.
fn Session.outside_archives(edit self, paths: [Text]) -> Set<Text> {
  claim every folder in result { was_outside_archives(folder) }

  var clear = Set<Text>()
  for folder in Set.of(paths.map(path => copy pathnames.parent(path))) {
    if @is_outside_archives(folder) { clear.add(folder) }
  }

  clear
}

spec fn was_outside_archives(folder: Str) -> Bool {
  other_archives.holding(_, folder) returned none
}

fn Session.is_outside_archives(edit self, folder: Str) -> Bool {
  found = other_archives.holding(@workspace.inbox, folder) catch e {
    @report("{e}")
    return false
  }

  if found is some(top) { @report_archive(top) }
  found is none
}

fn Session.report_archive(edit self, folder: Str) {
  @report_once("{@workspace.inbox.name_of(folder)} is an archive, so it's left as it is")
}

fn Session.take_in(edit self, path: Str) {
  original = @read(path) else return
  if @is_maybe_open(path) {
    @backlog.set_aside(path, original.stamp)
  } else if @options.only_day is some(day) and not original.readings.is_empty() {
    // It waits for the picked day alone, even if that's between its first and its last.
    picked = original.readings.filter(reading => reading.day() == day)
    if not picked.is_empty() { @backlog.wait_for(path, original.stamp, picked) }
  } else {
    @backlog.wait_for(path, original.stamp, original.readings)
  }
}

// This asks ahead of the merge, so that a file is reported whether or not its day is due.
fn Session.is_maybe_open(edit self, path: Str) -> Bool {
  if @options.trust_settle { return false }
  (@workspace.inbox.is_open_for_writing(path) is none) catch e {
    @report_unless_missing(e)
    false
  }
}

// Returns none for a file that's gone, unreadable or refused.
fn Session.read(edit self, path: Str) -> Original? {
  claim if result is some(original) { original.path == path }

  // Anyone may leave a file of any size in the inbox.
  claim before io.Folder.read(_, _, max_bytes) { max_bytes < system.no_limit }

  {
    stamp = try inbox.stamp(@workspace.inbox, path)
    if not pathnames.is_utf8(inbox.station_of(path)) {
      @refuse(path, stamp, "its station's name isn't UTF-8", :unshelvable)
      return none
    }

    max_bytes = @options.max_file_mb * 1_000_000
    if stamp.size > max_bytes {
      @refuse(path, stamp, "it's larger than --max-file-mb", :unshelvable)
      return none
    }

    Original.read(@workspace.inbox, path, stamp, max_bytes) catch readings.Malformed(why) {
      state: State = if pathnames.is_utf8(path) { :shelvable } else { :unshelvable }
      if @check_finished(path, stamp) { @refuse(path, stamp, "{why}", state) }
      return none
    }
  } catch e {
    @report_unless_missing(e)
    none
  }
}

// The file is remembered, so that it's only reported again if it changes.
fn Session.refuse(edit self, path: Str, stamp: Stamp, why: LogLine, state: State) {
  @backlog.files[path] = Known { stamp, state }
  @report("{@workspace.inbox.name_of(path)} is refused: {why}")
}

// Whether what was read since `stamp` was taken is a finished upload. The kernel won't say who is
// writing another user's file, or one on a network disk, so such a file is set aside.
fn Session.check_finished(edit self, path: Str, stamp: Stamp) -> Bool {
  // Linux said that it has no writer, and after that it was still the file that had been read.
  // Only --trust-settle makes do with no answer.
  claim if succeeds and result {
    (last io.Folder.is_open_for_writing(_, asked) returned is_open
        and asked == path
        and (is_open == false or (is_open is none and (old @options).trust_settle)))
      and last inbox.stamp(_, checked) returned found
      and checked == path
      and found == stamp
  }

  // A file that's left for lack of an answer is kept for the report.
  claim if io.Folder.is_open_for_writing returned none and not @options.trust_settle {
    @backlog.files.get(path) is some(known) and known.state is :maybe_open
  }

  claim before inbox.stamp(_, _) { io.Folder.is_open_for_writing returned _ }

  is_closed = match @workspace.inbox.is_open_for_writing(path) {
    some(is_open) => not is_open
    none if @options.trust_settle =>
      schedule.age(stamp.arrived, Clock.now()) >= @options.policy.settle
    none => {
      @backlog.set_aside(path, stamp)
      false
    }
  }

  is_closed and inbox.stamp(@workspace.inbox, path) == stamp
}

pub fn Session.merge_all(edit self) {
  is_short = @is_short_of_slots()
  @run_round(@backlog.batches(), is_short)
}

pub fn Session.merge_due(edit self) {
  now = Clock.now()
  is_short = @is_short_of_slots()
  due = @backlog.batches().filter(batch => {
    usual = @history.usual(batch.station) else lateness.first_guess
    @options.policy.is_due(batch.day, batch.arrivals, usual, now)
      or (is_short and batch.paths.size >= shortage.worth_merging_early)
  })

  @run_round(due, is_short)
}

fn Session.is_short_of_slots(edit self) -> Bool {
  shortage.is_short_at(@workspace.inbox_path, @options.min_free_slots) catch e {
    @report("can't count the free file slots: {e}")
    false
  }
}

// Shelving goes first, since it frees slots that the tables may need.
fn Session.run_round(edit self, take batches: List<Batch>, is_short: Bool) {
  shelved = @shelve_due(is_short)
  @merge_each(batches, is_short)
  announce_shelved(shelved)
}

fn Session.merge_each(edit self, take batches: List<Batch>, is_short: Bool) {
  if batches.is_empty() { return }
  if is_short { batches = backlog.fullest_first(batches) }
  earlier = @history
  for batch in batches {
    if @try_merge(batch) { continue }
    for piece in batch.parts() { _ = @try_merge(piece) }
  }

  held = @reserve()
  if @history != earlier {
    loan = held.loan_for(Balance { needs: spares.Count { files: 1 }, frees: 0 })
    saver = Saver { out: @workspace.out, loan }
    archive.save_history(saver, @history) catch e { @report("{e}") }
    _ = @reserve()
  }
}

fn Session.reserve(edit self) -> spares.Count {
  spares.reserve(@workspace.out) catch e {
    @report("{e}")
    spares.Count {}
  }
}

fn Session.try_merge(edit self, batch: Batch) -> Bool {
  @merge(batch) catch e {
    if e is folders.Gone(gone) { fail gone }
    @report("can't merge {batch.station} {batch.day}: {e}")
    return false
  }

  true
}

fn Session.merge(edit self, batch: Batch) {
  // Nothing is published from a file that may be half written.
  claim before merging.merge(originals: published) {
    every original in published { was_finished(original) }
  }

  // Nothing is removed on trust unless --trust-settle was given.
  claim before merging.merge(job: job) { job.trust_settle == (old @options).trust_settle }

  // Nor is anything published until OUT has accepted this inbox.
  claim before merging.merge { remembered_inboxes.remember returned _ }

  // Nothing is taken from an archive.
  claim before merging.merge(originals: published) {
    every original in published { was_outside_archives(pathnames.parent(original.path)) }
  }

  if not @options.picks(batch.station, batch.day) { return }
  clear = @outside_archives(batch.paths)
  originals = @read_finished_originals(batch, clear)
  if originals.is_empty() { return }

  days = if @options.only_day is some(day) { merging.Days.only(day) } else { :through(batch.day) }
  job = @begin_job(batch.station, out => merging.balance(out, batch.station, days, originals))
  outcome = merging.merge(@workspace, job, days, originals, @options.max_supplements)
  for problem in outcome.problems { @report(problem) }

  now = Clock.now()
  for at, original in originals {
    if not original.readings.is_empty() {
      @history.learn(batch.station, batch.day, original.stamp.arrived, now)
    }

    @record_fate(original.path, original.stamp, outcome.fates[at])
    if outcome.fates[at] is :has_other_days and days is :through(last) {
      later = original.readings.filter(reading => reading.day() > last)
      @backlog.wait_for(original.path, original.stamp, later)
    }
  }

  @sync_removals(batch.paths)
  for entry in outcome.added { announce_table(entry) }
}

// The batch's files leave the backlog, so that any which can't be merged or removed wait for the
// next survey, and aren't tried over and over.
fn Session.read_finished_originals(edit self, batch: Batch, clear: Set<Text>) -> List<Original> {
  var originals = List<Original>()
  for path in batch.paths {
    _ = @backlog.files.swap_remove(path)
    if not clear.has(pathnames.parent(path)) { continue }
    original = @read(path) else continue
    {
      if @check_finished(path, original.stamp) { originals.push(original) }
    } catch e {
      @report_unless_missing(e)
    }
  }

  originals
}

spec fn was_finished(original: Original) -> Bool {
  Session.check_finished(_, original.path, original.stamp) returned true
}

// A restore may be long, or suspended, and merging mustn't wait for it.
const wait_for_restore = 2s

// Returns how many files left the inbox, for each station that had any.
fn Session.shelve_due(edit self, is_short: Bool) -> Map<Text, Int> {
  var counts = Map<Text, Int>()
  if @options.only_day is not none { return counts }  // A refused file has no day.
  refused = @backlog.shelvable().filter(file => not @put_off.has(file.path))
  for station, own in refused.group_by(file => copy inbox.station_of(file.path)) {
    due = @options.policy.due_for_shelf(own, is_short, Clock.now())
    for _, batch in due.group_by(file => shelf.is_large(file.stamp.size)) {
      match @try_shelve(station, batch) {
        :done(removed) => if removed > 0 { counts.get_or_insert(station, 0) += removed }
        :failed => {}
        :shelf_in_use => return counts
      }

      // Those that stay aren't tried over and over.
      @put_off.extend(batch.map(file => file.path).filter(path => @backlog.files.has(path)))
    }
  }

  counts
}

type ShelfAttempt =
  | done(removed: Int)  // how many files left the inbox
  | failed              // which has been reported
  | shelf_in_use        // by a restore, so the files wait for the next round

fn Session.try_shelve(edit self, station: Str, batch: [Shelvable]) -> ShelfAttempt {
  var damage = List<LogLine>()
  attempt = @shelve(station, batch, edit damage) catch e {
    if e is folders.Gone(gone) { fail gone }
    @report("can't shelve the refused files of {station}: {e}")
    :failed
  }

  for problem in damage { @report_once(problem) }
  attempt
}

fn Session.shelve(
  edit self,
  station: Str,
  batch: [Shelvable],
  edit damage: List<LogLine>,
) -> ShelfAttempt {
  // Nothing is shelved that may be half written, or that has changed since it came due.
  claim before shelving.shelve(files: shelved) {
    every file in shelved {
      any due in batch {
        due.path == file.path and Session.check_finished(_, due.path, due.stamp) returned true
      }
    }
  }

  // Nor is anything that was no longer refused when it was read again.
  claim before shelving.shelve(files: shelved) {
    every file in shelved {
      any shelving.read_refused returned found { found == file }
    }
  }

  // No more of a file is read than it had when it was refused.
  claim before shelving.read_refused(max_bytes: max_bytes) {
    any due in batch { max_bytes == due.stamp.size }
  }

  claim before shelving.shelve(job: job) { job.trust_settle == (old @options).trust_settle }

  claim before shelving.shelve { remembered_inboxes.remember returned _ }

  claim before shelving.shelve(files: shelved) {
    every file in shelved { was_outside_archives(pathnames.parent(file.path)) }
  }

  clear = @outside_archives(batch.map(due => due.path))
  if clear.is_empty() { return :done(removed: 0) }

  job = @begin_job(station, out => shelving.balance(out, batch.size))
  shelf.prepare(job.saver(@workspace))
  turn = shelf.take_turn(@workspace.out, wait_for_restore) else return :shelf_in_use
  (files, stamps) = @read_finished_refused(batch, clear)
  if files.is_empty() { return :done(removed: 0) }

  fates = shelving.shelve(@workspace, job, turn, files, edit damage)
  for at, file in files { @record_fate(file.path, stamps[at], fates[at]) }
  @sync_removals(files.map(file => file.path))
  :done(removed: fates.count(fate => fate is :removed))
}

// Returns the files that are still refused, and each one's stamp. They stay in the backlog, so that
// one which can't be shelved isn't reported as refused again.
fn Session.read_finished_refused(
  edit self,
  batch: [Shelvable],
  clear: Set<Text>,
) -> (List<Refused>, List<Stamp>) {
  var files = List<Refused>(), stamps = List<Stamp>()
  for due in batch {
    if not clear.has(pathnames.parent(due.path)) { continue }
    {
      if shelving.read_refused(@workspace.inbox, due.path, due.stamp.size) is some(file) {
        if @check_finished(due.path, due.stamp) {
          files.push(file)
          stamps.push(due.stamp)
        }
      } else {
        _ = @backlog.files.swap_remove(due.path)
      }
    } catch e {
      if e.reason is not (:too_large | :changed) { @report_unless_missing(e) }
    }
  }

  (files, stamps)
}

// A job changes nothing in OUT before this. `balance` is given OUT, and says what the job would do
// to the disk's slots.
fn Session.begin_job(
  edit self,
  station: Str,
  balance: fn(io.Folder) -> Balance fails io.Error,
) -> Job {
  @workspace.remember_inbox()
  held = @reserve()
  Job { station, loan: held.loan_for(balance(@workspace.out)), trust_settle: @options.trust_settle }
}

fn Session.sync_removals(edit self, paths: [Text]) {
  inbox.sync_removals(@workspace.inbox, paths) catch e { @report("{e}") }
}

fn Session.record_fate(edit self, path: Str, stamp: Stamp, fate: Fate) {
  match fate {
    :removed => _ = @backlog.files.swap_remove(path)
    :changed => Log.line("{@workspace.inbox.name_of(path)} changed after it was read, so it stays")
    :maybe_open => @backlog.set_aside(path, stamp)
    :has_other_days => {}
    :stuck(why) => @report("can't remove {@workspace.inbox.name_of(path)}: {why}")
  }
}

pub fn Session.sweep(edit self) {
  problems = sweeping.sweep(@workspace.out, @options.linger, Clock.now()) catch e {
    return @report("{e}")
  }

  for problem in problems { @report(problem) }
  _ = @reserve()
}

fn announce_table(entry: Entry) {
  rows = entry.rows.with_noun("row", "rows")
  news = "{entry.station} {entry.day}: {entry.kind} table, {rows}, {entry.conflicts} flagged"
  Console.line(system.unquoted_line(news))
}

fn announce_shelved(counts: Map<Text, Int>) {
  for (station, count) in by_station(counts) {
    Console.line(system.unquoted_line("{station}: {count.with_noun("file", "files")} shelved"))
  }
}

fn by_station(counts: Map<Text, Int>) -> List<(Text, Int)> {
  counts.map((station, count) => (station, count)).sorted()
}

// Reports the files that were set aside, in one line for each station that hasn't had one within
// the interval.
pub fn Session.report_maybe_open(edit self, interval: Duration = 0s) {
  var counts = Map<Text, Int>()
  for path in @backlog.maybe_open() { counts.increment(inbox.station_of(path)) }
  for (station, count) in by_station(counts) {
    now = Clock.monotonic()
    if @last_reported.get(station) is some(last) and now - last < interval { continue }
    @last_reported[station] = now
    files = system.unquoted_line(count.with_noun("file", "files"))
    why: LogLine = "since Linux can't say whether an upload is still open"
    remedies: LogLine = "Run as the owner or as root on a local disk, or pass --trust-settle."
    @report("station {station} has {files} left in the inbox, {why}. {remedies}")
  }
}

// A tower may take its file away at any time.
fn Session.report_unless_missing(edit self, failure: io.Error) {
  if failure.reason is not :missing { @report("{failure}") }
}

fn Session.report_once(edit self, problem: LogLine) {
  if @said.add("{problem}") { @report(problem) }
}

fn Session.report(edit self, problem: LogLine) {
  Log.line(problem)
  @has_met_problem = true
}
