// Helpers for the tests that call the modules themselves, on a FakeDisk with folders in/ and out/.
import file_details
import io
import system { FakeDisk }
import time
import ./archive
import ./listing { Entry }
import ./samples { line }
import ./saving { Saver }
import ./schedule { Policy }
import ./session { Options, Session }
import ./shelf

with Fs, Disk, FileInfo, FileControl = FakeDisk.new()

pub fn january(day: Int) -> time.Date { time.Date { year: 2027, month: 1, day } }
pub fn today() -> time.Date { time.date(Clock.now()) }

// The file appears with no event, and counts as having arrived when the test began.
pub fn send(path: Str, contents: Str) { Fs.files["in/{path}"] = copy contents.bytes }

// Sends a file of one reading for each of the day's first minutes.
pub fn send_minutes(folder: Str, count: Int, day: time.Date = january(1), value: Int = 0) {
  for minute in 0..count {
    send("{folder}/{day}-{minute}.csv", "{day.start_of_day() + 1m * minute},temp,{value}\n")
  }
}

// Sends one file, with a reading for each of these days of January.
pub fn send_days(path: Str, days: [Int], minute: Int = 0) {
  send(path, days.map(day => line(day, minute)).join(""))
}

// These arrive now, unlike the others, since a refused file's age decides whether it's shelved.
pub fn send_refused(folder: Str, count: Int) {
  inbox = io.Folder.open_or_create("in")
  inbox.make_folders(folder)
  for number in 0..count { inbox.save("{folder}/{number}.csv", "bad\n") }
}

// From now on, Linux can't say whether these files of oak's are open.
pub fn send_as_another_user(count: Int) {
  send_minutes("oak", count, today())
  for name in io.list_names("in/oak") { file_details.chown("in/oak/{name}", 2000, none) }
  Fs.user = 1000
}

pub fn open_archive() -> io.Folder {
  out = io.Folder.open_or_create("out")
  archive.prepare(out)
  out
}

pub fn saver(out: io.Folder) -> Saver { Saver { out, loan: :denied } }

pub fn options() -> Options {
  Options {
    policy: Policy { settle: 10m, max_wait: 72h, shelve_after: 72h },
    max_supplements: 4,
    linger: 24h,
    min_free_slots: 5,
    max_file_mb: 1,
  }
}

pub fn start(chosen: Options = options()) -> Session { Session.open("in", "out", chosen) }

pub fn surveyed(chosen: Options = options()) -> Session {
  var work = start(chosen)
  work.survey()
  work
}

// Does what `merge --now` does, and returns whether that met no problem.
pub fn merge_now(linger: Duration = 24h) -> Bool {
  var work = surveyed(Options { ..options(), linger })
  work.merge_all()
  work.sweep()
  not work.has_met_problem
}

// Returns how many names are in this folder of the inbox.
pub fn waiting(folder: Str) -> Int { io.Folder.open_to_read("in").list_names(folder).size }

pub fn entries() -> List<Entry> { archive.read_list(io.Folder.open_to_read("out")).entries }
pub fn count_shelved() -> Int { shelf.read(io.Folder.open_to_read("out")).places.size }
