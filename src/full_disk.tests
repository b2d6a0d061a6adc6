// Merging and shelving on a disk with no free slots. Each job begins with none, as if the towers
// had taken all that the last one freed.
import clock { FakeRandom }
import file_details
import io
import system { Disks, FakeDisk }
import tasks
import unix { FakeWatch, Watch }
import ./archive
import ./fixtures {
  count_shelved, january, merge_now, send, send_days, send_minutes, send_refused, surveyed, today,
  waiting,
}
import ./small_disk { Job, full }
import ./steps

with Fs, Disk, Disks, FileInfo, FileControl = FakeDisk.new(),
  Watch = FakeWatch.new(),
  Random = FakeRandom.new()

fn start_archive() {
  io.make_folders("in")
  expect merge_now()
}

fn rows_of(station: Str) -> Int {
  out = io.Folder.open_to_read("out")
  entries = fixtures.entries().filter(entry => entry.station == station)
  entries.sum(entry => archive.read_table(out, entry).readings.size)
}

// By then the files have settled.
fn run_an_hour_later(job: Job) {
  var work = surveyed()
  _ = tasks.sleep(1h)
  full().run(edit work, job)
}

test "a full disk is merged in spares, and they're all replaced" {
  send_minutes("oak", 3, today())
  var work = surveyed()
  spares = io.list_names("out/.spare")
  full().run(edit work, :merge_all)
  expect not work.has_met_problem and io.list_names("in/oak").is_empty()
  expect io.list_names("out/.spare") == spares
}

test "refused files are shelved in a spare, and it's replaced" {
  send_refused("oak", 60)
  run_an_hour_later(each(:merge_all, :merge_due))
  expect io.list_names("in/oak").is_empty() and count_shelved() == 60
  expect io.list_names("out/.spare").size == 16
}

test "on a full disk, two full days are merged while a tower keeps retrying" {
  start_archive()
  for station in ["oak", "elm"] { send_minutes(station, 100) }
  disk = full(tower_period: 50)
  if each(false, true) {
    var work = fixtures.start()
    disk.run(edit work, :watch_for_a_minute)
  } else {
    _ = disk.merge_now()
  }

  for station in ["oak", "elm"] { expect waiting(station) == 0 and rows_of(station) == 100 }
}

test "on a full disk, replaced tables are cleared" {
  for value in 0..30 {
    send_minutes("oak", 1, value: value)
    expect merge_now()
  }

  expect io.list_names("out/tables/oak/2027").size == 30
  expect full().merge_now(linger: 0s)
  expect io.list_names("out/tables/oak/2027").size == 1 and rows_of("oak") == 30
}

test "on a full disk, ten new stations' small days don't keep a full day from merging" {
  start_archive()
  for number in 0..10 { send_minutes("s{number}", 1) }
  expect not full().merge_now()
  send_minutes("oak", 100)
  _ = full().merge_now()
  expect waiting("oak") == 0 and rows_of("oak") == 100
}

test "a file of more days than there are spare slots doesn't use them up" {
  send_days("oak/outage.csv", List.filled_by(20, at => at + 1))
  send_minutes("oak", 60, january(21))
  run_an_hour_later(each(:merge_all, :merge_due))
  expect waiting("oak") == 0
}

type LastDay = Int where 29 <= it <= 31
type DayCount = Int where 1 <= it <= 29
type Spans = List<(LastDay, DayCount)> where it.size <= 4

test "one full day frees the slots for all else that waits" (spans: Spans, full: LastDay) {
  for at, (last, count) in spans {
    send_days("oak/span-{at}.csv", List.filled_by(count, back => last - back))
  }

  send_minutes("oak", 60, january(full))
  run_an_hour_later(:merge_due)
  expect waiting("oak") == 0
}

type Station = Int where 0 <= it <= 9
type Day = Int where 1 <= it <= 20
type Files = Int where 1 <= it <= 12
type Load = days(Station, Day, Files) | outage(Station, Day) | refused(Station) | merge
type Loads = List<Load> where it.size <= 16
type Period = Int where 20 <= it <= 100

test "whatever a full disk has been through, a full day merges" (loads: Loads, period: Period?) {
  set_time_limit(120s)
  start_archive()
  for at, load in loads + [Load.merge] {
    match load {
      :days(station, day, files) => send_minutes("s{station}", files, january(day), at)
      :outage(station, days) =>
        send_days("s{station}/outage.csv", List.filled_by(days, day => day + 1), minute: 59)
      :refused(station) => {
        send("s{station}/bad.csv", "bad {at}\n")
        _ = tasks.sleep(72h)
      }
      :merge => _ = full(period).merge_now()
    }
  }

  send_minutes("oak", 60)
  _ = full(period).merge_now()
  expect waiting("oak") == 0 and rows_of("oak") == 60
}

test "a tower that takes each slot the moment it's free gets no spare" {
  start_archive()
  for station in ["oak", "elm"] { send_minutes(station, 60) }
  for number in 0..60 { send("fig/{number}.csv", "bad\n") }
  _ = tasks.sleep(1h)
  _ = full(tower_period: 1).merge_now()
  for station in ["oak", "elm", "fig"] { expect waiting(station) == 0 }
  expect rows_of("oak") == 60 and rows_of("elm") == 60
}

// An older dayfold held no folders, and remembered no inbox.
fn make_archive_old() {
  io.remove_tree("out/.spare-folders")
  io.remove("out/inboxes.json")
}

test "an older archive on a full disk merges beside a tower, and gets its spares back" {
  start_archive()
  make_archive_old()
  for station in ["oak", "elm"] { send_minutes(station, 60) }
  expect full(tower_period: each(10..40)).merge_now()
  for station in ["oak", "elm"] { expect waiting(station) == 0 and rows_of(station) == 60 }
  expect io.list_names("out/.spare-folders").size == 8 and io.exists("out/inboxes.json")

  // The last to be borrowed is for lateness.json, and the tower may get the old one's slot.
  expect io.list_names("out/.spare").size is 15 | 16
}

test "with no spares at all, replaced tables are cleared, and then a day merges" {
  for value in 0..30 {
    send_minutes("oak", 1, value: value)
    expect merge_now()
  }

  make_archive_old()
  io.remove_tree("out/.spare")
  send_minutes("elm", 60)
  expect not full().merge_now(linger: 0s) and waiting("elm") == 60
  expect full().merge_now() and waiting("elm") == 0
}

test "a list that's saved in a spare keeps its mode, and no other file's bytes change" {
  start_archive()
  file_details.chmod("out/list.csv", 0o640)
  file_details.make_hard_link("out/.spare/0", "backup")
  io.open_to_write("out/.spare/1").add("x".repeat(10_000))
  reader = io.open("out/list.csv")
  earlier = reader.read_all()
  send_minutes("oak", 60)
  expect full().merge_now() and rows_of("oak") == 60
  expect file_details.metadata("out/list.csv", follow: false)?.mode == 0o640
  expect io.read("backup").is_empty() and reader.read_all() == earlier
}

test "a disk that's out of bytes as well costs no spare file" {
  send_minutes("oak", 1)
  expect merge_now()
  send_minutes("oak", 60, day: january(2))
  Fs.free_bytes = 10
  expect not full(tower_period: 1).merge_now() and Fs.free_bytes == 10
  expect io.list_names("out/.spare").size == 16
}

// Publishes a reading, and then sends a conflict for it and a new station's day.
fn publish_and_send_more() {
  send_minutes("oak", 1)
  expect merge_now()
  if each(false, true) { make_archive_old() }
  send_minutes("oak", 4, value: 1)
  send_minutes("elm", 8)
  io.sync_tree(".")
}

fn expect_each_listed_once() {
  expect rows_of("oak") is 1 | 5 and rows_of("elm") is 0 | 8
  _ = full().merge_now()
  expect rows_of("oak") == 5 and rows_of("elm") == 8 and waiting("oak") + waiting("elm") == 0
}

// That merge makes fewer changes to the disk than this.
const most_changes = 120

test "wherever a merge on a full disk loses power, each reading is listed once" {
  set_time_limit(300s)
  publish_and_send_more()
  steps.try_each(most_changes, changes => {
    Disk.power_loss_after = changes
    has_finished = full().merge_now() catch _ { false }
    not has_finished
  })

  Disk.restart(each(0..4))
  expect_each_listed_once()
}

test "wherever a merge on a full disk is killed, each reading is listed once" {
  set_time_limit(300s)
  publish_and_send_more()
  steps.try_each(most_changes, changes => {
    Disk.snapshot_at = changes
    expect full().merge_now()
    Disk.has_snapshot()
  })

  with Fs, Disk, FileInfo, FileControl = Disk.at_snapshot() { expect_each_listed_once() }
}
