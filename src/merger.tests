import clock { FakeRandom }
import file_details
import system { FakeDisk }
import tasks
import time
import unix { DiskSpace, FileInfo }
import ./end_to_end/machine
import ./small_disk { Slots, SmallDisk }

with Fs, Disk, FileInfo, FileControl = FakeDisk.new(), Random = FakeRandom.new()

fn send_today(station: Str, count: Int) {
  for minute in 0..count {
    row = "{time.date(Clock.now())}T00:{minute.zero_pad(2)}:00Z,temp,20\n"
    Fs.files["in/{station}/{minute}.csv"] = copy row.bytes
  }
}

fn surveyed(only_station: Text? = none, only_day: time.Date? = none) -> Merger {
  policy = Policy { settle: 10m, max_wait: 72h }
  var work = Merger.open("in", "out", Options {
    policy,
    max_supplements: 4,
    linger: 24h,
    min_free_slots: 5,
    max_file_mb: 1,
    only_station,
    only_day,
  })

  work.survey()
  work
}

test "while file slots are short, a day is merged early if that frees enough of them" {
  send_today("oak", 60)
  send_today("fig", 59)
  var work = surveyed()
  (files, files_free, left) = each((1000, 50, 60), (0, 0, 60), (1000, 49, 0))
  space = DiskSpace { total: 1, free: 1, available: 1, files, files_free }
  FileInfo.disk_space.answer_next(:ok(space))
  work.merge_due()
  expect io.list_names("in/oak").size == left and io.list_names("in/fig").size == 59
}

// One of INBOX and OUT is on a disk with no free slots, and the other's has plenty.
type TwoDisks { short: Text }

TwoDisks is FileInfo {
  fn disk_space(self, path: Path) -> FileInfo.disk_space {
    files_free = if "{path}" == @short { 0 } else { 1000 }
    :ok(DiskSpace { total: 1, free: 1, available: 1, files: 1000, files_free })
  }

  forward stat,
    stat_of,
    id_of,
    open_parent,
    read_folder,
    read_names,
    read_link_in,
    get_attribute,
    read_attributes,
    check_access,
    has_writer_in,
    real_path_of,
    take_cause,
    forget_causes,
    are_new_files_private
}

test "a shortage of slots is judged on the inbox's disk, and not on OUT's" {
  send_today("oak", 60)
  var work = surveyed()
  (short, left) = each(("in", 0), ("out", 60))
  with FileInfo = TwoDisks { short } { work.merge_due() }
  expect io.list_names("in/oak").size == left
}

fn send_as_another_user(count: Int) {
  send_today("oak", count)
  for name in io.list_names("in/oak") { file_details.chown("in/oak/{name}", 2000, none) }
  Fs.user = 1000
}

test "a shortage of slots doesn't get another user's files merged" {
  send_as_another_user(60)
  var work = surveyed()
  _ = tasks.sleep(1000h)
  space = DiskSpace { total: 1, free: 1, available: 1, files: 1000, files_free: 0 }
  FileInfo.disk_space.answer_next(:ok(space))
  work.merge_due()
  expect io.list_names("in/oak").size == 60 and archive.read_list(work.out).entries.is_empty()
}

test "a survey takes a file that hasn't changed, once Linux can tell about it" {
  send_as_another_user(1)
  var work = surveyed()
  for (user, left) in [(1000, 1), (0, 0)] {
    Fs.user = user
    work.survey()
    work.merge_all()
    expect io.list_names("in/oak").size == left and work.backlog.maybe_open().size == left
  }
}

test "a full disk is merged in the room that the spare files held" {
  send_today("oak", 3)
  var work = surveyed()
  spares = io.list_names("out/.spare")
  with Slots = small_disk.full(), FileInfo, Disk, Fs = SmallDisk {} { work.merge_all() }
  expect not work.has_met_problem and io.list_names("in/oak").is_empty()
  expect io.list_names("out/.spare") == spares
}

fn send_days(path: Str, days: [Int]) {
  Fs.files["in/{path}"] = days.map(day => machine.line(day, 0)).join("").into_bytes()
}

fn merge_with_no_free_slots(is_now: Bool) {
  var work = surveyed()
  _ = tasks.sleep(1h)
  with Slots = small_disk.full(), FileInfo, Disk, Fs = SmallDisk {} {
    if is_now { work.merge_all() } else { work.merge_due() }
  }
}

test "a file of more days than there are spare slots doesn't use them up" {
  send_days("oak/outage.csv", List.filled_by(20, at => at + 1))
  for number in 0..60 { send_days("oak/{number}.csv", [21]) }
  merge_with_no_free_slots(each(true, false))
  expect io.list_names("in/oak").size == 0
}

type LastDay = Int where 29 <= it <= 31
type DayCount = Int where 1 <= it <= 29
type Spans = List<(LastDay, DayCount)> where it.size <= 4

test "one full day frees the slots for all else that waits" (spans: Spans, full: LastDay) {
  for at, (last, count) in spans {
    send_days("oak/span-{at}.csv", List.filled_by(count, back => last - back))
  }

  for number in 0..60 { send_days("oak/{number}.csv", [full]) }
  merge_with_no_free_slots(false)
  expect io.list_names("in/oak").size == 0
}

test "a file that's still open is neither published nor refused" {
  io.make_folders("in/oak")
  upload = io.open_to_write("in/oak/a.csv")
  upload.add("2027-01-05T00:00:00Z,temp,2{each("", "0\n")}")
  var work = surveyed()
  work.merge_all()
  expect not work.has_met_problem and archive.read_list(work.out).entries.is_empty()
  upload.sync()
}

test "a survey reads a refused file again once it's been mended in place" {
  Fs.files["in/oak/a.csv"] = copy "2027-01-05T00:00:00Z,temp,2".bytes
  var work = surveyed()
  expect work.has_met_problem
  io.open_to_write("in/oak/a.csv").add("0\n")
  work.survey()
  work.merge_all()
  expect io.list_names("in/oak").is_empty()
}

test "a file that spans two days needs no survey to be merged with the second" {
  rows = "2027-01-05T00:00:00Z,temp,20\n{time.date(Clock.now())}T00:00:00Z,temp,20\n"
  Fs.files["in/oak/a.csv"] = copy rows.bytes
  var work = surveyed()
  for (pause, left) in [(1h, 1), (30h, 0)] {
    _ = tasks.sleep(pause)
    work.merge_due()
    expect io.list_names("in/oak").size == left
    expect archive.read_list(work.out).entries.size == 2 - left
  }
}

test "a damaged record of lateness stops a start, until it's deleted" {
  send_today("oak", 1)
  Fs.files["out/lateness.json"] = copy "nonsense".bytes
  expect surveyed() fails archive.Damaged { .. }
  io.remove("out/lateness.json")
  expect not surveyed().has_met_problem
}

type Day = Int where 1 <= it <= 4
type Days = List<Day> where 1 <= it.size <= 3
type Files = List<Days> where it.size <= 6

test "a file stays only if one of its own days is damaged" (files: Files, damaged: Days) {
  for day in 1..=4 {
    Fs.files["in/oak/{day}.csv"] = copy machine.line(day, 59).bytes
  }

  var work = surveyed()
  work.merge_all()
  for entry in archive.read_list(work.out).entries {
    if damaged.any(day => day == entry.day.day) { work.out.save(entry.path, "") }
  }

  var staying = List<Text>()
  for at, days in files {
    Fs.files["in/oak/{at}.csv"] = days.map(day => machine.line(day, at)).join("").into_bytes()
    if days.any(day => damaged.has(day)) { staying.push("{at}.csv") }
  }

  work.survey()
  work.merge_all()
  expect io.list_names("in/oak") == staying
}

fn send_refused(folder: Str, count: Int) {
  io.make_folders("in")
  inbox = io.Folder.open_to_edit("in")
  inbox.make_folders(folder)
  for number in 0..count { inbox.save("{folder}/{number}.csv", "bad\n") }
}

test "while slots are short, a station's settled refused files are shelved if there are 60" {
  for (folder, count) in [("oak/a", 30), ("oak/b", 30), ("fig/a", 59)] {
    send_refused(folder, count)
  }

  _ = tasks.sleep(10m)
  for folder in ["oak/new", "fig/new"] { send_refused(folder, 1) }
  var work = surveyed()
  (files_free, left) = each((50, 30), (49, 0))
  space = DiskSpace { total: 1, free: 1, available: 1, files: 1000, files_free }
  FileInfo.disk_space.answer_next(:ok(space))
  if each(true, false) { work.merge_all() } else { work.merge_due() }
  for (folder, count) in [("a", left), ("b", left), ("new", 1)] {
    expect work.from.list_names("oak/{folder}").size == count
  }

  expect io.list_names("in/fig/a").size == 59
}

test "refused files are shelved on a full disk, in the room that the spare files held" {
  send_refused("oak", 60)
  merge_with_no_free_slots(each(true, false))
  expect io.list_names("in/oak").is_empty()
    and shelf.read(io.Folder.open_to_read("out")).places.size == 60
  expect io.list_names("out/.spare").size == 16
}

test "a refused file that changes unseen, after it came due, isn't shelved" {
  Fs.files["in/oak/a.csv"] = copy "2027-01-05T00:00:00?,temp,20\n".bytes
  var work = surveyed()
  _ = tasks.sleep(72h)
  io.open_to_write("in/oak/a.csv").write_at(19, each("Z", "!"))
  work.merge_all()
  expect io.list_names("in/oak") == ["a.csv"] and shelf.read(work.out).places.is_empty()
}

test "a shortage of slots hastens the picked day, in one table, and takes nothing else" {
  for station in ["oak", "fig"] {
    send_today(station, 60)
    send_refused("{station}/bad", 60)
    for number in 0..60 { send_days("{station}/old/{number}.csv", [5]) }
  }

  today = time.date(Clock.now())
  Fs.files["in/oak/span.csv"] = "{machine.line(6, 0)}{today}T01:00:00Z,temp,20\n".into_bytes()
  _ = tasks.sleep(10m)
  var work = surveyed("oak", today)
  space = DiskSpace { total: 1, free: 1, available: 1, files: 1000, files_free: 0 }
  FileInfo.disk_space.answer_next(:ok(space))
  if each(true, false) { work.merge_all() } else { work.merge_due() }
  expect archive.read_list(work.out).entries is [only] and only.is_for("oak", today)
  expect io.list_names("in/oak") == ["bad", "old", "span.csv"]
    and io.list_names("in/fig").size == 62
  expect shelf.read(work.out).places.is_empty()
}
