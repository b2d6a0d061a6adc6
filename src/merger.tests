import clock { FakeRandom }
import file_details
import system { FakeDisk }
import tasks
import unix { DiskSpace, FileInfo }
import ./fixtures {
  count_shelved, entries, january, send, send_days, send_minutes, send_refused, surveyed, today,
  waiting,
}
import ./samples { line }
import ./small_disk { Slots, SmallDisk }

with Fs, Disk, FileInfo, FileControl = FakeDisk.new(), Random = FakeRandom.new()

test "while file slots are short, a day is merged early if that frees enough of them" {
  send_minutes("oak", 60, today())
  send_minutes("fig", 59, today())
  var work = surveyed()
  (files, files_free, left) = each((1000, 50, 60), (0, 0, 60), (1000, 49, 0))
  space = DiskSpace { total: 1, free: 1, available: 1, files, files_free }
  FileInfo.disk_space.answer_next(:ok(space))
  work.merge_due()
  expect waiting("oak") == left and waiting("fig") == 59
}

// One of INBOX and OUT is on a disk with no free slots, and the other's has plenty.
type TwoDisks { short: Text }

TwoDisks is FileInfo {
  fn disk_space(self, path: Path) -> FileInfo.disk_space {
    files_free = if "{path}" == @short { 0 } else { 1000 }
    :ok(DiskSpace { total: 1, free: 1, available: 1, files: 1000, files_free })
  }

  forward stat,
    stat_of,
    id_of,
    open_parent,
    read_folder,
    read_names,
    read_link_in,
    get_attribute,
    read_attributes,
    check_access,
    has_writer_in,
    real_path_of,
    take_cause,
    forget_causes,
    are_new_files_private
}

test "a shortage of slots is judged on the inbox's disk, and not on OUT's" {
  send_minutes("oak", 60, today())
  var work = surveyed()
  (short, left) = each(("in", 0), ("out", 60))
  with FileInfo = TwoDisks { short } { work.merge_due() }
  expect waiting("oak") == left
}

fn send_as_another_user(count: Int) {
  send_minutes("oak", count, today())
  for name in io.list_names("in/oak") { file_details.chown("in/oak/{name}", 2000, none) }
  Fs.user = 1000
}

test "a shortage of slots doesn't get another user's files merged" {
  send_as_another_user(60)
  var work = surveyed()
  _ = tasks.sleep(1000h)
  space = DiskSpace { total: 1, free: 1, available: 1, files: 1000, files_free: 0 }
  FileInfo.disk_space.answer_next(:ok(space))
  work.merge_due()
  expect waiting("oak") == 60 and entries().is_empty()
}

test "a survey takes a file that hasn't changed, once Linux can tell about it" {
  send_as_another_user(1)
  var work = surveyed()
  for (user, left) in [(1000, 1), (0, 0)] {
    Fs.user = user
    work.survey()
    work.merge_all()
    expect waiting("oak") == left and work.backlog.maybe_open().size == left
  }
}

test "a full disk is merged in the room that the spare files held" {
  send_minutes("oak", 3, today())
  var work = surveyed()
  spares = io.list_names("out/.spare")
  with Slots = small_disk.full(), FileInfo, Disk, Fs = SmallDisk {} { work.merge_all() }
  expect not work.has_met_problem and io.list_names("in/oak").is_empty()
  expect io.list_names("out/.spare") == spares
}

fn merge_with_no_free_slots(is_now: Bool) {
  var work = surveyed()
  _ = tasks.sleep(1h)
  with Slots = small_disk.full(), FileInfo, Disk, Fs = SmallDisk {} {
    if is_now { work.merge_all() } else { work.merge_due() }
  }
}

test "a file of more days than there are spare slots doesn't use them up" {
  send_days("oak/outage.csv", List.filled_by(20, at => at + 1))
  send_minutes("oak", 60, january(21))
  merge_with_no_free_slots(each(true, false))
  expect waiting("oak") == 0
}

type LastDay = Int where 29 <= it <= 31
type DayCount = Int where 1 <= it <= 29
type Spans = List<(LastDay, DayCount)> where it.size <= 4

test "one full day frees the slots for all else that waits" (spans: Spans, full: LastDay) {
  for at, (last, count) in spans {
    send_days("oak/span-{at}.csv", List.filled_by(count, back => last - back))
  }

  send_minutes("oak", 60, january(full))
  merge_with_no_free_slots(false)
  expect waiting("oak") == 0
}

test "a file that's still open is neither published nor refused" {
  io.make_folders("in/oak")
  upload = io.open_to_write("in/oak/a.csv")
  upload.add("2027-01-05T00:00:00Z,temp,2{each("", "0\n")}")
  var work = surveyed()
  work.merge_all()
  expect not work.has_met_problem and entries().is_empty()
  upload.sync()
}

test "a survey reads a refused file again once it's been mended in place" {
  send("oak/a.csv", "2027-01-05T00:00:00Z,temp,2")
  var work = surveyed()
  expect work.has_met_problem
  io.open_to_write("in/oak/a.csv").add("0\n")
  work.survey()
  work.merge_all()
  expect io.list_names("in/oak").is_empty()
}

test "a file that spans two days needs no survey to be merged with the second" {
  rows = "2027-01-05T00:00:00Z,temp,20\n{today()}T00:00:00Z,temp,20\n"
  send("oak/a.csv", rows)
  var work = surveyed()
  for (pause, left) in [(1h, 1), (30h, 0)] {
    _ = tasks.sleep(pause)
    work.merge_due()
    expect waiting("oak") == left
    expect entries().size == 2 - left
  }
}

test "a damaged record of lateness stops a start, until it's deleted" {
  send_minutes("oak", 1, today())
  Fs.files["out/lateness.json"] = copy "nonsense".bytes
  expect surveyed() fails archive.Damaged { .. }
  io.remove("out/lateness.json")
  expect not surveyed().has_met_problem
}

type Day = Int where 1 <= it <= 4
type Days = List<Day> where 1 <= it.size <= 3
type Files = List<Days> where it.size <= 6

test "a file stays only if one of its own days is damaged" (files: Files, damaged: Days) {
  for day in 1..=4 { send_days("oak/{day}.csv", [day], minute: 59) }

  var work = surveyed()
  work.merge_all()
  for entry in entries() {
    if damaged.any(day => day == entry.day.day) { Fs.files["out/{entry.path}"] = [] }
  }

  var staying = List<Text>()
  for at, days in files {
    send_days("oak/{at}.csv", days, minute: at)
    if days.any(day => damaged.has(day)) { staying.push("{at}.csv") }
  }

  work.survey()
  work.merge_all()
  expect io.list_names("in/oak") == staying
}

test "while slots are short, a station's settled refused files are shelved if there are 60" {
  for (folder, count) in [("oak/a", 30), ("oak/b", 30), ("fig/a", 59)] {
    send_refused(folder, count)
  }

  _ = tasks.sleep(10m)
  for folder in ["oak/new", "fig/new"] { send_refused(folder, 1) }
  var work = surveyed()
  (files_free, left) = each((50, 30), (49, 0))
  space = DiskSpace { total: 1, free: 1, available: 1, files: 1000, files_free }
  FileInfo.disk_space.answer_next(:ok(space))
  if each(true, false) { work.merge_all() } else { work.merge_due() }
  for (folder, count) in [("a", left), ("b", left), ("new", 1)] {
    expect waiting("oak/{folder}") == count
  }

  expect waiting("fig/a") == 59
}

test "refused files are shelved on a full disk, in the room that the spare files held" {
  send_refused("oak", 60)
  merge_with_no_free_slots(each(true, false))
  expect io.list_names("in/oak").is_empty() and count_shelved() == 60
  expect io.list_names("out/.spare").size == 16
}

test "a refused file that changes unseen, after it came due, isn't shelved" {
  send("oak/a.csv", "2027-01-05T00:00:00?,temp,20\n")
  var work = surveyed()
  _ = tasks.sleep(72h)
  io.open_to_write("in/oak/a.csv").write_at(19, each("Z", "!"))
  work.merge_all()
  expect io.list_names("in/oak") == ["a.csv"] and count_shelved() == 0
}

test "a shortage of slots hastens the picked day, in one table, and takes nothing else" {
  for station in ["oak", "fig"] {
    send_minutes(station, 60, today())
    send_refused("{station}/bad", 60)
    send_minutes("{station}/old", 60, january(5))
  }

  send("oak/span.csv", "{line(6, 0)}{today()}T01:00:00Z,temp,20\n")
  _ = tasks.sleep(10m)
  var work = surveyed(Options { ..fixtures.options(), only_station: "oak", only_day: today() })
  space = DiskSpace { total: 1, free: 1, available: 1, files: 1000, files_free: 0 }
  FileInfo.disk_space.answer_next(:ok(space))
  if each(true, false) { work.merge_all() } else { work.merge_due() }
  expect entries() is [only] and only.is_for("oak", today())
  expect io.list_names("in/oak") == ["bad", "old", "span.csv"] and waiting("fig") == 62
  expect count_shelved() == 0
}
