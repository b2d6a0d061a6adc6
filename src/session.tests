import clock { FakeRandom }
import system { FakeDisk }
import tasks
import ./fixtures {
  count_shelved, entries, send, send_as_another_user, send_days, send_minutes, surveyed, today,
  waiting,
}
import ./integrity

with Fs, Disk, FileInfo, FileControl = FakeDisk.new(), Random = FakeRandom.new()

test "a survey takes a file that hasn't changed, once Linux can tell about it" {
  send_as_another_user(1)
  var work = surveyed()
  for (user, left) in [(1000, 1), (0, 0)] {
    Fs.user = user
    work.survey()
    work.merge_all()
    expect waiting("oak") == left and work.backlog.maybe_open().size == left
  }
}

test "a file that's still open is neither published nor refused" {
  io.make_folders("in/oak")
  upload = io.open_to_write("in/oak/a.csv")
  upload.add("2027-01-05T00:00:00Z,temp,2{each("", "0\n")}")
  var work = surveyed()
  work.merge_all()
  expect not work.has_met_problem and entries().is_empty()
  upload.sync()
}

test "a survey reads a refused file again once it's been mended in place" {
  send("oak/a.csv", "2027-01-05T00:00:00Z,temp,2")
  var work = surveyed()
  expect work.has_met_problem
  io.open_to_write("in/oak/a.csv").add("0\n")
  work.survey()
  work.merge_all()
  expect io.list_names("in/oak").is_empty()
}

test "a file that spans two days needs no survey to be merged with the second" {
  rows = "2027-01-05T00:00:00Z,temp,20\n{today()}T00:00:00Z,temp,20\n"
  send("oak/a.csv", rows)
  var work = surveyed()
  for (pause, left) in [(1h, 1), (30h, 0)] {
    _ = tasks.sleep(pause)
    work.merge_due()
    expect waiting("oak") == left
    expect entries().size == 2 - left
  }
}

test "a damaged record of lateness stops a start, until it's deleted" {
  send_minutes("oak", 1, today())
  Fs.files["out/lateness.json"] = copy "nonsense".bytes
  expect surveyed() fails integrity.Damaged { .. }
  io.remove("out/lateness.json")
  expect not surveyed().has_met_problem
}

type Day = Int where 1 <= it <= 4
type Days = List<Day> where 1 <= it.size <= 3
type Files = List<Days> where it.size <= 6

test "a file stays only if one of its own days is damaged" (files: Files, damaged: Days) {
  for day in 1..=4 { send_days("oak/{day}.csv", [day], minute: 59) }

  var work = surveyed()
  work.merge_all()
  for entry in entries() {
    if damaged.any(day => day == entry.day.day) { Fs.files["out/{entry.path}"] = [] }
  }

  var staying = List<Text>()
  for at, days in files {
    send_days("oak/{at}.csv", days, minute: at)
    if days.any(day => damaged.has(day)) { staying.push("{at}.csv") }
  }

  work.survey()
  work.merge_all()
  expect io.list_names("in/oak") == staying
}

test "a refused file that changes unseen, after it came due, isn't shelved" {
  send("oak/a.csv", "2027-01-05T00:00:00?,temp,20\n")
  var work = surveyed()
  _ = tasks.sleep(72h)
  io.open_to_write("in/oak/a.csv").write_at(19, each("Z", "!"))
  work.merge_all()
  expect io.list_names("in/oak") == ["a.csv"] and count_shelved() == 0
}
