// What's merged and shelved early while file slots are short.
import clock { FakeRandom }
import io
import system { Disks, FakeDisk }
import tasks
import unix { FakeWatch, Watch }
import ./fixtures {
  count_shelved, entries, january, send, send_as_another_user, send_minutes, send_refused, surveyed,
  today, waiting,
}
import ./samples { line }
import ./session { Options }
import ./small_disk { Room }

with Fs, Disk, Disks, FileInfo, FileControl = FakeDisk.new(),
  Watch = FakeWatch.new(),
  Random = FakeRandom.new()

// With room to spare, it's the rule that keeps a file back, and not a failure to merge it.
fn short() -> Room { Room { free: each(49, 0) } }

test "while file slots are short, a day is merged early if that frees enough of them" {
  send_minutes("oak", 60, today())
  send_minutes("fig", 59, today())
  var work = surveyed()
  (total, free, left) = each((1000, 50, 60), (0, 49, 60), (1000, 49, 0))
  Room { free, total }.run(edit work, :merge_due)
  expect waiting("oak") == left and waiting("fig") == 59
}

test "a shortage of slots is judged on the inbox's disk, and not on OUT's" {
  send_minutes("oak", 60, today())
  var work = surveyed()
  (folder, left) = each(("in", 0), ("out", 60))
  Room { ..short(), folder }.run(edit work, :merge_due)
  expect waiting("oak") == left
}

test "a shortage of slots doesn't get another user's files merged" {
  send_as_another_user(60)
  var work = surveyed()
  _ = tasks.sleep(1000h)
  short().run(edit work, :merge_due)
  expect waiting("oak") == 60 and entries().is_empty()
}

test "while slots are short, a station's settled refused files are shelved if there are 60" {
  for (folder, count) in [("oak/a", 30), ("oak/b", 30), ("fig/a", 59)] {
    send_refused(folder, count)
  }

  _ = tasks.sleep(10m)
  for folder in ["oak/new", "fig/new"] { send_refused(folder, 1) }
  var work = surveyed()
  (free, left) = each((50, 30), (49, 0))
  Room { free }.run(edit work, each(:merge_all, :merge_due))
  for (folder, count) in [("a", left), ("b", left), ("new", 1)] {
    expect waiting("oak/{folder}") == count
  }

  expect waiting("fig/a") == 59
}

test "a shortage of slots hastens the picked day, in one table, and takes nothing else" {
  for station in ["oak", "fig"] {
    send_minutes(station, 60, today())
    send_refused("{station}/bad", 60)
    send_minutes("{station}/old", 60, january(5))
  }

  send("oak/span.csv", "{line(6, 0)}{today()}T01:00:00Z,temp,20\n")
  _ = tasks.sleep(10m)
  var work = surveyed(Options { ..fixtures.options(), only_station: "oak", only_day: today() })
  short().run(edit work, each(:merge_all, :merge_due))
  expect entries() is [only] and only.is_for("oak", today())
  expect io.list_names("in/oak") == ["bad", "old", "span.csv"] and waiting("fig") == 62
  expect count_shelved() == 0
}
