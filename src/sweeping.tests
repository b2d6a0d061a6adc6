import system { FakeDisk }
import tasks
import ./fixtures { open_archive, saver }
import ./samples

with Fs, Disk, FileInfo, FileControl = FakeDisk.new()

fn add(out: io.Folder, minute: Int, value: Str = "20", station: Str = "oak") {
  reading = samples.reading("2027-01-05T00:0{minute}:00Z", "temp", value)
  _ = archive.add(saver(out), station, [reading], 2)
}

fn can_open(out: io.Folder, list: Listing) -> List<Bool> {
  list.entries.map(entry => out.exists(entry.path))
}

test "all a day's tables linger from when they're replaced, however old they are" {
  out = open_archive()
  for minute in 0..3 { add(out, minute) }
  _ = tasks.sleep(100h)
  seen = archive.read_list(out)
  expect seen.entries.map(entry => entry.kind) == [:whole, :supplement, :supplement]

  add(out, 3)
  expect sweep(out, 24h, Clock.now() + 24h - 1s).is_empty()
  expect can_open(out, seen) == [true, true, true]
  expect sweep(out, 24h, Clock.now() + 24h).is_empty()
  expect can_open(out, seen) == [false, false, false]
  expect can_open(out, archive.read_list(out)) == [true]
}

test "another station's readings don't stand in for those of an unlisted table" {
  out = open_archive()
  add(out, 0, station: "fig")
  backup = out.read("list.csv")
  add(out, 0)
  seen = archive.read_list(out)
  out.save("list.csv", backup)
  expect sweep(out, 24h, Clock.now() + 25h).size == 1
  expect can_open(out, seen) == [true, true]
}

test "a replaced table is kept if the one that replaced it is damaged" {
  out = open_archive()
  add(out, 0)
  seen = archive.read_list(out)
  add(out, 0, "21")
  out.save(archive.read_list(out).entries[0].path, "")
  expect sweep(out, 24h, Clock.now() + 25h).size == 1
  expect can_open(out, seen) == [true]
}

test "a save that was cut off is swept, and other people's files aren't" {
  out = open_archive()
  add(out, 0)
  others = ["tables/notes.txt", "tables/oak/2027/notes.txt", "tables/oak/2027/2027-01-05.txt"]
  unfinished = "tables/oak/2027/.partial-tree-of-2027-01-05.csv"
  for path in others[..] + [unfinished] { out.save(path, "text") }
  expect sweep(out, 24h, Clock.now() + 25h).is_empty()
  expect others.all(path => out.exists(path)) and not out.exists(unfinished)
}

test "a power cut after a sweep can't bring back a list that names the swept tables" {
  {
    out = open_archive()
    add(out, 0)
    older = out.read("list.csv")
    add(out, 0, "21")
    newer = out.read("list.csv")

    // This is what a merge leaves if it's killed between renaming its list and syncing that.
    out.save("list.csv", older)
    out.save("next.csv", newer)
    out.rename("next.csv", "list.csv", durable: false)

    expect sweep(out, 0s, Clock.now() + 1s).is_empty()
    expect out.list_names("tables/oak/2027").size == 1
    out.sync("tables/oak/2027")  // The kernel may write the removal out at any time.
  }

  Disk.restart(each(0..10))
  out = open_archive()
  expect archive.read_together(out, archive.read_list(out).entries).readings.size == 2
}

test "a power cut doesn't shorten the time that a replaced table lingers" {
  seen = {
    out = open_archive()
    add(out, 0)
    _ = tasks.sleep(100h)
    before = archive.read_list(out)
    add(out, 0, "21")
    before
  }

  Disk.restart(each(0..10))
  out = open_archive()
  expect sweep(out, 24h, Clock.now()).is_empty()
  expect can_open(out, seen) == [true]
}
