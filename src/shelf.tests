import system { FakeDisk }
import tasks
import ./fixtures
import ./integrity

with Fs, Disk, FileInfo, FileControl = FakeDisk.new()

fn out() -> io.Folder { io.Folder.open_or_create("out") }

// Returns the problems that it met.
fn shelve(path: Str, contents: Str) -> List<LogLine> {
  from = io.Folder.open_or_create("in")
  from.make_folders(pathnames.parent(path))
  from.save(path, contents)
  file = Refused { path, bytes: contents.size, sha256: integrity.checksum(contents), reason: "why" }
  turn = take_turn(out(), 0s) else panic("nobody has it")
  var problems = List<LogLine>()
  [some(place)] = add(
    fixtures.saver(out()),
    turn,
    from,
    inbox.station_of(path),
    [file],
    edit problems,
  ) else panic("it hasn't changed")
  expect packs.read(out(), place) == contents.bytes
  problems
}

fn shelve_all(files: [(Str, Str)]) {
  for (path, contents) in files { expect shelve(path, contents).is_empty() }
}

fn held() -> List<Text> {
  read(out()).places.map(place => {
    "{place.entry.path} {packs.read(out(), place).utf8_lossy()}" catch e { panic("{e}") }
  })
}

test "the same path and bytes are one entry, in the order of the first, on any day" {
  pause = each(0s, 24h)
  for contents in ["z", "a", "z", "m", "a"] {
    shelve_all([("oak/b.csv", contents), ("oak/a.csv", "z")])
    _ = tasks.sleep(pause)
  }

  expect held() == ["oak/a.csv z", "oak/b.csv z", "oak/b.csv a", "oak/b.csv m"]
}

test "a file that a kill left held makes no second entry" {
  name = "held-{"0a".repeat(12)}.csv"
  shelve_all([("oak/a.csv", "one"), ("oak/{name}", "one")])
  expect held() == ["oak/a.csv one"]
  shelve_all([("oak/{name}", "two"), ("oak/x/{name}", "one"), ("oak/{name}", "two")])
  expect held() == ["oak/a.csv one", "oak/{name} two", "oak/x/{name} one"]
}

test "a day's small files share a pack, and its large ones another" {
  large = "x".repeat(16_001)
  shelve_all([("oak/a.csv", "1"), ("oak/b.csv", large), ("oak/c.csv", "2"), ("oak/d.csv", large)])
  expect io.list_names("out/shelf")
    == ["oak.2027-03-01.large-1.pack", "oak.2027-03-01.small-1.pack"]
  expect held().size == 4
}

test "stations may have the longest names, and differ only at their ends" {
  start = "é".repeat(127)
  shelve_all([("{start}a/a.csv", "one"), ("{start}b/a.csv", "one")])
  expect held() == ["{start}a/a.csv one", "{start}b/a.csv one"]
}

test "a damaged pack is reported and left, and its file is shelved anew" {
  shelve_all([("oak/a.csv", "one"), ("elm/a.csv", "two")])
  pack: Path = "out/shelf/oak.2027-03-01.small-1.pack"
  sound = io.read(pack)
  io.open_to_write(pack).write_at(each(0, 10), "!")  // in the file's bytes, or in the index
  damaged = io.read(pack)
  expect held() == ["elm/a.csv two"] and read(out()).problems.size == 1

  _ = tasks.sleep(each(0s, 24h))
  expect not shelve("oak/a.csv", "one").is_empty()
  expect held() == ["elm/a.csv two", "oak/a.csv one"] and io.read(pack) == damaged

  io.save(pack, sound)
  expect read(out()).entries().map(entry => entry.path) == ["elm/a.csv", "oak/a.csv"]
}

test "only one run has the turn, and other people's files are left alone" {
  expect held().is_empty()
  Fs.files["out/shelf/notes.txt"] = copy "mine".bytes
  first = take_turn(out(), 0s)
  expect take_turn(out(), 1s) is none and first is not none
  expect read(out()).problems.is_empty() and io.list_names("out/shelf") == ["notes.txt"]
}
