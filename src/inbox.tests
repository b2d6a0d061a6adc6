import clock { FakeRandom }
import system { FakeDisk }

with Fs, Disk, FileInfo, FileControl = FakeDisk.new(), Random = FakeRandom.new()

fn inbox_with(paths: [Str]) -> io.Folder {
  for path in paths { Fs.files["in/{path}"] = copy "first\n".bytes }
  io.Folder.open_to_edit("in")
}

fn originals(inbox: io.Folder) -> List<Text> {
  var paths = List<Text>()
  expect each_original(inbox, none, (path, _) => paths.push(path)).failures.is_empty()
  paths.sorted()
}

test "originals are the visible CSV files below a station's folder, and no link is followed" {
  inbox = inbox_with([
    "oak/2027/01/05/a.csv",
    "oak/b.csv",
    "oak/.c.csv",
    "oak/d.csv.part",
    "oak/.partial/e.csv",
    "f.csv",
  ])
  file_details.make_symlink("b.csv", "in/oak/link.csv")
  file_details.make_symlink("oak", "in/elm")
  expect originals(inbox) == ["oak/2027/01/05/a.csv", "oak/b.csv"]
  expect stamp(inbox, "oak/link.csv") is none
}

test "a folder that can't be read doesn't hide the others" {
  inbox = inbox_with(["elm/a.csv", "fig/a.csv", "oak/a.csv"])
  file_details.chmod("in/fig", 0)
  var count = 0
  expect each_original(inbox, none, (_, _) => count += 1).failures.map(e => e.reason) == [:denied]
  expect count == 2
}

test "an unchanged original is removed" {
  inbox = inbox_with(["oak/a.csv"])
  expect remove_if_unchanged(inbox, "oak/a.csv", "first\n") == :removed
  expect inbox.list_names("oak").is_empty()
  expect remove_if_unchanged(inbox, "oak/a.csv", "first\n") == :changed
}

test "a changed original keeps its name, even if its size is the same" {
  inbox = inbox_with(["oak/a.csv"])
  expect remove_if_unchanged(inbox, "oak/a.csv", each("other\n", "first", "")) == :changed
  expect originals(inbox) == ["oak/a.csv"]
}

test "an original that's open for writing is kept" {
  inbox = inbox_with(["oak/a.csv"])
  writer = inbox.open_to_write("oak/a.csv")
  expect remove_if_unchanged(inbox, "oak/a.csv", "first\n") == :changed
  writer.add("second\n")
  expect inbox.read_text("oak/a.csv") == "first\nsecond\n"
}

test "an original that Linux can't tell about is only removed on trust" {
  inbox = inbox_with(["oak/a.csv"])
  Fs.user = 1000
  expect remove_if_unchanged(inbox, "oak/a.csv", "first\n") == :maybe_open
  expect originals(inbox) == ["oak/a.csv"]
  expect remove_if_unchanged(inbox, "oak/a.csv", "first\n", trust_settle: true) == :removed
  expect originals(inbox).is_empty()
}

test "an original that can't be checked is put back" {
  inbox = inbox_with(["oak/a.csv"])
  file_details.chmod("in/oak/a.csv", 0)
  expect remove_if_unchanged(inbox, "oak/a.csv", "first\n") fails io.Error { reason: :denied, .. }
  expect originals(inbox) == ["oak/a.csv"]
}

test "putting an original back doesn't replace a newer file of its name" {
  inbox = inbox_with(["oak/held-1.csv"])
  inbox.save("oak/a.csv", "newer\n")
  put_back(inbox, "oak/held-1.csv", "oak/a.csv")
  expect inbox.read_text("oak/a.csv") == "newer\n"
    and inbox.read_text("oak/held-1.csv") == "first\n"
}

test "a file that's still held, as after a kill, isn't overwritten by the next to be held" {
  inbox = inbox_with(["oak/a.csv", "oak/b.csv"])
  Fs.failing_changes = [1]  // It is moved aside, and then isn't put back.
  expect remove_if_unchanged(inbox, "oak/a.csv", "other\n") fails io.Error { .. }
  [_, held] = originals(inbox) else panic("both files are there")
  expect held.starts_with("oak/held-") and is_held(held) and not is_held("oak/held-1.csv")

  expect remove_if_unchanged(inbox, "oak/b.csv", "first\n") == :removed
  expect originals(inbox) == [held]
}

test "an uploader can't make its file look older by setting its time" {
  inbox = inbox_with(["oak/a.csv"])
  inbox.open_to_write("oak/a.csv").add("second\n")
  written = stamp(inbox, "oak/a.csv") else panic("it's there")
  file_details.set_metadata(inbox, "oak/a.csv", modified: system.FileTime.of(Moment.from_ms(0)))
  expect stamp(inbox, "oak/a.csv") is some(now) and now.arrived >= written.arrived
}
