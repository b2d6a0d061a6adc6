import system { FakeDisk }
import ./fixtures

with Fs, Disk, FileInfo, FileControl = FakeDisk.new()

fn here() -> io.Folder { io.Folder.open_to_edit(".") }

fn sent(path: Str, contents: [u8], reason: Str = "line 1: why") -> Entry {
  here().save(path, contents)
  Entry { path, bytes: contents.size, sha256: integrity.checksum(contents), order: 0, reason }
}

fn save_pack(kept: [Place], new: [Entry]) { save(fixtures.saver(here()), "p", kept, new, here()) }

fn contents_of(pack: Str) -> List<List<u8>> {
  read_checked(here(), pack).map(place => read(here(), place))
}

test "any bytes and reasons read back" (files: List<(List<u8>, Text)>) {
  var entries = List<Entry>()
  for at, (contents, reason) in files { entries.push(sent("{at}", contents, reason)) }
  save_pack([], entries)
  expect read_index(here(), "p").map(place => place.entry) == entries
  expect contents_of("p") == files.map(file => file.0)
}

test "an odd path reads back" {
  entry = sent(each("a,\"b\"", "a\r\nb", "a\rb", " a ", "\u{feff}a", "=1"), "one")
  save_pack([], [entry])
  expect read_checked(here(), "p") == [Place { pack: "p", at: 0, entry }]
}

test "a pack's layout is the one that's on people's disks" {
  save_pack([], [sent("a.csv", "nonsense\n")])
  index =
    "path,bytes,sha256,order,reason\na.csv,9,{integrity.checksum("nonsense\n")},0,line 1: why\n"
  expect io.read_text("p") == "nonsense\n{index}00000000000000000009 {integrity.checksum(index)}\n"
}

test "a pack is replaced by what's kept of it, and the new files that haven't changed" {
  save_pack([], [sent("a", "one"), sent("b", "two")])
  new = [sent("c", "three"), sent("d", "four")]
  if each<Str?>("THREE", "three!", "", none) is some(other) {
    io.save("c", other)
  } else {
    io.remove("c")
  }

  save_pack(read_checked(here(), "p")[1..], new)
  expect contents_of("p") == [copy "two".bytes, copy "four".bytes]
}

test "a pack is damaged if any byte is changed or added, or it's cut short anywhere" {
  save_pack([], [sent("a", "one"), sent("b", "two")])
  sound = io.read("p")
  for at in 0..sound.size {
    var flipped = copy sound
    flipped[at] ^= 1
    for damaged in [flipped, copy sound[..at], sound[..=at] + sound[at..]] {
      Fs.files["p"] = damaged
      expect read_checked(here(), "p") fails Damaged { .. }
    }
  }
}

test "damaged bytes are neither read nor copied to a new pack" {
  save_pack([], [sent("a", "one")])
  places = read_checked(here(), "p")
  io.open_to_write("p").write_at(0, "O")
  damaged = io.read("p")
  expect read(here(), places[0]) fails Damaged { .. }
  expect save_pack(places, []) fails Damaged { .. }
  expect io.read("p") == damaged
}
