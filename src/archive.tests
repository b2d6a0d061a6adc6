import system { FakeDisk }
import ./samples { reading }

with Fs, Disk, FileInfo, FileControl = FakeDisk.new()

fn new_archive() -> io.Folder {
  out = io.Folder.open_or_create("out")
  prepare(out)
  out
}

fn at(day: Int, minute: Int, value: Str = "20") -> Reading {
  reading("2027-01-0{day}T00:0{minute}:00Z", "temp", value)
}

fn listed(out: io.Folder) -> List<Text> {
  read_list(out).entries.map(entry => "{entry.station} {entry.day.day} {entry.kind} {entry.rows}")
}

test "the list describes a table, and says where it is" {
  out = new_archive()
  _ = add(out, "oak, north", [at(5, 1), at(5, 0), at(5, 0, "21")], 2)
  [entry] = read_list(out).entries else panic("there's one table")
  sum = listing.checksum(out.read(entry.path))
  expect out.read_text("list.csv").lines() == [
    "station,day,kind,rows,conflicts,sha256,path",
    `"oak, north",2027-01-05,whole,3,2,`
      + "{sum},\"tables/oak, north/2027/2027-01-05.{sum[..16]}.csv\"",
  ]
}

test "supplements are merged again when enough collect, and other days are left alone" {
  out = new_archive()
  _ = add(out, "oak", [at(6, 0), at(5, 0)], 2)
  _ = add(out, "fig", [at(5, 0)], 2)
  for minute in 1..=2 { _ = add(out, "oak", [at(5, minute)], 2) }
  expect listed(out) == [
    "fig 5 whole 1", "oak 5 whole 1", "oak 5 supplement 1", "oak 5 supplement 1", "oak 6 whole 1",
  ]

  expect add(out, "oak", [at(5, 0), at(5, 2)], 2).is_empty()
  _ = add(out, "oak", [at(5, 3)], 2)
  expect listed(out) == ["fig 5 whole 1", "oak 5 whole 4", "oak 6 whole 1"]
}

test "nothing is added to a day whose table was altered" {
  out = new_archive()
  path = add(out, "oak", [at(5, 0)], 2)[0].path
  out.save(path, out.read_text(path).replace(",20,", ",99,"))
  expect add(out, "oak", [at(5, 1)], 2) fails Damaged { .. }
  expect listed(out) == ["oak 5 whole 1"]
}

test "a list that's lost or damaged isn't started again" {
  out = new_archive()
  _ = add(out, "oak", [at(5, 0)], 2)
  out.save("list.csv", each("", "station,day\n"))
  expect prepare(out) fails Damaged { .. }
  out.remove("list.csv")
  expect prepare(out) fails io.Error { reason: :missing, .. }
}

test "a day with many supplements keeps each reading once, through a repeat and a rewrite" {
  out = new_archive()
  sent = List.filled_by(9, minute => at(5, minute))
  for one in sent { _ = add(out, "oak", [one], 8) }
  expect listed(out).size == 9 and add(out, "oak", sent, 8).is_empty()

  last = each(at(5, 9), at(5, 8, "21"))
  _ = add(out, "oak", [last], 8)
  expect listed(out) == ["oak 5 whole 10"]
  expect read_table(out, read_list(out).entries[0]).readings == sent + [last]
}
