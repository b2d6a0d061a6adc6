import system { FakeDisk }
import ./fixtures { open_archive, saver }
import ./samples { reading }

with Fs, Disk, FileInfo, FileControl = FakeDisk.new()

fn at(day: Int, minute: Int, value: Str = "20") -> Reading {
  reading("2027-01-0{day}T00:0{minute}:00Z", "temp", value)
}

fn listed(out: io.Folder) -> List<Text> {
  read_list(out).entries.map(entry => "{entry.station} {entry.day.day} {entry.kind} {entry.rows}")
}

test "the list describes a table, and says where it is" {
  out = open_archive()
  _ = add(saver(out), "oak, north", [at(5, 1), at(5, 0), at(5, 0, "21")], 2)
  [entry] = read_list(out).entries else panic("there's one table")
  sum = integrity.checksum(out.read(entry.path))
  expect out.read_text("list.csv").lines() == [
    "station,day,kind,rows,conflicts,sha256,path",
    `"oak, north",2027-01-05,whole,3,2,`
      + "{sum},\"tables/oak, north/2027/2027-01-05.{sum[..16]}.csv\"",
  ]
}

test "supplements are merged again when enough collect, and other days are left alone" {
  out = open_archive()
  _ = add(saver(out), "oak", [at(6, 0), at(5, 0)], 2)
  _ = add(saver(out), "fig", [at(5, 0)], 2)
  for minute in 1..=2 { _ = add(saver(out), "oak", [at(5, minute)], 2) }
  expect listed(out) == [
    "fig 5 whole 1", "oak 5 whole 1", "oak 5 supplement 1", "oak 5 supplement 1", "oak 6 whole 1",
  ]

  expect add(saver(out), "oak", [at(5, 0), at(5, 2)], 2).is_empty()
  _ = add(saver(out), "oak", [at(5, 3)], 2)
  expect listed(out) == ["fig 5 whole 1", "oak 5 whole 4", "oak 6 whole 1"]
}

test "nothing is added to a day whose table was altered" {
  out = open_archive()
  path = add(saver(out), "oak", [at(5, 0)], 2)[0].path
  out.save(path, out.read_text(path).replace(",20,", ",99,"))
  expect add(saver(out), "oak", [at(5, 1)], 2) fails Damaged { .. }
  expect listed(out) == ["oak 5 whole 1"]
}

test "a list that's lost or damaged isn't started again" {
  out = open_archive()
  _ = add(saver(out), "oak", [at(5, 0)], 2)
  out.save("list.csv", each("", "station,day\n"))
  expect prepare(out) fails Damaged { .. }
  out.remove("list.csv")
  expect prepare(out) fails io.Error { reason: :missing, .. }
}

test "a day with many supplements keeps each reading once, through a repeat and a rewrite" {
  out = open_archive()
  sent = List.filled_by(9, minute => at(5, minute))
  for one in sent { _ = add(saver(out), "oak", [one], 8) }
  expect listed(out).size == 9 and add(saver(out), "oak", sent, 8).is_empty()

  last = each(at(5, 9), at(5, 8, "21"))
  _ = add(saver(out), "oak", [last], 8)
  expect listed(out) == ["oak 5 whole 10"]
  expect read_table(out, read_list(out).entries[0]).readings == sent + [last]
}

// Returns a list of four tables. One station's name has a character that a cut can split.
fn four_tables(out: io.Folder) -> Listing {
  for station in ["café", "oak"] { _ = add(saver(out), station, [at(5, 0)], 2) }
  for one in [at(5, 1), at(6, 0)] { _ = add(saver(out), "oak", [one], 2) }
  read_list(out)
}

test "wherever a list is cut, it's damaged, unless that's at the end of a line" {
  out = open_archive()
  list = four_tables(out)
  cut = list.encode().bytes[..each(0..=list.encode().size)]
  out.save("list.csv", cut)
  if cut.ends_with("\n") {
    expect read_list(out).entries == list.entries[..cut.count(byte => byte == '\n') - 1]
  } else {
    expect read_list(out) fails Damaged { .. }
  }
}

// A line is one of the four, perhaps with a cell from another.
type Source = Int where 0 <= it <= 3
type Splice = whole(Source) | one_cell(Source, cell: Cell, from: Source)
type Cell = Int where 0 <= it <= 6
type Splices = List<Splice> where it.size <= 4

test "however a list's lines are mixed up, it's damaged or gives each table once, as its own" (
  splices: Splices,
) {
  out = open_archive()
  sound = four_tables(out)
  lines = sound.encode().lines().map(line => line.split(',').map(cell => copy cell))
  var text = "{lines[0].join(",")}\n"
  for splice in splices {
    cells = match splice {
      :whole(line) => lines[line + 1]
      :one_cell(line, cell, from) =>
        List.filled_by(7, column => lines[1 + if column == cell { from } else { line }][column])
    }

    text.add("{cells.join(",")}\n")
  }

  out.save("list.csv", text)
  list = read_list(out) catch Damaged(_) {
    expect Set.of(splices).size < splices.size or splices.any(splice => splice is :one_cell(..))
    return
  }

  tables = list.entries.map(entry => (entry.station, entry.day, entry.sha256, entry.path))
  expect Set.of(tables).size == splices.size
  for table in tables {
    expect sound.entries.any(entry => table == (entry.station, entry.day, entry.sha256, entry.path))
  }
}

test "a table with a value that spans lines still opens, and can be rewritten" {
  out = open_archive()
  swallowed = at(5, 0, "1\n2027-01-05T00:01:00Z,temp,2")
  for one in [swallowed, at(5, 2)] { _ = add(saver(out), "oak", [one], 0) }
  expect read_together(out, read_list(out).entries).readings == [swallowed, at(5, 2)]
}
