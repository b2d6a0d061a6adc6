// A pack holds many refused files in one slot. It has their bytes end to end, then an index in CSV,
// and then a line that says where the index starts and gives its checksum. The index has each
// file's checksum, so no byte of a pack can change unnoticed.
//
// A pack is only ever replaced whole, by a rename, so readers need no lock.
import csv
import io
import ./integrity { Damaged }
import ./saving { Saver }

// One line of the index. Of a station's entries, one with a lower `order` was shelved earlier.
pub data Entry { path: Text, bytes: Size, sha256: Text, order: Size, reason: Text }

Entry is csv.Csv { is_saved = true }

// Where an entry's bytes are. The pack's path is relative to OUT.
pub data Place { pack: Text, at: Size, entry: Entry }

const offset_digits = 20
const last_line_size = offset_digits + " ".size + integrity.checksum_digits + "\n".size

fn last_line(index_at: Int, sum: Str) -> Text { "{index_at.zero_pad(offset_digits)} {sum}\n" }

// Reads just the index, so a file's bytes may still be damaged.
pub fn read_index(out: io.Folder, pack: Str) -> List<Place> { index_of(out.open(pack), pack) }

// Like `read_index`, but fails if any of the pack is damaged.
pub fn read_checked(out: io.Folder, pack: Str) -> List<Place> {
  file = out.open(pack)
  places = index_of(file, pack)
  for place in places {
    if integrity.checksum_of_part(file, place.at, place.entry.bytes) != place.entry.sha256 {
      fail changed(file)
    }
  }

  places
}

pub fn read(out: io.Folder, place: Place) -> List<u8> {
  claim if succeeds { integrity.checksum(result) == place.entry.sha256 }

  file = out.open(place.pack)
  contents = file.read_exact(place.at, place.entry.bytes) else fail changed(file)
  if integrity.checksum(contents) != place.entry.sha256 { fail changed(file) }
  contents
}

fn changed(file: io.File) -> Damaged {
  Damaged { path: file.name, why: "it doesn't match its checksums" }
}

fn index_of(file: io.File, pack: Str) -> List<Place> {
  end = Size.of(file.size() - last_line_size) else fail changed(file)
  line = file.read_exact(end, last_line_size) else fail changed(file)
  number = line[..offset_digits].parse_digits(10) else fail changed(file)
  start = Size.of(number) else fail changed(file)

  // This comes before the index is loaded, since a damaged offset could take in the whole pack.
  if start > end
      or line != last_line(start, integrity.checksum_of_part(file, start, end - start)).bytes {
    fail changed(file)
  }

  index = file.read_exact(start, end - start)?.into_text() else fail changed(file)
  entries = csv.decode<Entry>(index, ',') catch e { fail Damaged { path: file.name, why: "{e}" } }
  var places = List<Place>(), at: Size = 0
  for entry in entries {
    if entry.bytes > start - at { fail changed(file) }
    places.push(Place { pack, at, entry })
    at += entry.bytes
  }

  if at != start { fail changed(file) }
  places
}

// Durably saves a pack of the kept entries and the new ones, with one file in memory at a time. A
// new one is left out if the folder `from` no longer has its bytes at its path.
pub fn save(saver: Saver, pack: Str, kept: [Place], new: [Entry], from: io.Folder) {
  claim if succeeds {
    (any io.Folder.save_with(path: path, durable: durable) returned _ { path == pack and durable })
      or saving.was_put_in_place(pack)
  }

  claim before io.Folder.read(max_bytes: max_bytes) {
    any entry in new { max_bytes == entry.bytes }
  }

  saver.save_with(pack, add => {
    var entries = kept.map(place => place.entry)
    for place in kept { add(read(saver.out, place)) }
    for entry in new {
      contents = from.read(entry.path, entry.bytes) catch e {
        if e.reason is :missing | :too_large | :changed { continue }
        fail e
      }

      if integrity.checksum(contents) != entry.sha256 { continue }
      add(contents)
      entries.push(entry)
    }

    index = encode(entries)
    add(index)
    add(last_line(entries.sum(entry => entry.bytes), integrity.checksum(index)))
  })
}

fn encode(entries: [Entry]) -> Text {
  var writer = csv.Writer.for_programs(',', line_ending: :lf)
  writer.write_header<Entry>()
  for entry in entries {
    writer.write_record(entry) catch e { panic("an entry fits a row: {e}") }
  }

  writer.take_text()
}
