import ./samples

fn entry(station: Str, instant: Str, kind: Kind) -> Entry {
  reading = samples.reading(instant, "temp", "20")
  Entry.describing(station, reading.day(), kind, Table.of([reading]))
}

test "any list is read back as it was written" (lines: List<(Text, Kind)>) {
  entries = List.filled_by(
    lines.size,
    at => entry(lines[at].0, "2027-01-05T00:00:00.{at.zero_pad(9)}Z", lines[at].1),
  )
  expect Listing.decode(Listing { entries }.encode()).entries == entries
}

test "awkward stations and days are read back as they were written" {
  station = each(" oak ", "a\r", "a\r\nb", "\"", "\u{feff}oak", "=1", "'=1", "station")
  entries: List<Entry> = [
    entry(station, each("0000-01-01T00:00:00Z", "9999-12-31T23:59:59Z"), :whole),
  ]
  expect Listing.decode(Listing { entries }.encode()).entries == entries
}
