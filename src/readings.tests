fn summary(contents: Str) -> List<Text> {
  parse(contents).map(reading => "{reading.day()} {reading.time} {reading.sensor}={reading.value}")
}

test "the header is optional, and may be repeated" {
  header = each("", "time,sensor,value\n", "\u{feff}time,sensor,value\r\ntime,sensor,value\n")
  expect summary("{header}2027-01-05T14:30:00Z,temp,21.50\n")
    == ["2027-01-05 2027-01-05T14:30:00Z temp=21.50"]
}

test "a reading belongs to the UTC day of its time" {
  expect summary("2027-01-05T21:00:00-04:00,temp,1\n") == ["2027-01-06 2027-01-06T01:00:00Z temp=1"]
  expect summary("1969-12-31T23:59:59.999999999Z,temp,\n")
    == ["1969-12-31 1969-12-31T23:59:59.999999999Z temp="]
  expect summary("9999-12-31T23:59:59.999999999Z,a,1\n0000-01-01T00:00:00Z,a,1\n")
    == ["9999-12-31 9999-12-31T23:59:59.999999999Z a=1", "0000-01-01 0000-01-01T00:00:00Z a=1"]
}

expect summary("").is_empty()
expect summary("time,sensor,value\n\n").is_empty()

test "one bad line refuses the whole file" {
  (line, problem) = each(
    ("2027-01-05T14:31:00Z,temp,21.", Problem.cut_short),
    ("2027-01-05T14:31:00Z,temp\n", Problem.wrong_cells),
    ("2027-01-05T14:31:00Z,temp,21,5\n", Problem.wrong_cells),
    ("2027-01-05T14:31:00,temp,21\n", Problem.bad_time),
    ("2027-02-30T14:31:00Z,temp,21\n", Problem.bad_time),
    ("2027-01-05T14:31:00Z,,21\n", Problem.no_sensor),
    ("2027-01-05T14:31:00Z,temp,\"21\n", Problem.not_csv),
  )
  expect parse("2027-01-05T14:30:00Z,temp,21\n{line}") fails Malformed(e)
    and e == Malformed { line: 2, problem }
}

expect parse(['\n', 0xff, '\n']) fails Malformed { line: 2, problem: :not_utf8 }

test "damage to a file never causes a panic" (position: u8, byte: u8) {
  var contents = copy "time,sensor,value\n2027-01-05T14:30:00.5+01:00,\"a,b\",21\n".bytes
  contents[Int(position) % contents.size] = byte
  _ = parse(contents) catch _ { [] }
}

test "every row is a reading, with its cells as they were written, unless one spans lines" (
  cells: List<(Int, Sensor, Text)>,
) {
  sent = cells.map(((nanos, sensor, value)) => {
    Reading { time: time.Timestamp.from_nanos(nanos), sensor, value }
  })

  lines = sent.map(one => "{one.time},{quoted(one.sensor)},{quoted(one.value)}\n")
  match sent.find_where(one => one.sensor.has('\n') or one.value.has('\n')) {
    some(at) => expect parse(lines.join("")) fails Malformed(e)
      and e == Malformed { line: at + 1, problem: :spans_lines }
    none => expect parse(lines.join("")) == sent
  }
}

fn quoted(cell: Str) -> Text { "\"{cell.replace("\"", "\"\"")}\"" }

test "a value that looks like a gap or a header is still a reading" {
  value = each("", "NaN", "null", "-9999", " 1 ", "#", "value")
  expect parse("2027-01-05T14:30:00Z,sensor,{value}\n").map(one => one.value) == [value]
}

test "a time whose UTC year couldn't be read back from a table is refused" {
  instant = each("0000-01-01T00:00:00+01:00", "9999-12-31T23:59:59-04:00", "9999-12-31T23:59:60Z")
  expect parse("{instant},temp,1\n") fails Malformed { line: 1, problem: :bad_time }
}

// Quotes may be put around a line's sensor and value, or just on one side.
data Quoting { quotes: [Bool; 4], follows_blank_line: Bool, has_cr: Bool }

test "wherever quotes fall, each line is one reading, or the first bad one is named" (
  lines: List<Quoting>,
) {
  var text = "", first_bad: Int? = none
  for line in lines {
    if line.follows_blank_line { text.add("\n") }
    [a, b, c, d] =
      line.quotes.map(is_there => if is_there { "\"" } else { "" }) else panic("there are four")
    text.add("2027-01-05T14:30:00Z,{a}rain{b},{c}1{d}{if line.has_cr { "\r" } else { "" }}\n")
    if first_bad is none and (a != b or c != d) { first_bad = text.count("\n") }
  }

  match first_bad {
    some(number) => expect parse(text) fails Malformed(e) and e.line == number
    none => expect parse(text).size == lines.size
  }
}
