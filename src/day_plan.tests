import ./samples { Sample }

fn at(minute: Int, value: Str) -> Reading {
  samples.reading("2027-01-05T00:{minute.zero_pad(2)}:00Z", "temp", value)
}

fn published() -> Table { Table.of([at(1, "20"), at(2, "21")]) }

test "a day's first readings make its table" {
  expect plan(Table.of([]), [at(2, "21"), at(1, "20")], true) == :whole_day(published())
}

test "readings that are sent again change nothing" {
  expect plan(published(), [at(2, "21"), at(2, "21")], each(true, false)) == :nothing_new
}

test "a late reading is a supplement, while there's room for one" {
  arrived = [at(0, "19"), at(1, "20")]
  expect plan(published(), arrived, true) == :supplement(Table.of([at(0, "19")]))
  expect plan(published(), arrived, false)
    == :whole_day(Table.of([at(0, "19"), at(1, "20"), at(2, "21")]))
}

test "a late conflict rewrites the day, so that the earlier reading is flagged too" {
  expect plan(published(), [at(1, "99")], true)
    == :whole_day(Table.of([at(1, "20"), at(1, "99"), at(2, "21")]))
}

test "an earlier conflict doesn't stand in the way of a supplement" {
  conflicting = Table.of([at(1, "20"), at(1, "99")])
  expect plan(conflicting, [at(2, "21")], true) == :supplement(Table.of([at(2, "21")]))
}

test "a supplement is never larger than the rest of its day" {
  expect plan(published(), [at(3, "1"), at(4, "1")], true) is :supplement(_)
  expect plan(published(), [at(3, "1"), at(4, "1"), at(5, "1")], true) is :whole_day(_)
}

test "however readings are batched, the day's rows are those of one table" (
  batches: List<List<Sample>>,
) {
  var listed = List<Table>(), sent = List<Reading>()
  for batch in batches {
    arrived = batch.map(sample => sample.reading())
    sent.extend(arrived)
    match plan(Table.of(listed.flat_map(table => table.readings)), arrived, listed.size < 4) {
      :nothing_new => {}
      :supplement(late) => listed.push(late)
      :whole_day(day) => listed = [day]
    }

    rows = listed.flat_map(table => table.rows()).sorted_by(row => row.reading)
    expect rows == Table.of(sent).rows()
  }
}
