fn day(number: Int) -> time.Date { time.Date.from_day_number(20_000 + number) }

fn History.observe(edit self, number: Int, late: Duration) {
  @learn("oak", day(number), end_of(day(number)) + late, end_of(day(1000)))
}

fn history_of(days: Int, late: Duration) -> History {
  var history = History {}
  for number in 0..days { history.observe(number, late) }
  history
}

expect history_of(2, 1h).usual("oak") is none
expect history_of(3, 1h).usual("oak") == 1h
expect history_of(3, 1h).usual("fig") is none
expect history_of(3, -5h).usual("oak") == 0s

test "a day is as late as its last file" {
  var history = history_of(3, 1h)
  history.observe(0, 5h)
  history.observe(0, 2h)
  expect history.usual("oak") == 5h
}

test "a week's outage isn't usual, but a longer one is" {
  var history = history_of(28, 1h)
  for number in 28..35 { history.observe(number, 200h) }
  expect history.usual("oak") == 1h
  history.observe(35, 200h)
  expect history.usual("oak") == 200h
}

test "a station that gets quicker is believed" {
  var history = history_of(100, 50h)
  for number in 100..121 { history.observe(number, 1h) }
  expect history.usual("oak") == 1h
}

test "days from a wrong clock don't push out the real ones" {
  var history = history_of(28, 1h)
  start = each(-20_000, 2000)
  for number in start..start + 50 { history.observe(number, 9000h) }
  expect history == history_of(28, 1h)
}

test "the quartile covers three days in four, and no lower one does" (
  first: Duration,
  rest: List<Duration>,
) {
  days = rest + [first]
  usual = upper_quartile(days)
  expect 4 * days.count(late => late <= usual) >= 3 * days.size
  expect 4 * days.count(late => late < usual) < 3 * days.size
}
