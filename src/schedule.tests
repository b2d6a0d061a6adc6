const policy = Policy { settle: 10m, max_wait: 72h, shelve_after: 72h }

// Times are counted from the start of the day whose files are waiting.
fn is_due(first: Duration, last: Duration, usual: Duration, now: Duration) -> Bool {
  day = time.Date { year: 2027, month: 1, day: 5 }
  start = day.start_of_day()
  arrivals = Arrivals { first: start + first, last: start + last }
  policy.is_due(day, arrivals, usual, start + now)
}

test "a day waits for its station's usual lateness, up to a limit" {
  expect not is_due(0s, 24h, 2h, 26h + 9m) and is_due(0s, 24h, 2h, 26h + 10m)
  expect not is_due(9h, 24h, 500h, 96h + 9m) and is_due(9h, 24h, 500h, 96h + 10m)
}

test "stragglers wait only until they stop arriving" {
  expect not is_due(500h, 501h, 2h, 501h + 9m) and is_due(500h, 501h, 2h, 501h + 10m)
}

test "files from a clock that's stuck, or years ahead, are merged in the end" {
  first = each(500h, -90_000h)
  expect not is_due(first, first + 96h, 2h, first + 96h + 9m)
  expect is_due(first, first + 96h + 10m, 2h, first + 96h + 10m)
}

test "files don't wait for a clock that was put back" { expect is_due(90_000h, 90_000h, 2h, 30h) }

// Returns how many of the files of these ages are shelved.
fn shelved(ages: [Duration], is_short: Bool, shelve_after: Wait = 72h) -> Int {
  now = Moment.epoch()
  refused =
    ages.map(ago => Shelvable { path: "", stamp: Stamp { arrived: now - ago, size: 0, inode: 0 } })
  Policy { ..policy, shelve_after }.due_for_shelf(refused, is_short, now).size
}

test "a refused file is shelved at its time, and doesn't wait for a clock that was put back" {
  expect shelved([72h - 1s, 0s, -1h], false) == 0 and shelved([72h, -90_000h], false) == 2
}

test "a shortage of slots never makes a refused file wait longer" {
  expect shelved(List.filled(60, 10m) + [1m, 59s], true, shelve_after: 1m) == 61
}
