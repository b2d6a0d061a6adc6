import ./samples { Choice }

data Upload { station: Choice, days: List<Choice>, hour: Choice }

fn day(number: Int) -> time.Date { time.Date.from_day_number(20_000 + number) }

fn Upload.arrived(self) -> Moment { day(9).start_of_day() + 1h * @hour }

fn Upload.waits_for(self, number: Int) -> Bool {
  if @days.is_empty() { return number == 9 }
  @days.any(own => own == number)
    and (@days.all(other => other >= number) or @days.all(other => other <= number))
}

test "the batches match a plain model, in whatever order files were found" (uploads: List<Upload>) {
  files = List.filled_by(uploads.size, at => ("s{uploads[at].station}/{at}.csv", uploads[at]))
  var backlog = Backlog {}
  for (path, upload) in files {
    readings = upload.days.map(number => samples.reading("{day(number)}T12:00:00Z", "temp", "20"))
    backlog.wait_for(path, Stamp { arrived: upload.arrived(), size: 0, inode: 0 }, readings)
  }

  var expected = List<Batch>()
  for number in 0..=9 {
    for station in 0..=2 {
      own = files.filter(((_, upload)) => upload.station == station and upload.waits_for(number))
      if own.is_empty() { continue }
      times = own.map(((_, upload)) => upload.arrived()).sorted()
      spanning = own.filter(((_, upload)) => upload.days.any(other => other < number))
      expected.push(Batch {
        station: "s{station}",
        day: day(number),
        paths: own.map(((path, _)) => path),
        arrivals: Arrivals { first: times[0], last: times[times.size - 1] },
        carried_over: Set.of(spanning.map(((path, _)) => path)),
      })
    }
  }

  expect backlog.batches() == expected
}
