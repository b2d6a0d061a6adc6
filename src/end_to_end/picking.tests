// A merge that's narrowed by --station or --day.
import time
import server/scenarios { CommandResult, run_command }
import ../listing
import ../main { with_machine }
import ../samples { line }
import ./machine {
  as_sent, become, chmod, expect_refusals, files_in, left_line, link, listed, merge_now,
  merged_after, send, shelve_now, shelved, shown, wait_past_midnight, waiting_lines,
}

with scenarios

test "--station merges, reports and shelves that station's files, and no other's" {
  with_machine(() => {
    for station in ["oak", "oak-2"] {
      become(2000)
      send("{station}/theirs.csv", line(5, 1))
      become(1000)
      send("{station}/a.csv", line(5, 0) + line(6, 0))
      send("{station}/bad.csv", "bad\n")
    }

    result = run_command("merge in out --now --shelve-after 0s --station oak")
    expect result.exit_code == 1
      and result.stdout.lines() == [
        "oak 2027-01-05: whole table, 1 row, 0 flagged",
        "oak 2027-01-06: whole table, 1 row, 0 flagged",
        "oak: 1 file shelved",
      ]

    refusal = "\"in/oak/bad.csv\" is refused: line 1: expected a time, a sensor and a value\n"
    expect result.stderr == refusal + left_line("oak", "1 file")
    expect files_in("in").sorted()
      == ["oak-2/a.csv", "oak-2/bad.csv", "oak-2/theirs.csv", "oak/theirs.csv"]
  })
}

test "--station takes a whole name, and one that matches nothing is no error" {
  with_machine(() => {
    for path in ["oak/2027-01-05/a.csv", ".old/a.csv"] { send(path, line(5, 0)) }
    link("oak", "in/elm")
    for name in ["oa", "OAK", "oak/", "oak/2027-01-05", "2027-01-05", "''", ".", ".old", "elm"] {
      expect run_command("merge in out --now --station {name}") == CommandResult {}
    }

    expect listed().is_empty() and files_in("in").size == 2
  })
}

test "--station leaves another's empty or unreadable folder alone" {
  with_machine(() => {
    for station in ["oak", "elm", "fig"] { send("{station}/2027-01-05/a.csv", line(5, 0)) }
    expect merge_now().exit_code == 0
    for mode in [0, 0o755] {
      chmod("in/fig", mode)
      expect run_command("merge in out --linger 0s --station oak") == CommandResult {}
    }

    expect files_in("in", :folder) == ["elm", "elm/2027-01-05", "fig", "fig/2027-01-05", "oak"]
  })
}

fn merge_day(day: Int) -> CommandResult { run_command("merge in out --now --day 2027-01-0{day}") }

test "--day takes just that day from a file of several, which stays whole" {
  with_machine(() => {
    lines = [line(4, 0), line(5, 0), line(6, 0)]
    send("oak/a.csv", lines.join(""))
    day = each(4, 5, 6)
    expect merge_day(day)
      == CommandResult { stdout: "oak 2027-01-0{day}: whole table, 1 row, 0 flagged\n" }
    expect merge_day(day) == CommandResult {}
    expect shown().map(as_sent) == [line(day, 0)] and waiting_lines() == lines

    expect merge_now().stdout.lines().size == 2
    expect shown().map(as_sent) == lines and files_in("in").is_empty()
  })
}

test "a file of several days goes once each has been picked, in any order" {
  with_machine(() => {
    lines = [line(4, 0), line(5, 0), line(6, 0)]
    send("oak/a.csv", lines.join(""))
    for day in each([4, 5, 6], [6, 5, 4], [4, 6, 5]) {
      expect waiting_lines() == lines
      expect merge_day(day)
        == CommandResult { stdout: "oak 2027-01-0{day}: whole table, 1 row, 0 flagged\n" }
    }

    expect shown().map(as_sent) == lines and files_in("in").is_empty()
  })
}

test "with --day, a file stays unless its own station has each of its other readings" {
  with_machine(() => {
    send("oak/a.csv", line(6, 0))
    send("elm/a.csv", line(6, 1))
    expect merge_now().exit_code == 0
    send("oak/repeat.csv", line(5, 0) + line(6, 0))
    send("oak/rival.csv", line(5, 1) + line(6, 0, "21"))
    send("oak/partly-new.csv", line(5, 2) + line(6, 0) + line(6, 1))
    expect merge_day(5).exit_code == 0 and shown("--day 2027-01-05").size == 3
    expect files_in("in").sorted() == ["oak/partly-new.csv", "oak/rival.csv"]
  })
}

test "another day's damaged table keeps the files that need it, and not the picked day's rows" {
  with_machine(() => {
    send("oak/a.csv", line(4, 0) + line(6, 0))
    expect merge_now().exit_code == 0
    table = "out/{machine.entries()[0].path}"
    if each(true, false) { scenarios.write_file(table, "") } else { scenarios.remove_file(table) }
    send("oak/a.csv", line(4, 0) + line(5, 0))
    send("oak/b.csv", line(5, 1) + line(6, 0))
    result = merge_day(5)
    expect result.exit_code == 1 and result.stderr.contains(table)
    expect result.stdout == "oak 2027-01-05: whole table, 2 rows, 0 flagged\n"
    expect files_in("in") == ["oak/a.csv"]
  })
}

test "with --day, a file with no readings goes with the day on which it arrived" {
  with_machine(() => {
    send("oak/2027-01-05/a.csv", each("", "time,sensor,value\n"))
    arrived = wait_past_midnight(1h)
    for (day, left) in [("2027-01-05", 1), ("{time.date(Clock.now())}", 1), ("{arrived}", 0)] {
      expect run_command("merge in out --now --day {day}") == CommandResult {}
      expect files_in("in").size == left
    }
  })
}

test "with --day, files that have no day are still reported, and none is shelved" {
  with_machine(() => {
    send("oak/theirs.csv", line(6, 0))
    become(1000)
    send("oak/bad.csv", line(5, 0) + "bad\n")
    scenarios.wait(1000h)
    result = merge_day(5)
    expect_refusals(result, "")
    expect result.stderr.ends_with(left_line("oak", "1 file"))
    expect files_in("in").size == 2 and shelved().is_empty()
  })
}

test "without --now, a picked day waits until it's due" {
  with_machine(() => {
    today = time.date(Clock.now())
    for station in ["elm", "oak"] { send("{station}/a.csv", "{today}T00:00:00Z,temp,20\n") }
    (options, merged) = each(("--station oak", "oak"), ("--day {today}", "elm oak"))
    _ = wait_past_midnight(6h + 9m)
    expect merged_after(0s, options) == "" and merged_after(2m, options) == merged
  })
}

test "lateness is learned only for the picked station and day" {
  with_machine(() => {
    for station in ["elm", "oak"] {
      send("{station}/a.csv", line(4, 0) + line(5, 0) + line(6, 0))
    }

    day = "2027-01-0{each(4, 5, 6)}"
    expect run_command("merge in out --now --station oak --day {day}").exit_code == 0
    learned = scenarios.read_file("out/lateness.json") else panic("a day was merged")
    expect learned.contains(day) and learned.count("2027-") == 1 and not learned.contains("elm")
  })
}

test "replaced tables are cleared whatever is picked" {
  with_machine(() => {
    for value in ["20", "21"] {
      send("oak/a.csv", line(5, 0, value))
      expect merge_now().exit_code == 0
    }

    expect files_in("out/tables").size == 2
    expect run_command("merge in out --linger 0s --station elm --day 2027-01-06")
      == CommandResult {}
    expect files_in("out/tables").size == 1
  })
}

test "what one narrowed merge leaves is taken by a later one, and nothing twice" {
  with_machine(() => {
    send("oak/2020-01-05/1430.csv", "2020-01-05T14:30:00Z,temp,21.5\n2020-01-05T14:30:00Z,rain,0\n")
    send("oak/2020-01-06/0100.csv", "2020-01-06T01:00:00+05:30,temp,20.2\n")
    send("oak/2020-01-06/0900.csv", "2020-01-06T09:00:00Z,temp,19.0\n")
    send("elm/2020-01-05/0900.csv", "2020-01-05T09:00:00Z,temp,18.1\n")
    send("elm/2020-01-05/0901.csv", "nonsense\n")
    send("elm/2020-01-06/0900.csv", "2020-01-06T09:00:00Z,temp,18.4\n")
    send("fig/2020-01-07/1200.csv", "2020-01-07T12:00:00Z,temp,25.0\n")
    expect run_command("merge in out --now --station oak --day 2020-01-05")
      == CommandResult { stdout: "oak 2020-01-05: whole table, 3 rows, 0 flagged\n" }
    expect run_command("merge in out --station oak --day 2020-01-06") == CommandResult {}

    send("oak/2020-01-05/1431.csv", "2020-01-05T14:31:00Z,temp,21.6\n")
    expect_refusals(
      run_command("merge in out --now --day 2020-01-05 --shelve-after 0s"),
      "elm 2020-01-05: whole table, 1 row, 0 flagged\n"
        + "oak 2020-01-05: supplement table, 1 row, 0 flagged\n",
    )

    expect run_command("merge in out --now --station el --shelve-after 0s") == CommandResult {}
    send("fig/2020-01-07/1201.csv", "2020-01-07T12:01:00Z,temp,25")
    expect_refusals(
      run_command("merge in out --station elm --settle 0s --shelve-after 0s"),
      "elm 2020-01-06: whole table, 1 row, 0 flagged\nelm: 1 file shelved\n",
    )

    expect_refusals(
      shelve_now(),
      "oak 2020-01-06: whole table, 1 row, 0 flagged\n"
        + "fig 2020-01-07: whole table, 1 row, 0 flagged\nfig: 1 file shelved\n",
    )

    expect shown("--station oak") == [
      "oak,2020-01-05T14:30:00Z,rain,0,",
      "oak,2020-01-05T14:30:00Z,temp,21.5,",
      "oak,2020-01-05T14:31:00Z,temp,21.6,",
      "oak,2020-01-05T19:30:00Z,temp,20.2,",
      "oak,2020-01-06T09:00:00Z,temp,19.0,",
    ]
  })
}

fn tables_besides_oak_5() -> List<listing.Entry> {
  machine.entries().filter(entry => entry.station != "oak" or entry.day.day != 5)
}

test "whatever fails in a picked day's merge, no reading is lost and no other table changes" {
  set_time_limit(300s)
  with_machine(() => {
    send("oak/a.csv", line(5, 0) + line(6, 0))
    expect merge_now().exit_code == 0
    send("oak/b.csv", line(5, 0, "21") + line(6, 0))
    send("oak/c.csv", line(4, 0) + line(5, 1) + line(6, 1))
    send("elm/a.csv", line(5, 2))
    others = tables_besides_oak_5()
    command = "merge in out --now --linger 0s --station oak --day 2027-01-05"
    _ = simulate(() => run_command(command))
    expect tables_besides_oak_5() == others

    expect run_command(command).exit_code == 0
    expect waiting_lines().sorted() == [line(4, 0), line(5, 1), line(5, 2), line(6, 1)]
    scenarios.power_loss()
    expect tables_besides_oak_5() == others
    expect shown().map(as_sent) == [line(5, 0), line(5, 0, "21"), line(5, 1), line(6, 0)]
  })
}
