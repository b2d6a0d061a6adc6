// What a merge publishes, and how `show` prints it.
import system
import server/scenarios { CommandResult, run_command }
import ../main { with_machine }
import ../samples { Choice, line }
import ./machine { files_in, listed, merge_now, send, shown }

with scenarios

test "files become a table for each station and day, and are removed" {
  with_machine(() => {
    send("oak/2027-01-05/a.csv", line(5, 0))
    send("oak/2027-01-05/b.csv", line(5, 1) + line(7, 0) + line(6, 0))
    send("oak/2027-01-05/empty.csv", "")
    send("oak/misfiled/c.csv", line(7, 1))
    send("fig/2027/01/05/a.csv", line(5, 0) + line(5, 0, "21"))
    expect merge_now() == CommandResult {
      stdout: """
        fig 2027-01-05: whole table, 2 rows, 2 flagged
        oak 2027-01-05: whole table, 2 rows, 0 flagged
        oak 2027-01-06: whole table, 1 row, 0 flagged
        oak 2027-01-07: whole table, 2 rows, 0 flagged

        """,
    }

    expect files_in("in").is_empty()
  })
}

test "a straggler becomes a supplement, and a late conflict rewrites the day" {
  with_machine(() => {
    merge = each("merge in out", "merge in out --trust-settle")  // The files are our own.
    send("oak/2020-01-05/1430.csv", "2020-01-05T14:30:00Z,temp,21.5\n")
    send("oak/2020-01-05/1431.csv", "time,sensor,value\n2020-01-05T14:31:00Z,temp,21.6\n")
    expect run_command("{merge} --now")
      == CommandResult { stdout: "oak 2020-01-05: whole table, 2 rows, 0 flagged\n" }

    send("oak/2020-01-05/1429.csv", "2020-01-05T14:29:00Z,temp,21.4\n")
    expect run_command("{merge} --now")
      == CommandResult { stdout: "oak 2020-01-05: supplement table, 1 row, 0 flagged\n" }

    send("oak/2020-01-05/1430.csv", "2020-01-05T14:30:00Z,temp,35.0\n")
    expect run_command("{merge} --settle 0s")
      == CommandResult { stdout: "oak 2020-01-05: whole table, 4 rows, 2 flagged\n" }

    send("oak/2020-01-05/1433.csv", "2020-01-05T14:33:00Z,temp,21.8\n")
    expect run_command("{merge} --now")
      == CommandResult { stdout: "oak 2020-01-05: supplement table, 1 row, 0 flagged\n" }
    expect shown() == [
      "oak,2020-01-05T14:29:00Z,temp,21.4,",
      "oak,2020-01-05T14:30:00Z,temp,21.5,conflict",
      "oak,2020-01-05T14:30:00Z,temp,35.0,conflict",
      "oak,2020-01-05T14:31:00Z,temp,21.6,",
      "oak,2020-01-05T14:33:00Z,temp,21.8,",
    ]
  })
}

// Publishes two days from files that are spelled in several ways, beside some that are no
// originals.
fn publish_awkward_files() {
  send(
    "oak/2020-01-05/a.csv",
    "\u{feff}time,sensor,value\r\n2020-01-05T10:00:00Z,temp,21.5\r\n"
      + "2020-01-05T21:00:00-04:00,temp,19\r\n",
  )
  send(
    "oak/2020-01-05/b.csv",
    "2020-01-05T11:00:00+01:00,temp,21.50\n2020-01-05T10:00:00Z,temp,21.5\n"
      + "2020-01-05T10:00:00.25Z,rain,\n",
  )
  send("oak/header.csv", "time,sensor,value\n")
  for path in ["oak/.c.csv", "oak/d.csv.part", "top.csv"] {
    scenarios.write_file("in/{path}", "bad")
  }

  expect merge_now() == CommandResult {
    stdout: "oak 2020-01-05: whole table, 3 rows, 2 flagged\n"
      + "oak 2020-01-06: whole table, 1 row, 0 flagged\n",
  }
}

test "times are compared as instants and values as text, and only originals are read" {
  with_machine(() => {
    publish_awkward_files()
    expect files_in("in") == ["oak/.c.csv", "oak/d.csv.part", "top.csv"]
    expect run_command("show out --day 2020-01-05") == CommandResult {
      stdout: """
        station,time,sensor,value,flag
        oak,2020-01-05T10:00:00Z,temp,21.5,conflict
        oak,2020-01-05T10:00:00Z,temp,21.50,conflict
        oak,2020-01-05T10:00:00.25Z,rain,,

        """,
    }
  })
}

test "a day is rewritten if its late rows outnumber the rest, or pass --max-supplements" {
  with_machine(() => {
    publish_awkward_files()
    send("oak/2020-01-05/e.csv", "2020-01-05T12:00:00Z,temp,22\n")
    send("oak/2020-01-06/f.csv", "2020-01-06T02:00:00Z,temp,18\n2020-01-06T03:00:00Z,temp,17\n")
    expect merge_now() == CommandResult {
      stdout: "oak 2020-01-05: supplement table, 1 row, 0 flagged\n"
        + "oak 2020-01-06: whole table, 3 rows, 0 flagged\n",
    }

    send("oak/2020-01-05/g.csv", "2020-01-05T13:00:00Z,temp,23\n")
    send("oak/2020-01-06/h.csv", "2020-01-06T04:00:00Z,temp,16\n")
    expect run_command("merge in out --now --max-supplements 1") == CommandResult {
      stdout: "oak 2020-01-05: whole table, 5 rows, 2 flagged\n"
        + "oak 2020-01-06: supplement table, 1 row, 0 flagged\n",
    }
  })
}

test "a station's name can't break the list or the log" {
  with_machine(() => {
    latin1 = system.decode_file_name(['c', 'a', 'f', 0xe9])
    for station in [latin1, "café", "two\nlines"] { send("{station}/a.csv", line(5, 0)) }
    result = merge_now()
    expect result.stdout.lines().size == 2 and result.stderr.contains("name isn't UTF-8")
    expect listed() == ["café 2027-01-05 whole 1", "two\nlines 2027-01-05 whole 1"]
    expect files_in("in") == ["{latin1}/a.csv"]
  })
}

test "show puts a day's supplements in order, and can pick a station or a day" {
  with_machine(() => {
    send("oak/a.csv", line(5, 1) + line(6, 0))
    send("fig/a.csv", line(5, 0) + line(5, 0, "21"))
    expect merge_now().exit_code == 0
    send("oak/a.csv", line(5, 0))
    expect merge_now().stdout.contains("supplement")
    rows = [
      "fig,2027-01-05T00:00:00Z,temp,20,conflict",
      "fig,2027-01-05T00:00:00Z,temp,21,conflict",
      "oak,2027-01-05T00:00:00Z,temp,20,",
      "oak,2027-01-05T00:01:00Z,temp,20,",
      "oak,2027-01-06T00:00:00Z,temp,20,",
    ]
    expect shown().join("\n") == rows.join("\n")
    expect shown("--station oak --day 2027-01-05").join("\n") == rows[2..4].join("\n")
  })
}

data Sent { station: Choice, day: Choice, minute: Choice, value: Choice }
type Step = upload(name: Choice, rows: Rows) | merge | pick(station: Choice?, day: Choice?)
type Rows = List<Sent> where it.size <= 4
type Steps = List<Step> where it.size <= 12

// Works out what a reader should see, from the spec's words.
fn model(accepted: [Sent]) -> List<Text> {
  rows = Set.of(accepted).map(one => {
    has_rival = accepted.any(other => other != one and Sent { ..other, value: one.value } == one)
    flag = if has_rival { "conflict" } else { "" }
    "s{one.station},2027-01-0{one.day + 1}T00:0{one.minute}:00Z,temp,{one.value},{flag}"
  })

  rows.sorted()
}

// The files with no readings arrive on a day that's never picked.
fn pick_in_model(
  edit waiting: Map<Text, List<Sent>>,
  edit accepted: List<Sent>,
  station: Choice?,
  day: Choice?,
) {
  var sources = List<Text>()
  for path, rows in waiting {
    if station is some(number) and not path.starts_with("s{number}/") { continue }
    picked = rows.filter(one => day is none or day == one.day)
    accepted.extend(picked)
    if day is none or not picked.is_empty() { sources.push(path) }
  }

  waiting.retain((path, rows) => not (sources.has(path) and rows.all(one => accepted.has(one))))
}

test "the published rows match a simple model" (steps: Steps) {
  set_time_limit(120s)
  with_machine(() => {
    send("s0/empty.csv", "")
    var accepted = List<Sent>(), waiting = Map<Text, List<Sent>>()
    waiting["s0/empty.csv"] = []
    for step in steps + [Step.merge] {
      match step {
        :upload(name, rows) => {
          for station in 0..=2 {
            own = rows.filter(one => one.station == station)
            text = own.map(one => line(one.day + 1, one.minute, "{one.value}")).join("")
            send("s{station}/{name}.csv", text)
            waiting["s{station}/{name}.csv"] = own
          }
        }
        :merge => {
          expect run_command("merge in out --now --max-supplements 1").exit_code == 0
          for _, rows in waiting { accepted.extend(rows) }
          waiting.clear()
          expect shown() == model(accepted) and files_in("in").is_empty()
        }
        :pick(station, day) => {
          only = (station.map(number => " --station s{number}") else "")
            + (day.map(number => " --day 2027-01-0{number + 1}") else "")
          expect run_command("merge in out --now --max-supplements 1{only}").exit_code == 0
          pick_in_model(edit waiting, edit accepted, station, day)
          expect shown() == model(accepted) and files_in("in").sorted() == waiting.keys().sorted()
        }
      }
    }
  })
}
