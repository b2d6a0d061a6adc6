// What the shelf lists, and what `restore` gives back.
import server/scenarios { CommandResult, run_command }
import ../main { with_machine }
import ../samples { Choice, line }
import ./machine {
  expect_refusals, expect_stopped, files_in, link, merge_now, on_shelf, send, shelve_now, shelved,
  waiting_lines,
}

with scenarios

const supplement_line = "oak 2020-01-05: supplement table, 1 row, 0 flagged\n"

// Shelves three refused files beside good ones, and then two of their paths again. Oak's has new
// bytes, and elm's the same.
fn shelve_twice() {
  send("oak/2020-01-05/1430.csv", "2020-01-05T14:30:00Z,temp,21.5\n")
  send("oak/2020-01-05/1431.csv", "2020-01-05T14:31:00,temp,21.6\n")
  send("oak/2020-01-06/0000.csv", "2020-01-06T00:00:00Z,temp,19.0\n2020-01-06T00:00:00Z,rain,0")
  send("elm/2020-01-05/0900.csv", "nonsense\n")
  expect_refusals(merge_now(), "oak 2020-01-05: whole table, 1 row, 0 flagged\n")

  send("oak/2020-01-05/1432.csv", "2020-01-05T14:32:00Z,temp,21.7\n")
  expect_refusals(shelve_now(), "{supplement_line}elm: 1 file shelved\noak: 2 files shelved\n")

  send("oak/2020-01-05/1431.csv", "time,sensor,value\n2020-01-05T14:31:00Z,,21.6\n")
  send("elm/2020-01-05/0900.csv", "nonsense\n")
  again = run_command("merge in out --shelve-after 0s")
  expect_refusals(again, "elm: 1 file shelved\noak: 1 file shelved\n")
}

const first_entries = """
  elm/2020-01-05/0900.csv,9,"line 1: expected a time, a sensor and a value"
  oak/2020-01-05/1431.csv,30,line 1: expected a time such as 2027-01-05T14:30:00Z
  """

const last_entries = """
  oak/2020-01-05/1431.csv,45,line 2: the sensor has no name
  oak/2020-01-06/0000.csv,58,"line 2: it has no line ending, so it may have been cut short"
  """

test "shelf gives each entry's size and reason, and the same path and bytes only once" {
  with_machine(() => {
    shelve_twice()
    expect run_command("shelf out")
      == CommandResult { stdout: "path,bytes,reason\n{first_entries}\n{last_entries}\n" }
  })
}

test "status counts each station's entries on the shelf, even if it has no table" {
  with_machine(() => {
    shelve_twice()
    expect run_command("status out") == CommandResult {
      stdout: """
        station,days,last_day,supplements,rows,conflicts,usual_minutes_late,shelved
        elm,0,,0,0,0,,1
        oak,1,2020-01-05,1,2,0,,3

        """,
    }
  })
}

test "the shelf is listed by its paths' bytes, and --under matches whole names" {
  with_machine(() => {
    send("oak/a.csv", line(5, 0))
    expect merge_now().exit_code == 0 and on_shelf().is_empty()
    paths: List<Text> = [
      "oak-2/a.csv", "oak/B.csv", "oak/a.csv", "oak/a/b.csv", "oak/ab/c.csv", "oak/é.csv",
    ]
    for path in paths { send(path, "bad\n") }
    expect shelve_now().stdout == "oak: 5 files shelved\noak-2: 1 file shelved\n"
    expect on_shelf() == paths
    for top in ["oak", "oak/"] { expect on_shelf("--under {top}") == paths[1..] }
    expect on_shelf("--under oak/a") == ["oak/a/b.csv"]
    for top in ["oak/a.csv", "oak/a.csv/"] { expect on_shelf("--under {top}") == ["oak/a.csv"] }
    for top in ["oa", "a.csv", "oak/a.c", "/", "''"] { expect on_shelf("--under {top}").is_empty() }
    expect run_command("status out").stdout.lines()[1..]
      == ["oak,1,2027-01-05,0,1,0,,5", "oak-2,0,,0,0,0,,1"]
  })
}

test "entries at one path keep their order when the clock is put back" {
  with_machine(() => {
    for contents in ["22\n", "1\n", "333\n"] {
      send("oak/a.csv", contents)
      expect shelve_now().stdout == "oak: 1 file shelved\n"
      scenarios.move_clock(-48h)
    }

    expect shelved().map(file => file.1) == ["22\n", "1\n", "333\n"]
  })
}

test "of two entries at one path the earlier is restored, and merges once it's mended" {
  with_machine(() => {
    shelve_twice()
    result = run_command("restore out in --under oak/2020-01-05/")
    expect result.exit_code == 1 and result.stdout == "1 file restored\n"
    expect result.stderr.contains("1431.csv")
    expect waiting_lines() == ["2020-01-05T14:31:00,temp,21.6\n"]

    send("oak/2020-01-05/1431.csv", "2020-01-05T14:31:00Z,temp,21.6\n")
    expect shelve_now() == CommandResult { stdout: supplement_line }
    expect run_command("shelf out --under oak")
      == CommandResult { stdout: "path,bytes,reason\n{last_entries}\n" }
  })
}

fn restored(count: Str) -> CommandResult { CommandResult { stdout: "{count} restored\n" } }

test "restore makes folders, counts a file that's there already, and frees the shelf's slots" {
  with_machine(() => {
    send("oak/a.csv", line(5, 0))
    expect merge_now().exit_code == 0 and run_command("restore out new/dir") == restored("0 files")
    for path in ["oak/a/b/c.csv", "oak/d.csv"] { send(path, "bad\n") }
    expect shelve_now().exit_code == 1
    scenarios.write_file("new/dir/oak/d.csv", "bad\n")
    expect run_command("restore out new/dir --under elm") == restored("0 files")
    expect run_command("restore out new/dir") == restored("2 files")
    expect scenarios.read_file("new/dir/oak/a/b/c.csv") == "bad\n" and files_in("new").size == 2
    expect files_in("out/shelf").is_empty()
  })
}

type InTheWay = longer_file | shorter_file | folder | file_for_folder | link | linked_folder

test "an entry stays if something is in its way, and the rest go on" {
  with_machine(() => {
    for path in ["oak/a/b.csv", "oak/c.csv"] { send(path, "bad\n") }
    expect shelve_now().exit_code == 1
    for path in ["dir/oak/.keep", "elsewhere/.keep"] { scenarios.write_file(path, "") }
    match each(InTheWay.all) {
      :longer_file => scenarios.write_file("dir/oak/a/b.csv", "bad\n\n")
      :shorter_file => scenarios.write_file("dir/oak/a/b.csv", "bad")
      :folder => scenarios.write_file("dir/oak/a/b.csv/c", "")
      :file_for_folder => scenarios.write_file("dir/oak/a", "")
      :link => {
        scenarios.write_file("dir/oak/a/.keep", "")
        link("../../../elsewhere/b.csv", "dir/oak/a/b.csv")
      }
      :linked_folder => link("../../elsewhere", "dir/oak/a")
    }

    before = scenarios.read_file("dir/oak/a/b.csv")
    result = run_command("restore out dir")
    expect result.exit_code == 1 and result.stdout == "1 file restored\n"
    expect result.stderr.starts_with("can't restore dir/oak/a/b.csv: ")
    expect on_shelf() == ["oak/a/b.csv"] and files_in("elsewhere") == [".keep"]
    expect scenarios.read_file("dir/oak/a/b.csv") == before
  })
}

test "nothing is restored to OUT or inside it" {
  with_machine(() => {
    send("out/a.csv", "bad\n")
    expect shelve_now().exit_code == 1
    link("out", "alias")
    before = (files_in("out"), files_in("out", :folder))
    result = run_command("restore out {each("out", "out/new/dir", "alias/new", "in/../out", ".")}")
    expect result.exit_code == 1 and result.stderr.contains("nothing is restored to OUT")
    expect (files_in("out"), files_in("out", :folder)) == before and on_shelf() == ["out/a.csv"]
  })
}

test "a DIR inside OUT is refused even if the shelf is empty" {
  with_machine(() => {
    send("oak/a.csv", line(5, 0))
    expect merge_now().exit_code == 0
    expect_stopped("restore out out/mending", "OUT")
  })
}

type ShelfStep =
  | refuse(station: Choice, name: Choice, size: Choice)
  | shelve
  | restore(Choice?)
  | next_day

type ShelfSteps = List<ShelfStep> where it.size <= 14

test "the shelf and the inbox match a simple model" (steps: ShelfSteps) {
  set_time_limit(120s)
  with_machine(() => {
    send("s0/empty.csv", "")
    expect merge_now() == CommandResult {}
    var waiting = Map<Text, Text>(), entries = List<(Text, Text)>()
    for step in steps + [ShelfStep.shelve, :restore(none)] {
      match step {
        :refuse(station, name, size) => {
          contents = "x".repeat(1 + size * 9000)
          send("s{station}/{name}.csv", contents)
          waiting["s{station}/{name}.csv"] = contents
        }
        :shelve => {
          expect shelve_now().exit_code == if waiting.is_empty() { 0 } else { 1 }
          for path, contents in waiting { entries.push_unique((path, contents)) }
          entries.sort_by(entry => entry.0[..])
          waiting.clear()
        }
        :restore(station) => {
          top = station.map(number => "s{number}")
          picked = entries.filter(entry => entry.0.starts_with(top else ""))
          var done = List<(Text, Text)>()
          for (path, contents) in picked {
            if waiting.get_or_insert(path, contents) == contents { done.push((path, contents)) }
          }

          entries.retain(entry => not done.has(entry))
          result = run_command("restore out in{top.map(name => " --under {name}") else ""}")
          expect result.stdout == "{done.size.with_noun("file", "files")} restored\n"
          expect result.exit_code == if done == picked { 0 } else { 1 }
        }
        :next_day => scenarios.wait(24h)
      }

      expect shelved() == entries and files_in("in").size == waiting.size
      for path, contents in waiting { expect scenarios.read_file("in/{path}") == contents }
    }
  })
}
