import io
import system
import tasks
import server/scenarios { CommandResult, run_command, start_command }
import ./end_to_end/machine {
  Meddling, at_each_file_operation, become, chmod, expect_refusals, expect_stopped, files_in,
  left_line, line, link, listed, meddle, merge_now, on_machine, on_shelf, replace_with_copy, send,
  shelve_now, shelved, waiting_lines,
}

pub fn with_machine(scene: fn()) { scenarios.run(main, autostart: false, scene) }

type Few = Int where 0 <= it <= 2

test "show doesn't take --trust-settle" with scenarios {
  with_machine(() => {
    result = run_command("show out --trust-settle")
    expect result.exit_code == 2
      and result.stdout == ""
      and result.stderr.contains("--trust-settle")
  })
}

test "a refused file is shelved once it has been unchanged for three days" with scenarios {
  with_machine(() => {
    for path in ["oak/a.csv", "oak/b.csv", "oak/changed.csv", "elm/a.csv"] { send(path, "bad\n") }
    scenarios.wait(72h - 1m)
    expect merge_now().stdout == "" and files_in("in").size == 4
    send("oak/changed.csv", "BAD\n")
    send("pine/a.csv", line(5, 0))
    scenarios.wait(1m)
    result = merge_now()
    expect result.exit_code == 1 and result.stderr.count("is refused") == 4
    expect result.stdout.lines() == [
      "pine 2027-01-05: whole table, 1 row, 0 flagged",
      "elm: 1 file shelved",
      "oak: 2 files shelved",
    ]

    expect files_in("in") == ["oak/changed.csv"]
    scenarios.wait(72h)
    expect run_command("merge in out").stdout == "oak: 1 file shelved\n"
    expect merge_now() == CommandResult {} and shelved().size == 4
  })
}

test "shelving publishes no rows and teaches no lateness" with scenarios {
  with_machine(() => {
    send("oak/a.csv", line(5, 0) + "bad\n")
    expect shelve_now().stdout == "oak: 1 file shelved\n"
    expect listed().is_empty() and scenarios.read_file("out/lateness.json") is none
  })
}

test "a file that's too large, unreadable or not named in UTF-8 isn't shelved" with scenarios {
  with_machine(() => {
    latin1 = system.decode_file_name(['c', 'a', 'f', 0xe9])
    for path in ["{latin1}/a.csv", "oak/{latin1}/a.csv", "oak/{latin1}.csv", "oak/private.csv"] {
      send(path, "bad\n")
    }

    chmod("in/oak/private.csv", 0)
    send("oak/large.csv", "x".repeat(1_000_001))
    send("oak/largest.csv", "x".repeat(1_000_000))
    send("oak/small.csv", "x")
    result = run_command("merge in out --shelve-after 0s --max-file-mb 1")
    expect result.stdout == "oak: 2 files shelved\n" and files_in("in").size == 5
    expect shelved().map(file => file.0) == ["oak/largest.csv", "oak/small.csv"]
  })
}

test "another user's refused file is only shelved on trust, once it has settled" with scenarios {
  with_machine(() => {
    send("oak/a.csv", "bad\n")
    become(1000)
    trusting = "merge in out --shelve-after 0s --trust-settle"
    expect run_command(trusting) == CommandResult {}
    scenarios.wait(1000h)
    expect shelve_now() == CommandResult { exit_code: 1, stderr: left_line("oak", "1 file") }
    expect run_command(trusting).stdout == "oak: 1 file shelved\n" and files_in("in").is_empty()
  })
}

test "a refused file that can't be removed is reported, and isn't counted" with scenarios {
  with_machine(() => {
    send("oak/a.csv", "bad\n")
    chmod("in/oak", 0o555)
    process = start_command("watch in out --shelve-after 0s")
    scenarios.wait(15m)
    expect process.stdout() == "" and process.stderr().count("can't remove in/oak/a.csv") == 2
    expect process.stderr().count("is refused") == 1 and shelved().size == 1
  })
}

test "the watcher shelves a file when it's due, unless it's been opened again" with scenarios {
  with_machine(() => {
    for station in ["oak", "elm"] { send("{station}/a.csv", "bad\n") }
    process = start_command("watch in out --shelve-after 1m --settle 1s --rescan 24h")
    scenarios.wait(59s)
    expect files_in("in").size == 2
    on_machine(() => {
      _upload = io.open_to_write("in/elm/a.csv")
      _ = tasks.sleep(1m)
    })

    expect process.stdout() == "oak: 1 file shelved\n" and shelved().size == 1
    scenarios.wait(2s)
    expect files_in("in").is_empty() and process.stderr().count("\n") == 2
  })
}

test "the shelf is listed by its paths' bytes, and --under matches whole names" with scenarios {
  with_machine(() => {
    send("oak/a.csv", line(5, 0))
    expect merge_now().exit_code == 0 and on_shelf().is_empty()
    paths: List<Text> = [
      "oak-2/a.csv", "oak/B.csv", "oak/a.csv", "oak/a/b.csv", "oak/ab/c.csv", "oak/é.csv",
    ]
    for path in paths { send(path, "bad\n") }
    expect shelve_now().stdout == "oak: 5 files shelved\noak-2: 1 file shelved\n"
    expect on_shelf() == paths
    for top in ["oak", "oak/"] { expect on_shelf("--under {top}") == paths[1..] }
    expect on_shelf("--under oak/a") == ["oak/a/b.csv"]
    for top in ["oak/a.csv", "oak/a.csv/"] { expect on_shelf("--under {top}") == ["oak/a.csv"] }
    for top in ["oa", "a.csv", "oak/a.c", "/", "''"] { expect on_shelf("--under {top}").is_empty() }
    expect run_command("status out").stdout.lines()[1..]
      == ["oak,1,2027-01-05,0,1,0,,5", "oak-2,0,,0,0,0,,1"]
  })
}

test "entries at one path keep their order when the clock is put back" with scenarios {
  with_machine(() => {
    for contents in ["22\n", "1\n", "333\n"] {
      send("oak/a.csv", contents)
      expect shelve_now().stdout == "oak: 1 file shelved\n"
      scenarios.move_clock(-48h)
    }

    expect shelved().map(file => file.1) == ["22\n", "1\n", "333\n"]
  })
}

// Shelves a file each for elm and oak, and damages oak's pack. Returns the pack's path.
fn shelve_and_damage() -> Text {
  for station in ["elm", "oak"] { send("{station}/a.csv", "bad\n") }
  expect shelve_now().exit_code == 1
  pack = "out/shelf/{files_in("out/shelf")[1]}"
  sound = scenarios.read_file(pack) else panic("it was just listed")
  scenarios.write_file(pack, each(sound.replace("bad", "BAD"), sound.replace("oak", "OAK"), ""))
  pack
}

test "damage to the shelf is reported, and listing, shelving and merging go on" with scenarios {
  with_machine(() => {
    pack = shelve_and_damage()
    damaged = scenarios.read_file(pack)
    for (command, row) in [("shelf out", "elm/a.csv,4,"), ("status out", "elm,0,,0,0,0,,1")] {
      result = run_command(command)
      expect result.exit_code == 1 and result.stderr.contains("is damaged")
      expect result.stdout.lines() is [_, only] and only.starts_with(row)
    }

    send("oak/b.csv", line(5, 0))
    expect merge_now().exit_code == 0
    send("oak/a.csv", "bad\n")
    result = shelve_now()
    expect result.stdout == "oak: 1 file shelved\n" and result.stderr.count("is damaged") == 1
    expect run_command("shelf out").stdout.contains("oak/a.csv,4,")
    expect scenarios.read_file(pack) == damaged
  })
}

test "a file in place of the shelf is reported, and merging goes on" with scenarios {
  with_machine(() => {
    send("oak/a.csv", "bad\n")
    send("oak/b.csv", line(5, 0))
    scenarios.write_file("out/shelf", "mine")
    expect shelve_now().stderr.contains("can't shelve") and files_in("in") == ["oak/a.csv"]
    result = run_command("status out")
    expect result.exit_code == 1 and result.stdout.contains("oak,1,2027-01-05,")
  })
}

fn restored(count: Str) -> CommandResult { CommandResult { stdout: "{count} restored\n" } }

const supplement_line = "oak 2020-01-05: supplement table, 1 row, 0 flagged\n"

// Shelves three refused files beside good ones, and then two of their paths again. Oak's has new
// bytes, and elm's the same.
fn shelve_twice() {
  send("oak/2020-01-05/1430.csv", "2020-01-05T14:30:00Z,temp,21.5\n")
  send("oak/2020-01-05/1431.csv", "2020-01-05T14:31:00,temp,21.6\n")
  send("oak/2020-01-06/0000.csv", "2020-01-06T00:00:00Z,temp,19.0\n2020-01-06T00:00:00Z,rain,0")
  send("elm/2020-01-05/0900.csv", "nonsense\n")
  expect_refusals(merge_now(), "oak 2020-01-05: whole table, 1 row, 0 flagged\n")

  send("oak/2020-01-05/1432.csv", "2020-01-05T14:32:00Z,temp,21.7\n")
  expect_refusals(shelve_now(), "{supplement_line}elm: 1 file shelved\noak: 2 files shelved\n")

  send("oak/2020-01-05/1431.csv", "time,sensor,value\n2020-01-05T14:31:00Z,,21.6\n")
  send("elm/2020-01-05/0900.csv", "nonsense\n")
  again = run_command("merge in out --shelve-after 0s")
  expect_refusals(again, "elm: 1 file shelved\noak: 1 file shelved\n")
}

const first_entries = """
  elm/2020-01-05/0900.csv,9,"line 1: expected a time, a sensor and a value"
  oak/2020-01-05/1431.csv,30,line 1: expected a time such as 2027-01-05T14:30:00Z
  """

const last_entries = """
  oak/2020-01-05/1431.csv,45,line 2: the sensor has no name
  oak/2020-01-06/0000.csv,58,"line 2: it has no line ending, so it may have been cut short"
  """

test "shelf gives each entry's size and reason, and the same path and bytes only once"
    with scenarios {
  with_machine(() => {
    shelve_twice()
    expect run_command("shelf out")
      == CommandResult { stdout: "path,bytes,reason\n{first_entries}\n{last_entries}\n" }
  })
}

test "status counts each station's entries on the shelf, even if it has no table" with scenarios {
  with_machine(() => {
    shelve_twice()
    expect run_command("status out") == CommandResult {
      stdout: """
        station,days,last_day,supplements,rows,conflicts,usual_minutes_late,shelved
        elm,0,,0,0,0,,1
        oak,1,2020-01-05,1,2,0,,3

        """,
    }
  })
}

test "of two entries at one path the earlier is restored, and merges once it's mended"
    with scenarios {
  with_machine(() => {
    shelve_twice()
    result = run_command("restore out in --under oak/2020-01-05/")
    expect result.exit_code == 1 and result.stdout == "1 file restored\n"
    expect result.stderr.contains("1431.csv")
    expect waiting_lines() == ["2020-01-05T14:31:00,temp,21.6\n"]

    send("oak/2020-01-05/1431.csv", "2020-01-05T14:31:00Z,temp,21.6\n")
    expect shelve_now() == CommandResult { stdout: supplement_line }
    expect run_command("shelf out --under oak")
      == CommandResult { stdout: "path,bytes,reason\n{last_entries}\n" }
  })
}

test "restore makes folders, counts a file that's there already, and frees the shelf's slots"
    with scenarios {
  with_machine(() => {
    send("oak/a.csv", line(5, 0))
    expect merge_now().exit_code == 0 and run_command("restore out new/dir") == restored("0 files")
    for path in ["oak/a/b/c.csv", "oak/d.csv"] { send(path, "bad\n") }
    expect shelve_now().exit_code == 1
    scenarios.write_file("new/dir/oak/d.csv", "bad\n")
    expect run_command("restore out new/dir --under elm") == restored("0 files")
    expect run_command("restore out new/dir") == restored("2 files")
    expect scenarios.read_file("new/dir/oak/a/b/c.csv") == "bad\n" and files_in("new").size == 2
    expect files_in("out/shelf").is_empty()
  })
}

type InTheWay = longer_file | shorter_file | folder | file_for_folder | link | linked_folder

test "an entry stays if something is in its way, and the rest go on" with scenarios {
  with_machine(() => {
    for path in ["oak/a/b.csv", "oak/c.csv"] { send(path, "bad\n") }
    expect shelve_now().exit_code == 1
    for path in ["dir/oak/.keep", "elsewhere/.keep"] { scenarios.write_file(path, "") }
    match each(InTheWay.all) {
      :longer_file => scenarios.write_file("dir/oak/a/b.csv", "bad\n\n")
      :shorter_file => scenarios.write_file("dir/oak/a/b.csv", "bad")
      :folder => scenarios.write_file("dir/oak/a/b.csv/c", "")
      :file_for_folder => scenarios.write_file("dir/oak/a", "")
      :link => {
        scenarios.write_file("dir/oak/a/.keep", "")
        link("../../../elsewhere/b.csv", "dir/oak/a/b.csv")
      }
      :linked_folder => link("../../elsewhere", "dir/oak/a")
    }

    before = scenarios.read_file("dir/oak/a/b.csv")
    result = run_command("restore out dir")
    expect result.exit_code == 1 and result.stdout == "1 file restored\n"
    expect result.stderr.starts_with("can't restore dir/oak/a/b.csv: ")
    expect on_shelf() == ["oak/a/b.csv"] and files_in("elsewhere") == [".keep"]
    expect scenarios.read_file("dir/oak/a/b.csv") == before
  })
}

test "nothing is restored to OUT or inside it" with scenarios {
  with_machine(() => {
    send("out/a.csv", "bad\n")
    expect shelve_now().exit_code == 1
    link("out", "alias")
    before = (files_in("out"), files_in("out", :folder))
    result = run_command("restore out {each("out", "out/new/dir", "alias/new", "in/../out", ".")}")
    expect result.exit_code == 1 and result.stderr.contains("nothing is restored to OUT")
    expect (files_in("out"), files_in("out", :folder)) == before and on_shelf() == ["out/a.csv"]
  })
}

test "a damaged pack isn't restored from or removed, and the sound ones are" with scenarios {
  with_machine(() => {
    pack = shelve_and_damage()
    damaged = scenarios.read_file(pack)
    result = run_command("restore out dir")
    expect result.exit_code == 1 and result.stdout == "1 file restored\n"
    expect result.stderr.contains("is damaged") and files_in("dir") == ["elm/a.csv"]
    expect scenarios.read_file(pack) == damaged
  })
}

const refused_files: List<(Text, Text)> = [
  ("oak/1/a.csv", "one\n"),
  ("oak/1/b.csv", "two\n"),
  ("oak/2/c.csv", "three\n"),
]

fn contents_in(top: Str) -> List<Text> {
  paths = files_in(".").filter(path => path.starts_with("{top}/") and not path.contains("/."))
  paths.map(path => scenarios.read_file(path) else panic("it was just listed"))
}

// Each refused file is somewhere, and nothing else is, such as a part of one.
fn expect_none_lost() {
  found = contents_in("in") + contents_in("dir") + shelved().map(file => file.1)
  expect Set.of(found) == Set.of(refused_files.map(file => file.1))
}

// Shelves the first few of the refused files, and leaves the others in the inbox.
fn shelve_first(count: Int) {
  for (path, contents) in refused_files[..count] { send(path, contents) }
  expect shelve_now().exit_code == 1
  for (path, contents) in refused_files[count..] { send(path, contents) }
}

test "whatever fails in shelving, no file is lost or shelved twice" with scenarios {
  set_time_limit(300s)
  with_machine(() => {
    if each(true, false) {
      shelve_first(1)
    } else {
      for (path, contents) in refused_files { send(path, contents) }
      expect merge_now().exit_code == 1
    }

    faulty = simulate(shelve_now)
    expect_none_lost()

    _ = shelve_now()
    scenarios.power_loss()
    expect shelved() == refused_files

    // The power cut may have brought back what a killed run removed, but that adds nothing.
    _ = shelve_now()
    expect files_in("in").is_empty() and shelved() == refused_files

    // A pack that couldn't be read may be damaged, so a second one is started.
    slots = files_in("out/shelf").size
    expect slots == 1 or (slots == 2 and faulty.stderr.contains("small-1.pack"))
  })
}

test "whatever fails in a restore, no file is lost or appears in part" with scenarios {
  set_time_limit(300s)
  with_machine(() => {
    shelve_first(3)
    (under, count) = each(("oak", 3), ("oak/1", 2))
    _ = simulate(() => run_command("restore out dir --under {under}"))
    expect_none_lost()

    expect run_command("restore out dir --under {under}").exit_code == 0
    expect shelved() == refused_files[count..]
    scenarios.power_loss()
    expect_none_lost()
    expect files_in("dir") == refused_files[..count].map(file => file.0)
  })
}

test "wherever shelving or restoring pauses, the other loses nothing" with scenarios {
  set_time_limit(300s)
  with_machine(() => {
    shelve_first(2)
    send(refused_files[0].0, refused_files[0].1)  // So it's in both places.
    shelving = "merge in out --shelve-after 0s --linger 0s"
    (first, second) = each((shelving, "restore out in"), ("restore out in", shelving))
    (one, other) = at_each_file_operation(first, () => run_command(second))
    restore = if first == shelving { other } else { one }
    if restore is some(result) { expect result.exit_code == 0 }
    expect_none_lost()
  })
}

test "the shelf can be listed at any point of a change to it, and during one" with scenarios {
  set_time_limit(300s)
  with_machine(() => {
    shelve_first(2)
    change = each(
      "merge in out --shelve-after 0s",
      "restore out dir",
      "restore out dir --under oak/1/a.csv",
    )
    (first, second) = each((change, "shelf out"), ("shelf out", change))
    scenarios.check_concurrent(first, second, reads: ["shelf out"])
  })
}

test "a watcher and two restores lose nothing, in any order and whatever fails" with scenarios {
  set_time_limit(300s)
  with_machine(() => {
    shelve_first(2)
    simulate(() => {
      _ = start_command("watch in out --shelve-after 0s --settle 1s")
      _ = tasks.all(() => run_command("restore out in"), () => run_command("restore out dir"))
      scenarios.wait(2s)
      scenarios.main_host().kill()
    })

    expect_none_lost()
  })
}

test "the watcher merges while a restore has the shelf, and shelves afterward" with scenarios {
  with_machine(() => {
    shelve_first(1)
    send("oak/a.csv", line(5, 0))
    (_, process) = tasks.all(
      () => on_machine(() => {
        _turn = shelf.take_turn(io.Folder.open_to_edit("out"), 0s)
        _ = tasks.sleep(1m)
      }),
      () => {
        _ = tasks.sleep(1s)
        start_command("watch in out --shelve-after 0s --settle 1s")
      },
    )

    expect listed().size == 1 and shelved().size == 1
    scenarios.wait(5s)
    expect shelved() == refused_files and process.exit_code() is none
  })
}

test "whenever a tower changes a refused file, what it wrote isn't lost" with scenarios {
  set_time_limit(300s)
  with_machine(() => {
    send("oak/a.csv", "old\n")
    how = each(Meddling.all)
    (_, meddled) =
      at_each_file_operation("merge in out --now --shelve-after 0s", () => meddle(how, "new\n"))
    _ = shelve_now()
    kept = shelved().map(file => file.1)
    expect files_in("in").is_empty()
    if meddled is none {
      expect kept == ["old\n"]
    } else if how is :append {
      expect kept is ["old\nnew\n"] | ["old\n", "old\nnew\n"] | ["old\n", "new\n"]
    } else {
      expect kept is ["new\n"] | ["old\n", "new\n"]
    }
  })
}

test "whenever OUT or the shelf is replaced, no refused file is lost" with scenarios {
  set_time_limit(300s)
  with_machine(() => {
    shelve_first(2)
    folder = each("out", "out/shelf")
    _ = at_each_file_operation(
      "merge in out --now --shelve-after 0s",
      () => replace_with_copy(folder),
    )
    expect_none_lost()
  })
}

type ShelfStep = refuse(station: Few, name: Few, size: Few) | shelve | restore(Few?) | next_day
type ShelfSteps = List<ShelfStep> where it.size <= 14

test "the shelf and the inbox match a simple model" (steps: ShelfSteps) with scenarios {
  set_time_limit(120s)
  with_machine(() => {
    send("s0/empty.csv", "")
    expect merge_now() == CommandResult {}
    var waiting = Map<Text, Text>(), entries = List<(Text, Text)>()
    for step in steps + [ShelfStep.shelve, :restore(none)] {
      match step {
        :refuse(station, name, size) => {
          contents = "x".repeat(1 + size * 9000)
          send("s{station}/{name}.csv", contents)
          waiting["s{station}/{name}.csv"] = contents
        }
        :shelve => {
          expect shelve_now().exit_code == if waiting.is_empty() { 0 } else { 1 }
          for path, contents in waiting { entries.push_unique((path, contents)) }
          entries.sort_by(entry => entry.0[..])
          waiting.clear()
        }
        :restore(station) => {
          top = station.map(number => "s{number}")
          picked = entries.filter(entry => entry.0.starts_with(top else ""))
          var done = List<(Text, Text)>()
          for (path, contents) in picked {
            if waiting.get_or_insert(path, contents) == contents { done.push((path, contents)) }
          }

          entries.retain(entry => not done.has(entry))
          result = run_command("restore out in{top.map(name => " --under {name}") else ""}")
          expect result.stdout == "{done.size.with_noun("file", "files")} restored\n"
          expect result.exit_code == if done == picked { 0 } else { 1 }
        }
        :next_day => scenarios.wait(24h)
      }

      expect shelved() == entries and files_in("in").size == waiting.size
      for path, contents in waiting { expect scenarios.read_file("in/{path}") == contents }
    }
  })
}

test "the watcher reports damage to the shelf once in each rescan" with scenarios {
  with_machine(() => {
    _ = shelve_and_damage()
    process = start_command("watch in out --shelve-after 0s --rescan 1h")
    for (pause, reports) in [(5m, 1), (1h, 1), (5m, 2)] {
      send("oak/{pause}-{reports}.csv", "bad\n")
      scenarios.wait(pause)
      expect files_in("in").is_empty() and process.stderr().count("is damaged") == reports
    }
  })
}

test "whenever DIR is replaced, each file is in the new one or on the shelf" with scenarios {
  set_time_limit(300s)
  with_machine(() => {
    shelve_first(3)
    scenarios.write_file("dir/.keep", "")
    _ = at_each_file_operation("restore out dir", () => replace_with_copy("dir"))
    expect_none_lost()
  })
}

test "--day takes only a day that exists" with scenarios {
  with_machine(() => {
    send("oak/a.csv", line(5, 0))
    result = run_command("merge in out --now --day 2020-02-30")
    expect result.exit_code == 2 and result.stdout == "" and result.stderr.contains("--day")
    expect files_in("in") == ["oak/a.csv"]
  })
}

test "watch takes neither --station nor --day" with scenarios {
  with_machine(() => {
    (option, value) = each(("--station", "oak"), ("--day", "2027-01-05"))
    result = run_command("watch in out {option} {value}")
    expect result.exit_code == 2 and result.stderr.contains(option)
  })
}

test "a DIR inside OUT is refused even if the shelf is empty" with scenarios {
  with_machine(() => {
    send("oak/a.csv", line(5, 0))
    expect merge_now().exit_code == 0
    expect_stopped("restore out out/mending", "OUT")
  })
}
