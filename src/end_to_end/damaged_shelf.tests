// A damaged part of the shelf is reported and left as it is, and holds up nothing else.
import server/scenarios { run_command, start_command }
import ../main { with_machine }
import ../samples { line }
import ./machine { files_in, merge_now, send, shelve_now }

with scenarios

// Shelves a file each for elm and oak, and damages oak's pack. Returns the pack's path.
fn shelve_and_damage() -> Text {
  for station in ["elm", "oak"] { send("{station}/a.csv", "bad\n") }
  expect shelve_now().exit_code == 1
  pack = "out/shelf/{files_in("out/shelf")[1]}"
  sound = scenarios.read_file(pack) else panic("it was just listed")
  scenarios.write_file(pack, each(sound.replace("bad", "BAD"), sound.replace("oak", "OAK"), ""))
  pack
}

test "damage to the shelf is reported, and listing, shelving and merging go on" {
  with_machine(() => {
    pack = shelve_and_damage()
    damaged = scenarios.read_file(pack)
    for (command, row) in [("shelf out", "elm/a.csv,4,"), ("status out", "elm,0,,0,0,0,,1")] {
      result = run_command(command)
      expect result.exit_code == 1 and result.stderr.contains("is damaged")
      expect result.stdout.lines() is [_, only] and only.starts_with(row)
    }

    send("oak/b.csv", line(5, 0))
    expect merge_now().exit_code == 0
    send("oak/a.csv", "bad\n")
    result = shelve_now()
    expect result.stdout == "oak: 1 file shelved\n" and result.stderr.count("is damaged") == 1
    expect run_command("shelf out").stdout.contains("oak/a.csv,4,")
    expect scenarios.read_file(pack) == damaged
  })
}

test "the watcher reports damage to the shelf once in each rescan" {
  with_machine(() => {
    _ = shelve_and_damage()
    process = start_command("watch in out --shelve-after 0s --rescan 1h")
    for (pause, reports) in [(5m, 1), (1h, 1), (5m, 2)] {
      send("oak/{pause}-{reports}.csv", "bad\n")
      scenarios.wait(pause)
      expect files_in("in").is_empty() and process.stderr().count("is damaged") == reports
    }
  })
}

test "a damaged pack isn't restored from or removed, and the sound ones are" {
  with_machine(() => {
    pack = shelve_and_damage()
    damaged = scenarios.read_file(pack)
    result = run_command("restore out dir")
    expect result.exit_code == 1 and result.stdout == "1 file restored\n"
    expect result.stderr.contains("is damaged") and files_in("dir") == ["elm/a.csv"]
    expect scenarios.read_file(pack) == damaged
  })
}

test "a file in place of the shelf is reported, and merging goes on" {
  with_machine(() => {
    send("oak/a.csv", "bad\n")
    send("oak/b.csv", line(5, 0))
    scenarios.write_file("out/shelf", "mine")
    expect shelve_now().stderr.contains("can't shelve") and files_in("in") == ["oak/a.csv"]
    result = run_command("status out")
    expect result.exit_code == 1 and result.stdout.contains("oak,1,2027-01-05,")
  })
}
