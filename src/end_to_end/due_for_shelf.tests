// Which refused files are shelved, and when.
import io
import system
import tasks
import server/scenarios { CommandResult, run_command, start_command }
import ../main { with_machine }
import ../samples { line }
import ./machine {
  become, chmod, files_in, left_line, listed, merge_now, on_machine, send, shelve_now, shelved,
}

with scenarios

test "a refused file is shelved once it has been unchanged for three days" {
  with_machine(() => {
    for path in ["oak/a.csv", "oak/b.csv", "oak/changed.csv", "elm/a.csv"] { send(path, "bad\n") }
    scenarios.wait(72h - 1m)
    expect merge_now().stdout == "" and files_in("in").size == 4
    send("oak/changed.csv", "BAD\n")
    send("pine/a.csv", line(5, 0))
    scenarios.wait(1m)
    result = merge_now()
    expect result.exit_code == 1 and result.stderr.count("is refused") == 4
    expect result.stdout.lines() == [
      "pine 2027-01-05: whole table, 1 row, 0 flagged",
      "elm: 1 file shelved",
      "oak: 2 files shelved",
    ]

    expect files_in("in") == ["oak/changed.csv"]
    scenarios.wait(72h)
    expect run_command("merge in out").stdout == "oak: 1 file shelved\n"
    expect merge_now() == CommandResult {} and shelved().size == 4
  })
}

test "shelving publishes no rows and teaches no lateness" {
  with_machine(() => {
    send("oak/a.csv", line(5, 0) + "bad\n")
    expect shelve_now().stdout == "oak: 1 file shelved\n"
    expect listed().is_empty() and scenarios.read_file("out/lateness.json") is none
  })
}

test "a file that's too large, unreadable or not named in UTF-8 isn't shelved" {
  with_machine(() => {
    latin1 = system.decode_file_name(['c', 'a', 'f', 0xe9])
    for path in ["{latin1}/a.csv", "oak/{latin1}/a.csv", "oak/{latin1}.csv", "oak/private.csv"] {
      send(path, "bad\n")
    }

    chmod("in/oak/private.csv", 0)
    send("oak/large.csv", "x".repeat(1_000_001))
    send("oak/largest.csv", "x".repeat(1_000_000))
    send("oak/small.csv", "x")
    result = run_command("merge in out --shelve-after 0s --max-file-mb 1")
    expect result.stdout == "oak: 2 files shelved\n" and files_in("in").size == 5
    expect shelved().map(file => file.0) == ["oak/largest.csv", "oak/small.csv"]
  })
}

test "another user's refused file is only shelved on trust, once it has settled" {
  with_machine(() => {
    send("oak/a.csv", "bad\n")
    become(1000)
    trusting = "merge in out --shelve-after 0s --trust-settle"
    expect run_command(trusting) == CommandResult {}
    scenarios.wait(1000h)
    expect shelve_now() == CommandResult { exit_code: 1, stderr: left_line("oak", "1 file") }
    expect run_command(trusting).stdout == "oak: 1 file shelved\n" and files_in("in").is_empty()
  })
}

test "a refused file that can't be removed is reported, and isn't counted" {
  with_machine(() => {
    send("oak/a.csv", "bad\n")
    chmod("in/oak", 0o555)
    process = start_command("watch in out --shelve-after 0s")
    scenarios.wait(15m)
    expect process.stdout() == "" and process.stderr().count("can't remove in/oak/a.csv") == 2
    expect process.stderr().count("is refused") == 1 and shelved().size == 1
  })
}

test "the watcher shelves a file when it's due, unless it's been opened again" {
  with_machine(() => {
    for station in ["oak", "elm"] { send("{station}/a.csv", "bad\n") }
    process = start_command("watch in out --shelve-after 1m --settle 1s --rescan 24h")
    scenarios.wait(59s)
    expect files_in("in").size == 2
    on_machine(() => {
      _upload = io.open_to_write("in/elm/a.csv")
      _ = tasks.sleep(1m)
    })

    expect process.stdout() == "oak: 1 file shelved\n" and shelved().size == 1
    scenarios.wait(2s)
    expect files_in("in").is_empty() and process.stderr().count("\n") == 2
  })
}
