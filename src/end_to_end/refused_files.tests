// Which files are refused, and what happens when they're mended in the inbox.
import server/scenarios { run_command, start_command }
import ../main { with_machine }
import ../samples { line }
import ./machine {
  Meddling, expect_refusals, files_in, listed, meddle, merge_now, publish_three_days, send,
  shelve_now, shelved, shown,
}

with scenarios

test "a malformed file is reported and left, and none of it is published" {
  with_machine(() => {
    send("oak/a.csv", line(5, 0))
    send("oak/b.csv", line(5, 1) + "2027-01-05T00:02:00Z,temp,2")
    result = merge_now()
    expect result.exit_code == 1 and result.stderr.contains("is refused: line 2: it has no line")
    expect files_in("in") == ["oak/b.csv"] and listed() == ["oak 2027-01-05 whole 1"]
  })
}

test "--trust-settle doesn't take a file that's cut short" {
  with_machine(() => {
    send("oak/2020-01-05/1432.csv", "2020-01-05T14:32:00Z,temp,21")
    send("oak/2020-01-05/1433.csv", "2020-01-05T14:33:00Z,temp,21.8\n")
    result = run_command("merge in out --now --trust-settle")
    expect_refusals(result, "oak 2020-01-05: whole table, 1 row, 0 flagged\n")
    expect shown() == ["oak,2020-01-05T14:33:00Z,temp,21.8,"]
  })
}

test "a file with two stray quotes is refused and shelved, and one with proper quotes merges" {
  with_machine(() => {
    _ = publish_three_days()
    quotes = """
      2020-01-04T10:00:00Z,temp,20.1
      2020-01-04T10:00:00Z,rain,"1
      2020-01-04T10:01:00Z,rain,2
      2020-01-04T10:02:00Z,rain,3"

      """
    send("oak/quotes.csv", quotes)
    send("oak/late.csv", "2020-01-03T10:00:05Z,temp,1\n")
    send("oak/note.csv", `2020-01-04T10:03:00Z,note,"wet, ""very"" wet"` + "\n")
    result = shelve_now()
    expect result.stdout.lines() == [
      "oak 2020-01-03: supplement table, 1 row, 0 flagged",
      "oak 2020-01-04: whole table, 1 row, 0 flagged",
      "oak: 1 file shelved",
    ]
    expect result.exit_code == 1 and result.stderr.contains("is refused: line 2: ")
    expect shelved() == [("oak/quotes.csv", quotes)]
  })
}

test "a file is merged up to --max-file-mb, and refused beyond it" {
  with_machine(() => {
    padding = "9".repeat(1_000_000 - line(5, 0, "").size)
    send("oak/a.csv", line(5, 0, padding))
    send("oak/b.csv", line(6, 0, "{padding}9"))
    result = run_command("merge in out --now --max-file-mb 1")
    expect result.exit_code == 1 and result.stderr.contains("larger than --max-file-mb")
    expect files_in("in") == ["oak/b.csv"] and listed() == ["oak 2027-01-05 whole 1"]
    expect merge_now().exit_code == 0 and files_in("in").is_empty()
  })
}

test "the watcher reports a bad file once, and takes it when it's mended" {
  with_machine(() => {
    send("oak/a.csv", "nonsense\n")
    process = start_command("watch in out")
    scenarios.wait(1h)
    expect process.stderr().count("is refused") == 1
    send("oak/a.csv", line(5, 0))
    scenarios.wait(12m)
    expect listed() == ["oak 2027-01-05 whole 1"]
  })
}

test "the watcher takes a file that's mended to the same size, even with no event" {
  with_machine(() => {
    send("oak/a.csv", "2020-01-05T14:30:00?,temp,21.5\n")
    if each(true, false) {
      scenarios.main_host().edit_disk(disk => disk.max_watches = 0)
    }

    how = each(Meddling.overwrite, :rename_over)
    process = start_command("watch in out --settle 1s --rescan 10m")
    scenarios.wait(1m)
    expect process.stderr().count("is refused") == 1
    meddle(how, "2020-01-05T14:30:00Z,temp,21.5\n")
    scenarios.wait(10m)
    expect shown() == ["oak,2020-01-05T14:30:00Z,temp,21.5,"] and files_in("in").is_empty()
  })
}
