// Each reading is listed exactly once, and each problem is reported, whatever fails in a merge.
import server/scenarios { CommandResult, run_command, start_command }
import ../main { with_machine }
import ../samples { line }
import ./machine {
  as_sent, chmod, files_in, listed, merge_now, send, shown, waiting_lines, with_each_call_failing,
}

with scenarios

// Publishes two days, and then sends a repeat, a straggler, a conflict and a new day.
fn publish_and_send_more() {
  send("oak/a.csv", line(5, 0) + line(6, 0))
  expect merge_now().exit_code == 0
  send("oak/b.csv", line(5, 0) + line(5, 1))
  send("oak/c.csv", line(6, 0, "21") + line(7, 0))
}

const rows_at_end: List<Text> = [
  "oak,2027-01-05T00:00:00Z,temp,20,",
  "oak,2027-01-05T00:01:00Z,temp,20,",
  "oak,2027-01-06T00:00:00Z,temp,20,conflict",
  "oak,2027-01-06T00:00:00Z,temp,21,conflict",
  "oak,2027-01-07T00:00:00Z,temp,20,",
]

test "whatever fails in a merge, no reading is lost or listed twice" {
  set_time_limit(300s)
  with_machine(() => {
    publish_and_send_more()
    _ = simulate(() => run_command("merge in out --now --linger 0s"))

    published = shown().map(as_sent)
    expect Set.of(published).size == published.size
    expect published.has(line(5, 0)) and published.has(line(6, 0))
    for row in rows_at_end { expect (published + waiting_lines()).has(as_sent(row)) }

    expect run_command("merge in out --now --linger 0s").exit_code == 0
    scenarios.power_loss()
    expect shown() == rows_at_end

    // The power cut may have brought back what a killed run removed, but they add nothing.
    expect run_command("merge in out --now --linger 0s") == CommandResult {}
    expect files_in("in").is_empty() and files_in("out/tables").size == listed().size
    expect shown() == rows_at_end
  })
}

// A file that can't be read is left for later, so it's a file, and not a day, that's all or
// nothing.
test "a file's merge is all or nothing, even if its recovery is cut off too" {
  set_time_limit(300s)
  with_machine(() => {
    send("oak/a.csv", line(5, 0))
    expect merge_now().exit_code == 0
    send("oak/b.csv", line(5, 0, "21") + line(5, 1))
    scenarios.check_all_or_nothing("merge in out --now", reads: ["show out"])
  })
}

test "a merge runs beside a reader, and not beside another merge" {
  set_time_limit(300s)
  with_machine(() => {
    send("oak/a.csv", line(5, 0))
    expect merge_now().exit_code == 0
    send("oak/b.csv", line(5, 0, "21"))
    (first, second) = each(
      ("merge in out --now", "show out"),
      ("show out", "merge in out --now"),
      ("merge in out --now", "merge in out --now"),
    )
    scenarios.check_concurrent(first, second, reads: ["show out"], busy: [
      "another dayfold is using",
    ])
  })
}

test "a file that can't be removed is published and reported, and merge exits with 1" {
  with_machine(() => {
    send("oak/a.csv", line(5, 0))
    chmod("in/oak", 0o555)
    result = merge_now()
    expect result.exit_code == 1 and result.stderr.starts_with("can't remove in/oak/a.csv: ")
    expect files_in("in") == ["oak/a.csv"] and listed() == ["oak 2027-01-05 whole 1"]
  })
}

test "whichever call to the disk fails, merge exits with 1 if it complains or leaves a file" {
  set_time_limit(300s)
  with_machine(() => {
    send("oak/a.csv", line(5, 0))
    result = with_each_call_failing("merge in out --now")
    expect result.exit_code == if result.stderr == "" { 0 } else { 1 }
    if result.exit_code == 0 { expect files_in("in").is_empty() }
  })
}

test "the watcher gets by without inotify, and outlasts a full disk" {
  with_machine(() => {
    send("oak/a.csv", line(5, 0))
    scenarios.main_host().edit_disk(disk => disk.max_watches = 0)
    process = start_command("watch in out")
    scenarios.wait(1m)
    send("fig/a.csv", line(5, 0))
    scenarios.main_host().edit_disk(disk => disk.free_bytes = 0)
    scenarios.wait(1h)
    expect files_in("in").size == 2 and process.stderr().contains("can't merge")
    scenarios.main_host().edit_disk(disk => disk.free_bytes = 1_000_000)
    scenarios.wait(12m)
    expect files_in("in").is_empty() and shown().size == 2
  })
}
