// INBOX and OUT have to be apart, used by one run at a time, and stay where they are.
import server/scenarios { run_command, start_command }
import ../main { with_machine }
import ../samples { line }
import ./machine {
  as_sent, at_each_file_operation, files_in, merge_now, rename, replace_with_copy, send, shown,
}

with scenarios

test "the folders have to be apart, and the inbox has to exist" {
  with_machine(() => {
    send("oak/a.csv", line(5, 0))
    result = run_command(each("merge in in", "merge in in/out", "merge in/oak in", "merge x out"))
    expect result.exit_code == 1 and result.stderr.starts_with("dayfold: ")
    expect files_in("in") == ["oak/a.csv"]
  })
}

test "the watcher keeps other runs out of both folders, and stops if the inbox goes" {
  with_machine(() => {
    send("oak/a.csv", line(5, 0))
    process = start_command("watch in out")
    scenarios.wait(1m)
    for folders in ["in elsewhere", "elsewhere out"] {
      scenarios.write_file("elsewhere/.keep", "")
      expect run_command("merge {folders}").stderr.contains("another dayfold is using")
    }

    rename("in", "moved")
    expect process.wait_for_exit(1m) == 1 and process.stderr().contains("removed or moved")
  })
}

test "the watcher stops if OUT is replaced, and leaves the files for the new one" {
  with_machine(() => {
    send("oak/a.csv", line(5, 0))
    process = start_command("watch in out")
    scenarios.wait(1m)
    replace_with_copy("out")
    scenarios.wait(1h)
    expect files_in("in") == ["oak/a.csv"]
    expect process.exit_code() == 1 and process.stderr().contains("removed or moved")
  })
}

test "whenever a folder is replaced, each reading is in the new inbox or the new list" {
  set_time_limit(300s)
  with_machine(() => {
    send("oak/a.csv", line(5, 0))
    expect merge_now().exit_code == 0
    send("oak/b.csv", line(5, 1))
    folder = each("in", "out")
    _ = at_each_file_operation("merge in out --now", () => replace_with_copy(folder))
    expect merge_now().exit_code == 0 and files_in("in").is_empty()
    expect shown().map(as_sent) == [line(5, 0), line(5, 1)]
  })
}
