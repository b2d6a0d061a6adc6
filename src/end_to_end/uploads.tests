// A file that a tower is still writing, or writes again, loses no rows.
import tasks
import server/scenarios { CommandResult, run_command, start_command }
import ../main { with_machine }
import ../samples { line }
import ./machine {
  Meddling, as_sent, at_each_file_operation, become, files_in, listed, meddle, merge_now, send,
  shown, upload_slowly, waiting_lines,
}

with scenarios

test "whenever a tower changes a file, what it wrote is published" {
  set_time_limit(300s)
  with_machine(() => {
    send("oak/a.csv", line(5, 0))
    how = each(Meddling.all)
    (first, meddled) = at_each_file_operation("merge in out --now", () => meddle(how, line(5, 1)))
    expect first.exit_code == 0 and merge_now().exit_code == 0 and files_in("in").is_empty()
    published = shown().map(as_sent)
    if meddled is none {
      expect published == [line(5, 0)]
    } else {
      expect published == [line(5, 0), line(5, 1)] or (how != :append and published == [line(5, 1)])
    }
  })
}

test "whenever an upload ends, what it had half written isn't published or refused" {
  set_time_limit(300s)
  with_machine(() => {
    // The tower is writing 19.5 over 21.5, or filling in a file whose size it has set.
    send("oak/a.csv", each(line(5, 0, "11.5"), line(5, 0, "1") + "\u{0}\u{0}\u{0}"))
    (_, (first, _)) = tasks.all(
      () => upload_slowly(line(5, 0, "19.5")),
      () => {
        _ = tasks.sleep(1s)
        at_each_file_operation("merge in out --now", () => tasks.sleep(3s))
      },
    )

    expect first.exit_code == 0 and merge_now().exit_code == 0
    expect shown().map(as_sent) == [line(5, 0, "19.5")]
  })
}

test "--trust-settle doesn't take a file that Linux says is open" {
  with_machine(() => {
    become(1000)
    send("oak/a.csv", line(5, 0))
    (_, result) = tasks.all(
      () => upload_slowly(line(5, 0) + line(5, 1)),
      () => {
        _ = tasks.sleep(2s)
        run_command("merge in out --now --trust-settle --settle 1s")
      },
    )

    expect result == CommandResult {} and listed().is_empty()
    expect waiting_lines() == [line(5, 0), line(5, 1)]
  })
}

test "another user's stalled upload keeps all its rows" {
  with_machine(() => {
    (first, second) = ("2020-01-05T14:30:00Z,temp,21.5\n", "2020-01-05T14:31:00Z,temp,21.6\n")
    command = each("merge", "watch")
    send("oak/2020-01-05/1430.csv", first)
    _ = tasks.all(
      () => upload_slowly(first + second, "oak/2020-01-05/1430.csv"),
      () => {
        _ = tasks.sleep(2s)
        become(1000)
        _ = start_command("{command} in out --settle 1s")
      },
    )

    scenarios.wait(1m)
    expect scenarios.read_file("in/oak/2020-01-05/1430.csv") == first + second
    expect listed().is_empty()
  })
}
