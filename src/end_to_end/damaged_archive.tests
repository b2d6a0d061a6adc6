// A damaged table holds up its own day, and a damaged list every merge.
import server/scenarios { CommandResult, run_command, start_command }
import ../main { with_machine }
import ../samples { line }
import ./machine { expect_stopped, files_in, merge_now, publish_three_days, send, shown }

with scenarios

test "a damaged table keeps its day's files, and holds up no other day" {
  with_machine(() => {
    send("oak/a.csv", line(5, 0))
    expect merge_now().exit_code == 0
    scenarios.write_file("out/tables/{files_in("out/tables")[0]}", "")
    send("oak/a.csv", line(5, 0))
    send("oak/b.csv", line(6, 0))
    result = merge_now()
    expect result.exit_code == 1 and result.stderr.contains("is damaged")
    expect files_in("in") == ["oak/a.csv"]
  })
}

test "a table whose last value was altered is damaged, and holds up only its own day" {
  with_machine(() => {
    hour = List.filled_by(60, minute => "2020-01-07T09:{minute.zero_pad(2)}:00Z,temp,20\n")
    send("oak/2020-01-07/hour.csv", hour.join(""))
    send("oak/2020-01-08/a.csv", "2020-01-08T09:00:00Z,temp,20\n")
    expect run_command("merge in out --now --day 2020-01-07")
      == CommandResult { stdout: "oak 2020-01-07: whole table, 60 rows, 0 flagged\n" }

    table = "out/tables/oak/2020/2020-01-07.821d0c771a574861.csv"
    sound = scenarios.read_file(table) else panic("a table is named after its contents")
    scenarios.write_file(table, sound.replace("09:59:00Z,temp,20", "09:59:00Z,temp,99"))
    send("oak/2020-01-07/late.csv", "2020-01-07T10:00:00Z,temp,20\n")
    result = merge_now()
    expect result.exit_code == 1 and result.stderr.contains("damaged")
    expect result.stdout == "oak 2020-01-08: whole table, 1 row, 0 flagged\n"
    expect files_in("in") == ["oak/2020-01-07/late.csv"]
  })
}

test "a file that spans a damaged day doesn't hold up the next day's other files" {
  with_machine(() => {
    send("oak/a.csv", line(5, 0))
    expect merge_now().exit_code == 0
    table = "out/{machine.entries()[0].path}"
    if each(true, false) { scenarios.write_file(table, "") } else { scenarios.remove_file(table) }
    send("oak/a.csv", line(each(4, 5), 2) + line(5, 1) + line(6, 0))
    send("oak/b.csv", line(6, 1))
    expect merge_now().exit_code == 1
    expect files_in("in") == ["oak/a.csv"]
    expect shown("--day 2027-01-06") == ["oak,2027-01-06T00:01:00Z,temp,20,"]
  })
}

test "a file that spans a damaged day doesn't hold up one that spans sound days" {
  with_machine(() => {
    send("oak/a.csv", line(5, 0))
    expect merge_now().exit_code == 0
    scenarios.write_file("out/{machine.entries()[0].path}", "")
    send("oak/a.csv", line(5, 1) + line(7, 0))
    send("oak/b.csv", line(6, 1) + line(7, 1))
    expect merge_now().exit_code == 1
    expect files_in("in") == ["oak/a.csv"]
    expect shown("--day 2027-01-07") == ["oak,2027-01-07T00:01:00Z,temp,20,"]
  })
}

fn expect_damaged() {
  for command in ["merge in out --now --linger 0s", "watch in out", "show out", "status out"] {
    expect_stopped(command, "damaged")
  }
}

test "a list that's cut inside a path, or has a line twice, is damaged" {
  with_machine(() => {
    lines = publish_three_days().utf8_lossy().lines().map(one => "{one}\n")
    cut = lines[..3].join("").trim_suffix("a68fe.csv\n")
    scenarios.write_file("out/list.csv", each(copy cut, lines.join("") + lines[3]))
    send("oak/late.csv", "2020-01-03T10:00:05Z,temp,1\n")
    expect_damaged()
  })
}

test "the watcher merges nothing while its list is damaged" {
  with_machine(() => {
    sound = publish_three_days()
    process = start_command("watch in out")
    scenarios.wait(1m)
    cut = sound[..sound.size - 1]
    scenarios.write_file("out/list.csv", cut)
    send("oak/late.csv", "2020-01-03T10:00:05Z,temp,1\n")
    scenarios.wait(1h)
    expect process.stderr().contains("damaged") and files_in("in") == ["oak/late.csv"]
    expect scenarios.read_file_bytes("out/list.csv") == cut and files_in("out/tables").size == 3

    scenarios.write_file("out/list.csv", sound)
    scenarios.wait(12m)
    expect shown().size == 4 and files_in("in").is_empty()
  })
}
