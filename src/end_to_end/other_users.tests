// The files of which Linux can't say whether they're open, with --trust-settle and without it.
import file_details
import time
import server/scenarios { CommandResult, run_command, start_command }
import ../main { with_machine }
import ../samples { Choice, line }
import ./machine {
  as_sent, at_each_file_operation, become, files_in, left_line, listed, merge_now, merged_after,
  on_machine, rename, send, shelved, shown,
}

with scenarios

test "another user's files are left and reported, until they're trusted or root merges them" {
  with_machine(() => {
    send("oak/a.csv", line(5, 0))
    send("oak/2027-01-05/b.csv", line(5, 1))
    become(1000)
    send("oak/ours.csv", line(5, 2))
    scenarios.wait(1000h)
    expect merge_now() == CommandResult {
      exit_code: 1,
      stdout: "oak 2027-01-05: whole table, 1 row, 0 flagged\n",
      stderr: left_line("oak", "2 files"),
    }

    expect shown().map(as_sent) == [line(5, 2)]
    expect files_in("in").sorted() == ["oak/2027-01-05/b.csv", "oak/a.csv"]

    (user, command) = each((1000, "merge in out --now --trust-settle"), (0, "merge in out --now"))
    become(user)
    expect run_command(command)
      == CommandResult { stdout: "oak 2027-01-05: whole table, 3 rows, 0 flagged\n" }
    expect files_in("in").is_empty()
  })
}

test "each station's files of another user are reported before their day is due" {
  with_machine(() => {
    row = "{time.date(Clock.now())}T00:00:00Z,temp,20\n"
    for station in ["oak", "elm"] { send("{station}/a.csv", row) }
    become(1000)
    scenarios.wait(11m)
    stderr = left_line("elm", "1 file") + left_line("oak", "1 file")
    expect run_command("merge in out") == CommandResult { exit_code: 1, stderr }
    expect listed().is_empty() and files_in("in").size == 2
    expect run_command("merge in out --trust-settle") == CommandResult {}
  })
}

type Contents = one_day | two_days | empty | cut_short
data Upload { station: Choice, is_ours: Bool, contents: Contents }
type Uploads = List<Upload> where it.size <= 8

fn Upload.lines(self, minute: Int) -> List<Text> {
  match @contents {
    :one_day => [line(5, minute)]
    :two_days => [line(4, minute), line(5, minute)]
    :empty => []
    :cut_short => [line(5, minute).trim_end()]
  }
}

test "just other users' files stay, and each is counted" (uploads: Uploads, is_now: Bool) {
  set_time_limit(120s)
  with_machine(() => {
    send("s0/empty.csv", "")
    expect merge_now() == CommandResult {}
    var staying = List<Text>(), published = List<Text>(), stderr = ""
    var refused = List<(Text, Text)>()
    for at, upload in uploads {
      become(if upload.is_ours { 1000 } else { 2000 })
      path = "s{upload.station}/{at}.csv"
      send(path, upload.lines(at).join(""))
      if not upload.is_ours {
        staying.push(path)
      } else if upload.contents is :cut_short {
        refused.push((path, upload.lines(at).join("")))
      } else {
        published.extend(upload.lines(at).map(sent => "s{upload.station},{sent.trim_end()},"))
      }
    }

    for station in 0..=2 {
      count = uploads.count(upload => upload.station == station and not upload.is_ours)
      if count > 0 {
        stderr.add(left_line("s{station}", count.with_noun("file", "files")))
      }
    }

    become(1000)
    scenarios.wait(1000h)
    result = if is_now { merge_now() } else { run_command("merge in out") }
    refusals = uploads.count(upload => upload.is_ours and upload.contents is :cut_short)
    expect result.stderr.ends_with(stderr) and result.stderr.count("is refused") == refusals
    expect result.stderr.count("\n") == stderr.count("\n") + refusals
    expect result.exit_code == if staying.is_empty() and refused.is_empty() { 0 } else { 1 }
    expect shelved() == refused.sorted()
    expect files_in("in").sorted() == staying.sorted() and shown().sorted() == published.sorted()
  })
}

test "another user's files don't put off the merge of ours" {
  with_machine(() => {
    become(1000)
    send("oak/ours.csv", line(5, 0))
    scenarios.wait(10m)
    become(2000)
    send("oak/theirs.csv", line(5, 1))
    become(1000)
    expect run_command("merge in out").exit_code == 1 and files_in("in") == ["oak/theirs.csv"]
  })
}

test "whenever Linux stops telling about a file, it's reported if it stays" {
  set_time_limit(300s)
  with_machine(() => {
    send("oak/a.csv", line(5, 0))
    (result, _) = at_each_file_operation("merge in out --now", () => become(1000))
    if files_in("in").is_empty() {
      expect result.exit_code == 0 and result.stderr == "" and shown().size == 1
    } else {
      expect result.exit_code == 1 and result.stderr == left_line("oak", "1 file")
    }
  })
}

// Sends STATION/b.csv. It's hidden at first, since a running watcher is root for that moment too.
fn send_as_root(station: Str, contents: Str) {
  become(0)
  send("{station}/.b.csv", contents)
  become(1000)
  rename("in/{station}/.b.csv", "in/{station}/b.csv")
}

test "the watcher reports another user's files once for each station and rescan" {
  with_machine(() => {
    send("oak/a.csv", line(5, 0))
    become(1000)
    process = start_command("watch in out --rescan 1h")
    scenarios.wait(5m)
    expect process.stderr() == left_line("oak", "1 file")

    // A station that hasn't been reported doesn't wait for the rescan.
    for station in ["oak", "elm"] {
      send_as_root(station, "{time.date(Clock.now())}T00:00:00Z,t,1\n")
    }

    send("oak/ours.csv", line(5, 1))
    scenarios.wait(54m)
    first_hour = left_line("oak", "1 file") + left_line("elm", "1 file")
    expect process.stderr() == first_hour and shown().map(as_sent) == [line(5, 1)]

    scenarios.remove_file("in/elm/b.csv")
    scenarios.wait(59m)
    said = first_hour + left_line("oak", "2 files")
    expect process.stderr() == said and files_in("in").size == 2

    become(0)
    on_machine(() => file_details.chown("in/oak/a.csv", 1000, none))
    become(1000)
    scenarios.wait(15m)
    expect files_in("in") == ["oak/b.csv"] and shown().size == 2
    expect process.stderr() == said + left_line("oak", "1 file") and process.exit_code() is none
  })
}

test "with --trust-settle, another user's file is finished once it has settled" {
  with_machine(() => {
    send("oak/a.csv", line(5, 0))
    become(1000)
    expect run_command("merge in out --now --trust-settle") == CommandResult {}
    scenarios.wait(10m)
    expect run_command("merge in out --now --trust-settle").exit_code == 0
    expect files_in("in").is_empty()
  })
}

test "another user's file doesn't wait for a clock that was put back" {
  with_machine(() => {
    send("oak/a.csv", line(5, 0))
    become(1000)
    scenarios.move_clock(-500h)
    expect merged_after(0s, "--trust-settle") == "oak"
  })
}

test "with --trust-settle, the watcher merges another user's file, and reports nothing" {
  with_machine(() => {
    send("oak/a.csv", line(5, 0))
    become(1000)
    process = start_command("watch in out --trust-settle")
    scenarios.wait(9m)
    expect listed().is_empty()
    scenarios.wait(3m)
    expect listed() == ["oak 2027-01-05 whole 1"] and files_in("in").is_empty()
    expect process.stderr() == ""
  })
}
