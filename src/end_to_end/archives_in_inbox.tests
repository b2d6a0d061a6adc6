// No run takes anything from an archive that's at INBOX, above it or below it.
import system
import server/scenarios { run_command, start_command }
import ../main { with_machine }
import ../samples { line }
import ./machine {
  as_sent, chmod, expect_stopped, files_in, link, merge_now, send, shelve_now, shown, use_data_in,
}

with scenarios

test "swapped folders are refused" {
  with_machine(() => {
    use_data_in()
    expect_stopped("merge out data/in --shelve-after 0s", "archive")
  })
}

test "an INBOX inside its own OUT is refused as being in an archive" {
  with_machine(() => {
    send("oak/a.csv", line(5, 0))
    expect merge_now().exit_code == 0
    expect_stopped("merge {each("out", "out/tables")} out", "is an archive")
  })
}

const list_header = "station,day,kind,rows,conflicts,sha256,path\n"
const first_table = "tables/oak/2020/2020-01-01.f3d44894671dc573.csv"

const first_entry =
  "oak,2020-01-01,whole,1,0,f3d44894671dc57359143c637f0a376cb0ed0839439fd767be44830ececa570b,"
    + "{first_table}\n"

test "an archive in the inbox is left whole, and a tower's own list.csv is merged" {
  with_machine(() => {
    use_data_in()
    scenarios.write_file("data/in/backup/list.csv", list_header + first_entry)
    scenarios.write_file(
      "data/in/backup/{first_table}",
      "time,sensor,value,flag\n2020-01-01T10:00:00Z,temp,1,\n",
    )
    scenarios.write_file(
      "data/in/elm/list.csv",
      "time,sensor,value\n2020-01-05T14:32:00Z,temp,18.3\n",
    )
    result = run_command("merge ./data/in/ out --now --shelve-after 0s")
    expect result.exit_code == 1 and result.stderr.contains("archive")
    expect result.stdout.lines() == [
      "elm 2020-01-05: whole table, 2 rows, 0 flagged",
      "oak 2020-01-05: supplement table, 1 row, 0 flagged",
    ]
    expect files_in("data/in") == ["backup/list.csv", "backup/{first_table}"]
  })
}

// Puts an archive here, with its list last. It has each thing that a run takes from an inbox.
fn put_archive(top: Path, header: Str) {
  scenarios.write_file(
    "{top}/tables/oak/2020/2020-01-01.f3d44894671dc573.csv",
    "time,sensor,value,flag\n",
  )
  scenarios.write_file("{top}/tables/oak/notes.csv", line(4, 0))
  scenarios.write_file("{top}/tables/oak/2021/gone", "")
  scenarios.remove_file("{top}/tables/oak/2021/gone")
  scenarios.write_file("{top}/list.csv", header)
}

test "wherever an archive is and whenever it comes, no run takes anything from it" {
  set_time_limit(120s)
  with_machine(() => {
    (place, inbox) = each(
      ("top", "top"),
      ("top", "top/tables"),
      ("top", "top/tables/oak"),
      ("top/station", "top"),
      ("top/station/2027/old", "top"),
    )
    (top, is_below) = (system.any_path(place), place != "top")
    header = each(list_header, list_header.trim_end(), "\u{feff}{list_header.trim_end()}\r\n")
    scenarios.write_file("{system.any_path(inbox)}/.keep", "")
    link(system.any_path(inbox), "in")

    (command, comes_late) = each(
      ("merge", false),
      ("watch", false),
      ("watch --rescan 7s", true),
      ("watch --rescan 24h", true),
    )
    if not comes_late { put_archive(top, header) }
    scenarios.wait(1m)
    process = start_command("{command} in out --shelve-after 5s --linger 5s --settle 5s")
    if comes_late {
      scenarios.wait(1s)
      put_archive(top, header)
    }

    before = (files_in(top), files_in(top, :folder))
    scenarios.wait(1m)
    expect (files_in(top), files_in(top, :folder)) == before
    expect process.stderr().contains("archive") and process.stdout() == ""
    expect process.exit_code() == if command != "merge" and is_below { none } else { some(1) }
    if not is_below and not comes_late { expect not files_in(".", :folder).has("out") }
  })
}

test "the watcher merges beside an archive, and reports it once in each rescan" {
  with_machine(() => {
    send("oak/list.csv", line(5, 0))
    process = start_command("watch in out --rescan 1h")
    scenarios.wait(1m)
    put_archive("in/oak/backup", list_header)
    for reports in 1..=2 {
      scenarios.wait(50m)
      expect process.stderr().count("is an archive") == reports
    }

    expect shown().map(as_sent) == [line(5, 0)] and process.exit_code() is none
  })
}

test "a list.csv that can't be read protects tables, and holds up no tower" {
  with_machine(() => {
    put_archive("in/backup", list_header)
    for path in ["oak/list.csv", "oak/a.csv"] { send(path, line(5, 0)) }
    for name in ["backup", "oak"] { chmod("in/{name}/list.csv", 0) }
    expect shelve_now().stdout == "oak 2027-01-05: whole table, 1 row, 0 flagged\n"
    expect files_in("in/backup").size == 3 and files_in("in/oak") == ["list.csv"]
  })
}

test "a folder above the working one that can't be entered stops nothing" {
  with_machine(() => {
    send("oak/a.csv", line(5, 0))
    chmod("/", 0)
    for _ in 0..2 { expect merge_now().exit_code == 0 }
  })
}
