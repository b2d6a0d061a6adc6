// Helpers for the tests that run the real main on a simulated machine, with folders in/ and out/.
import file_details
import io
import sim
import system
import tasks
import time
import server/scenarios { CommandResult, main_host, run_command, start_command }
import ../archive
import ../listing { Entry }
import ../packs
import ../shelf
import ../steps

// Does something on the machine that has to succeed.
pub fn on_machine<T, E: Shown>(action: concurrent fn() -> T fails E) -> T {
  main_host().run_function(() => action() catch e { panic("{e}") })
}

// What the towers do

// Writes a file in place.
pub fn send(path: Str, contents: Str) {
  on_machine(() => {
    inbox = io.Folder.open_or_create("in")
    inbox.make_folders(path.cut_last('/').0)
    file = inbox.open_to_write(path)
    file.resize(0)
    file.add(contents)
    file.sync()
  })
}

// Keeps a file open for three seconds, and then writes it and closes it.
pub fn upload_slowly(contents: Str, path: Str = "oak/a.csv") {
  on_machine(() => {
    file = io.Folder.open_to_edit("in").open_to_write(path)
    _ = tasks.sleep(3s)
    file.write_at(0, contents)
  })
}

// What a tower may do to oak/a.csv in the middle of a merge.
pub type Meddling = append | overwrite | rename_over

pub fn meddle(how: Meddling, contents: Str) {
  on_machine(() => match how {
    :append => io.open_to_write("in/oak/a.csv").add(contents)
    :overwrite => io.open_to_write("in/oak/a.csv").write_at(0, contents)
    :rename_over => io.save("in/oak/a.csv", contents)
  })
}

// What people do

// From now on, this user owns the files that are made, and runs the commands. Root is 0.
pub fn become(user: Int) { main_host().edit_disk(disk => disk.user = user) }

pub fn chmod(path: Path, mode: Int) { on_machine(() => file_details.chmod(path, mode)) }
pub fn link(target: Path, at: Path) { on_machine(() => file_details.make_symlink(target, at)) }
pub fn rename(from: Path, to: Path) { on_machine(() => io.rename(from, to)) }

// Does what someone who moves a folder to a new disk does, and keeps the old one as NAME.old.
pub fn replace_with_copy(name: Str) {
  on_machine(() => {
    here = io.Folder.open_to_edit(".")
    here.rename(name, "{name}.old")
    here.make_folders(name)
    for entry in here.walk("{name}.old", enter: _ => true) {
      if entry.stat.kind is :folder {
        here.make_folders("{name}/{entry.name}")
      } else {
        here.copy_file("{name}.old/{entry.name}", "{name}/{entry.name}")
      }
    }
  })
}

// Lets time pass until this long after the next midnight, and returns the day that has then ended.
pub fn wait_past_midnight(by: Duration) -> time.Date {
  today = time.date(Clock.now())
  scenarios.wait(today.start_of_day() + 24h + by - Clock.now())
  today
}

// Running dayfold

pub fn merge_now() -> CommandResult { run_command("merge in out --now") }
pub fn shelve_now() -> CommandResult { run_command("merge in out --now --shelve-after 0s") }

// Returns the stations that get a table from a merge after this pause.
pub fn merged_after(pause: Duration, options: Str = "") -> Text {
  scenarios.wait(pause)
  result = run_command("merge in out {options}".trim())
  expect result.exit_code == 0
  result.stdout.lines().map(merged => merged.cut(' ').0).join(" ")
}

// No command that's interrupted in a test makes this many calls to the disk.
const most_calls = 360

// Repeats the test for each of the command's file operations, with the command paused just before
// that one while `meanwhile` runs. The second result is none in a run that had no pause.
pub fn at_each_file_operation<T>(
  command: Str,
  meanwhile: concurrent fn() -> T,
) -> (CommandResult, T?) {
  var outcome: (CommandResult, T?) = (CommandResult {}, none)
  steps.try_each(most_calls, done => {
    outcome =
      sim.pause_at_file_operation(done + 1, 1m, () => run_command(command), _ => meanwhile())
    outcome.1 is not none
  })

  outcome
}

// Repeats the test for each of the command's calls to the disk, with that one failing.
pub fn with_each_call_failing(command: Str) -> CommandResult {
  var result = CommandResult {}
  steps.try_each(most_calls, done => {
    main_host().edit_disk(disk => disk.failing_calls = [done])
    result = run_command(command)
    var has_failed = false
    main_host().edit_disk(disk => has_failed = replace(edit disk.failing_calls, []).is_empty())
    has_failed
  })

  result
}

// The command says this, prints nothing else, changes nothing and exits with 1.
pub fn expect_stopped(command: Str, complaint: Str) {
  before = everything()
  process = start_command(command)
  expect process.wait_for_exit(1m) == 1
  expect process.stdout() == "" and process.stderr().contains(complaint)
  expect everything() == before
}

pub fn expect_refusals(result: CommandResult, stdout: Str) {
  expect result.exit_code == 1 and result.stdout == stdout and result.stderr.contains("refused")
}

// What's said of the files that Linux can't tell about.
pub fn left_line(station: Str, files: Str) -> Text {
  "station {station} has {files} left in the inbox, since Linux can't say whether an upload is "
    + "still open. Run as the owner or as root on a local disk, or pass --trust-settle.\n"
}

// Starting points

// Publishes a reading from the inbox data/in, and leaves two more waiting there.
pub fn use_data_in() {
  scenarios.write_file("data/in/oak/2020-01-05/1430.csv", "2020-01-05T14:30:00Z,temp,21.5\n")
  expect run_command("merge data/in out --now")
    == CommandResult { stdout: "oak 2020-01-05: whole table, 1 row, 0 flagged\n" }

  scenarios.write_file("data/in/oak/2020-01-05/1431.csv", "2020-01-05T14:31:00Z,temp,21.6\n")
  scenarios.write_file("data/in/elm/2020-01-05/1431.csv", "2020-01-05T14:31:00Z,temp,18.2\n")
}

// Publishes one reading for each of three days, and returns the list.
pub fn publish_three_days() -> List<u8> {
  for day in 1..=3 { send("oak/{day}.csv", "2020-01-0{day}T10:00:00Z,temp,1\n") }

  expect merge_now().exit_code == 0
  scenarios.read_file_bytes("out/list.csv") else panic("there's a list")
}

// Looking at the outcome

pub fn files_in(top: Path, kind: system.FileKind = :file) -> List<Text> {
  found = on_machine(() => io.Folder.open_to_read(top).walk(enter: _ => true))
  found.filter(entry => entry.stat.kind == kind).map(entry => entry.name)
}

// Every folder on the machine, and every file with its bytes.
fn everything() -> (List<Text>, List<(Text, List<u8>?)>) {
  (files_in(".", :folder), files_in(".").map(path => (path, scenarios.read_file_bytes(path))))
}

// Returns the lines of all the files that are still in the inbox.
pub fn waiting_lines() -> List<Text> {
  files_in("in").flat_map(path => {
    text = scenarios.read_file("in/{path}") else panic("it was just listed")
    text.lines().map(one => "{one}\n")
  })
}

pub fn entries() -> List<Entry> {
  on_machine(() => archive.read_list(io.Folder.open_to_read("out")).entries)
}

pub fn listed() -> List<Text> {
  entries().map(entry => "{entry.station} {entry.day} {entry.kind} {entry.rows}")
}

// Returns the published rows, without the header.
pub fn shown(options: Str = "") -> List<Text> {
  result = run_command("show out {options}".trim())
  expect result.exit_code == 0
  result.stdout.lines()[1..].map(row => copy row)
}

// Turns a row of oak's that's shown back into the line that was sent.
pub fn as_sent(row: Str) -> Text { "{row.trim_prefix("oak,").cut_last(',').0}\n" }

// Returns the path and the contents of each entry on the shelf, which has to be sound.
pub fn shelved() -> List<(Text, Text)> {
  on_machine(() => {
    out = io.Folder.open_to_read("out")
    contents = shelf.read(out)
    expect contents.problems.is_empty()
    contents.places.map(place => (place.entry.path, packs.read(out, place).utf8_lossy()))
  })
}

// Returns the paths that `shelf` prints.
pub fn on_shelf(options: Str = "") -> List<Text> {
  result = run_command("shelf out {options}".trim())
  expect result.exit_code == 0 and result.stdout.starts_with("path,bytes,reason\n")
  result.stdout.lines()[1..].map(row => copy row.cut(',').0)
}
