// No run uses an INBOX that holds, or lies inside, one that its archive remembers.
import system
import server/scenarios { CommandResult, run_command, start_command }
import ../main { with_machine }
import ../samples { line }
import ./machine { expect_stopped, link, merge_now, rename, send, use_data_in }

with scenarios

test "an INBOX that's a level too high is refused, and a folder of mended files isn't" {
  with_machine(() => {
    use_data_in()
    expect_stopped("merge data out --now", "data/in")

    scenarios.write_file("mending/oak/2020-01-05/1432.csv", "2020-01-05T14:32:00Z,temp,21.7\n")
    expect run_command("merge mending out --now")
      == CommandResult { stdout: "oak 2020-01-05: supplement table, 1 row, 0 flagged\n" }
  })
}

test "an INBOX that's a level too low is refused" {
  with_machine(() => {
    send("oak/2027-01-05/a.csv", line(5, 0))
    expect merge_now().exit_code == 0
    send("oak/2027-01-05/b.csv", line(5, 1))
    expect_stopped("merge in/oak out --now", "remembers")
  })
}

// Some hold others, and one only begins like another.
const inbox_choices: List<Text> = ["data", "data/in", "data/in/oak", "data/in2", "mending"]
type InboxChoice = Int where 0 <= it <= 4
type Spelling = plain | dotted | roundabout | absolute | linked
data Visit { inbox: InboxChoice, spelling: Spelling, is_watch: Bool }
type Visits = List<Visit> where it.size <= 5

fn Visit.spelled(self) -> Text {
  folder = inbox_choices[@inbox]
  match @spelling {
    :plain => folder
    :dotted => "./{folder}//"
    :roundabout => "mending/../{folder}/."
    :absolute => "/here/{folder}"
    :linked => "link{@inbox}"
  }
}

test "whichever inboxes are given, no file can be taken for two stations'" (visits: Visits) {
  set_time_limit(120s)
  with_machine(() => {
    for at, folder in inbox_choices {
      scenarios.write_file("{folder}/.keep", "")
      link(system.any_path(folder), "./link{at}")
    }

    var used = List<Text>()
    for minute, visit in visits {
      folder = inbox_choices[visit.inbox]
      file = "{folder}/fig/{minute}.csv"
      scenarios.write_file(file, line(5, minute))
      command = "{if visit.is_watch { "watch" } else { "merge" }} {visit.spelled()} out --settle 0s"
      rival =
        used.first_where(other => other.starts_with("{folder}/") or folder.starts_with("{other}/"))
      if rival is some(other) {
        expect_stopped(command, "/here/{other}")
      } else {
        process = start_command(command)
        scenarios.wait(2s)
        scenarios.main_host().kill()
        expect process.stderr() == "" and scenarios.read_file(file) is none
        used.push(folder)
      }
    }
  })
}

test "an inbox is remembered while it's empty, watched or moved, until it's forgotten" {
  with_machine(() => {
    scenarios.write_file("data/in/.keep", "")
    _ = start_command("watch data/in out")
    scenarios.wait(1m)
    expect_stopped("merge data out", "data/in")
    scenarios.main_host().kill()

    rename("data", "big")
    link("big", "data")
    expect_stopped("merge big out", "data/in")

    scenarios.write_file("out/inboxes.json", "\{\"inboxes\":[")
    expect_stopped("merge big/in out", "damaged")
    scenarios.remove_file("out/inboxes.json")
    expect run_command("merge big out") == CommandResult {}
  })
}

test "an inbox is remembered whatever its name" {
  with_machine(() => {
    name = each("two\nlines", "\"", system.decode_file_name(['c', 'a', 'f', 0xe9]))
    send("{name}/oak/a.csv", line(5, 0))
    link(system.any_path("in/{name}"), "odd")
    expect run_command("merge odd out --now").exit_code == 0
    expect_stopped("merge in out", "remembers")
    expect_stopped("merge odd/oak out", "remembers")
  })
}
