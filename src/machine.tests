// Helpers for the tests that run the real main on a simulated machine, with folders in/ and out/.
import io
import system
import server/scenarios { main_host, run_command }
import ./archive
import ./listing { Entry }
import ./packs
import ./shelf

pub fn line(day: Int, minute: Int, value: Str = "20") -> Text {
  "2027-01-{day.zero_pad(2)}T00:{minute.zero_pad(2)}:00Z,temp,{value}\n"
}

// From now on, this user owns the files that are made, and runs the commands. Root is 0.
pub fn become(user: Int) { main_host().edit_disk(disk => disk.user = user) }

// Writes a file in place, as a tower does.
pub fn send(path: Str, contents: Str) {
  main_host().run_function(() => {
    {
      inbox = io.Folder.open_or_create("in")
      inbox.make_folders(path.cut_last('/').0)
      file = inbox.open_to_write(path)
      file.resize(0)
      file.add(contents)
      file.sync()
    } catch e {
      panic("{e}")
    }
  })
}

pub fn files_in(top: Path, kind: system.FileKind = :file) -> List<Text> {
  main_host().run_function(() => {
    entries = io.Folder.open_to_read(top).walk(enter: _ => true) catch e { panic("{e}") }
    entries.filter(entry => entry.stat.kind == kind).map(entry => entry.name)
  })
}

pub fn entries() -> List<Entry> {
  main_host().run_function(() => {
    list = archive.read_list(io.Folder.open_to_read("out")) catch e { panic("{e}") }
    list.entries
  })
}

pub fn listed() -> List<Text> {
  entries().map(entry => "{entry.station} {entry.day} {entry.kind} {entry.rows}")
}

// Returns the published rows, without the header.
pub fn shown(options: Str = "") -> List<Text> {
  result = run_command("show out {options}".trim())
  expect result.exit_code == 0
  result.stdout.lines()[1..].map(row => copy row)
}

// Returns the lines of all the files that are still in the inbox.
pub fn waiting_lines() -> List<Text> {
  files_in("in").flat_map(path => {
    text = scenarios.read_file("in/{path}") else panic("it was just listed")
    text.lines().map(one => "{one}\n")
  })
}

// Returns the path and the contents of each entry on the shelf, which has to be sound.
pub fn shelved() -> List<(Text, Text)> {
  main_host().run_function(() => {
    {
      out = io.Folder.open_to_read("out")
      contents = shelf.read(out)
      expect contents.problems.is_empty()
      contents.places.map(place => (place.entry.path, packs.read(out, place).utf8_lossy()))
    } catch e {
      panic("{e}")
    }
  })
}
