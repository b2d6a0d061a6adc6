// No refused file is lost, whatever fails and whatever runs at the same time.
import io
import tasks
import server/scenarios { run_command, start_command }
import ../main { with_machine }
import ../samples { line }
import ../shelf
import ./machine {
  Meddling, at_each_file_operation, files_in, listed, meddle, merge_now, on_machine,
  replace_with_copy, send, shelve_now, shelved,
}

with scenarios

const refused_files: List<(Text, Text)> = [
  ("oak/1/a.csv", "one\n"),
  ("oak/1/b.csv", "two\n"),
  ("oak/2/c.csv", "three\n"),
]

fn contents_in(top: Str) -> List<Text> {
  paths = files_in(".").filter(path => path.starts_with("{top}/") and not path.contains("/."))
  paths.map(path => scenarios.read_file(path) else panic("it was just listed"))
}

// Each refused file is somewhere, and nothing else is, such as a part of one.
fn expect_none_lost() {
  found = contents_in("in") + contents_in("dir") + shelved().map(file => file.1)
  expect Set.of(found) == Set.of(refused_files.map(file => file.1))
}

// Shelves the first few of the refused files, and leaves the others in the inbox.
fn shelve_first(count: Int) {
  for (path, contents) in refused_files[..count] { send(path, contents) }
  expect shelve_now().exit_code == 1
  for (path, contents) in refused_files[count..] { send(path, contents) }
}

test "whatever fails in shelving, no file is lost or shelved twice" {
  set_time_limit(300s)
  with_machine(() => {
    if each(true, false) {
      shelve_first(1)
    } else {
      for (path, contents) in refused_files { send(path, contents) }
      expect merge_now().exit_code == 1
    }

    faulty = simulate(shelve_now)
    expect_none_lost()

    _ = shelve_now()
    scenarios.power_loss()
    expect shelved() == refused_files

    // The power cut may have brought back what a killed run removed, but that adds nothing.
    _ = shelve_now()
    expect files_in("in").is_empty() and shelved() == refused_files

    // A pack that couldn't be read may be damaged, so a second one is started.
    slots = files_in("out/shelf").size
    expect slots == 1 or (slots == 2 and faulty.stderr.contains("small-1.pack"))
  })
}

test "whatever fails in a restore, no file is lost or appears in part" {
  set_time_limit(300s)
  with_machine(() => {
    shelve_first(3)
    (under, count) = each(("oak", 3), ("oak/1", 2))
    _ = simulate(() => run_command("restore out dir --under {under}"))
    expect_none_lost()

    expect run_command("restore out dir --under {under}").exit_code == 0
    expect shelved() == refused_files[count..]
    scenarios.power_loss()
    expect_none_lost()
    expect files_in("dir") == refused_files[..count].map(file => file.0)
  })
}

test "wherever shelving or restoring pauses, the other loses nothing" {
  set_time_limit(300s)
  with_machine(() => {
    shelve_first(2)
    send(refused_files[0].0, refused_files[0].1)  // So it's in both places.
    shelving = "merge in out --shelve-after 0s --linger 0s"
    (first, second) = each((shelving, "restore out in"), ("restore out in", shelving))
    (one, other) = at_each_file_operation(first, () => run_command(second))
    restore = if first == shelving { other } else { one }
    if restore is some(result) { expect result.exit_code == 0 }
    expect_none_lost()
  })
}

test "the shelf can be listed at any point of a change to it, and during one" {
  set_time_limit(300s)
  with_machine(() => {
    shelve_first(2)
    change = each(
      "merge in out --shelve-after 0s",
      "restore out dir",
      "restore out dir --under oak/1/a.csv",
    )
    (first, second) = each((change, "shelf out"), ("shelf out", change))
    scenarios.check_concurrent(first, second, reads: ["shelf out"])
  })
}

test "a watcher and two restores lose nothing, in any order and whatever fails" {
  set_time_limit(300s)
  with_machine(() => {
    shelve_first(2)
    simulate(() => {
      _ = start_command("watch in out --shelve-after 0s --settle 1s")
      _ = tasks.all(() => run_command("restore out in"), () => run_command("restore out dir"))
      scenarios.wait(2s)
      scenarios.main_host().kill()
    })

    expect_none_lost()
  })
}

test "the watcher merges while a restore has the shelf, and shelves afterward" {
  with_machine(() => {
    shelve_first(1)
    send("oak/a.csv", line(5, 0))
    (_, process) = tasks.all(
      () => on_machine(() => {
        _turn = shelf.take_turn(io.Folder.open_to_edit("out"), 0s)
        _ = tasks.sleep(1m)
      }),
      () => {
        _ = tasks.sleep(1s)
        start_command("watch in out --shelve-after 0s --settle 1s")
      },
    )

    expect listed().size == 1 and shelved().size == 1
    scenarios.wait(5s)
    expect shelved() == refused_files and process.exit_code() is none
  })
}

test "whenever a tower changes a refused file, what it wrote isn't lost" {
  set_time_limit(300s)
  with_machine(() => {
    send("oak/a.csv", "old\n")
    how = each(Meddling.all)
    (_, meddled) =
      at_each_file_operation("merge in out --now --shelve-after 0s", () => meddle(how, "new\n"))
    _ = shelve_now()
    kept = shelved().map(file => file.1)
    expect files_in("in").is_empty()
    if meddled is none {
      expect kept == ["old\n"]
    } else if how is :append {
      expect kept is ["old\nnew\n"] | ["old\n", "old\nnew\n"] | ["old\n", "new\n"]
    } else {
      expect kept is ["new\n"] | ["old\n", "new\n"]
    }
  })
}

test "whenever OUT or the shelf is replaced, no refused file is lost" {
  set_time_limit(300s)
  with_machine(() => {
    shelve_first(2)
    folder = each("out", "out/shelf")
    _ = at_each_file_operation(
      "merge in out --now --shelve-after 0s",
      () => replace_with_copy(folder),
    )
    expect_none_lost()
  })
}

test "whenever DIR is replaced, each file is in the new one or on the shelf" {
  set_time_limit(300s)
  with_machine(() => {
    shelve_first(3)
    scenarios.write_file("dir/.keep", "")
    _ = at_each_file_operation("restore out dir", () => replace_with_copy("dir"))
    expect_none_lost()
  })
}
