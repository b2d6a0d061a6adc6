import clock { FakeRandom }
import io
import system { Disks, FakeDisk }
import unix { FakeWatch, Watch }
import ./fixtures { send }

with Fs, Disk, Disks, FileInfo, FileControl = FakeDisk.new(),
  Watch = FakeWatch.new(),
  Random = FakeRandom.new()

const row = "2027-01-05T00:00:00Z,temp,20\n"

// Runs a scene beside a watcher that has made its first survey, and whose next is a day away.
fn while_watching(scene: concurrent fn() fails io.Error) {
  io.make_folders("in/oak")
  var work = fixtures.start()
  _ = tasks.race(
    () => run(edit work, 1m, 24h) catch e { panic("{e}") },
    () => {
      _ = tasks.sleep(30s)
      scene() catch e { panic("{e}") }
    },
  )
}

fn is_merged_soon() -> Bool {
  _ = tasks.sleep(12m)
  io.read_text("out/list.csv").contains("oak,2027-01-05,whole,1,")
}

test "the inbox is surveyed as soon as events have been lost" {
  while_watching(() => {
    send("oak/a.csv", row)  // This makes no event.
    expect not is_merged_soon()
    Watch.emit(-1, :events_lost, false, 0, [])
    expect is_merged_soon()
  })
}

test "the inbox is surveyed if events can't be read" {
  while_watching(() => {
    send("oak/a.csv", row)
    Watch.read.answer_next(:failed(:busy))
    expect is_merged_soon()
  })
}

test "extra surveys don't repeat the report of a file that Linux can't tell about" {
  while_watching(() => {
    io.save("in/oak/a.csv", row)
    Fs.user = 1000
    for _ in 0..3 {
      Watch.emit(-1, :events_lost, false, 0, [])
      expect not is_merged_soon()
    }

    expect Log.line.calls.size == 1
  })
}

test "the regular survey finds a file that no event reported" {
  while_watching(() => {
    send("oak/a.csv", row)
    _ = tasks.sleep(24h - 15m)
    expect not is_merged_soon()
    expect is_merged_soon()
  })
}

test "a file is noticed when it's renamed into place" {
  uploading = each("oak/.a.csv", "oak/a.csv.part")
  while_watching(() => {
    inbox = io.Folder.open_to_edit("in")
    inbox.open_to_write(uploading).add(row)
    expect not is_merged_soon()
    inbox.rename(uploading, "oak/a.csv")
    expect is_merged_soon()
  })
}

test "the files of a folder are noticed when it's moved in" {
  while_watching(() => {
    Fs.files["staged/a.csv"] = copy row.bytes
    io.rename("staged", "in/oak/2027-01-05")
    expect is_merged_soon()
  })
}

test "a file that was passed over while it was open is noticed when it's closed" {
  while_watching(() => {
    {
      upload = io.open_to_write("in/oak/a.csv")
      upload.add(row)
      expect not is_merged_soon()
      upload.sync()
    }

    expect is_merged_soon()
  })
}
