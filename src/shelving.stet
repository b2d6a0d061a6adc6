// One shelving: refused files are put on the shelf, and only then are they removed.
import io
import ./folders
import ./inbox
import ./integrity
import ./jobs { Job }
import ./packs { Place }
import ./readings
import ./shelf { Refused, Turn }
import ./spares
import ./workspace { Workspace }

// Returns none if the file has been mended. Its bytes aren't kept, since a backlog of refused files
// may be larger than memory.
pub fn read_refused(from: io.Folder, path: Str, max_bytes: Int) -> Refused? {
  claim if succeeds and result is some(file) {
    file.path == path and any io.Folder.read(_, name, _) returned contents {
      name == path
        and integrity.checksum(contents) == file.sha256
        and readings.parse(contents) fails
    }
  }

  claim before io.Folder.read(_, _, limit) { limit == max_bytes }

  contents = from.read(path, max_bytes)
  _ = readings.parse(contents) catch why {
    sha256 = integrity.checksum(contents)
    return Refused { path, bytes: contents.size, sha256, reason: "{why}" }
  }

  none
}

// What shelving so many files would do to the disk's slots.
pub fn balance(out: io.Folder, count: Size) -> spares.Balance {
  spares.Balance { needs: shelf.slots_needed(out), frees: count }
}

pub type Fate =
  | removed
  | changed     // it was written to, replaced or taken away after it was read
  | maybe_open  // Linux could no longer say that it has no writer
  | stuck(LogLine)

// Returns a fate for each of a station's files, in order.
pub fn shelve(
  workspace: Workspace,
  job: Job,
  turn: Turn,
  files: [Refused],
  edit problems: List<LogLine>,
) -> List<Fate> {
  // A file is only offered for removal as the very bytes that have just been read from the shelf.
  claim before inbox.remove_if_unchanged(_, _, shelved, _) {
    last packs.read returned contents and contents == shelved
  }

  // That's after the shelf was synced, and OUT was then seen to be in its place.
  claim before inbox.remove_if_unchanged(_, _, _, _) { folders.check_in_place returned _ }
  claim before folders.check_in_place(_, _) { shelf.add returned _ }

  claim before inbox.remove_if_unchanged(_, _, _, is_trusted) { is_trusted == job.trust_settle }

  places = shelf.add(job.saver(workspace), turn, workspace.inbox, job.station, files, edit problems)
  workspace.check_out()

  var fates = List<Fate>(), is_restocking = true
  for at, file in files {
    fates.push(match places[at] {
      some(place) => remove(workspace.inbox, workspace.out, file.path, place, job.trust_settle)
      none => :changed
    })

    if is_restocking { is_restocking = spares.restock(workspace.out, edit problems) }
  }

  fates
}

fn remove(from: io.Folder, out: io.Folder, path: Str, place: Place, trust_settle: Bool) -> Fate {
  shelved = packs.read(out, place) catch e { return :stuck("{e}") }
  removal = inbox.remove_if_unchanged(from, path, shelved, trust_settle) catch e {
    return :stuck("{e.reason}")
  }

  match removal {
    :removed => :removed
    :changed => :changed
    :maybe_open => :maybe_open
  }
}
