// One shelving: refused files are put on the shelf, and only then are they removed.
import io
import ./folders
import ./inbox { Fate }
import ./integrity
import ./jobs { Job }
import ./packs
import ./readings
import ./shelf { Refused, Turn }
import ./spares
import ./workspace { Workspace }

// Returns none if the file has been mended. Its bytes aren't kept, since a backlog of refused files
// may be larger than memory.
pub fn read_refused(from: io.Folder, path: Str, max_bytes: Int) -> Refused? {
  claim if succeeds and result is some(file) {
    file.path == path and any io.Folder.read(_, name, _) returned contents {
      name == path
        and integrity.checksum(contents) == file.sha256
        and readings.parse(contents) fails
    }
  }

  claim before io.Folder.read(max_bytes: limit) { limit == max_bytes }

  contents = from.read(path, max_bytes)
  _ = readings.parse(contents) catch why {
    sha256 = integrity.checksum(contents)
    return Refused { path, bytes: contents.size, sha256, reason: "{why}" }
  }

  none
}

// What shelving so many files would do to the disk's slots.
pub fn balance(out: io.Folder, count: Size) -> spares.Balance {
  spares.Balance { needs: shelf.slots_needed(out), frees: count }
}

// Returns a fate for each of a station's files, in order.
pub fn shelve(
  workspace: Workspace,
  job: Job,
  turn: Turn,
  files: [Refused],
  edit problems: List<LogLine>,
) -> List<Fate> {
  // A file is only offered for removal as the very bytes that have just been read from the shelf.
  claim before inbox.remove_if_unchanged(safe: shelved) {
    last packs.read returned contents and contents == shelved
  }

  // That's after the shelf was synced, and OUT was then seen to be in its place.
  claim before inbox.remove_if_unchanged { folders.check_in_place returned _ }
  claim before folders.check_in_place { shelf.add returned _ }

  claim before inbox.remove_if_unchanged(trust_settle: is_trusted) {
    is_trusted == job.trust_settle
  }

  places = shelf.add(job.saver(workspace), turn, workspace.inbox, job.station, files, edit problems)
  jobs.remove_each(workspace, files.size, edit problems, at => {
    place = places[at] else return :changed
    shelved = packs.read(workspace.out, place) catch e { return :stuck("{e}") }
    job.remove(workspace, files[at].path, shelved)
  })
}
