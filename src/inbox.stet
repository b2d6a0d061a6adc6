// The folder that the towers fill. They take no locks, so anything in it may change between any
// two calls. Paths are relative to the inbox, and begin with a station's folder.
import codec
import file_details
import io
import unix
import ./archive
import ./other_archives
import ./pathnames

// This differs once a file has been changed or replaced.
pub data Stamp {
  // This is the kernel's change time. An uploader can set the modification time, but not this.
  arrived: Moment,
  size: Int,
  inode: Int,
}

fn Stamp.of(metadata: unix.Metadata) -> Stamp {
  Stamp { arrived: metadata.changed.moment(), size: metadata.size, inode: metadata.inode }
}

pub fn station_of(path: Str) -> Str {
  claim path.starts_with(result) and not result.has('/')
  claim result.size == path.size or path[result.size] == '/'

  path.cut('/').0
}

// Uploaders give an unfinished file a hidden name, or another extension.
pub fn is_original(path: Str) -> Bool {
  path.ends_with(".csv") and path.contains("/") and not is_hidden(path)
}

fn is_hidden(path: Str) -> Bool { path.starts_with(".") or path.contains("/.") }

// Returns none unless there's a regular file at this path.
pub fn stamp(inbox: io.Folder, path: Str) -> Stamp? {
  metadata = try file_details.metadata_in(inbox, path)
  if metadata.kind is :file { Stamp.of(metadata) } else { none }
}

// A tower makes these as it needs them. It may rely on any other folder being there.
fn is_dated_folder(path: Str) -> Bool {
  path.cut_last('/').1 is some(name) and name.bytes.all(c => c is '0'..='9' | '-' | '_' | '.')
}

pub data Search {
  empty_dated_folders: List<(Text, Moment)> = [],  // each with the time since when
  archives: List<Text> = [],                       // which weren't looked into
  failures: List<io.Error> = [],                   // for the parts that couldn't be searched
}

// Given a station, it doesn't look into any other's folder.
pub fn each_original(inbox: io.Folder, station: Text?, visit: fn(Str, Stamp)) -> Search {
  var paths = inbox.list_names().filter(name => station is none or station == name)
  var search = Search {}
  while paths.pop() is some(path) {
    if is_hidden(path) { continue }
    {
      metadata = file_details.metadata_in(inbox, path) else continue
      if metadata.kind is :folder {
        names = inbox.list_names(path)
        if names.has(archive.list_name) and other_archives.is_archive(inbox, path) {
          search.archives.push(path)
          continue
        }

        for name in names { paths.push("{path}/{name}") }
        if names.is_empty() and is_dated_folder(path) {
          search.empty_dated_folders.push((path, metadata.changed.moment()))
        }
      } else if metadata.kind is :file and is_original(path) {
        visit(path, Stamp.of(metadata))
      }
    } catch e {
      if e.reason is :canceled { fail e }
      if e.reason is not :missing { search.failures.push(e) }
    }
  }

  search
}

const held_tag_bytes = 12

// What became of a file that was merged or shelved.
pub type Fate =
  | removed
  | changed         // it was written to, replaced or taken away after it was read
  | maybe_open      // Linux could no longer say that it has no writer
  | has_other_days  // it wasn't offered for removal, and stays until those are merged
  | stuck(LogLine)  // the reason why it couldn't be removed

// Removes an original if it still holds the bytes that are safe in OUT. Linux has to say that it
// has no writer, though with `trust_settle` no answer will do too.
//
// A tower could write between a check and a removal, so the file is first moved to a name that no
// tower knows. That name is an original's too, so after a kill the file is simply read again.
pub fn remove_if_unchanged(
  inbox: io.Folder,
  path: Str,
  safe: [u8],
  trust_settle: Bool = false,
) -> Fate {
  claim before io.Folder.remove(_, removed, _) {
    any io.Folder.rename(from: from, to: to) returned _ { from == path and to == removed }
  }

  claim before io.Folder.remove(_, removed, _) {
    last io.Folder.read(_, checked, _) returned contents and checked == removed and contents == safe
  }

  claim before io.Folder.read(_, checked, _) {
    last io.Folder.is_open_for_writing(_, asked) returned is_open
      and asked == checked
      and is_open != true
  }

  claim before io.Folder.remove {
    every io.Folder.is_open_for_writing returned is_open { is_open == false or trust_settle }
  }

  // Whatever has taken its name since, no more is read than is safe in OUT.
  claim before io.Folder.read(max_bytes: max_bytes) { max_bytes <= safe.size }

  claim before io.Folder.is_open_for_writing { io.Folder.rename returned _ }

  held = "{pathnames.parent(path)}/held-{codec.hex(Random.bytes(held_tag_bytes))}.csv"
  inbox.rename(path, held, durable: false) catch io.Error { reason: :missing, .. } {
    return :changed
  }

  var outcome = Fate.changed
  {
    // Once the last writer has closed it, its contents are final.
    is_open = inbox.is_open_for_writing(held)
    if is_open != true and holds_just(inbox, held, safe) {
      if is_open == false or trust_settle {
        // If a power cut comes before `sync_removals`, the file is merged again, which adds
        // nothing.
        inbox.remove(held, durable: false)
        return :removed
      }

      outcome = :maybe_open
    }
  } catch e {
    put_back(inbox, held, path)
    fail e
  }

  put_back(inbox, held, path)
  outcome
}

// Whether this is a name that `remove_if_unchanged` moves a file to.
pub fn is_held(path: Str) -> Bool {
  tag = path.cut_last('/').1?.strip_prefix("held-")?.strip_suffix(".csv")
  tag is some(hex) and codec.from_hex(hex)?.size == held_tag_bytes
}

pub fn holds_just(inbox: io.Folder, path: Str, contents: [u8]) -> Bool {
  (inbox.read(path, contents.size) == contents) catch io.Error { reason: :too_large, .. } { false }
}

// Makes the removal of these files durable, with one sync for each folder.
pub fn sync_removals(inbox: io.Folder, paths: [Text]) {
  for folder in Set.of(paths.map(path => copy pathnames.parent(path))) { inbox.sync(folder) }
}

// If a newer file has taken the name, this one keeps the name that it's held under.
fn put_back(inbox: io.Folder, held: Str, path: Str) {
  inbox.rename_new(held, path, durable: false) catch io.Error { reason: :exists, .. } {}
}
