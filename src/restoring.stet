// Gives shelved files back: each is durably written below DIR, and only then taken off the shelf.
import io
import ./folders
import ./inbox
import ./packs { Place }
import ./pathnames
import ./shelf

pub type Obstacle = inside_out | other_bytes

pub Obstacle is Shown {
  fn text(self) -> LogLine {
    match self {
      :inside_out => "nothing is restored to OUT, or inside it"
      :other_bytes => "a file with other bytes is there"
    }
  }
}

// `count` is how many entries are now below DIR.
pub data Outcome { count: Size = 0, problems: List<LogLine> = [] }

pub fn restore(out_path: Path, dir_path: Path, under: Text?) -> Outcome {
  // An entry leaves the shelf only after it was written, and the folders on its way were synced.
  claim before sync_folders_above(_, synced) {
    every place in synced { put(place: place) returned _ }
  }

  claim before shelf.take_off(restored: leaving) {
    last sync_folders_above(_, synced) returned _ and synced == leaving
  }

  claim before shelf.read(_) { shelf.take_turn returned some(_) }

  if io.is_within(dir_path, out_path) { fail Obstacle.inside_out }
  out = io.Folder.open_to_edit(out_path)
  dir = io.Folder.open_or_create(dir_path)
  if not shelf.exists(out) { return Outcome {} }

  turn = shelf.take_turn(out, forever) else fail out.error("", :busy)
  contents = shelf.read(out).under(under)
  var restored = List<Place>(), problems = contents.problems
  holds_out = io.is_within(out_path, dir_path)
  for place in contents.places {
    {
      // A station may have OUT's name.
      if holds_out and dir_path.inside(place.entry.path) is some(target) {
        if io.is_within(target, out_path) { fail Obstacle.inside_out }
      }

      put(out, dir, place)
      restored.push(place)
    } catch e {
      problems.push("can't restore {dir.name_of(place.entry.path)}: {e}")
    }
  }

  {
    sync_folders_above(dir, restored)
    folders.check_in_place(dir, dir_path)
    shelf.take_off(out, turn, restored, edit problems)
  } catch e {
    problems.push("the restored files may stay on the shelf: {e}")
  }

  Outcome { count: Set.of(restored.map(place => shelf.key_of(place.entry))).size, problems }
}

// When this returns, a file at the entry's path has its bytes, and those are synced.
pub fn put(out: io.Folder, dir: io.Folder, place: Place) {
  claim if succeeds {
    any packs.read(_, source) returned shelved {
      source == place and any write(_, path, written) returned _ {
        path == place.entry.path and written == shelved
      }
    }
  }

  // Nothing is overwritten or removed.
  claim never uses files except [
    files.read,
    io.Folder.make_folders,
    io.Folder.save_new,
    io.Folder.sync,
  ]

  contents = packs.read(out, place)

  // A watcher may remove an empty dated folder just as it's about to be used.
  write(dir, place.entry.path, contents) catch io.Error { reason: :missing, .. } {
    write(dir, place.entry.path, contents)
  }
}

fn write(dir: io.Folder, path: Str, contents: [u8]) {
  claim if succeeds {
    (any io.Folder.save_new(path: saved, data: bytes, durable: durable) returned _ {
      saved == path and bytes == contents and durable
    })
      or ((any io.Folder.read(_, name, _) returned found { name == path and found == contents })
        and io.Folder.sync(_, path) returned _)
  }

  claim before io.Folder.read(max_bytes: max_bytes) { max_bytes <= contents.size }

  if not dir.exists(path) {
    dir.make_folders(pathnames.parent(path), durable: false)
    dir.save_new(path, contents)
  } else if inbox.holds_just(dir, path, contents) {
    dir.sync(path)
  } else {
    fail Obstacle.other_bytes
  }
}

// Syncs every folder above the files, since whoever made one may not have. "" is DIR itself.
fn sync_folders_above(dir: io.Folder, restored: [Place]) {
  var synced = Set<Text>()
  for place in restored {
    parent = pathnames.parent(place.entry.path)
    if synced.has(parent) { continue }
    for folder in reverse [""] + pathnames.down_to(parent) {
      if synced.add(folder) { dir.sync(folder) }
    }
  }
}
