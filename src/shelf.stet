// The folder in OUT where refused files are kept, in packs for each station and day of shelving.
//
// There's no list of the packs. Each stands alone, so damage to one doesn't touch the others.
import file_trees
import io
import time
import ./inbox
import ./packs { Entry, Place }
import ./pathnames
import ./saving { Saver }
import ./spares

const folder = "shelf"

// Adding to a pack rewrites it. So large files have a pack of their own, or they'd be copied again
// for each minute's small one.
pub fn is_large(bytes: Int) -> Bool { bytes > 16_000 }

// A station's name is cut short to fit. It does no harm if two stations then share a pack.
fn prefix_of(station: Str) -> Text { "{folder}/{station.first_bytes(100)}." }

pub fn exists(out: io.Folder) -> Bool { out.exists(folder) }

// A shelving saves one pack.
pub fn slots_needed(out: io.Folder) -> spares.Count {
  spares.Count { files: 1, folders: saving.missing_folders(out, folder).size }
}

pub fn prepare(saver: Saver) { saver.make_folders(folder) }

fn pack_paths(out: io.Folder) -> List<Text> {
  names = out.list_names(folder) catch io.Error { reason: :missing, .. } { return [] }
  own = names.filter(name => name.ends_with(".pack") and not name.starts_with("."))
  own.map(name => "{folder}/{name}")
}

// The same path and bytes are one entry.
pub data Key { path: Text, sha256: Text }

pub fn key_of(entry: Entry) -> Key { Key { path: entry.path, sha256: entry.sha256 } }

// What the sound packs hold, by path and then by which was shelved first, and a problem for each of
// the other packs.
pub data Contents { places: List<Place>, problems: List<LogLine> }

pub fn read(out: io.Folder) -> Contents {
  var places = List<Place>(), problems = List<LogLine>()
  paths = pack_paths(out) catch e { return Contents { places, problems: ["{e}"] } }
  for pack in paths {
    { places.extend(read_pack(out, pack)) } catch e { problems.push("{e}") }
  }

  places.sort_by(place => (place.entry.path[..], place.entry.order))
  Contents { places, problems }
}

// A pack that isn't there is empty. A restore may have just removed it.
fn read_pack(out: io.Folder, pack: Str) -> List<Place> {
  packs.read_checked(out, pack) catch io.Error { reason: :missing, .. } { [] }
}

// Picks one file's entries, or all those below a folder.
pub fn Contents.under(take self, path: Text?) -> Contents {
  if path is some(top) {
    @places.retain(place => pathnames.is_within(place.entry.path, top))
  }

  self
}

// An entry is in two places if it came again while its pack couldn't be read.
pub fn Contents.entries(self) -> List<Entry> {
  var seen = Set<Key>(), entries = List<Entry>()
  for place in @places {
    if seen.add(key_of(place.entry)) { entries.push(place.entry) }
  }

  entries
}

// The right to change the shelf. Shelving and restoring each drop one copy of a file because
// they've seen the other, so each has to keep its turn from that look until the removal.
pub type Turn { lock: io.Lock }

// Returns none if another run has the turn for all of `wait`.
pub fn take_turn(out: io.Folder, wait: Duration) -> Turn? {
  claim before io.Folder.remove(_, removed, _) {
    any name: Text {
      removed == "{folder}/{name}" and file_trees.is_unfinished(name)
    }
  }

  out.make_folders(folder)
  lock = out.subfolder(folder).lock(wait) catch io.Error { reason: :busy, .. } { return none }

  // These are what's left of saves that were killed.
  for name in out.list_names(folder) {
    if file_trees.is_unfinished(name) { out.remove("{folder}/{name}", durable: false) }
  }

  Turn { lock }
}

// A file in the inbox, as it was when it was read.
pub data Refused { path: Text, bytes: Size, sha256: Text, reason: Text }

// A kill can leave a file that's already shelved under a held name. So that stands for any name in
// its folder.
fn Refused.key(self) -> Key {
  Key { path: if inbox.is_held(@path) { pathnames.parent(@path) } else { @path }, sha256: @sha256 }
}

fn keys_matching(entry: Entry) -> [Key; 2] {
  [key_of(entry), Key { path: pathnames.parent(entry.path), sha256: entry.sha256 }]
}

// Copies a station's files from the inbox, unless a sound pack has them already. Returns where each
// one durably is, in order, or none if it has changed since it was read.
pub fn add(
  saver: Saver,
  _turn: Turn,
  from: io.Folder,
  station: Str,
  files: [Refused],
  edit problems: List<LogLine>,
) -> List<Place?> {
  claim if succeeds {
    last io.Folder.sync(_, synced) returned _ and synced == folder
  }

  claim before packs.save { io.Folder.sync never called }

  wanted = Set.of(files.map(file => file.key()))
  var found = Map<Key, Place>(), order: Size = 0
  for pack in pack_paths(saver.out).filter(path => path.starts_with(prefix_of(station))) {
    {
      index = packs.read_index(saver.out, pack)
      for place in index { order = max(order, place.entry.order + 1) }
      if index.any(place => keys_matching(place.entry).any(key => wanted.has(key))) {
        note(edit found, wanted, packs.read_checked(saver.out, pack))
      }
    } catch e {
      problems.push("{e}")
    }
  }

  new = files.filter(file => not found.has(file.key())).map(file => {
    Entry { path: file.path, bytes: file.bytes, sha256: file.sha256, order, reason: file.reason }
  })

  if not new.is_empty() {
    pack = add_to_todays_pack(saver, from, station, new, edit problems)
    note(edit found, wanted, packs.read_index(saver.out, pack))
  }

  // An earlier run may have been cut off after its pack became visible, but before it was durable.
  saver.out.sync(folder)
  files.map(file => found.get(file.key()))
}

fn note(edit found: Map<Key, Place>, wanted: Set<Key>, places: [Place]) {
  for place in places {
    for key in keys_matching(place.entry) {
      if wanted.has(key) { found[key] = place }
    }
  }
}

// A damaged pack is left as it is, and the next number is used. Returns the pack's path.
fn add_to_todays_pack(
  saver: Saver,
  from: io.Folder,
  station: Str,
  new: [Entry],
  edit problems: List<LogLine>,
) -> Text {
  // Only a pack that was found to be sound is replaced, and it keeps all that it had.
  claim before packs.save(pack: saved, kept: staying) {
    (last io.Folder.exists(_, asked) returned false and asked == saved)
      or (last packs.read_checked(_, checked) returned had and checked == saved and had == staying)
  }

  size = if new.any(entry => is_large(entry.bytes)) { "large" } else { "small" }
  var number = 0
  loop {
    number += 1
    pack = "{prefix_of(station)}{time.date(Clock.now())}.{size}-{number}.pack"
    var kept = List<Place>()
    if saver.out.exists(pack) {
      kept = packs.read_checked(saver.out, pack) catch e {
        problems.push("{e}")
        continue
      }
    }

    packs.save(saver, pack, kept, new, from)
    return pack
  }
}

// A pack that can't be changed is a problem, and keeps all its entries.
pub fn take_off(out: io.Folder, _turn: Turn, restored: [Place], edit problems: List<LogLine>) {
  // Only a pack that was found to be sound is changed, and it loses just what was restored.
  claim before packs.save(pack: saved, kept: staying) {
    last packs.read_checked(_, checked) returned had
      and checked == saved
      and every place in had { staying.has(place) or restored.has(place) }
  }

  claim before io.Folder.remove(_, removed, _) {
    last packs.read_checked(_, checked) returned had
      and checked == removed
      and every place in had { restored.has(place) }
  }

  saver = Saver { out, loan: :denied }
  leaving = Set.of(restored)
  for pack in Set.of(restored.map(place => place.pack)) {
    {
      kept = packs.read_checked(out, pack).filter(place => not leaving.has(place))
      if kept.is_empty() { out.remove(pack) } else { packs.save(saver, pack, kept, [], out) }
    } catch e {
      problems.push("can't take the restored files off the shelf: {e}")
    }
  }

  // This is needed even if nothing was restored, since an earlier run may have been cut off.
  out.sync(folder)
}
