// File slots (inodes), which run out long before the disk's bytes do.
import file_details
import io
import unix { DiskSpace, FileInfo }
import ./pathnames

pub type Percent = Int where 0 <= it <= 100

// While slots are short, a day is merged early once it has this many files. A table takes a slot
// too, so merging each file as it came would gain nothing. The same goes for shelving a
// station's refused files.
pub const worth_merging_early = 60

// A disk that has no fixed number of slots, or doesn't say, is never short of them.
pub fn is_short(space: DiskSpace, min_free: Percent) -> Bool {
  space.files > 0 and i128(space.files_free) * 100 < i128(space.files) * min_free
}

pub fn is_short_at(path: Path, min_free: Percent) -> Bool {
  match FileInfo.disk_space(path) {
    :ok(space) => is_short(space, min_free)
    :failed(reason) => fail io.error(path, reason)
  }
}

// A merge needs a few slots before it can free any, so empty files and folders hold some for it. A
// tower would take any slot that was freed, so a spare is renamed to where it's needed.
table Spare | home: Str        | count: Size {
  file      | ".spare"         | 16
  folder    | ".spare-folders" | 8
}

fn Spare.paths(self) -> List<Text> { List.filled_by(@count, number => "{@home}/{number}") }

fn Spare.held(self, out: io.Folder) -> List<Text> {
  names = out.list_names(@home) catch io.Error { reason: :missing, .. } { return [] }
  own = @paths()
  names.map(name => "{@home}/{name}").filter(path => own.has(path))
}

pub data Count { files: Size = 0, folders: Size = 0 }

// Holds as many spares as the disk has room for, and returns how many that is.
pub fn reserve(out: io.Folder) -> Count {
  Count { files: fill_up(out, :file), folders: fill_up(out, :folder) }
}

fn fill_up(out: io.Folder, spare: Spare) -> Size {
  var held = spare.held(out)
  {
    if held.is_empty() { out.make_folders(spare.home, durable: false) }
    for path in spare.paths() {
      if held.has(path) { continue }
      match spare {
        :file => _ = out.open_to_write(path, durable: false)
        :folder => out.make_folders(path, durable: false)
      }

      held.push(path)
    }
  } catch io.Error { reason: :full, .. } {}

  held.size
}

// This follows each removal, to get its slot before a tower does. Returns whether to do it again.
pub fn restock(out: io.Folder, edit problems: List<LogLine>) -> Bool {
  (reserve(out) != Count { files: Spare.file.count, folders: Spare.folder.count }) catch e {
    problems.push("{e}")
    false
  }
}

// Whether these spares are lent to a job that needs some slots, and then frees some. A tower may
// get a few of those, so only a job that frees twice as many is sure to pay them back.
pub fn Count.may_lend(self, needs: Count, frees: Size) -> Bool {
  // Any other job leaves enough for a day of a station that's new, which takes the most.
  claim if result and frees < 2 * (needs.files + needs.folders) { @files - needs.files >= 2 + 3 }

  // And such a day gets them.
  claim if @files >= 2 + 3 and needs.files <= 2 and needs.folders <= 3 and frees >= 10 { result }

  if frees >= 2 * (needs.files + needs.folders) {
    return needs.files + max(needs.folders - @folders, 0) <= @files
  }

  @files - needs.files >= Spare.file.count / 2
    and (needs.folders == 0 or @folders - needs.folders >= Spare.folder.count / 2)
}

// Durably saves a file, in a spare if the disk is full and it may borrow one.
pub fn save(out: io.Folder, path: Str, contents: [u8], may_borrow: Bool) {
  claim if succeeds {
    (any io.Folder.save(_, saved, bytes, _, durable) returned _ {
      saved == path and bytes == contents and durable
    }) or (was_put_in_place(path) and last io.File.add(_, added) returned _ and added == contents)
  }

  out.save(path, contents) catch e {
    if not (may_borrow and e.reason is :full) { fail e }
    save_in_spare(out, path, file => file.add(contents))
  }
}

// Like `save`, for the bytes that `fill` adds. Once it has been called, the file had a slot.
pub fn save_with<E>(
  out: io.Folder,
  path: Str,
  may_borrow: Bool,
  fill: fn(fn([u8]) fails io.Error) fails E | io.Error,
) {
  var had_slot = false
  out.save_with(path, add => {
    had_slot = true
    fill(add)
  }) catch io.Error(e) {
    if had_slot or not (may_borrow and e.reason is :full) { fail e }
    save_in_spare(out, path, file => fill(bytes => file.add(bytes)))
  }
}

// The file that was opened to be written was emptied, synced, and durably renamed to this path.
pub spec fn was_put_in_place(path: Str) -> Bool {
  io.File.resize(_, 0) returned _
    and io.File.sync returned _
    and last io.Folder.open_to_write(_, spare, _, _, _) returned _
    and any io.Folder.rename(_, from, to, durable, _) returned _ {
      from == spare and to == path and durable
    }
}

fn save_in_spare<E>(out: io.Folder, path: Str, write: fn(io.File) fails E | io.Error) {
  for spare in Spare.file.held(out) {
    file = out.open_to_write(spare, create: false)

    // A backup may have linked to it, and then its bytes aren't only ours.
    if file_details.metadata_of(file).links != 1 {
      out.remove(spare, durable: false)
      continue
    }

    if out.exists(path) and not file_details.copy_permissions(out.open(path), file) {
      fail out.error(path, :denied)
    }

    file.resize(0)  // A kill may have left some bytes.
    write(file) catch e {
      file.resize(0)  // It may be bytes that are short.
      fail e
    }

    file.sync()
    return out.rename(spare, path)
  }

  fail out.error(path, :full)
}

// Returns those that `make_folders` would make.
pub fn missing_folders(out: io.Folder, path: Str) -> List<Text> {
  pathnames.down_to(path).filter(folder => not out.exists(folder))
}

// Durably makes a folder and any above it, from spares if the disk is full and it may borrow them.
pub fn make_folders(out: io.Folder, path: Str, may_borrow: Bool) {
  out.make_folders(path) catch e {
    if not (may_borrow and e.reason is :full) { fail e }
    for folder in pathnames.down_to(path) {
      if not out.exists(folder) { make_from_spare(out, folder) }
      out.make_folders(folder)  // This syncs it.
    }
  }
}

fn make_from_spare(out: io.Folder, path: Str) {
  if Spare.folder.held(out).last() is some(spare) { return out.rename_new(spare, path) }

  // An archive from an older dayfold has only files. One at a time is freed, for just a moment.
  for spare in Spare.file.held(out) {
    out.remove(spare, durable: false)
    out.make_folders(path, durable: false) catch io.Error { reason: :full, .. } { continue }
    return
  }

  fail out.error(path, :full)
}
