// Durable saves in OUT, which may fall back on the spares if the disk has no free slot.
import file_details
import io
import ./pathnames
import ./spares { Loan, Spare }

// A way to write in OUT. Whoever begins a job asks for the loan, and the code that does the job
// just passes this on.
pub data Saver { out: read io.Folder, loan: Loan }

fn Saver.may_borrow_after(self, failure: io.Error) -> Bool {
  @loan is :granted and failure.reason is :full
}

// Durably saves a file, in a spare if the disk is full and it may borrow one.
pub fn Saver.save(self, path: Str, contents: [u8]) {
  claim if succeeds {
    (any io.Folder.save(path: saved, data: bytes, durable: is_durable) returned _ {
      saved == path and bytes == contents and is_durable
    }) or (was_put_in_place(path) and last io.File.add(_, added) returned _ and added == contents)
  }

  @out.save(path, contents) catch e {
    if not @may_borrow_after(e) { fail e }
    save_in_spare(@out, path, file => file.add(contents))
  }
}

// Like `save`, for the bytes that `fill` adds. Once it has been called, the file had a slot.
pub fn Saver.save_with<E>(self, path: Str, fill: fn(fn([u8]) fails io.Error) fails E | io.Error) {
  var had_slot = false
  @out.save_with(path, add => {
    had_slot = true
    fill(add)
  }) catch io.Error(e) {
    if had_slot or not @may_borrow_after(e) { fail e }
    save_in_spare(@out, path, file => fill(bytes => file.add(bytes)))
  }
}

// The file that was opened to be written was emptied, synced, and durably renamed to this path.
pub spec fn was_put_in_place(path: Str) -> Bool {
  io.File.resize(_, 0) returned _
    and io.File.sync returned _
    and last io.Folder.open_to_write(path: spare) returned _
    and any io.Folder.rename(from: from, to: to, durable: durable) returned _ {
      from == spare and to == path and durable
    }
}

fn save_in_spare<E>(out: io.Folder, path: Str, write: fn(io.File) fails E | io.Error) {
  for spare in Spare.file.held(out) {
    file = out.open_to_write(spare, create: false)

    // A backup may have linked to it, and then its bytes aren't only ours.
    if file_details.metadata_of(file).links != 1 {
      out.remove(spare, durable: false)
      continue
    }

    if out.exists(path) and not file_details.copy_permissions(out.open(path), file) {
      fail out.error(path, :denied)
    }

    file.resize(0)  // A kill may have left some bytes.
    write(file) catch e {
      file.resize(0)  // It may be bytes that are short.
      fail e
    }

    file.sync()
    return out.rename(spare, path)
  }

  fail out.error(path, :full)
}

// Returns those that `make_folders` would make.
pub fn missing_folders(out: io.Folder, path: Str) -> List<Text> {
  pathnames.down_to(path).filter(folder => not out.exists(folder))
}

// Durably makes a folder and any above it, from spares if the disk is full and it may borrow them.
pub fn Saver.make_folders(self, path: Str) {
  @out.make_folders(path) catch e {
    if not @may_borrow_after(e) { fail e }
    for folder in pathnames.down_to(path) {
      if not @out.exists(folder) { make_from_spare(@out, folder) }
      @out.make_folders(folder)  // This syncs it.
    }
  }
}

fn make_from_spare(out: io.Folder, path: Str) {
  if Spare.folder.held(out).last() is some(spare) { return out.rename_new(spare, path) }

  // An archive from an older dayfold has only files. One at a time is freed, for just a moment.
  for spare in Spare.file.held(out) {
    out.remove(spare, durable: false)
    out.make_folders(path, durable: false) catch io.Error { reason: :full, .. } { continue }
    return
  }

  fail out.error(path, :full)
}
