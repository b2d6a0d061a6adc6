// File slots (inodes), which run out long before the disk's bytes do.
import io
import unix { DiskSpace, FileInfo }

pub type Percent = Int where 0 <= it <= 100

// While slots are short, a day is merged early once it has this many files. A table takes a slot
// too, so merging each file as it came would gain nothing. The same goes for shelving a
// station's refused files.
pub const worth_merging_early = 60

// A disk that has no fixed number of slots, or doesn't say, is never short of them.
pub fn is_short(space: DiskSpace, min_free: Percent) -> Bool {
  space.files > 0 and i128(space.files_free) * 100 < i128(space.files) * min_free
}

pub fn is_short_at(path: Path, min_free: Percent) -> Bool {
  match FileInfo.disk_space(path) {
    :ok(space) => is_short(space, min_free)
    :failed(reason) => fail io.error(path, reason)
  }
}

// A merge needs a few slots before it can free any, so these empty files hold some for it.
const spare_folder = ".spare"
const spare_count = 16

// Holds as many spare slots as the disk has room for.
pub fn reserve(out: io.Folder) {
  {
    out.make_folders(spare_folder, durable: false)
    for number in 0..spare_count {
      _ = out.open_to_write("{spare_folder}/{number}", durable: false)
    }
  } catch io.Error { reason: :full, .. } {}
}

pub fn release(out: io.Folder) {
  for number in 0..spare_count { out.remove("{spare_folder}/{number}", durable: false) }
}
