// Whether a disk is short of file slots (inodes), which run out long before its bytes do.
import io
import unix { DiskSpace, FileInfo }

pub type Percent = Int where 0 <= it <= 100

// While slots are short, a day is merged early once it has this many files. A table takes a slot
// too, so merging each file as it came would gain nothing. The same goes for shelving a
// station's refused files.
pub const worth_merging_early = 60

// A disk that has no fixed number of slots, or doesn't say, is never short of them.
pub fn is_short(space: DiskSpace, min_free: Percent) -> Bool {
  space.files > 0 and i128(space.files_free) * 100 < i128(space.files) * min_free
}

pub fn is_short_at(path: Path, min_free: Percent) -> Bool {
  match FileInfo.disk_space(path) {
    :ok(space) => is_short(space, min_free)
    :failed(reason) => fail io.error(path, reason)
  }
}
