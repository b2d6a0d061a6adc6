// INBOX and OUT, opened and locked for one run of `watch` or `merge`.
import io
import ./folders
import ./other_archives
import ./remembered_inboxes

pub type Workspace {
  pub readonly inbox: io.Folder,
  pub readonly inbox_path: Path,
  real_inbox_path: Text,
  pub readonly out: io.Folder,
  out_path: Path,
  locks: List<io.Lock>,
}

pub type CannotStart = overlapping | in_use(Text)

pub CannotStart is Shown {
  fn text(self) -> LogLine {
    match self {
      :overlapping => "INBOX and OUT have to be apart, with neither inside the other"
      :in_use(folder) => "another dayfold is using {folder}"
    }
  }
}

// Makes OUT if it's missing, but only once both folders have passed their checks.
pub fn Workspace.open(inbox_path: Path, out_path: Path) -> Workspace {
  other_archives.check_inbox(inbox_path)
  real_inbox_path = io.real_path(inbox_path)

  // This comes before the locks, so that it's what is said even if a watcher has OUT.
  if io.exists(out_path) {
    _ = remembered_inboxes.check(io.Folder.open_to_read(out_path), real_inbox_path)
  }

  if io.is_within(inbox_path, out_path) or io.is_within(out_path, inbox_path) {
    fail CannotStart.overlapping
  }

  inbox = io.Folder.open_to_edit(inbox_path)
  inbox_lock = lock(inbox)
  out = io.Folder.open_or_create(out_path)
  out_lock = lock(out)
  Workspace { inbox, inbox_path, real_inbox_path, out, out_path, locks: [inbox_lock, out_lock] }
}

// The kernel releases the lock however this process ends, so it's never left stale.
fn lock(folder: io.Folder) -> io.Lock {
  folder.lock(wait: 0s) catch io.Error { reason: :busy, .. } {
    fail CannotStart.in_use(folder.name)
  }
}

// Has OUT remember this inbox. Fails if it's nested with one that OUT remembers already.
pub fn Workspace.remember_inbox(self) { remembered_inboxes.remember(@out, @real_inbox_path) }

// Fails if OUT is no longer where readers look for it.
pub fn Workspace.check_out(self) { folders.check_in_place(@out, @out_path) }

// Fails if either folder has gone, or the inbox has become part of an archive.
pub fn Workspace.check(self) {
  folders.check_in_place(@inbox, @inbox_path)
  @check_out()
  other_archives.check_inbox(@inbox_path)
}
