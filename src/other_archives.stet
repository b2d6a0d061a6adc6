// Archives at INBOX, above it or below it. Their tables and lists would pass for refused files.
import file_details
import io
import system
import ./archive
import ./listing
import ./pathnames

pub data InboxInArchive { folder: Text }

pub InboxInArchive is Shown {
  fn text(self) -> LogLine {
    "{@folder} is an archive, so INBOX can't be there or inside it"
  }
}

// Fails if the inbox is an archive, or lies inside one.
pub fn check_inbox(inbox: Path) {
  // This climbs from the path as it was given, since a user who has no way in from the top may
  // still have one from the working folder.
  for height in 0..=io.real_path(inbox).count("/") {
    above = "{inbox}{"/..".repeat(height)}"
    list = system.any_path("{above}/{archive.list_name}")
    has_list = io.exists(list) catch io.Error { reason: :denied, .. } { return }
    folder = system.any_path(above)
    if has_list and is_archive(io.Folder.open_to_read(folder), "") {
      fail InboxInArchive { folder: io.real_path(folder) }
    }
  }
}

// Returns the archive that this folder of the inbox is, or lies inside.
pub fn holding(inbox: io.Folder, folder: Str) -> Text? {
  for above in [""] + pathnames.down_to(folder) {
    if is_archive(inbox, above) { return above }
  }

  none
}

// Whether the folder's list.csv begins with the list's header. An empty path is `top` itself.
pub fn is_archive(top: io.Folder, folder: Str) -> Bool {
  prefix = if folder.is_empty() { "" } else { "{folder}/" }
  list = "{prefix}{archive.list_name}"
  if file_details.metadata_in(top, list)?.kind != :file { return false }
  file = top.open(list) catch e {
    if e.reason is :missing { return false }
    if e.reason is :denied { return top.exists("{prefix}{listing.tables_folder}") }
    fail e
  }

  // A list that an editor has given a byte-order mark is still read.
  header = listing.Listing.empty().encode().trim_end()
  [header, "\u{feff}{header}"].any(start => file.read_exact(0, start.size) == start.bytes)
}
