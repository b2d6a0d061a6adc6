// INBOX and OUT are held open, but towers and readers find them by their paths. Linux sends no
// event when a path comes to lead elsewhere.
import file_details
import io

pub data Gone { name: Text }

pub Gone is Shown {
  fn text(self) -> LogLine {
    "{@name} was removed or moved, or its path leads elsewhere now"
  }
}

// Fails unless the path still leads to the folder that was opened there.
pub fn check_in_place(folder: io.Folder, path: Path) {
  opened = file_details.metadata_of(folder)
  is_in_place = file_details.metadata(path, follow: true) is some(now) and now.is_same_file(opened)
  if not is_in_place { fail Gone { name: folder.name } }
}
