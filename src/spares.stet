// The slots that OUT holds in reserve, and which jobs may borrow them.
//
// A merge needs a few slots before it can free any, so empty files and folders hold some for it. A
// tower would take any slot that was freed, so a spare is renamed to where it's needed.
import io

pub table Spare | home: Str        | count: Size {
  file          | ".spare"         | 16
  folder        | ".spare-folders" | 8
}

fn Spare.paths(self) -> List<Text> { List.filled_by(@count, number => "{@home}/{number}") }

pub fn Spare.held(self, out: io.Folder) -> List<Text> {
  names = out.list_names(@home) catch io.Error { reason: :missing, .. } { return [] }
  own = @paths()
  names.map(name => "{@home}/{name}").filter(path => own.has(path))
}

pub data Count { files: Size = 0, folders: Size = 0 }

// Holds as many spares as the disk has room for, and returns how many that is.
pub fn reserve(out: io.Folder) -> Count {
  Count { files: fill_up(out, :file), folders: fill_up(out, :folder) }
}

fn fill_up(out: io.Folder, spare: Spare) -> Size {
  var held = spare.held(out)
  {
    if held.is_empty() { out.make_folders(spare.home, durable: false) }
    for path in spare.paths() {
      if held.has(path) { continue }
      match spare {
        :file => _ = out.open_to_write(path, durable: false)
        :folder => out.make_folders(path, durable: false)
      }

      held.push(path)
    }
  } catch io.Error { reason: :full, .. } {}

  held.size
}

// This follows each removal, to get its slot before a tower does. Returns whether to do it again.
pub fn restock(out: io.Folder, edit problems: List<LogLine>) -> Bool {
  (reserve(out) != Count { files: Spare.file.count, folders: Spare.folder.count }) catch e {
    problems.push("{e}")
    false
  }
}

// A day takes the most slots if its station is new: files for its table and the list, and folders
// for tables/, the station and the year. Where there's no spare folder, a spare file makes one.
const new_day_files = 2
const new_day_folders = 3
const new_day_slots = new_day_files + new_day_folders

// Whether these spares are lent to a job that needs some slots, and then frees some. A tower may
// get a few of those, so only a job that frees twice as many is sure to pay them back.
pub fn Count.may_lend(self, needs: Count, frees: Size) -> Bool {
  // Any other job leaves enough for a new station's day.
  claim if result and frees < 2 * (needs.files + needs.folders) {
    @files - needs.files >= new_day_slots
  }

  // And such a day gets them, if it has ten files.
  claim if @files >= new_day_slots
      and needs.files <= new_day_files
      and needs.folders <= new_day_folders {
    if frees >= 10 { result }
  }

  if frees >= 2 * (needs.files + needs.folders) {
    return needs.files + max(needs.folders - @folders, 0) <= @files
  }

  @files - needs.files >= Spare.file.count / 2
    and (needs.folders == 0 or @folders - needs.folders >= Spare.folder.count / 2)
}
