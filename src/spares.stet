// The slots that OUT holds in reserve, and which jobs may borrow them.
//
// A merge needs a few slots before it can free any, so empty files and folders hold some for it. A
// tower would take any slot that was freed, so a spare is renamed to where it's needed.
import io

pub table Spare | home: Str        | count: Size {
  file          | ".spare"         | 16
  folder        | ".spare-folders" | 8
}

fn Spare.paths(self) -> List<Text> { List.filled_by(@count, number => "{@home}/{number}") }

pub fn Spare.held(self, out: io.Folder) -> List<Text> {
  names = out.list_names(@home) catch io.Error { reason: :missing, .. } { return [] }
  own = @paths()
  names.map(name => "{@home}/{name}").filter(path => own.has(path))
}

pub data Count { files: Size = 0, folders: Size = 0 }

// Holds as many spares as the disk has room for, and returns how many that is.
pub fn reserve(out: io.Folder) -> Count {
  Count { files: fill_up(out, :file), folders: fill_up(out, :folder) }
}

fn fill_up(out: io.Folder, spare: Spare) -> Size {
  var held = spare.held(out)
  {
    if held.is_empty() { out.make_folders(spare.home, durable: false) }
    for path in spare.paths() {
      if held.has(path) { continue }
      match spare {
        :file => _ = out.open_to_write(path, durable: false)
        :folder => out.make_folders(path, durable: false)
      }

      held.push(path)
    }
  } catch io.Error { reason: :full, .. } {}

  held.size
}

pub fn Count.is_complete(self) -> Bool {
  @files == Spare.file.count and @folders == Spare.folder.count
}

// The slots that a job needs, and how many it frees afterward.
pub data Balance { needs: Count, frees: Size }

// Whether a job may use the spares, if it finds the disk full.
pub type Loan = granted | denied

// A day takes the most slots if its station is new: files for its table and the list, and folders
// for tables/, the station and the year. Where there's no spare folder, a spare file makes one.
const new_day = Count { files: 2, folders: 3 }

// Decides whether these spares are lent to a job. A tower may get a few of the slots that it frees,
// so only a job that frees twice as many as it needs is sure to pay them back.
pub fn Count.loan_for(self, job: Balance) -> Loan {
  // Any other job leaves enough for a new station's day.
  claim if result is :granted and job.frees < 2 * (job.needs.files + job.needs.folders) {
    @files - job.needs.files >= new_day.files + new_day.folders
  }

  // And such a day gets them, if it has ten files.
  claim if job.needs.files <= new_day.files and job.needs.folders <= new_day.folders {
    if @files >= new_day.files + new_day.folders and job.frees >= 10 { result is :granted }
  }

  needs = job.needs
  has_enough = if job.frees >= 2 * (needs.files + needs.folders) {
    needs.files + max(needs.folders - @folders, 0) <= @files
  } else {
    @files - needs.files >= Spare.file.count / 2
      and (needs.folders == 0 or @folders - needs.folders >= Spare.folder.count / 2)
  }

  if has_enough { :granted } else { :denied }
}
