// A disk with few file slots, which wraps a FakeDisk. That only counts bytes.
import system { At, FakeDisk, FileAccess, FolderAccess, OpenFile, OpenMode, Overwrite }
import unix { DiskSpace, FileInfo }

with Fs, Disk, FileInfo, FileControl = FakeDisk.new()

fn slots_in_use() -> Int { Fs.files.size + Fs.folders.size }

pub port Slots {
  free(in_use: Int) -> Int
}

// A tower with a backlog takes every free slot each time `tower_period` calls have been made.
pub shared type Capacity { slots: Int, tower_period: Int?, calls: Int = 0 }

pub Capacity is Slots {
  fn free(edit self, in_use: Int) -> Int {
    @calls += 1
    if @tower_period is some(period) and @calls % period == 0 { @slots = min(@slots, in_use) }
    @slots - in_use
  }
}

// From now on, no slot is free.
pub fn full(tower_period: Int? = none) -> Capacity {
  Capacity { slots: slots_in_use(), tower_period }
}

pub data SmallDisk {}

fn has_room() -> Bool { Slots.free(slots_in_use()) > 0 }

pub SmallDisk is Fs {
  fn mkdir(self, at: At, access: FolderAccess) -> Fs.mkdir {
    if not has_room() and Fs.stat_path(at) is :failed(:missing) { return :failed(:full) }
    Fs.mkdir(at, access)
  }

  fn mkdir_above(self, at: At, end: Int, access: FolderAccess) -> Fs.mkdir_above {
    if has_room() { Fs.mkdir_above(at, end, access) } else { :failed(:full) }
  }

  forward begin, read, write, list, list_with_stat, stat_path, prefetch, rename, remove
}

pub SmallDisk is Disk {
  fn open(self, at: At, mode: OpenMode, access: FileAccess) -> Disk.open {
    may_create = mode is :open_or_create | :create_new
    if not has_room() and may_create and Disk.open(at, :read, access) is :failed(:missing) {
      return :failed(:full)
    }

    Disk.open(at, mode, access)
  }

  fn draft(self, folder: OpenFile, name: [u8], how: Overwrite, mode: Int?) -> Disk.draft {
    if has_room() { Disk.draft(folder, name, how, mode) } else { :failed(:full) }
  }

  forward open_like,
    open_to_change,
    open_above,
    save_target,
    draft_in_turn,
    draft_like,
    create_to_replace,
    publish,
    copy_range,
    read_at,
    read_at_yielding,
    write_at,
    sync,
    sync_yielding,
    resize,
    reserve,
    truncate_and_reopen,
    size,
    stat_file,
    lock,
    is_locked,
    sync_parent,
    unlink,
    keep_open,
    free_space,
    close,
    real_path
}

pub SmallDisk is FileInfo {
  fn disk_space(self, _path: Path) -> FileInfo.disk_space {
    files_free = Slots.free(slots_in_use())
    :ok(DiskSpace { total: 1, free: 1, available: 1, files: 1_000_000, files_free })
  }

  forward stat,
    stat_of,
    id_of,
    open_parent,
    read_folder,
    read_names,
    read_link_in,
    get_attribute,
    read_attributes,
    check_access,
    has_writer_in,
    real_path_of,
    take_cause,
    forget_causes,
    are_new_files_private
}
