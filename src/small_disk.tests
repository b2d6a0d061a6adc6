// A disk with few file slots, which wraps a FakeDisk. That only counts bytes.
import system { At, Disks, FakeDisk, FileAccess, FolderAccess, OpenFile, OpenMode, Overwrite }
import tasks
import unix { DiskSpace, FileInfo }
import ./fixtures
import ./session { Session }
import ./watcher

with Fs, Disk, FileInfo, FileControl = FakeDisk.new()

// What the disk has room for, from when a job begins on it.
pub data Room {
  free: Int,
  total: Int = 1000,          // 0 is a disk that doesn't count its slots
  folder: Text = "in",        // any other is said to be on a disk with plenty
  tower_period: Int? = none,  // a tower takes every free slot each time so many calls were made
}

pub fn full(tower_period: Int? = none) -> Room { Room { free: 0, tower_period } }

pub type Job = merge_due | merge_all | watch_for_a_minute

// Has a session that's already open do a job on the small disk.
pub fn Room.run(self, edit work: Session, job: Job) {
  with Slots = @counter(), FileInfo, Disk, Fs = SmallDisk { room: self } {
    match job {
      :merge_due => work.merge_due()
      :merge_all => work.merge_all()
      :watch_for_a_minute => _ = tasks.race(
        () => watcher.run(edit work, 1m, 10m) catch e { panic("{e}") },
        () => _ = tasks.sleep(1m),
      )
    }
  }
}

// Does all of `merge --now` on the small disk, and returns whether that met no problem.
pub fn Room.merge_now(self, linger: Duration = 24h) -> Bool {
  with Slots = @counter(), FileInfo, Disk, Fs = SmallDisk { room: self } {
    fixtures.merge_now(linger)
  }
}

fn slots_in_use() -> Int { Fs.files.size + Fs.folders.size }

port Slots {
  free(in_use: Int) -> Int
}

shared type Counter { slots: Int, tower_period: Int?, calls: Int = 0 }

fn Room.counter(self) -> Counter {
  Counter { slots: slots_in_use() + @free, tower_period: @tower_period }
}

Counter is Slots {
  fn free(edit self, in_use: Int) -> Int {
    @calls += 1
    if @tower_period is some(period) and @calls % period == 0 { @slots = min(@slots, in_use) }
    @slots - in_use
  }
}

data SmallDisk { room: Room }

fn has_room() -> Bool { Slots.free(slots_in_use()) > 0 }

SmallDisk is Fs {
  fn mkdir(self, at: At, access: FolderAccess) -> Fs.mkdir {
    if not has_room() and Fs.stat_path(at) is :failed(:missing) { return :failed(:full) }
    Fs.mkdir(at, access)
  }

  fn mkdir_above(self, at: At, end: Int, access: FolderAccess) -> Fs.mkdir_above {
    if has_room() { Fs.mkdir_above(at, end, access) } else { :failed(:full) }
  }

  forward begin, read, write, list, list_with_stat, stat_path, prefetch, rename, remove
}

SmallDisk is Disk {
  fn open(self, at: At, mode: OpenMode, access: FileAccess) -> Disk.open {
    may_create = mode is :open_or_create | :create_new
    if not has_room() and may_create and Disk.open(at, :read, access) is :failed(:missing) {
      return :failed(:full)
    }

    Disk.open(at, mode, access)
  }

  fn draft(self, folder: OpenFile, name: [u8], how: Overwrite, mode: Int?) -> Disk.draft {
    if has_room() { Disk.draft(folder, name, how, mode) } else { :failed(:full) }
  }

  forward open_like,
    open_to_change,
    open_above,
    save_target,
    draft_in_turn,
    draft_like,
    create_to_replace,
    publish,
    copy_range,
    read_at,
    read_at_yielding,
    write_at,
    sync,
    sync_yielding,
    resize,
    reserve,
    truncate_and_reopen,
    size,
    stat_file,
    lock,
    is_locked,
    sync_parent,
    unlink,
    keep_open,
    free_space,
    close,
    real_path
}

SmallDisk is FileInfo {
  fn disk_space(self, path: Path) -> FileInfo.disk_space {
    files = @room.total
    files_free = if "{path}" == @room.folder {
      min(Slots.free(slots_in_use()), files)
    } else {
      files
    }

    :ok(DiskSpace { total: 1, free: 1, available: 1, files, files_free })
  }

  forward stat,
    stat_of,
    id_of,
    open_parent,
    read_folder,
    read_names,
    read_link_in,
    get_attribute,
    read_attributes,
    check_access,
    has_writer_in,
    real_path_of,
    take_cause,
    forget_causes,
    are_new_files_private
}
