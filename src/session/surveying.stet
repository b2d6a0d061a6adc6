// Finding the files in the inbox, and keeping the backlog up to date with them.
part of session

// Looks through the inbox, or the picked station, and reads the files that are new or have changed.
// It also removes the dated folders that have stayed empty, since they take up file slots too.
pub fn Session.survey(edit self) {
  earlier = replace(edit @backlog, Backlog {})
  @put_off.clear()
  @said.clear()
  var unread = List<Text>()
  search = inbox.each_original(@workspace.inbox, @options.only_station, (path, stamp) => {
    if earlier.files.get(path) is some(known) and known.stamp == stamp {
      @backlog.files[path] = known
    } else {
      unread.push(path)
    }
  }) catch e {
    return @report("{e}")
  }

  for failure in search.failures { @report("{failure}") }
  for folder in search.archives { @report_archive(folder) }

  // Linux may come to tell about a file that hasn't changed.
  for path in @backlog.maybe_open() {
    if @is_maybe_open(path) { continue }
    _ = @backlog.files.swap_remove(path)
    unread.push(path)
  }

  for path in unread { @take_in(path) }
  for (folder, since) in search.empty_dated_folders {
    if Clock.now() - since < @options.linger { continue }
    _ = @workspace.inbox.remove_folder_if_empty(folder, durable: false) catch e { @report("{e}") }
  }
}

// Brings the backlog up to date for one path, whatever has happened there.
pub fn Session.notice(edit self, path: Str) {
  if not inbox.is_original(path) { return }
  _ = @put_off.swap_remove(path)
  stamp = inbox.stamp(@workspace.inbox, path) catch e { return @report("{e}") }
  if stamp == @backlog.files.get(path)?.stamp { return }
  _ = @backlog.files.swap_remove(path)
  if stamp is not none and @is_outside_archives(pathnames.parent(path)) { @take_in(path) }
}

fn Session.take_in(edit self, path: Str) {
  original = @read(path) else return
  if @is_maybe_open(path) {
    @backlog.set_aside(path, original.stamp)
  } else if @options.only_day is some(day) and not original.readings.is_empty() {
    // It waits for the picked day alone, even if that's between its first and its last.
    picked = original.readings.filter(reading => reading.day() == day)
    if not picked.is_empty() { @backlog.wait_for(path, original.stamp, picked) }
  } else {
    @backlog.wait_for(path, original.stamp, original.readings)
  }
}

// This asks ahead of the merge, so that a file is reported whether or not its day is due.
fn Session.is_maybe_open(edit self, path: Str) -> Bool {
  if @options.trust_settle { return false }
  (@workspace.inbox.is_open_for_writing(path) is none) catch e {
    @report_unless_missing(e)
    false
  }
}
