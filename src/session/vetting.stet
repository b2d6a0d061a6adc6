// Whether a file may be taken: it has to be outside any archive, readable and finished.
part of session

// Returns those of the files' folders that are in no archive. One may have come since the survey.
fn Session.outside_archives(edit self, paths: [Text]) -> Set<Text> {
  claim every folder in result { was_outside_archives(folder) }

  var clear = Set<Text>()
  for folder in Set.of(paths.map(path => copy pathnames.parent(path))) {
    if @is_outside_archives(folder) { clear.add(folder) }
  }

  clear
}

fn Session.is_outside_archives(edit self, folder: Str) -> Bool {
  found = other_archives.holding(@workspace.inbox, folder) catch e {
    @report("{e}")
    return false
  }

  if found is some(top) { @report_archive(top) }
  found is none
}

spec fn was_outside_archives(folder: Str) -> Bool {
  other_archives.holding(_, folder) returned none
}

// Returns none for a file that's gone, unreadable or refused.
fn Session.read(edit self, path: Str) -> Original? {
  claim if result is some(original) { original.path == path }

  // Anyone may leave a file of any size in the inbox.
  claim before io.Folder.read(max_bytes: max_bytes) { max_bytes < system.no_limit }

  {
    stamp = try inbox.stamp(@workspace.inbox, path)
    if not pathnames.is_utf8(inbox.station_of(path)) {
      @refuse(path, stamp, "its station's name isn't UTF-8", :unshelvable)
      return none
    }

    max_bytes = @options.max_file_mb * 1_000_000
    if stamp.size > max_bytes {
      @refuse(path, stamp, "it's larger than --max-file-mb", :unshelvable)
      return none
    }

    Original.read(@workspace.inbox, path, stamp, max_bytes) catch readings.Malformed(why) {
      state: State = if pathnames.is_utf8(path) { :shelvable } else { :unshelvable }
      if @check_finished(path, stamp) { @refuse(path, stamp, "{why}", state) }
      return none
    }
  } catch e {
    @report_unless_missing(e)
    none
  }
}

// The file is remembered, so that it's only reported again if it changes.
fn Session.refuse(edit self, path: Str, stamp: Stamp, why: LogLine, state: State) {
  @backlog.files[path] = Known { stamp, state }
  @report("{@workspace.inbox.name_of(path)} is refused: {why}")
}

// Whether what was read since `stamp` was taken is a finished upload. The kernel won't say who is
// writing another user's file, or one on a network disk, so such a file is set aside.
fn Session.check_finished(edit self, path: Str, stamp: Stamp) -> Bool {
  // Linux said that it has no writer, and after that it was still the file that had been read.
  // Only --trust-settle makes do with no answer.
  claim if succeeds and result {
    (last io.Folder.is_open_for_writing(_, asked) returned is_open
        and asked == path
        and (is_open == false or (is_open is none and (old @options).trust_settle)))
      and last inbox.stamp(_, checked) returned found
      and checked == path
      and found == stamp
  }

  // A file that's left for lack of an answer is kept for the report.
  claim if io.Folder.is_open_for_writing returned none and not @options.trust_settle {
    @backlog.files.get(path) is some(known) and known.state is :maybe_open
  }

  claim before inbox.stamp { io.Folder.is_open_for_writing returned _ }

  is_closed = match @workspace.inbox.is_open_for_writing(path) {
    some(is_open) => not is_open
    none if @options.trust_settle =>
      schedule.age(stamp.arrived, Clock.now()) >= @options.policy.settle
    none => {
      @backlog.set_aside(path, stamp)
      false
    }
  }

  is_closed and inbox.stamp(@workspace.inbox, path) == stamp
}

spec fn was_finished(original: Original) -> Bool {
  Session.check_finished(_, original.path, original.stamp) returned true
}
