// The loop that keeps running. inotify says which files to read as they arrive, and a regular
// survey finds what it can't report, such as another machine's writes to a network disk.
//
// It catches no signals, since a merge is safe to kill at any point.
import file_watch { TreeWatch }
import system
import tasks
import ./folders { Gone }
import ./session { Session }

pub type Interval = Duration where 1s <= it <= 24h

pub fn run(edit work: Session, tick: Interval, rescan: Interval) {
  var watch: TreeWatch? = none, next_survey = Clock.monotonic()
  while not tasks.is_canceled() {
    work.check_folders()
    is_survey_due = Clock.monotonic() >= next_survey
    if is_survey_due {
      // The watch starts first, so that no file arrives unseen between the two.
      if watch is none { watch = start_watch(work.workspace.inbox_path) }
      work.survey()
      next_survey = Clock.monotonic() + rescan
    }

    work.merge_due()
    work.report_maybe_open(rescan)
    if is_survey_due { work.sweep() }

    if edit watch is some(tree) {
      is_complete = follow(edit work, edit tree, tick)
      if not is_complete { next_survey = Clock.monotonic() }
    } else {
      _ = tasks.sleep(tick)
    }
  }
}

fn start_watch(inbox: Path) -> TreeWatch? {
  file_watch.watch_tree(inbox, []) catch e {
    if e.reason is :missing { fail Gone { name: "the inbox" } }
    Log.line("can't watch the inbox, so files are only found by rescanning it: {e}")
    none
  }
}

// Passes on the changes that come in this much time. Returns false if some were missed.
fn follow(edit work: Session, edit tree: TreeWatch, time: Duration) -> Bool {
  deadline = Clock.monotonic() + time
  var is_complete = true
  while Clock.monotonic() < deadline {
    next = tasks.limit_waits(deadline - Clock.monotonic(), () => tree.next()) catch e {
      Log.line("can't follow the inbox's changes: {e}")
      _ = tasks.sleep(deadline - Clock.monotonic())
      return false
    }

    for change in next else break {
      match change.kind {
        :watch_ended => fail Gone { name: "the inbox" }
        :events_lost => is_complete = false
        :written | :unreadable => {}  // A close follows the one, and a survey reports the other.
        :created | :closed_after_write | :metadata_changed | :moved_here | :moved_away | :removed =>
          work.notice(system.decode_file_name(change.name))
      }
    }
  }

  is_complete
}
