// What a merge and a shelving have in common. Each is a job, which makes some of a station's files
// safe in OUT, and only then removes them from the inbox.
import ./inbox { Fate }
import ./saving { Saver }
import ./spares { Loan }
import ./workspace { Workspace }

pub data Job {
  station: Text,
  loan: Loan,
  trust_settle: Bool,  // a file may be removed even if Linux can't say whether it's open
}

pub fn Job.saver(self, workspace: Workspace) -> Saver {
  from workspace

  Saver { out: workspace.out, loan: @loan }
}

// Removes a file from the inbox, if it still has just the bytes that were made safe.
pub fn Job.remove(self, workspace: Workspace, path: Str, safe: [u8]) -> Fate {
  inbox.remove_if_unchanged(workspace.inbox, path, safe, @trust_settle) catch e {
    :stuck("{e.reason}")
  }
}

// Ends a job, whose work has been saved in OUT. `remove` deals with the file at each position in
// turn, and the fates are returned in that order.
pub fn remove_each(
  workspace: Workspace,
  count: Size,
  edit problems: List<LogLine>,
  remove: fn(Int) -> Fate,
) -> List<Fate> {
  workspace.check_out()

  var fates = List<Fate>(), is_restocking = true
  for at in 0..count {
    fates.push(remove(at))

    // A spare that's missing is made at once, to get the slot before a tower does.
    if is_restocking {
      is_restocking = (not spares.reserve(workspace.out).is_complete()) catch e {
        problems.push("{e}")
        false
      }
    }
  }

  fates
}
