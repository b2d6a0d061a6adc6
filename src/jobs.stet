// What a merge and a shelving have in common. Each is a job, which makes some of a station's files
// safe in OUT, and only then removes them from the inbox.
import ./saving { Saver }
import ./spares { Loan }
import ./workspace { Workspace }

pub data Job {
  station: Text,
  loan: Loan,
  trust_settle: Bool,  // a file may be removed even if Linux can't say whether it's open
}

pub fn Job.saver(self, workspace: Workspace) -> Saver {
  from workspace

  Saver { out: workspace.out, loan: @loan }
}
