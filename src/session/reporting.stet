// What a session prints. News goes to standard output, and problems to standard error.
part of session

fn announce_table(entry: Entry) {
  rows = entry.rows.with_noun("row", "rows")
  news = "{entry.station} {entry.day}: {entry.kind} table, {rows}, {entry.conflicts} flagged"
  Console.line(system.unquoted_line(news))
}

fn announce_shelved(counts: Map<Text, Int>) {
  for (station, count) in by_station(counts) {
    Console.line(system.unquoted_line("{station}: {count.with_noun("file", "files")} shelved"))
  }
}

fn by_station(counts: Map<Text, Int>) -> List<(Text, Int)> {
  counts.map((station, count) => (station, count)).sorted()
}

// Reports the files that were set aside, in one line for each station that hasn't had one within
// the interval.
pub fn Session.report_maybe_open(edit self, interval: Duration = 0s) {
  var counts = Map<Text, Int>()
  for path in @backlog.maybe_open() { counts.increment(inbox.station_of(path)) }
  for (station, count) in by_station(counts) {
    now = Clock.monotonic()
    if @last_reported.get(station) is some(last) and now - last < interval { continue }
    @last_reported[station] = now
    files = system.unquoted_line(count.with_noun("file", "files"))
    why: LogLine = "since Linux can't say whether an upload is still open"
    remedies: LogLine = "Run as the owner or as root on a local disk, or pass --trust-settle."
    @report("station {station} has {files} left in the inbox, {why}. {remedies}")
  }
}

fn Session.report_archive(edit self, folder: Str) {
  @report_once("{@workspace.inbox.name_of(folder)} is an archive, so it's left as it is")
}

// A tower may take its file away at any time.
fn Session.report_unless_missing(edit self, failure: io.Error) {
  if failure.reason is not :missing { @report("{failure}") }
}

fn Session.report_once(edit self, problem: LogLine) {
  if @said.add("{problem}") { @report(problem) }
}

fn Session.report(edit self, problem: LogLine) {
  Log.line(problem)
  @has_met_problem = true
}
