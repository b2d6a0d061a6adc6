// A round shelves the refused files that are due, and then merges the days that are.
part of session

pub fn Session.merge_all(edit self) {
  is_short = @is_short_of_slots()
  @run_round(@backlog.batches(), is_short)
}

pub fn Session.merge_due(edit self) {
  now = Clock.now()
  is_short = @is_short_of_slots()
  due = @backlog.batches().filter(batch => {
    usual = @history.usual(batch.station) else lateness.first_guess
    @options.policy.is_due(batch.day, batch.arrivals, usual, now)
      or (is_short and batch.paths.size >= shortage.worth_merging_early)
  })

  @run_round(due, is_short)
}

fn Session.is_short_of_slots(edit self) -> Bool {
  shortage.is_short_at(@workspace.inbox_path, @options.min_free_slots) catch e {
    @report("can't count the free file slots: {e}")
    false
  }
}

// Shelving goes first, since it frees slots that the tables may need.
fn Session.run_round(edit self, take batches: List<Batch>, is_short: Bool) {
  shelved = @shelve_due(is_short)
  @merge_each(batches, is_short)
  announce_shelved(shelved)
}

fn Session.merge_each(edit self, take batches: List<Batch>, is_short: Bool) {
  if batches.is_empty() { return }
  if is_short { batches = backlog.fullest_first(batches) }
  earlier = @history
  for batch in batches {
    if @try_merge(batch) { continue }
    for piece in batch.parts() { _ = @try_merge(piece) }
  }

  held = @reserve()
  if @history != earlier { @save_history(held) }
}

fn Session.save_history(edit self, held: spares.Count) {
  loan = held.loan_for(Balance { needs: spares.Count { files: 1 }, frees: 0 })
  archive.save_history(Saver { out: @workspace.out, loan }, @history) catch e { @report("{e}") }
  _ = @reserve()
}

// Returns false if it failed, which has been reported.
fn Session.try_merge(edit self, batch: Batch) -> Bool {
  @merge(batch) catch e {
    if e is folders.Gone(gone) { fail gone }
    @report("can't merge {batch.station} {batch.day}: {e}")
    return false
  }

  true
}

type ShelfAttempt =
  | done(removed: Int)  // how many files left the inbox
  | failed              // which has been reported
  | shelf_in_use        // by a restore, so the files wait for the next round

// Returns how many files left the inbox, for each station that had any.
fn Session.shelve_due(edit self, is_short: Bool) -> Map<Text, Int> {
  var counts = Map<Text, Int>()
  if @options.only_day is not none { return counts }  // A refused file has no day.
  refused = @backlog.shelvable().filter(file => not @put_off.has(file.path))
  for station, own in refused.group_by(file => copy inbox.station_of(file.path)) {
    due = @options.policy.due_for_shelf(own, is_short, Clock.now())
    for _, batch in due.group_by(file => shelf.is_large(file.stamp.size)) {
      match @try_shelve(station, batch) {
        :done(removed) => if removed > 0 { counts.get_or_insert(station, 0) += removed }
        :failed => {}
        :shelf_in_use => return counts
      }

      // Those that stay aren't tried over and over.
      @put_off.extend(batch.map(file => file.path).filter(path => @backlog.files.has(path)))
    }
  }

  counts
}

fn Session.try_shelve(edit self, station: Str, batch: [Shelvable]) -> ShelfAttempt {
  var damage = List<LogLine>()
  attempt = @shelve(station, batch, edit damage) catch e {
    if e is folders.Gone(gone) { fail gone }
    @report("can't shelve the refused files of {station}: {e}")
    :failed
  }

  for problem in damage { @report_once(problem) }
  attempt
}
