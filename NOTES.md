# Notes

## Open questions
SPEC.md is a brief, so these were decided without the owner.

- **What do the towers send?** Assumed: `INBOX/STATION/…/NAME.csv`, with rows of `time,sensor,value`. A file in any other form is reported and left alone.
- **Whose day is it?** A reading belongs to the UTC day of its own time, whatever its folder is called.
- **What is one reading?** A station, an instant, a sensor and a value. The same four sent twice are one reading. Values are compared as text, so `21.5` and `21.50` conflict.
- **Who owns the towers' files?** If it's another user, or the disk is a network one, Linux can't say whether a file is open. It's then taken as finished after `--settle`, with no warning, since the alternative is never to free a slot. An upload that stalls for longer loses the rows that it writes after that. If a network disk's clock is out by more than `--settle`, either way, a file counts as finished at once. Should the program refuse such files unless it's told to accept that?
- **Do towers reopen a file to add to it?** Assumed: seldom. A writer that Linux suspends inside `open`, just as its file is removed, writes to the removed file, and those rows are lost, against rule 3. With 200 writers reopening their files nonstop on an overloaded machine, and `merge --now` in a loop, that hit 11 of 41 million opens. Towers that upload under a hidden name and then rename are safe. If they can't, files could stay moved aside for a while before they're removed. That makes it rarer but not impossible, and frees slots later.
- **Is `--linger` a promise or a courtesy?** Built as a courtesy, by the wall clock. Putting the clock forward shortens it, and so does a stall in saving the list that's followed by a kill. No reading is lost, but a slow reader finds a table missing and has to read the list again. A promise would need a record of each replaced table that doesn't depend on the clock.
- **Can OUT be on another disk?** If it shares the inbox's, and that has no file slots left before the first start, nothing can be merged until a few are freed by hand. The spare slots can also be lost to a kill, or to a file of many days when no fuller day is due. No bytes are held spare.

## Rules that must always hold
1. The published list covers each accepted reading exactly once, even after a kill or a power cut during a merge.
2. No file is removed until every reading in it is in a listed table.
3. An original that changed after being read is never removed as merged. The open questions give two cases where Linux can't tell.
4. Conflicting readings for one instant are both kept, and both flagged.
5. A table is sorted and never changes, and a reader who has just read the list can still open the tables that it names, for `--linger`, as the open questions qualify it.
6. No finished file waits forever, however late its station is or however wrong its clock.
7. Nothing is published from a file that's known to have been half written when it was read.

## Other rules
- A file arrives at its kernel change time, so a backlog that's copied in looks late, and its stations wait longer until newer days outweigh it.
- A station with fewer than three merged days is taken to be 6 hours late. `OUT/lateness.json` can be deleted to learn afresh. If it's damaged, the program doesn't start.
- A file that spans several days stays until its last day is merged, and the days between its first and its last are published then.
- A file that keeps growing waits until it pauses, unless other files make its day due. One with no readings is removed with the day on which it arrived.
- A kill may leave an original renamed to `held-….csv`. It's merged like any other.
- Times are kept to the nanosecond, and a leap second counts as the next second.
- The files of a station whose name isn't UTF-8 are refused.
- An empty folder is removed only if it's below a station's and its name has just digits, `-`, `_` and `.`.
- If a listed table is missing or damaged, its day's new files stay in the inbox, and other days go on. If the list is missing or damaged, nothing is merged.
- An unlisted table with readings that no listed one has is kept and reported. Other people's files in `OUT` are left alone.
- If OUT is moved or replaced, `watch` and `merge` remove no more originals and exit with 1. `watch` exits for INBOX too. Stop the watcher before you copy OUT, since the copy lacks what's merged after it was made.
- `watch` ends if the pipe that its standard output goes to is closed.
- Only one `watch` or `merge` at a time may use an inbox or an output folder, and neither folder may be inside the other.
