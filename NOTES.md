# Notes

## Open questions
None.

## Rules that must always hold
1. The published list covers each accepted reading exactly once, even after a kill or a power cut during a merge.
2. No file is removed until every reading in it is in a listed table, or it was refused and its exact bytes are on the shelf.
3. An original that changed after being read is never removed as merged or as shelved. The two limits are the race inside `open`, and `--trust-settle` (README.md).
4. Conflicting readings for one instant are both kept, and both flagged.
5. A table is sorted and never changes, and a reader who has just read the list can still open the tables that it names, for `--linger`, within the limits below.
6. No finished file waits forever, however late its station is or however wrong its clock. One that Linux can't tell about isn't known to be finished (rule 9).
7. Nothing is published from a file that's known to have been half written when it was read.
8. Without `--trust-settle`, no file's rows are published, and no file is removed, unless Linux has said that nobody has it open for writing.
9. A file that's left for that reason is reported, and is merged like any other once Linux can tell or the option is given.
10. `merge` exits with 1 if it met a problem.
11. A refused file is never lost. Through any kill, power cut or full disk, and with `watch` and `restore` running together, its exact bytes are in the inbox, on the shelf, or where they were restored to.
12. A restored file appears whole or not at all. `restore` overwrites nothing, and writes no file outside DIR or inside OUT.
13. A damaged part of the shelf is never restored from, overwritten or removed, and holds up neither the sound parts nor merging.
14. The shelf takes at most three slots for each station and day of shelving, and a few besides.
15. `merge` never adds or replaces a table of a station or a day that `--station` or `--day` didn't pick, even while slots are short.
16. No run uses an INBOX that holds, or lies inside, one that its archive remembers.
17. No run takes a table or a list out of another archive.
18. Nothing is merged into a damaged list.

## Other rules
- A reading belongs to the UTC day of its own time, whatever its folder is called.
- A reading is a station, an instant, a sensor and a value. The same four sent twice are one reading. Values are compared as text, so `21.5` and `21.50` conflict.
- The inbox is never on a FUSE mount, such as sshfs. There Linux may say that a file is closed while another machine is writing it, and dayfold would believe that.
- Towers send the format that README.md gives, and write each file once.
- A file that Linux can't tell about doesn't count toward when its day is merged, or toward its station's lateness. It's counted in its station's line even if it's empty or malformed, since it may be half written. One that's unreadable or over `--max-file-mb`, or whose station's name isn't UTF-8, is reported for that instead.
- `watch` reports a station's first such file within about a minute, and then repeats the line each `--rescan` while any are left.
- If Linux stops telling about a file after its rows were published, they stay published, and the file stays and is reported.
- `--linger` goes by the wall clock. Putting the clock forward shortens it, and so does a stall in saving the list that's followed by a kill. No reading is lost, but a slow reader finds a table missing and has to read the list again.
- OUT may be on another disk. A shortage of slots is judged on the inbox's.
- If OUT shares the inbox's disk, and that has no file slots left before the first start, a few have to be freed by hand. Spares that were lent aren't won back if the merged files can't be removed, or if the towers beat dayfold to every slot that it frees. No bytes are held spare.
- On a full disk, a day or a shelving gets the spares if it removes at least twice as many files as it needs slots, which ten files of one day always do, and there are enough. Any other gets them only if it leaves half, and otherwise waits and is reported. `restore` gets none.
- A file arrives at its kernel change time, so a backlog that's copied in looks late, and its stations wait longer until newer days outweigh it.
- A station with fewer than three merged days is taken to be 6 hours late. `OUT/lateness.json` can be deleted to learn afresh. If it's damaged, the program doesn't start.
- Without `--day`, a file that spans several days stays until its last day is merged, and the days between its first and its last are published then.
- With `--day`, such a file gives up that day's readings, even from between its first day and its last, and counts toward when that day is due and toward its lateness. It's removed only if all its other readings are in listed tables too (rule 2). Otherwise it stays, whole, and that's no error. If a table that's needed to tell is missing or damaged, it stays and the table is reported.
- A file that's refused, or that Linux can't tell about, has no day, so it's reported whatever `--day` picks.
- While slots are short, a picked day with 60 waiting files is merged early, as it would be without the options.
- Empty dated folders are removed whatever `--day` picks, but only within the station that `--station` picks. Replaced tables are cleared, and unlisted ones reported, for all stations and days.
- A file that keeps growing waits until it pauses, unless other files make its day due. One with no readings is removed with the day on which it arrived.
- A kill may leave an original renamed to `held-….csv`. It's merged or shelved like any other, but makes no second entry if its bytes are on the shelf under a name in the same folder.
- A carriage return alone doesn't end a line, so a quoted cell may hold one. Tables from an older dayfold may have cells that span lines, and keep them.
- Times are kept to the nanosecond, and a leap second counts as the next second.
- The files of a station whose name isn't UTF-8 are refused.
- An empty folder is removed only if it's below a station's and its name has just digits, `-`, `_` and `.`.
- If a listed table is missing or damaged, its day's new files stay in the inbox, and other days go on. If the list is missing or damaged, nothing is merged, and `watch` doesn't start. One that's running reports it and goes on shelving, and merges again once the list is mended.
- An unlisted table with readings that no listed one has is kept and reported. Other people's files in `OUT` are left alone.
- If OUT is moved or replaced, `watch` and `merge` remove no more originals and exit with 1. `watch` exits for INBOX too. Stop the watcher before you copy OUT, since the copy lacks what's merged after it was made.
- `watch` ends if the pipe that its standard output goes to is closed.
- Only one `watch` or `merge` at a time may use an inbox or an output folder, and neither folder may be inside the other.
- An INBOX is remembered by any run that gets as far as looking through it, even if it's empty, and still counts after it has been removed. No file leaves it until it's remembered. If `OUT/inboxes.json` is damaged, `watch` and `merge` don't start.
- A byte-order mark before the list's header doesn't hide an archive. A folder whose `list.csv` this user may not read counts as one if it has `tables`. The search above INBOX ends at a folder that this user may not enter.
- An archive below INBOX is reported once in each `--rescan`, unless it's hidden or outside the station that `--station` picks. `watch` exits with 1 if INBOX comes to be an archive, or inside one.
- `--shelve-after` counts from a file's kernel change time, so a restored file waits afresh. A time that's further than that in the future counts as old, as it does for merging.
- The 60 files that a shortage of slots calls for are counted among those that could be shelved and are older than `--settle`.
- A file that changes just after it's shelved stays in the inbox, and its earlier bytes stay on the shelf.
- While a `restore` runs, nothing is shelved, and merging goes on. A `restore` waits for the files that are being shelved, and for another `restore`.
- `shelf`, `restore` and `status` report all damage, whatever `--under` picks. `watch` and `merge` report only what they meet as they shelve. A pack that can't be read counts as damaged, and one that was deleted isn't missed.
- An entry in a damaged pack isn't listed or counted, and the same file is shelved anew if it comes again.
- `--under` takes a path as `shelf` prints it, so an empty one, `/` and `./oak` match nothing.
- If `restore` can't take a file off the shelf, or is killed first, the file is in both places. Running it again finishes the job, and removes the hidden part of a file that a kill may leave in DIR.
- Counts of shelved and restored files are printed like those of rows, as in `4,657 files`. Those in CSV have no commas.
