# Notes

## Open questions
None.

## Rules that must always hold
1. The published list covers each accepted reading exactly once, even after a kill or a power cut during a merge. Nothing is merged into a damaged list.
2. Conflicting readings for one instant are both kept, and both flagged.
3. A table is sorted and never changes. A reader who has just read the list can open the tables that it names for `--linger`, within the limits below.
4. No file is lost. One is removed only if it hasn't changed since it was read, and either all its readings are in listed tables or it was refused and its exact bytes are on the shelf. A refused file is always in the inbox, on the shelf or where it was restored to, through any kill, power cut or full disk, and with `watch` and `restore` running together. The two limits are `--trust-settle` and the race inside `open` (README.md).
5. Only a finished file is published or removed, and never one that's known to have been half written when it was read. Without `--trust-settle`, Linux has to say that nobody has it open for writing. A file that it can't tell about stays and is reported, and is merged like any other once Linux can tell or the option is given.
6. No finished file waits forever, however late its station is or however wrong its clock.
7. A restored file appears whole or not at all. `restore` overwrites nothing, and writes no file outside DIR or inside OUT.
8. A damaged part of the shelf is never restored from, overwritten or removed, and holds up neither the sound parts nor merging.
9. The shelf takes at most three slots for each station and day of shelving, and a few besides.
10. `merge` never adds or replaces a table of a station or a day that `--station` or `--day` didn't pick, even while slots are short.
11. No run takes files from the wrong folder. It uses no INBOX that holds, or lies inside, one that its archive remembers, and takes no table or list out of another archive.
12. `merge` exits with 1 if it met a problem.

## Other rules
### Readings and files
- A reading is a station, an instant, a sensor and a value, and belongs to the UTC day of its own time, whatever its folder is called. The same four sent twice are one reading. Values are compared as text, so `21.5` and `21.50` conflict.
- Times are kept to the nanosecond, and a leap second counts as the next second.
- A carriage return alone doesn't end a line, so a quoted cell may hold one. A table from an older dayfold may have cells that span lines, and keeps them.
- Towers are taken to write each file once. One that keeps growing waits until it pauses, unless other files make its day due.
- A file with no readings is removed with the day on which it arrived. The files of a station whose name isn't UTF-8 are refused.
- A kill may leave an original renamed to `held-….csv`. It's merged or shelved like any other, but makes no second entry if its bytes are on the shelf under a name in the same folder.
- An empty folder is removed only if it's below a station's and its name has just digits, `-`, `_` and `.`.

### Files that Linux can't tell about
- Such a file doesn't count toward when its day is merged, or toward its station's lateness. It's counted in its station's line even if it's empty or malformed, since it may be half written. One that's unreadable or over `--max-file-mb`, or whose station's name isn't UTF-8, is reported for that instead.
- `watch` reports a station's first such file within about a minute, and then repeats the line each `--rescan` while any are left.
- If Linux stops telling about a file after its rows were published, they stay published, and the file stays and is reported.

### When a day is merged
- A file arrives at its kernel change time, so a backlog that's copied in looks late, and its stations wait longer until newer days outweigh it. A time that's further in the future than the wait in question counts as old, for merging and for shelving.
- A station with fewer than three merged days is taken to be 6 hours late. `OUT/lateness.json` can be deleted to learn afresh. If it's damaged, the program doesn't start.
- Without `--day`, a file that spans several days stays until its last day is merged, and the days between its first and its last are published then.

### `--station` and `--day`
- With `--day`, a file that spans several days gives up that day's readings, even from between its first day and its last, and counts toward when that day is due and toward its lateness. If it stays for its other days, that's no error. If a table that's needed to tell is missing or damaged, the file stays and the table is reported.
- A file that's refused, or that Linux can't tell about, has no day, so it's reported whatever `--day` picks.
- Empty dated folders are removed whatever `--day` picks, but only within the station that `--station` picks. Replaced tables are cleared, and unlisted ones reported, for all stations and days.

### The list and the tables
- `--linger` goes by the wall clock. Putting the clock forward shortens it, and so does a stall in saving the list that's followed by a kill. No reading is lost, but a slow reader finds a table missing and has to read the list again.
- If a listed table is missing or damaged, its day's new files stay in the inbox, and other days go on. If the list is missing or damaged, `watch` doesn't start. One that's running reports it and goes on shelving, and merges again once the list is mended.
- An unlisted table with readings that no listed one has is kept and reported. Other people's files in OUT are left alone.

### INBOX and OUT
- Only one `watch` or `merge` at a time may use an INBOX or an OUT, and neither folder may be inside the other.
- If OUT is moved or replaced, `watch` and `merge` remove no more originals and exit with 1. `watch` exits for INBOX too. Stop the watcher before you copy OUT, since the copy lacks what's merged after it was made.
- An INBOX is remembered by any run that gets as far as looking through it, even if it's empty, and still counts after it has been removed. No file leaves it until it's remembered. If `OUT/inboxes.json` is damaged, `watch` and `merge` don't start.
- A byte-order mark before the list's header doesn't hide an archive. A folder whose `list.csv` this user may not read counts as one if it has `tables`. The search above INBOX ends at a folder that this user may not enter.
- An archive below INBOX is reported once in each `--rescan`, unless it's hidden or outside the station that `--station` picks. `watch` exits with 1 if INBOX comes to be an archive, or inside one.
- `watch` ends if the pipe that its standard output goes to is closed.

### The shelf
- `--shelve-after` counts from a file's arrival, so a restored file waits afresh.
- A file that changes just after it's shelved stays in the inbox, and its earlier bytes stay on the shelf.
- While a `restore` runs, nothing is shelved, and merging goes on. A `restore` waits for the files that are being shelved, and for another `restore`.
- `shelf`, `restore` and `status` report all damage, whatever `--under` picks. `watch` and `merge` report only what they meet as they shelve. A pack that can't be read counts as damaged, and one that was deleted isn't missed.
- An entry in a damaged pack isn't counted, and the same file is shelved anew if it comes again.
- `--under` takes a path as `shelf` prints it, so an empty one, `/` and `./oak` match nothing.
- If `restore` can't take a file off the shelf, or is killed first, the file is in both places. Running it again finishes the job, and removes the hidden part of a file that a kill may leave in DIR.
- A count in a message has commas, as in `4,657 files`, and one in CSV has none.

### When slots are short
- A shortage is judged on the inbox's disk, which needn't be OUT's.
- The 60 refused files that a shortage calls for are counted among those that could be shelved and are older than `--settle`.
- On a full disk, a day or a shelving gets the spares if it removes at least twice as many files as it needs slots, which ten files of one day always do, and there are enough. Any other gets them only if it leaves half, and otherwise waits and is reported. `restore` gets none.
- If OUT shares the inbox's disk, and that has no file slots left before the first start, a few have to be freed by hand. Spares that were lent aren't won back if the merged files can't be removed, or if the towers beat dayfold to every slot that it frees. No bytes are held spare.
