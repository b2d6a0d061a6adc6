# Notes

## Open questions
None.

## Rules that must always hold
1. The published list covers each accepted reading exactly once, even after a kill or a power cut during a merge. Nothing is merged into a damaged list.
2. Conflicting readings for one instant are both kept, and both flagged.
3. A table is sorted and never changes. A reader who has just read the list can open the tables that it names for `--linger`, within the limits below.
4. No file is lost. One is removed only if it hasn't changed since it was read, and either all its readings are in listed tables or it was refused and its exact bytes are on the shelf. A refused file is always in the inbox, on the shelf or where it was restored to, through any kill, power cut or full disk, and with `watch` and `restore` running together. The two limits are `--trust-settle` and the race inside `open` (README.md).
5. Only a finished file is published or removed, and never one that's known to have been half written when it was read. Without `--trust-settle`, Linux has to say that nobody has it open for writing. A file that it can't tell about stays and is reported, and is merged like any other once Linux can tell or the option is given.
6. No finished file waits forever, however late its station is or however wrong its clock.
7. A restored file appears whole or not at all. `restore` overwrites nothing, and writes no file outside DIR or inside OUT.
8. A damaged part of the shelf is never restored from, overwritten or removed, and holds up neither the sound parts nor merging.
9. The shelf takes at most three slots for each station and day of shelving, and a few besides.
10. `merge` never adds or replaces a table of a station or a day that `--station` or `--day` didn't pick, even while slots are short.
11. No run takes files from the wrong folder. It uses no INBOX that holds, or lies inside, one that its archive remembers, and takes no table or list out of another archive.
12. `merge` exits with 1 if it met a problem.

## Other rules
### Readings and files
- A reading is a station, an instant, a sensor and a value, and belongs to the UTC day of its own time, whatever its folder is called. The same four sent twice are one reading. Values are compared as text, so `21.5` and `21.50` conflict.
- Times are kept to the nanosecond, and a leap second counts as the next second.
- A quoted cell has to end on the line where it begins, though it may hold a carriage return alone. A table from an older dayfold may have cells that span lines, and keeps them.
- Towers are taken to write each file once. One that keeps growing waits until it pauses, unless other files make its day due.
- A file with no readings is removed with the day on which it arrived.
- A file is refused and left where it is if it's over `--max-file-mb`, or its station's name isn't UTF-8.
- A kill may leave an original renamed to `held-….csv`. It's merged or shelved like any other, but makes no second entry if its bytes are on the shelf under a name in the same folder.
- A folder is removed once it has been empty for `--linger`, but only if it's below a station's and its name has just digits, `-`, `_` and `.`.

### Files that Linux can't tell about
- Such a file stays however old it is, even with `--now` or a shortage of slots. One line on standard error counts each station's, and `merge` exits with 1. With `--trust-settle` it isn't reported, and that option changes nothing for a file that Linux can tell about.
- It doesn't count toward when its day is merged, or toward its station's lateness. It's counted in its station's line even if it's empty or malformed, since it may be half written. One that's unreadable or over `--max-file-mb`, or whose station's name isn't UTF-8, is reported for that instead.
- `watch` reports a station's first such file within about a minute, and then repeats the line each `--rescan` while any are left.
- If Linux stops telling about a file after its rows were published, they stay published, and the file stays and is reported.

### When a day is merged
- A day's lateness is how long after its end its last file arrived. A station's usual lateness covers three in four of its latest 28 days. A day waits for that, up to `--max-wait`, and for `--settle` more.
- A file arrives at its kernel change time, so a backlog that's copied in looks late, and its stations wait longer until newer days outweigh it. A time that's further in the future than the wait in question counts as old, for merging and for shelving.
- A station with fewer than three merged days is taken to be 6 hours late. If `OUT/lateness.json` is damaged, the program doesn't start.
- Without `--day`, a file that spans several days stays until its last day is merged, and the days between its first and its last are published then.
- A day has one table of kind `whole`, and up to `--max-supplements` of kind `supplement`. It's rewritten as one if there would be more, if a late reading is in conflict, or if the late rows outnumber the rest.
- `watch` looks through the whole inbox each `--rescan`, for what inotify missed, and then retries what failed.

### `--station` and `--day`
- They only narrow a `merge`, and `watch` takes neither. Without `--now` a day still has to be due, and it's no error if nothing matches. `show` takes them too.
- `--station` deals with just the folder of that whole name. Other stations' files aren't read or reported.
- With `--day`, a file that spans several days gives up that day's readings, even from between its first day and its last, and counts toward when that day is due and toward its lateness. If it has another day's unpublished readings, it stays whole, and that's no error. If a table that's needed to tell is missing or damaged, the file stays and the table is reported.
- A file that's refused, or that Linux can't tell about, has no day, so it's reported whatever `--day` picks.
- Empty dated folders are removed whatever `--day` picks, but only within the station that `--station` picks. Replaced tables are cleared, and unlisted ones reported, for all stations and days.

### The list and the tables
- Given a damaged list, `merge`, `show` and `status` say so, print no rows, change nothing and exit with 1.
- `status` reads no tables, and a merge only those of the days that it works on, so just `show` notices every table that's missing or damaged.
- `--linger` goes by the wall clock. Putting the clock forward shortens it, and so does a stall in saving the list that's followed by a kill. No reading is lost, but a slow reader finds a table missing and has to read the list again.
- If a listed table is missing or damaged, its day's new files stay in the inbox, and other days go on. If the list is missing or damaged, `watch` doesn't start. One that's running reports it and goes on shelving, and merges again once the list is mended.
- An unlisted table with readings that no listed one has is kept and reported. Other people's files in OUT are left alone.

### INBOX and OUT
- Only one `watch` or `merge` at a time may use an INBOX or an OUT, and neither folder may be inside the other.
- If OUT is moved or replaced, `watch` and `merge` remove no more originals and exit with 1. `watch` exits for INBOX too. Stop the watcher before you copy OUT, since the copy lacks what's merged after it was made.
- Given an INBOX that's nested with a remembered one, `watch` and `merge` name that one, change nothing and exit with 1. A separate folder merges, and is remembered too. Paths are compared with their links resolved, so a folder that's mounted in two places counts as two.
- An INBOX is remembered by any run that gets as far as looking through it, even if it's empty, and still counts after it has been removed. No file leaves it until it's remembered. If `OUT/inboxes.json` is damaged, `watch` and `merge` don't start.
- To make an archive forget, delete `OUT/inboxes.json`, or take one path out of it. The next run then can't be checked, and nor can the first with an archive from an older dayfold, or after the inbox has moved and left no link.
- An archive is any folder whose `list.csv` begins with the list's header. A copy only counts once its list is there, so copy that first, or copy under a hidden name. If INBOX is an archive or lies inside one, `watch` and `merge` say so, change nothing and exit with 1.
- A byte-order mark before the list's header doesn't hide an archive. A folder whose `list.csv` this user may not read counts as one if it has `tables`. The search above INBOX ends at a folder that this user may not enter.
- An archive below INBOX is left whole while the other files merge. It's reported once in each `--rescan`, unless it's hidden or outside the station that `--station` picks. `merge` then exits with 1, and `watch` goes on, but exits with 1 if INBOX comes to be an archive, or inside one.
- `watch` ends if the pipe that its standard output goes to is closed.

### The shelf
- `--shelve-after` counts from a file's arrival, so a restored file waits afresh, and `--now` doesn't shorten it. A file that's open, unreadable or over `--max-file-mb`, or whose path isn't UTF-8, stays in the inbox.
- An entry is a file's path, bytes and reason, and the same path and bytes again are one entry. `shelf` prints `path,bytes,reason`, by path and then by which was shelved first. `status` counts each station's entries.
- `restore` writes each entry at its path below DIR, follows no link there, and takes the entry off the shelf. A file that's there with the same bytes counts as restored. Any other entry that can't be written is reported and stays, and the exit is 1.
- Restored files and new folders belong to whoever runs `restore`, so restore to the inbox as the towers' user. There a file that isn't mended is shelved again.
- `OUT/shelf` has up to two packs for each station and day of shelving: one for files of up to 16,000 bytes, and one for larger ones. Changing a pack rewrites it, which needs room for a second copy.
- A file that changes just after it's shelved stays in the inbox, and its earlier bytes stay on the shelf.
- While a `restore` runs, nothing is shelved, and merging goes on. A `restore` waits for the files that are being shelved, and for another `restore`.
- `shelf`, `restore` and `status` report all damage, whatever `--under` picks. `watch` and `merge` report only what they meet as they shelve. A pack that can't be read counts as damaged, and one that was deleted isn't missed.
- A pack with any damage is reported, with exit 1. None of its entries are listed, counted or restored, and the same file is shelved anew, in another pack, if it comes again. To salvage one by hand: it has the files' bytes end to end, and then a CSV index with each one's path, size and checksum.
- `shelf` and `restore` take `--under`, for one file or all below a folder. It takes a path as `shelf` prints it, so an empty one, `/` and `./oak` match nothing.
- If `restore` can't take a file off the shelf, or is killed first, the file is in both places. Running it again finishes the job, and removes the hidden part of a file that a kill may leave in DIR.
- A count in a message has commas, as in `4,657 files`, and one in CSV has none.

### When slots are short
- Slots are short when under `--min-free-slots` percent are free on the inbox's disk, which needn't be OUT's. Any day with 60 waiting files is then merged at once, and the fullest days go first.
- A station's refused files that could be shelved and are older than `--settle` are then shelved at once, if there are 60.
- OUT holds 16 empty files in `.spare` and 8 empty folders in `.spare-folders`. On a full disk a spare is renamed into place, so no tower can take its slot, and new ones are made as the originals are removed. Clearing replaced tables takes none.
- An archive from an older dayfold gets its spare folders once there's room. Until then a spare file is freed for each new folder, one at a time, and a tower could take that one.
- On a full disk, a day or a shelving gets the spares if it removes at least twice as many files as it needs slots, which ten files of one day always do, and there are enough. Any other gets them only if it leaves half, and otherwise waits and is reported. `restore` gets none.
- If OUT shares the inbox's disk, and that has no file slots left before the first start, a few have to be freed by hand. Spares that were lent aren't won back if the merged files can't be removed, or if the towers beat dayfold to every slot that it frees. No bytes are held spare.
