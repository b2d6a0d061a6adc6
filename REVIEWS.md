# Reviews

## 2027-01-09, of cffb7ca
Three bugs. None destroys a reading for good, but the first two take readings away from readers.

**Tried, on the built program, with nothing wrong:**
- 450 random histories against an independent model, mixing `--station`, `--day`, a shortage of slots, files of several days, conflicts, shelving and restoring, with odd and 255-byte names and odd cells.
- 70 s of random kills of `watch`, `merge` and `restore`, beside six writers that append, pause and rename folders. All 20,525 readings were listed once, and all 2,164 refused files came back. Also 120 killed restores, each run again.
- Times from year 0 to 9999, due days, lateness and `--linger`, hard and symbolic links, pipes, paths of 6,000 bytes, restoring into OUT by roundabout paths, and a list of 21,900 tables.

Not tried: power cuts, a disk that's really out of slots, other users, network disks, a changed clock, and the race inside `open`.

### Bug 1. A dayfold archive that's given as INBOX, or lies inside it, has its published tables taken away
    mkdir -p in/oak
    echo 2020-01-01T10:00:00Z,temp,1 > in/oak/a.csv
    dayfold merge in out --now
    sleep 3
    dayfold merge out in --shelve-after 2s    # the two folders, swapped by mistake
    dayfold show out

The short `--shelve-after` stands in for tables that are over 72 hours old, as most of a real archive's are.

**Right:** the archive is left whole, whether the run is refused or passes over it. A reader has to be able to open the tables that the list names (SPEC.md, and rule 5), and one slip in the order of two arguments shouldn't undo that.

**It did:** refuse the listed table as a tower's bad file, print `tables: 1 file shelved`, and remove it from `out`. `show` then fails with "no such file or folder", and later files for that day can't be merged. The table is in a pack in `in/shelf`, and `dayfold restore in out` brings it back, but nothing says so.

The same happens to another dayfold's OUT inside the inbox, even while its watcher runs and holds its lock. With `dayfold watch in2 in/archive --settle 0s` running and one table published, `dayfold merge in out --shelve-after 2s` printed `archive: 2 files shelved`, and took both the table and `list.csv`.

### Bug 2. A list that's cut short is taken as sound, and is merged into
    mkdir -p in/oak
    for d in 1 2 3; do echo 2020-01-0${d}T10:00:00Z,temp,1 > in/oak/$d.csv; done
    dayfold merge in out --now
    truncate -s $(( $(head -3 out/list.csv | wc -c) - 10 )) out/list.csv    # as a broken copy would
    echo 2020-01-03T10:00:05Z,temp,1 > in/oak/late.csv
    dayfold merge in out --now
    dayfold show out --day 2020-01-03

**Right:** the second merge reports the list, merges nothing and exits with 1. NOTES.md says "If the list is missing or damaged, nothing is merged", and this one stops in the middle of a path, with no line ending.

**It did:** print `oak 2020-01-03: whole table, 1 row, 0 flagged`, remove the original and exit with 0. It saved the list again with the broken path in it, now with a line ending. `show` gives the straggler as the whole of that day, without the 10:00:00 reading, and exits with 0, as `status` does. No list, old or new, now has both of the day's readings. Merges complain only once the dropped tables are older than `--linger`, and then only after merging.

A list that's cut at the end of a line is accepted too, and one with a line twice makes `show` print those readings twice.

### Bug 3 (minor). A large file of one day takes far more memory than README.md says
    mkdir -p in/oak
    python3 -c "for i in range(3300000): print(f'2020-01-03T{i//3600%24:02}:{i//60%60:02}:{i%60:02}Z,s{i//86400},21.{i%10}')" > in/oak/a.csv
    dayfold merge in out --now

**Right:** about 1.2 GB for these 98 MB. README.md says "about 12 times its size", and an owner would set `--max-file-mb` by that.

**It did:** peak at 1.9 GB, or 19 times. Nor does the option bound a merge: four files of 88 MB for one day took 5.9 GB. A refused file of 99 million commas took 2.4 GB. The answers were right.

### For the owner to decide
Each of these was seen, and is documented or may be deliberate.
1. **Should `merge` or `status` notice a listed table that's gone?** With one deleted, both exit with 0, and `status` still counts its rows. It shows only when that day is read or merged again, perhaps after the backups have expired.
2. **Should a deleted pack be missed?** `shelf` and `status` exit with 0 without it, though it was the only copy of its files. And one changed byte in a pack keeps all its files from being restored, except by hand.
3. **Should files that are passed over be mentioned?** A station's folder that's a symbolic link, `A.CSV`, and a file that stays open each leave `merge --now` silent, with exit 0. A whole tower could go unmerged, and fill the slots, with no warning.
4. **Should a cell be allowed to span lines?** The lines `T1,rain,"1`, `T2,rain,2` and `T3,rain,3"` are valid CSV for one reading. So two stray quotes turn the rows between them into part of a value, and the file is removed with no warning.
5. **`--trust-settle` loses the rest of a stalled upload,** as README.md warns. With Linux's answer made to fail by strace, the row that was written after the stall was lost, with exit 0. Without the option the file stayed, and was reported.

## 2027-01-09, of 661bfb8
Three more bugs. None loses a reading, but the first stops all merging just when it's needed most. The code is as it was for the review above, so that one's bugs are still open.

**Tried, on the built program, with nothing wrong:**
- 1,066 runs of `merge` and `restore`, each with an I/O error, a full disk or a kill put in at one system call by strace, and then run again. Every reading and refused file was there once. The only litter was a hidden, unfinished `lateness.json`.
- A watcher fed 216,000 files, and suspended in half the rounds so that inotify overflowed. It merged them all, in under 17 MB. Also one that ran out of inotify watches, one given links as INBOX and OUT, and stations that were renamed, hidden, or swapped for links under it.
- A watcher whose clock was stepped by an hour, two days, a year back and 63 years forward. The files' change times didn't move with it.
- 789 names and cells, with nearly every character up to U+00FF at either end, through the list, the tables and the shelf. Also byte-order marks, CRLF, times just outside years 0 to 9999, a file that's closed but still mapped, other people's files in OUT, and closed or full outputs.

Not tried: power cuts, other users, network disks, and the race inside `open`. No small disk could be mounted. So for a disk out of slots, a tracer counted the names under one folder, failed each creation beyond a limit with ENOSPC, and made `statfs` agree. The tower in bug 1 kept to the same limit.

### Bug 1. On a full disk, a tower that retries its uploads takes the spare slots, and merging stops for good
1. With `in` and `out` on one disk, run `dayfold merge in out` once, so that `out/.spare` has its 16 files.
2. Give `oak` and `elm` 1,440 files each for 2020-01-01, and leave the disk with no free slots.
3. Start a third tower that has a backlog. It writes files one after another, and when one fails, tries it again in 0.1 s.
4. Run `dayfold merge in out --now`, or `dayfold watch in out`. Then stop the tower, and merge again.

**Right:** the two days are merged, now or in a later round, which frees over 2,800 slots. That's what happens without step 3. A disk that's out of slots, with towers still sending, is the very case in SPEC.md, and no finished file may wait forever (rule 6). README.md says that the spare slots make room for a merge. NOTES.md names two ways to lose them, and this is neither.

**It did:** give up the spare slots, and the tower's files took all 16. It printed `can't merge oak 2020-01-01: "out/tables/oak/2020": the disk is full`, and the same for `elm`, and `merge` exited with 1. Every later rescan and merge failed too, even with the tower stopped, and no tower could upload. Freeing four slots by hand wasn't enough.

That was 6 runs of 6 with retries every 0.01 s or 0.1 s, and 2 of 3 with retries every second. The tracer slows the program, so a real disk will see it less often. Under a light strace, the slots lay free for 26 ms.

Two smaller cases need no tower. Both start with no free slots and all 16 spares:
- With 29 replaced tables and an empty inbox, `merge --linger 0s` says `"out/list.csv": the disk is full` each time, and clears none. Given one free slot, it clears them all.
- With one file for each of ten new stations, `merge --now` merges six and ends with no spares, and later runs merge nothing.

### Bug 2 (minor). Many days with few files each take minutes
    python3 -c "
    import datetime, os
    for s in range(20):
        os.makedirs(f'in/t{s}')
        for d in range(730):
            day = datetime.date(2024, 1, 1) + datetime.timedelta(d)
            open(f'in/t{s}/{day}.csv', 'w').write(f'{day}T10:00:00Z,temp,1\n')"
    dayfold merge in out --now

A straggler or a mended file for each day of two years has this shape.

**Right:** seconds. The same readings, in one file for each station, gave the very same list in 11 s, with 1.3 s of user CPU time.

**It did:** take 148 s for these 14,600 files, with 60 s of user CPU time. That's longer than README.md gives for 864,000 files. The CPU time grows as the square: 1.2 s, 4.2 s, 17 s and 60 s, as the number of tables doubles from 1,825. The answers were right.

### Bug 3 (minor). Deleting `lateness.json` doesn't work while `watch` runs
    mkdir -p in/oak in/elm
    for d in 1 2 3; do echo 2020-01-0${d}T10:00:00Z,temp,1 > in/oak/$d.csv; done
    timeout 8 dayfold watch in out --settle 0s &
    sleep 2; rm out/lateness.json
    echo 2020-01-01T10:00:00Z,temp,1 > in/elm/a.csv
    sleep 3; dayfold status out

**Right:** `oak` has no usual lateness. NOTES.md says that the file "can be deleted to learn afresh", as one would after copying in a backlog, and doesn't say to stop the watcher first.

**It did:** show none straight after the deletion, so that it seemed to have worked. After `elm`'s merge the file was back, with all of `oak`'s old days, and `oak` was again about 3,690,000 minutes late.

### For the owner to decide
Each of these was seen, and is documented or may be deliberate.
1. **Should a folder at the wrong level be taken for a station?** With `data/in/oak` and `data/in/elm`, `merge data out --now` published both towers as one station, `in`, and flagged their readings as conflicts. It removed the originals and exited with 0, so **nothing now says which tower sent which reading**. Likewise `merge in/oak out2 --now` made a dated folder a station, even while a watcher had `in`. And a file that was mended after `restore out in/mending` was published as station `mending`'s.
2. **Should a missing OUT start a new archive unasked?** After OUT was moved away, the next `merge` made a new one, published a straggler as its day's whole table, removed the original and exited with 0. A typing slip or a disk that isn't mounted would do the same, and a conflict between the two archives is never flagged.
3. **Should `chmod` count as a new arrival?** With `chmod -R u+r in` run more often than `--settle`, the watcher merged and shelved nothing, though no byte or mode changed. It said nothing of the good file. Each `chmod` restarts the wait of even the oldest file, so a cron job that tidies permissions could get around rule 6.
4. **Should `--station` be refused when it's given twice?** `merge --now --station oak --station elm` merged only `elm`, with exit 0. And `--station oak/`, as a shell completes it, matches nothing, silently.
5. **Should `shelf` and `restore` refuse a folder that's no archive?** Given the inbox as OUT, they print an empty shelf and `0 files restored`, with exit 0. `status` fails there.
6. **May one missing table cost another day 1,440 tables?** Each of a day's files also had a reading dated 1970, as from a stuck sensor, and one more file also had one for a day whose table was gone. The files were then merged one at a time, into 1,440 tables, so the day's slots aren't freed until `--linger` has passed.
