# Reviews

## 2027-01-09, of cffb7ca
Three bugs. None destroys a reading for good, but the first two take readings away from readers.

**Tried, on the built program, with nothing wrong:**
- 450 random histories against an independent model, mixing `--station`, `--day`, a shortage of slots, files of several days, conflicts, shelving and restoring, with odd and 255-byte names and odd cells.
- 70 s of random kills of `watch`, `merge` and `restore`, beside six writers that append, pause and rename folders. All 20,525 readings were listed once, and all 2,164 refused files came back. Also 120 killed restores, each run again.
- Times from year 0 to 9999, due days, lateness and `--linger`, hard and symbolic links, pipes, paths of 6,000 bytes, restoring into OUT by roundabout paths, and a list of 21,900 tables.

Not tried: power cuts, a disk that's really out of slots, other users, network disks, a changed clock, and the race inside `open`.

### Bug 1. A dayfold archive that's given as INBOX, or lies inside it, has its published tables taken away
    mkdir -p in/oak
    echo 2020-01-01T10:00:00Z,temp,1 > in/oak/a.csv
    dayfold merge in out --now
    sleep 3
    dayfold merge out in --shelve-after 2s    # the two folders, swapped by mistake
    dayfold show out

The short `--shelve-after` stands in for tables that are over 72 hours old, as most of a real archive's are.

**Right:** the archive is left whole, whether the run is refused or passes over it. A reader has to be able to open the tables that the list names (SPEC.md, and rule 5), and one slip in the order of two arguments shouldn't undo that.

**It did:** refuse the listed table as a tower's bad file, print `tables: 1 file shelved`, and remove it from `out`. `show` then fails with "no such file or folder", and later files for that day can't be merged. The table is in a pack in `in/shelf`, and `dayfold restore in out` brings it back, but nothing says so.

The same happens to another dayfold's OUT inside the inbox, even while its watcher runs and holds its lock. With `dayfold watch in2 in/archive --settle 0s` running and one table published, `dayfold merge in out --shelve-after 2s` printed `archive: 2 files shelved`, and took both the table and `list.csv`.

### Bug 2. A list that's cut short is taken as sound, and is merged into
    mkdir -p in/oak
    for d in 1 2 3; do echo 2020-01-0${d}T10:00:00Z,temp,1 > in/oak/$d.csv; done
    dayfold merge in out --now
    truncate -s $(( $(head -3 out/list.csv | wc -c) - 10 )) out/list.csv    # as a broken copy would
    echo 2020-01-03T10:00:05Z,temp,1 > in/oak/late.csv
    dayfold merge in out --now
    dayfold show out --day 2020-01-03

**Right:** the second merge reports the list, merges nothing and exits with 1. NOTES.md says "If the list is missing or damaged, nothing is merged", and this one stops in the middle of a path, with no line ending.

**It did:** print `oak 2020-01-03: whole table, 1 row, 0 flagged`, remove the original and exit with 0. It saved the list again with the broken path in it, now with a line ending. `show` gives the straggler as the whole of that day, without the 10:00:00 reading, and exits with 0, as `status` does. No list, old or new, now has both of the day's readings. Merges complain only once the dropped tables are older than `--linger`, and then only after merging.

A list that's cut at the end of a line is accepted too, and one with a line twice makes `show` print those readings twice.

### Bug 3 (minor). A large file of one day takes far more memory than README.md says
    mkdir -p in/oak
    python3 -c "for i in range(3300000): print(f'2020-01-03T{i//3600%24:02}:{i//60%60:02}:{i%60:02}Z,s{i//86400},21.{i%10}')" > in/oak/a.csv
    dayfold merge in out --now

**Right:** about 1.2 GB for these 98 MB. README.md says "about 12 times its size", and an owner would set `--max-file-mb` by that.

**It did:** peak at 1.9 GB, or 19 times. Nor does the option bound a merge: four files of 88 MB for one day took 5.9 GB. A refused file of 99 million commas took 2.4 GB. The answers were right.

### For the owner to decide
Each of these was seen, and is documented or may be deliberate.
1. **Should `merge` or `status` notice a listed table that's gone?** With one deleted, both exit with 0, and `status` still counts its rows. It shows only when that day is read or merged again, perhaps after the backups have expired.
2. **Should a deleted pack be missed?** `shelf` and `status` exit with 0 without it, though it was the only copy of its files. And one changed byte in a pack keeps all its files from being restored, except by hand.
3. **Should files that are passed over be mentioned?** A station's folder that's a symbolic link, `A.CSV`, and a file that stays open each leave `merge --now` silent, with exit 0. A whole tower could go unmerged, and fill the slots, with no warning.
4. **Should a cell be allowed to span lines?** The lines `T1,rain,"1`, `T2,rain,2` and `T3,rain,3"` are valid CSV for one reading. So two stray quotes turn the rows between them into part of a value, and the file is removed with no warning.
5. **`--trust-settle` loses the rest of a stalled upload,** as README.md warns. With Linux's answer made to fail by strace, the row that was written after the stall was lost, with exit 0. Without the option the file stayed, and was reported.
