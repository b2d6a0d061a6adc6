#!/usr/bin/env python3
"""Rewrites a long table and a long list, and checks every row with another CSV reader."""
import csv, datetime, os, subprocess

MERGE = [os.environ["PROGRAM"], "merge", "in", "out", "--now", "--linger", "0s"]
os.makedirs("in/oak")


def merge(rows):
    with open("in/oak/a.csv", "w", newline="") as file:
        csv.writer(file).writerows(rows)
    subprocess.run(MERGE, check=True, stdout=subprocess.DEVNULL)
    assert not os.listdir("in/oak"), "the original is left"


def row(sensor, value, **since):
    instant = datetime.datetime(2020, 1, 1) + datetime.timedelta(**since)
    return [f"{instant.isoformat()}Z", sensor, value]


sent = [row(sensor, str(n), seconds=n) for sensor in ["temp", "rain"] for n in range(86400)]
sent += [row("note", 'wet,\r"very"', days=n) for n in range(1100)]
rival = row("temp", "other", seconds=86399)
merge(sent)
merge([rival])

published = []
with open("out/list.csv", newline="") as listing:
    for entry in csv.DictReader(listing):
        with open("out/" + entry["path"], newline="") as table:
            rows = list(csv.reader(table))[1:]
        assert len(rows) == int(entry["rows"]), "a table's size isn't the listed one"
        published += rows

expected = sorted(one + ["conflict" if one[:2] == rival[:2] else ""] for one in sent + [rival])
assert published == expected, "the published rows aren't those that were sent"

# One day is picked from the middle of a long file. It stays, until its other days are all listed.
for extra, left in [([], []), ([row("note", "new", days=1099)], ["a.csv"])]:
    with open("in/oak/a.csv", "w", newline="") as file:
        csv.writer(file).writerows(sent + extra + [row("late", "1", days=500, hours=len(extra))])
    result = subprocess.run(MERGE + ["--day", "2021-05-15"], check=True, capture_output=True)
    assert result.stdout == b"oak 2021-05-15: supplement table, 1 row, 0 flagged\n", result
    assert os.listdir("in/oak") == left, "the wrong files are left"

# A stray file that's larger than memory stops nothing. It's sparse, so it takes no room.
for stray, refusals in [("in/oak/stray.csv", 1), ("out/tables/oak/2020/2020-01-01.tar", 0)]:
    with open(stray, "w") as file:
        file.truncate(200 << 30)
    with open("in/oak/a.csv", "w") as file:
        file.write("2019-01-01T00:00:00Z,temp,20\n")
    result = subprocess.run(MERGE, capture_output=True, text=True)
    os.remove(stray)
    assert result.returncode == result.stderr.count("is refused") == refusals, result
    assert not os.listdir("in/oak"), "the original is left"
