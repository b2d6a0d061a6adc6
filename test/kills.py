#!/usr/bin/env python3
"""Kills real merges at random moments, while towers add to their files and a reader reads."""
import csv, glob, os, random, subprocess, threading, time

MERGE = [os.environ["PROGRAM"], "merge", "in", "out", "--now"]
sent, published, errors = set(), set(), []
stop = threading.Event()


def tower(station):
    rng = random.Random(station)
    os.makedirs(f"in/{station}")
    for number in range(20000):
        if stop.is_set():
            return
        instant = f"2020-01-0{rng.randint(1, 3)}T{rng.randrange(24):02}:{rng.randrange(60):02}:00Z"
        # There are few names, so a file is often added to just as it's being merged.
        with open(f"in/{station}/{rng.randrange(100)}.csv", "a") as file:
            file.write(f"{instant},temp,{number % 2}\n")
        sent.add((station, instant, "temp", str(number % 2)))
        time.sleep(0.0005)


def check_published():
    global published
    rows = []
    with open("out/list.csv") as listing:
        for entry in csv.DictReader(listing):
            with open("out/" + entry["path"]) as table:
                rows += [(entry["station"], *row) for row in list(csv.reader(table))[1:]]
    readings = {row[:4] for row in rows}
    assert len(readings) == len(rows), "a reading is listed twice"
    assert published <= readings, "a published reading is gone"
    for station, instant, sensor, value, flag in rows:
        has_rival = (station, instant, sensor, str(1 - int(value))) in readings
        assert flag == ("conflict" if has_rival else ""), "a flag is wrong"
    published = readings


os.mkdir("in")
subprocess.run(MERGE, check=True)
threading.excepthook = errors.append
towers = [threading.Thread(target=tower, args=[name], daemon=True) for name in ["fig", "oak"]]
for thread in towers:
    thread.start()

for _ in range(60):
    merge = subprocess.Popen(MERGE, stdout=subprocess.DEVNULL, stderr=subprocess.DEVNULL)
    try:
        time.sleep(random.uniform(0, 0.1))
        check_published()
    finally:
        merge.kill()
        merge.wait()
    check_published()

stop.set()
for thread in towers:
    thread.join()
subprocess.run(MERGE + ["--linger", "0s"], check=True, stdout=subprocess.DEVNULL)
check_published()
assert not errors, errors
assert published == sent, f"{len(sent - published)} of {len(sent)} readings were lost"
assert not glob.glob("in/*/*"), "originals are left"
