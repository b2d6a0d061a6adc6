#!/usr/bin/env python3
"""Merges a backlog of one file a minute. Pass STATIONS and DAYS for a larger one."""
import datetime, os, resource, subprocess, sys, time

program = os.environ["PROGRAM"]
stations, days = map(int, sys.argv[1:] or [3, 10])
sensors = ["humidity", "rain", "temp", "wind"]

for station in range(stations):
    for number in range(days):
        day = datetime.date(2020, 1, 1) + datetime.timedelta(number)
        os.makedirs(f"in/tower{station}/{day}")
        for minute in range(1440):
            instant = f"{day}T{minute // 60:02}:{minute % 60:02}:00Z"
            with open(f"in/tower{station}/{day}/{minute:04}.csv", "w") as file:
                file.write("".join(f"{instant},{sensor},{minute / 10}\n" for sensor in sensors))

began = time.monotonic()
subprocess.run([program, "merge", "in", "out", "--now"], check=True, stdout=subprocess.DEVNULL)
megabytes = resource.getrusage(resource.RUSAGE_CHILDREN).ru_maxrss // 1024
print(f"{stations * days * 1440} files in {time.monotonic() - began:.1f} s and {megabytes} MB")

assert not any(files for _, _, files in os.walk("in")), "originals are left"
assert sum(len(files) for _, _, files in os.walk("out/tables")) == stations * days
with subprocess.Popen([program, "show", "out"], stdout=subprocess.PIPE) as show:
    assert sum(1 for _ in show.stdout) == 1 + stations * days * 1440 * len(sensors)
