#!/usr/bin/env python3
"""Shelves a trial week's refused files and the largest one allowed, and then restores them into
the inbox again and again, beside a watcher, while both are killed."""
import csv, io, os, pathlib, random, subprocess, time

PROGRAM = os.environ["PROGRAM"]
QUIET = {"stdout": subprocess.DEVNULL, "stderr": subprocess.DEVNULL}


def run(arguments, code=0):
    result = subprocess.run([PROGRAM, *arguments.split()], capture_output=True)
    assert result.returncode == code, (arguments, result.stderr[-1000:])
    return result.stdout.decode()


def send(files):
    for path, contents in files.items():
        os.makedirs(os.path.dirname(f"in/{path}"), exist_ok=True)
        pathlib.Path("in", path).write_bytes(contents)


def files_in(top):
    paths = (path for path in pathlib.Path(top).rglob("*") if path.is_file())
    return {str(path.relative_to(top)): path.read_bytes() for path in paths}


sent = {f"oak/{n // 1440}/{n}.csv": b"2020-01-05T14:31:00,temp,%d\n" % n for n in range(4657)}
sent['elm/a,"b"\r\n.csv'] = bytes(range(256))
sent[f"{'e' * 255}/{'n' * 251}.csv"] = b"cut short"
sent["elm/largest.csv"] = b"x" * 100_000_000
send(sent)
assert run("merge in out --shelve-after 0s", 1).endswith("oak: 4,657 files shelved\n")
assert not files_in("in") and len(os.listdir("out/shelf")) <= 4
rows = list(csv.reader(io.StringIO(run("shelf out"), newline="")))[1:]
assert [(row[0], int(row[1])) for row in rows] == [(path, len(sent[path])) for path in sorted(sent)]
assert run("restore out dir") == f"{len(sent):,} files restored\n"
assert files_in("dir") == sent and not os.listdir("out/shelf")

sent = {f"s{n % 3}/2020-01-05/{n}.csv": b"bad %d\n" % n for n in range(90)}
send(sent)
for _ in range(60):
    commands = ["watch in out --shelve-after 0s --settle 1s --linger 0s", "restore out in"]
    processes = []
    try:
        for command in random.sample(commands, 2):
            processes.append(subprocess.Popen([PROGRAM, *command.split()], **QUIET))
            time.sleep(random.uniform(0, 0.05))
        run("shelf out")
    finally:
        for process in processes:
            process.kill()
            process.wait()

# A kill may leave a file under a held name, and it can then outlive its entry.
run("restore out in")
subprocess.run([PROGRAM, *"merge in out --shelve-after 0s".split()], **QUIET)
run("restore out end")
found = files_in("end")
assert set(found.values()) == set(sent.values()), "a file was lost, or restored in part"
assert {path: found[path] for path in found if "/held-" not in path} == sent, "a path was lost"
