#!/usr/bin/env python3
"""Runs the example in README.md, and checks that it prints what's shown there."""
import os, pathlib, subprocess

readme = (pathlib.Path(__file__).resolve().parent.parent / "README.md").read_text()
example = [line[4:] for line in readme.splitlines() if line.startswith("    ")]
commands = [line[2:] for line in example if line.startswith("$ ")]
assert commands, "there's no example"

script = "\n".join(['dayfold() { "$PROGRAM" "$@"; }', *commands])
result = subprocess.run(["sh", "-e", "-c", script], check=True, capture_output=True, text=True)
assert result.stdout.splitlines() == [line for line in example if not line.startswith("$ ")], result
assert not result.stderr, result
assert not any(files for _, _, files in os.walk("in")), "originals are left"
