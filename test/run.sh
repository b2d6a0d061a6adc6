#!/bin/sh
# Runs the watcher against real inotify events, leases and locks.
set -eu

fail() { echo "$1"; cat log; exit 1; }

eventually() {
  for _ in $(seq 300); do
    if "$@"; then return; fi
    sleep 0.1
  done
  fail "gave up waiting for: $*"
}

has_row() { "$PROGRAM" show out 2> /dev/null | grep -qx "$1"; }
inbox_is_empty() { [ -z "$(find in -type f)" ]; }

mkdir in
"$PROGRAM" watch in out --settle 1s --rescan 24h > log 2>&1 &
watcher=$!
trap 'kill $watcher' EXIT
eventually test -e out/list.csv

if "$PROGRAM" merge in out 2> refusal; then fail "a second run wasn't refused"; fi
grep -q 'another dayfold' refusal

# A file in a new folder is noticed, merged and removed.
day=in/oak/2020-01-05
mkdir -p $day
echo 2020-01-05T14:30:00Z,temp,21.5 > $day/1430.csv
eventually has_row oak,2020-01-05T14:30:00Z,temp,21.5,
eventually inbox_is_empty

# A file that's still open outlasts a merge of its day, and none of it is lost.
exec 3> $day/1431.csv
echo 2020-01-05T14:31:00Z,temp,21.6 >&3
echo 2020-01-05T14:30:00Z,temp,99 > $day/again.csv
eventually has_row oak,2020-01-05T14:30:00Z,temp,99,conflict
has_row oak,2020-01-05T14:30:00Z,temp,21.5,conflict
[ -e $day/1431.csv ] || fail "an open file was removed"
echo 2020-01-05T14:32:00Z,temp,21.7 >&3
exec 3>&-
eventually has_row oak,2020-01-05T14:32:00Z,temp,21.7,
has_row oak,2020-01-05T14:31:00Z,temp,21.6,
eventually inbox_is_empty

# A file that's uploaded under a hidden name is noticed when it's renamed.
echo 2020-01-05T14:33:00Z,temp,21.8 > $day/.1433.csv
mv $day/.1433.csv $day/1433.csv
eventually has_row oak,2020-01-05T14:33:00Z,temp,21.8,
eventually inbox_is_empty

# A reader needs nothing but the list.
(cd out && tail -n +2 list.csv | awk -F, '{ print $6 "  " $7 }' | sha256sum --check --quiet)

# Linux sends no event when an empty inbox that's held open is made anew, or a link is repointed.
stops_after() {
  rm -rf first second link tables
  mkdir first second
  ln -s first link
  timeout 30 "$PROGRAM" watch "$1" tables --settle 1s > log 2>&1 &
  stopping=$!
  eventually test -e tables/.spare/15
  sleep 0.5
  eval "$2"
  code=0
  wait $stopping || code=$?
  [ $code = 1 ] && grep -q 'removed or moved' log || fail "the watcher didn't stop after: $2"
}

stops_after first 'rmdir first && mkdir first'
stops_after link 'ln -sfn second link'
