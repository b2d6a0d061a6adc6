#!/bin/sh
set -eu

mkdir -p in/oak/2027-01-05
echo 2027-01-05T14:30:00Z,temp,21.5 > in/oak/2027-01-05/1430.csv
"$PROGRAM" merge in out --now
grep -qx 2027-01-05T14:30:00Z,temp,21.5, out/tables/oak/2027/2027-01-05.*.csv
[ -z "$(find in -type f)" ]
