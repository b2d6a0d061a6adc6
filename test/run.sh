#!/bin/sh
set -eu

echo 2027-01-05T14:30:00Z,temp,21.5 > a.csv
[ "$("$PROGRAM" a.csv)" = 1 ]
