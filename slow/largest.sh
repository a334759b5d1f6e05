#!/bin/sh
# Runs test/department.py with a full channel, open and then private, and then with 2,000 people
# receiving every message. It takes about four minutes. Set PROGRAM to the built server's whole
# path, and PORT to a free port.
set -e
for run in "0 50000 30 1957" "1 50000 30 1957" "0 2000 1987 0"; do
  PRIVATE=${run%% *} "$(dirname "$0")/../test/department.py" ${run#* }
done
