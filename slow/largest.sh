#!/bin/sh
# Runs test/department.py with a full channel, and then with 2,000 people receiving every message.
# It takes about three minutes. Set PROGRAM to the built server's whole path, and PORT to a free port.
set -e
department="$(cd "$(dirname "$0")/../test" && pwd)/department.py"
for sizes in "50000 30 1957" "2000 1987 0"; do
  folder=$(mktemp -d)
  (cd "$folder" && "$department" $sizes)
  rm -r "$folder"
done
