#!/bin/sh
# Runs test/busy_thread.py with 3,000 replies, to one thread and then in several drawn ways. It takes
# about eight minutes. Set PROGRAM and PORT as for largest.sh.
set -e
busy="$(cd "$(dirname "$0")/../test" && pwd)/busy_thread.py"
for seed in 0 1 4 6 7 9; do
  folder=$(mktemp -d)
  (cd "$folder" && "$busy" 3000 $seed)
  rm -r "$folder"
done
