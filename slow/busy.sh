#!/bin/sh
# Runs test/busy_thread.py with 3,000 replies, to one thread and then in several drawn ways. It takes
# about eight minutes. Set PROGRAM and PORT as for largest.sh.
set -e
for seed in 0 1 4 6 7 9; do
  "$(dirname "$0")/../test/busy_thread.py" 3000 $seed
done
