#!/bin/sh
# Runs test/busy_thread.py with 3,000 replies, which takes about a minute. Set PROGRAM and PORT as
# for largest.sh.
set -e
busy="$(cd "$(dirname "$0")/../test" && pwd)/busy_thread.py"
folder=$(mktemp -d)
(cd "$folder" && "$busy" 3000)
rm -r "$folder"
