#!/bin/sh
# Runs test/watchers.py with a full channel and 2,000 people. It takes about a minute. Set
# PROGRAM and PORT as for largest.sh.
set -e
watchers="$(cd "$(dirname "$0")/../test" && pwd)/watchers.py"
folder=$(mktemp -d)
(cd "$folder" && "$watchers" 50000 2000)
rm -r "$folder"
