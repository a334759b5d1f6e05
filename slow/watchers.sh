#!/bin/sh
# Runs test/watchers.py with a full channel and 2,000 people. It takes about a minute. Set
# PROGRAM and PORT as for largest.sh.
set -e
"$(dirname "$0")/../test/watchers.py" 50000 2000
