#!/bin/sh
# Runs the longest study that's allowed, on 5,000 workers, and then a shorter one with confirm=1.
# Last, it changes the precision of the longest.
#
#     PROGRAM=$PWD/tmp/main PORT=7070 slow/largest.sh
set -e
project=$(cd "$(dirname "$0")/.." && pwd)
folder=$(mktemp -d)
trap 'rm -r "$folder"' EXIT
cd "$folder"
"$project/test/limits.py" 1000000 5000
rm -r data
"$project/test/backlog.py" 30000 5000
rm -r data
"$project/test/precision_ends_long_study.py" 1000000
