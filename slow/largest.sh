#!/bin/sh
# Runs the longest study that's allowed, on 5,000 workers.
#
#     PROGRAM=$PWD/tmp/main PORT=7070 slow/largest.sh
set -e
project=$(cd "$(dirname "$0")/.." && pwd)
folder=$(mktemp -d)
trap 'rm -r "$folder"' EXIT
cd "$folder"
"$project/test/limits.py" 1000000 5000
