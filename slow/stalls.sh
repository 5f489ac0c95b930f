#!/bin/sh
# Tries disputes, changes of precision and a lack of memory at full size.
#
#     PROGRAM=$PWD/tmp/main PORT=7070 slow/stalls.sh
set -e
project=$(cd "$(dirname "$0")/.." && pwd)
folder=$(mktemp -d)
trap 'rm -r "$folder"' EXIT
cd "$folder"

run() {
    script=$1
    shift
    "$project/test/$script" "$@"
    rm -rf data
}

run dispute.py 50 16 2400 100 DONE
run dispute.py 2 2500 10000 100 DONE
run dispute.py 50 16 2400 60 NEXT
run crowds.py 10 5000
run precision_slow_changes.py 990000 50
run precision_and_sums_floods.py 5000
run memory.py 1000000 ann
