#!/bin/sh
# Two hundred short verbs, as clips. Each one's first plan has to get home, though winding the motors
# back leaves a knee folded in two of them. slow/dictionary.py says how to time them.
set -eu
project=$(dirname "$0")/..

python3 "$project/slow/dictionary.py" load
"$PROGRAM" "$project/examples/runa.figure" load/clips.script -r load/words -o show -n 0 > log
tail -n 1 log | grep -q '^clips: 200, '
test "$(wc -l < show/clips.csv)" -eq 201
