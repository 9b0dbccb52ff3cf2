#!/bin/sh
# Runs the built program on the example, and checks its exit codes and the files that it writes.
set -eu
examples=$(dirname "$0")/../examples

"$PROGRAM" "$examples/runa.figure" "$examples/verbs.script" --out show --rehearsals 0
for file in winches.csv frames.csv errors.csv cues.csv stage.svg; do test -s "show/$file"; done
grep -qx '290,2.90,puriy,to walk' show/cues.csv

code=0
"$PROGRAM" "$examples/runa.figure" missing --out show 2> err || code=$?
test "$code" = 2
grep -q 'no such file or folder' err
