#!/bin/sh
# Rehearsals only overlap in the built program. On any number of cores, the example has to give the
# same bytes. The sum is that of the program before it was tuned, so change it only when an answer
# is meant to change.
set -eu
examples=$(dirname "$0")/../examples

for cores in 1 2 4 8; do
  STET_CORES=$cores "$PROGRAM" "$examples/runa.figure" "$examples/verbs.script" --out show > log
  cat log show/winches.csv show/frames.csv show/errors.csv show/cues.csv show/stage.svg | sha256sum > sum
  grep -q e0d74773d7340c6454c163856d26516193c82888b12a9dcc27b08b2c97b69928 sum
done

# So do its five clips.
"$PROGRAM" "$examples/runa.figure" "$examples/clips.script" --out clips > log
LC_ALL=C sh -c 'cat clips/clips.csv clips/*/*' | sha256sum > sum
grep -q b147d4cdffe39627affb7b9672a679a89495e1407cc7480a9d0279749e9b45dd sum
