#!/bin/sh
# Runs the longest show that a script allows, which is a day. It takes about 15 s, and writes
# 500 MB to a temporary folder. PROGRAM names the built program.
set -eu
work=$(mktemp -d)
trap 'rm -r "$work"' EXIT

cat > "$work/figure" <<END
bar height 500 travel -200 200 speed 400 step 0.1
joint bob at 0 250 mass 10
string line to bob hook 0 length 50 700 speed 400 step 0.1
END
printf 'at 8640000 strike rest shift 50 0\nat 8640000 say chayay\n' > "$work/script"

"$PROGRAM" "$work/figure" "$work/script" --out "$work/show" --rehearsals 1
test "$(tail -n 1 "$work/show/winches.csv")" = 8640100,0,50,0,250
test "$(tail -n 1 "$work/show/cues.csv")" = 8640000,86400.00,chayay,
