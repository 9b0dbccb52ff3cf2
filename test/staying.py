#!/usr/bin/env python3
"""Checks that the puppet stays at home after each of a dictionary's 200 clips, with little drag.

The frames after a clip's end come from a second run, in which its word lasts three seconds longer
than the clip did.
"""
import math
from pathlib import Path

from common import ROUNDING, RUNA, joints_in, place, run, table, write_dictionary, write_wav

write_dictionary("load")
Path("figure").write_text(RUNA.read_text() + "drag 5\n")
run("figure", "load/clips.script", "-o", "show", "-n", 0)
ends = {row["clip"]: int(row["last_tick"]) for row in table("show/clips.csv")}
assert len(ends) == 200

# A byte is a tick, and each word is said at tick 10.
for name, last in ends.items():
    write_wav(f"load/words/{name}.wav", bytes(last + 300 - 10), rate=100, sample_size=1)
run("figure", "load/clips.script", "-o", "longer", "-n", 0, "-r", "load/words")

for name, last in ends.items():
    winches, frames = table(f"longer/{name}/winches.csv"), table(f"longer/{name}/frames.csv")
    assert winches[: last + 1] == table(f"show/{name}/winches.csv"), name
    for tick in range(last + 1, last + 301):
        assert winches[tick] == winches[0] | {"tick": str(tick)}, (name, tick)
        for joint in joints_in(frames[0]):
            assert math.dist(place(frames[0], joint), place(frames[tick], joint)) <= 5 + ROUNDING, (name, tick, joint)
