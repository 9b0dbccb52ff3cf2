#!/usr/bin/env python3
"""Checks that the puppet stays at home after each of a dictionary's 200 clips, with little drag.

The frames after a clip's end come from a second run, in which its word lasts three seconds longer
than the clip did.
"""
import csv
import math
import os
import subprocess
import sys
import wave
from pathlib import Path

PROJECT = Path(__file__).resolve().parent.parent
ROUNDING = 0.015  # frames.csv has hundredths of a millimeter


def run(out, *options):
    command = [os.environ["PROGRAM"], "figure", "load/clips.script", "-o", out, "-n", "0", *options]
    subprocess.run(command, check=True, stdout=subprocess.PIPE)


def table(path):
    with open(path, newline="") as file:
        return list(csv.DictReader(file))


subprocess.run([sys.executable, PROJECT / "slow" / "dictionary.py", "load"], check=True)
Path("figure").write_text((PROJECT / "examples" / "runa.figure").read_text() + "drag 5\n")
run("show")
ends = {row["clip"]: int(row["last_tick"]) for row in table("show/clips.csv")}
assert len(ends) == 200

# A byte is a tick, and each word is said at tick 10.
for name, last in ends.items():
    with wave.open(f"load/words/{name}.wav", "wb") as file:
        file.setparams((1, 1, 100, 0, "NONE", ""))
        file.writeframes(bytes(last + 300 - 10))
run("longer", "-r", "load/words")

for name, last in ends.items():
    winches, frames = table(f"longer/{name}/winches.csv"), table(f"longer/{name}/frames.csv")
    assert winches[: last + 1] == table(f"show/{name}/winches.csv"), name
    joints = [column[:-2] for column in frames[0] if column.endswith("_x")]
    for tick in range(last + 1, last + 301):
        assert winches[tick] == winches[0] | {"tick": str(tick)}, (name, tick)
        for joint in joints:
            home, place = ([float(frames[at][f"{joint}_{axis}"]) for axis in "xy"] for at in (0, tick))
            assert math.dist(home, place) <= 5 + ROUNDING, (name, tick, joint)
