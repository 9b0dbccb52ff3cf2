#!/usr/bin/env python3
"""Runs the built program on the example's clips, and checks their rules from the files."""
import csv
import math
import os
import re
import subprocess
import wave
from decimal import Decimal
from pathlib import Path
from xml.etree import ElementTree

EXAMPLES = Path(__file__).resolve().parent.parent / "examples"
FIGURE = EXAMPLES / "runa.figure"
POSES, *parts = re.split(r"^clip (\S+)\n", (EXAMPLES / "clips.script").read_text(), flags=re.M)
CLIPS = dict(zip(parts[::2], parts[1::2]))
MOTORS = re.findall(
    r"^(?:string +)?(\S+) .*(?:travel|length) (\S+) (\S+) speed (\S+) step (\S+)", FIGURE.read_text(), re.M
)
RATE = 8000
ROUNDING = 0.015  # frames.csv has hundredths of a millimeter


def run(script, out, cores=4):
    Path("script").write_text(script)
    command = [os.environ["PROGRAM"], FIGURE, "script", "-o", out, "-r", "words", "-n", "8"]
    environment = {**os.environ, "STET_CORES": str(cores)}
    return subprocess.run(command, capture_output=True, text=True, env=environment)


def script_of(clips):
    return POSES + "".join(f"clip {name}\n{events}" for name, events in clips.items())


def table(path):
    with open(path, newline="") as file:
        return list(csv.DictReader(file))


def files(folder):
    return {file.name: file.read_bytes() for file in Path(folder).iterdir()}


# Each word is said at tick 10. The last one goes on for long after its puppet is home.
word_ticks = {name: 900 if name == "tiyay" else 50 for name in CLIPS}
sounds = {name: (name.encode() * 9 * RATE)[: 2 * ticks * RATE // 100] for name, ticks in word_ticks.items()}
os.mkdir("words")
for name, sound in sounds.items():
    with wave.open(f"words/{name}.wav", "wb") as file:
        file.setparams((1, 2, RATE, 0, "NONE", ""))
        file.writeframes(sound)

result = run(script_of(CLIPS), "all")
listed = table("all/clips.csv")
assert result.returncode == 0 and [row["clip"] for row in listed] == list(CLIPS), result
assert len(CLIPS) == 5 and len(MOTORS) == 8

for row in listed:
    name, last = row["clip"], int(row["last_tick"])
    winches, frames = table(f"all/{name}/winches.csv"), table(f"all/{name}/frames.csv")
    assert len(winches) == len(frames) == last + 1, row
    ElementTree.parse(f"all/{name}/stage.svg")

    # It's acted just as a script with only its events is.
    alone = run(POSES + CLIPS[name], "alone").stdout
    first, *_, best = re.findall(r"error (\S+) mm", alone)
    assert f"{name}: error {first} mm, rehearsed to {best} mm\n" in result.stdout and row["error"] == best
    show, clip = files("alone"), files(f"all/{name}")
    assert all(clip[file].startswith(show[file]) for file in ("winches.csv", "frames.csv")), name
    assert all(clip[file] == show[file] for file in ("errors.csv", "cues.csv")), name

    # A driver that counts steps keeps to each motor's limits, and is back where it began.
    for motor, *rating in MOTORS:
        low, high, speed, step = map(Decimal, rating)
        position = home = Decimal(winches[0][f"{motor}_mm"])
        for line in winches:
            move = int(line[f"{motor}_steps"]) * step
            position += move
            assert abs(move) * 100 <= speed and low <= position <= high, (name, line)
        assert position == home, (name, motor)

    def is_home(tick, limit):
        def place(frame, joint):
            return float(frame[f"{joint}_x"]), float(frame[f"{joint}_y"])

        joints = [column[:-2] for column in frames[0] if column.endswith("_x")]
        return all(winches[tick][f"{motor}_mm"] == winches[0][f"{motor}_mm"] for motor, *_ in MOTORS) and all(
            math.dist(place(frames[tick], joint), place(frames[0], joint)) <= limit for joint in joints
        )

    # It ends at home, and as soon as it may. None of these would swing out again, and wait for that.
    earliest = max(len(table("alone/frames.csv")) - 1, 10 + word_ticks[name])
    assert earliest <= last <= earliest + 3000, row
    assert all(is_home(tick, 5 + ROUNDING) for tick in range(last - 49, last + 1)), row
    surely_home = [is_home(tick, 5 - ROUNDING) for tick in range(last)]
    assert not any(all(surely_home[end - 49 : end + 1]) for end in range(earliest, last)), row

    expected = bytearray(2 * last * RATE // 100)
    expected[2 * RATE // 10 : 2 * RATE // 10 + len(sounds[name])] = sounds[name]
    with wave.open(f"all/{name}/soundtrack.wav") as file:
        assert file.getnframes() == last * RATE // 100 and file.readframes(file.getnframes()) == expected

# No clip is changed by the others, by its place among them, or by the number of cores.
others = {"new": "at 30 strike leap\n", **dict(reversed(CLIPS.items())), "puriy": "at 9 strike rest\n"}
for clips, cores in (CLIPS, 1), (others, 3), (others, 8), ({"tusuy": CLIPS["tusuy"]}, 4):
    out = f"on{cores}"
    assert run(script_of(clips), out, cores).returncode == 0
    for name, events in clips.items():
        assert events != CLIPS.get(name) or files(f"{out}/{name}") == files(f"all/{name}"), (name, cores)

# Nor can two clips share a folder.
os.makedirs("linked/puriy")
os.symlink("puriy", "linked/tiyay")
result = run(script_of(CLIPS), "linked")
assert result.returncode == 3 and "clip tiyay" in result.stderr, result
assert not Path("linked/clips.csv").exists()
