#!/usr/bin/env python3
"""Runs the built program on the example's clips, and checks their rules from the files."""
import math
import os
import re
from decimal import Decimal
from pathlib import Path
from xml.etree import ElementTree

from common import EXAMPLES, ROUNDING, RUNA, drive, files, joints_in, motors_of, place, read_wav, run, table, write_wav

POSES, *parts = re.split(r"^clip (\S+)\n", (EXAMPLES / "clips.script").read_text(), flags=re.M)
CLIPS = dict(zip(parts[::2], parts[1::2]))
MOTORS = motors_of(RUNA)
RATE = 8000


def perform(script, out, cores=4, exit_codes=(0,)):
    Path("script").write_text(script)
    return run(RUNA, "script", "-o", out, "-r", "words", "-n", 8, cores=cores, exit_codes=exit_codes)


def script_of(clips):
    return POSES + "".join(f"clip {name}\n{events}" for name, events in clips.items())


# Each word is said at tick 10. The last one goes on for long after its puppet is home.
word_ticks = {name: 900 if name == "tiyay" else 50 for name in CLIPS}
sounds = {name: (name.encode() * 9 * RATE)[: 2 * ticks * RATE // 100] for name, ticks in word_ticks.items()}
for name, sound in sounds.items():
    write_wav(f"words/{name}.wav", sound, RATE)

result = perform(script_of(CLIPS), "all")
listed = table("all/clips.csv")
assert [row["clip"] for row in listed] == list(CLIPS), result
assert len(CLIPS) == 5 and len(MOTORS) == 8

for row in listed:
    name, last = row["clip"], int(row["last_tick"])
    winches, frames = table(f"all/{name}/winches.csv"), table(f"all/{name}/frames.csv")
    assert len(winches) == len(frames) == last + 1, row
    ElementTree.parse(f"all/{name}/stage.svg")

    # It's acted just as a script with only its events is.
    alone = perform(POSES + CLIPS[name], "alone").stdout
    first, *_, best = re.findall(r"error (\S+) mm", alone)
    assert f"{name}: error {first} mm, rehearsed to {best} mm\n" in result.stdout and row["error"] == best
    show, clip = files("alone"), files(f"all/{name}")
    assert all(clip[file].startswith(show[file]) for file in ("winches.csv", "frames.csv")), name
    assert all(clip[file] == show[file] for file in ("errors.csv", "cues.csv")), name

    # A driver that counts steps keeps to each motor's limits, and is back where it began.
    assert drive(MOTORS, winches) == {motor: Decimal(winches[0][f"{motor}_mm"]) for motor in MOTORS}, name

    def is_home(tick, limit):
        return all(winches[tick][f"{motor}_mm"] == winches[0][f"{motor}_mm"] for motor in MOTORS) and all(
            math.dist(place(frames[tick], joint), place(frames[0], joint)) <= limit for joint in joints_in(frames[0])
        )

    # It ends at home, and as soon as it may. None of these would swing out again, and wait for that.
    earliest = max(len(table("alone/frames.csv")) - 1, 10 + word_ticks[name])
    assert earliest <= last <= earliest + 3000, row
    assert all(is_home(tick, 5 + ROUNDING) for tick in range(last - 49, last + 1)), row
    surely_home = [is_home(tick, 5 - ROUNDING) for tick in range(last)]
    assert not any(all(surely_home[end - 49 : end + 1]) for end in range(earliest, last)), row

    expected = bytearray(2 * last * RATE // 100)
    expected[2 * RATE // 10 : 2 * RATE // 10 + len(sounds[name])] = sounds[name]
    assert read_wav(f"all/{name}/soundtrack.wav") == (RATE, last * RATE // 100, expected), name

# No clip is changed by the others, by its place among them, or by the number of cores.
others = {"new": "at 30 strike leap\n", **dict(reversed(CLIPS.items())), "puriy": "at 9 strike rest\n"}
for clips, cores in (CLIPS, 1), (others, 3), (others, 8), ({"tusuy": CLIPS["tusuy"]}, 4):
    out = f"on{cores}"
    perform(script_of(clips), out, cores)
    for name, events in clips.items():
        assert events != CLIPS.get(name) or files(f"{out}/{name}") == files(f"all/{name}"), (name, cores)

# Nor can two clips share a folder.
os.makedirs("linked/puriy")
os.symlink("puriy", "linked/tiyay")
result = perform(script_of(CLIPS), "linked", exit_codes=[3])
assert "clip tiyay" in result.stderr, result
assert not Path("linked/clips.csv").exists()
