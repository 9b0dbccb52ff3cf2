#!/usr/bin/env python3
"""Runs the built program on the example, and checks each rule from the files that it writes."""
import csv
import math
import os
import re
import subprocess
import wave
from decimal import Decimal
from pathlib import Path
from xml.etree import ElementTree

EXAMPLES = Path(__file__).resolve().parent.parent / "examples"
FIGURE, SCRIPT = EXAMPLES / "runa.figure", EXAMPLES / "verbs.script"
RATE = 44100


def table(name):
    with open(f"show/{name}.csv", newline="") as file:
        return list(csv.DictReader(file))


# Each word's recording is half a second of its own letters.
cues = re.findall(r"^at (\d+) say (\S+)", SCRIPT.read_text(), re.M)
sounds = {word: (word.encode() * RATE)[:RATE] for _, word in cues}
os.mkdir("words")
for word, sound in sounds.items():
    with wave.open(f"words/{word}.wav", "wb") as file:
        file.setparams((1, 2, RATE, 0, "NONE", ""))
        file.writeframes(sound)

command = [os.environ["PROGRAM"], FIGURE, SCRIPT, "-o", "show", "-r", "words", "-n", "8"]
log = subprocess.run(command, check=True, capture_output=True, text=True).stdout
winches, frames = table("winches"), table("frames")
assert len(winches) == len(frames) == 1421
ElementTree.parse("show/stage.svg")

# A driver that counts steps keeps each motor within its speed and its range.
pattern = r"^(?:string +)?(\S+) .*(?:travel|length) (\S+) (\S+) speed (\S+) step (\S+)"
motors = re.findall(pattern, FIGURE.read_text(), re.M)
assert len(motors) == 8
for name, *rating in motors:
    low, high, speed, step = map(Decimal, rating)
    position = Decimal(winches[0][f"{name}_mm"])
    for row in winches:
        move = int(row[f"{name}_steps"]) * step
        position += move
        assert abs(move) * 100 <= speed and low <= position <= high, (name, row)
        assert position == Decimal(row[f"{name}_mm"]), (name, row)

# No joint is farther from its hook than its string is long, and the rest of the string is slack.
for name, joint, hook in re.findall(r"^string (\S+) +to (\S+) +hook +(\S+)", FIGURE.read_text(), re.M):
    for motor, frame in zip(winches, frames):
        place = float(frame[f"{joint}_x"]), float(frame[f"{joint}_y"])
        slack = float(motor[f"{name}_mm"]) - math.dist((float(motor["bar_mm"]) + float(hook), 560), place)
        assert slack > -0.1 and abs(slack - float(frame[f"{name}_slack"])) < 0.02, (name, frame)

# The errors are those of the frames, and together they're the lowest that any rehearsal reached.
squares = []
for row in table("errors"):
    wanted = float(row["wanted_x"]), float(row["wanted_y"])
    held = frames[int(row["first_tick"]) : int(row["last_tick"]) + 1]
    places = [(float(frame[row["joint"] + "_x"]), float(frame[row["joint"] + "_y"])) for frame in held]
    squares.append(sum(math.dist(wanted, place) ** 2 for place in places) / len(held))
    assert abs(math.sqrt(squares[-1]) - float(row["error"])) < 0.02, row

*tried, final = map(float, re.findall(r"error (\S+) mm", log))
assert final == min(tried) and final < tried[0] / 3, log
assert abs(math.sqrt(sum(squares) / len(squares)) - final) < 0.02, log

# The soundtrack has each word on its tick, and is silent elsewhere.
expected = bytearray(2 * 1420 * RATE // 100)
for tick, word in cues:
    start = 2 * int(tick) * RATE // 100
    expected[start : start + RATE] = sounds[word]
with wave.open("show/soundtrack.wav") as file:
    assert file.getframerate() == RATE and file.readframes(file.getnframes()) == expected
