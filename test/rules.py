#!/usr/bin/env python3
"""Runs the built program on the example, and checks each rule from the files that it writes."""
import math
import re
from xml.etree import ElementTree

from common import EXAMPLES, RUNA, drive, motors_of, place, read_wav, run, table, write_wav

SCRIPT = EXAMPLES / "verbs.script"
RATE = 44100

# Each word's recording is half a second of its own letters.
cues = re.findall(r"^at (\d+) say (\S+)", SCRIPT.read_text(), re.M)
sounds = {word: (word.encode() * RATE)[:RATE] for _, word in cues}
for word, sound in sounds.items():
    write_wav(f"words/{word}.wav", sound, RATE)

log = run(RUNA, SCRIPT, "-o", "show", "-r", "words", "-n", 8).stdout
winches, frames = table("show/winches.csv"), table("show/frames.csv")
assert len(winches) == len(frames) == 1421
ElementTree.parse("show/stage.svg")

# A driver that counts steps keeps each motor within its speed and its range.
motors = motors_of(RUNA)
assert len(motors) == 8
drive(motors, winches)

# No joint is farther from its hook than its string is long, and the rest of the string is slack.
for name, joint, hook in re.findall(r"^string (\S+) +to (\S+) +hook +(\S+)", RUNA.read_text(), re.M):
    for motor, frame in zip(winches, frames):
        top = float(motor["bar_mm"]) + float(hook), 560
        slack = float(motor[f"{name}_mm"]) - math.dist(top, place(frame, joint))
        assert slack > -0.1 and abs(slack - float(frame[f"{name}_slack"])) < 0.02, (name, frame)

# The errors are those of the frames, and together they're the lowest that any rehearsal reached.
squares = []
for row in table("show/errors.csv"):
    wanted = float(row["wanted_x"]), float(row["wanted_y"])
    held = frames[int(row["first_tick"]) : int(row["last_tick"]) + 1]
    squares.append(sum(math.dist(wanted, place(frame, row["joint"])) ** 2 for frame in held) / len(held))
    assert abs(math.sqrt(squares[-1]) - float(row["error"])) < 0.02, row

*tried, final = map(float, re.findall(r"error (\S+) mm", log))
assert final == min(tried) and final < tried[0] / 3, log
assert abs(math.sqrt(sum(squares) / len(squares)) - final) < 0.02, log

# The soundtrack has each word on its tick, and is silent elsewhere.
expected = bytearray(2 * 1420 * RATE // 100)
for tick, word in cues:
    start = 2 * int(tick) * RATE // 100
    expected[start : start + RATE] = sounds[word]
assert read_wav("show/soundtrack.wav") == (RATE, len(expected) // 2, expected)
