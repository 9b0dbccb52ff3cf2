#!/usr/bin/env python3
"""Writes a dictionary's batch of verbs for examples/runa.figure, to time the program on.

    slow/dictionary.py FOLDER [VERBS]
    marionette examples/runa.figure FOLDER/verbs.script -r FOLDER/words -o FOLDER/show

A verb takes three seconds, and has a second-long recording and four to six poses of its own. There
are 200 unless VERBS says otherwise, which makes ten minutes.
"""
import random
import re
import sys
import wave
from pathlib import Path

EXAMPLE = Path(__file__).resolve().parent.parent / "examples" / "verbs.script"
RATE = 44100
VERB_TICKS = 300

folder = Path(sys.argv[1])
verbs = int(sys.argv[2]) if len(sys.argv) > 2 else 200
(folder / "words").mkdir(parents=True, exist_ok=True)
rng = random.Random(1)

# Each pose is one of the example's, with its marks moved a little.
models = [
    re.findall(r"put (\S+) at (\S+) (\S+)", pose)
    for pose in EXAMPLE.read_text().split("\npose ")[1:]
]

lines, place = [], 0
for verb in range(verbs):
    start, count = verb * VERB_TICKS, rng.randint(4, 6)
    events = [f"at {start + 10} say verb{verb} to do thing {verb}"]
    for index in range(count):
        lines.append(f"pose verb{verb}_{index}")
        for joint, x, y in rng.choice(models):
            x, y = int(x) + rng.randint(-8, 8), max(int(y) + rng.randint(-8, 8), 0)
            lines.append(f"  put {joint} at {x} {y}")

        tick = start + 30 + index * VERB_TICKS // count + rng.randint(-5, 5)
        held = f" until {tick + rng.randint(5, 15)}" if rng.random() < 0.35 else ""
        place = min(max(place + rng.randint(-40, 40), -150), 150) if rng.random() < 0.5 else 0
        shift = f" shift {place} 0" if place else ""
        events.append(f"at {tick} strike verb{verb}_{index}{held}{shift}")

    lines += events
    with wave.open(str(folder / "words" / f"verb{verb}.wav"), "wb") as file:
        file.setparams((1, 2, RATE, 0, "NONE", ""))
        file.writeframes(rng.randbytes(2 * RATE))

(folder / "verbs.script").write_text("\n".join(lines) + "\n")
