#!/usr/bin/env python3
"""Writes a dictionary's batch of verbs for examples/runa.figure, to time the program on.

    slow/dictionary.py FOLDER [VERBS]
    marionette examples/runa.figure FOLDER/verbs.script -r FOLDER/words -o FOLDER/show

A verb takes three seconds, and has a second-long recording and four to six poses of its own. There
are 200 unless VERBS says otherwise, which makes ten minutes. FOLDER/clips.script has the same
verbs, each as a clip.
"""
import random
import re
import sys
import wave
from pathlib import Path

EXAMPLE = Path(__file__).resolve().parent.parent / "examples" / "verbs.script"
RATE = 44100
VERB_TICKS = 300
TICK = r"(?<=^at )\d+|(?<= until )\d+"

folder = Path(sys.argv[1])
verbs = int(sys.argv[2]) if len(sys.argv) > 2 else 200
(folder / "words").mkdir(parents=True, exist_ok=True)
rng = random.Random(1)

# Each pose is one of the example's, with its marks moved a little.
models = [
    re.findall(r"put (\S+) at (\S+) (\S+)", pose)
    for pose in EXAMPLE.read_text().split("\npose ")[1:]
]

lines, clips, place = [], [], 0
for verb in range(verbs):
    start, count = verb * VERB_TICKS, rng.randint(4, 6)
    poses, events = [], [f"at {start + 10} say verb{verb} to do thing {verb}"]
    for index in range(count):
        poses.append(f"pose verb{verb}_{index}")
        for joint, x, y in rng.choice(models):
            x, y = int(x) + rng.randint(-8, 8), max(int(y) + rng.randint(-8, 8), 0)
            poses.append(f"  put {joint} at {x} {y}")

        tick = start + 30 + index * VERB_TICKS // count + rng.randint(-5, 5)
        held = f" until {tick + rng.randint(5, 15)}" if rng.random() < 0.35 else ""
        place = min(max(place + rng.randint(-40, 40), -150), 150) if rng.random() < 0.5 else 0
        shift = f" shift {place} 0" if place else ""
        events.append(f"at {tick} strike verb{verb}_{index}{held}{shift}")

    lines += poses + events
    clips += [f"clip verb{verb}"] + poses
    clips += [re.sub(TICK, lambda tick: str(int(tick[0]) - start), event) for event in events]
    with wave.open(str(folder / "words" / f"verb{verb}.wav"), "wb") as file:
        file.setparams((1, 2, RATE, 0, "NONE", ""))
        file.writeframes(rng.randbytes(2 * RATE))

(folder / "verbs.script").write_text("\n".join(lines) + "\n")
(folder / "clips.script").write_text("\n".join(clips) + "\n")
