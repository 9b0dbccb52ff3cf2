#!/usr/bin/env python3
"""Pulls a bone apart in many ways, and measures the strain from the files, in floats.

A run either gives steps that keep within the figure's limit, or is refused and changes no file.
"""
import math
import random
import re
from collections import Counter
from pathlib import Path

from common import files, place, run, table

FIGURE = """bar height 500 travel -200 200 speed 300 step 0.1
joint a at -50 300 mass {mass}
joint b at 50 300 mass 20
bone a b
string left to a hook -150 length 50 600 speed {speed} step 0.1
string right to b hook 150 length 50 600 speed {speed} step 0.1
strain {limit}
"""
SCRIPT = "pose wide\nput a at -{half} {y}\nput b at {half} 450\nat 100 strike wide until 150\n"
TOLERANCE = 0.02  # frames.csv and the printed strain both have hundredths of a millimeter


def strains():
    for motors, frame in zip(table("show/winches.csv"), table("show/frames.csv")):
        a, b = place(frame, "a"), place(frame, "b")
        bar = float(motors["bar_mm"])
        yield abs(math.dist(a, b) - 100)
        yield math.dist(a, (bar - 150, 500)) - float(motors["left_mm"])
        yield math.dist(b, (bar + 150, 500)) - float(motors["right_mm"])


rng, outcomes = random.Random(1), Counter()
for _ in range(150):
    limit = rng.choice([0.1, 1, 5, 20, 100])
    figure = FIGURE.format(mass=rng.choice([1, 20, 900]), speed=rng.choice([500, 20000]), limit=limit)
    script = SCRIPT.format(half=rng.randint(40, 100), y=rng.choice([0, 300, 450, 450]))
    Path("figure").write_text(figure)
    Path("script").write_text(script)

    codes = []
    for rehearsals in 0, 5:
        before = files("show")
        result = run("figure", "script", "-o", "show", "-n", rehearsals, exit_codes=[0, 1])
        case = figure, script, result
        codes.append(result.returncode)
        if result.returncode == 0:
            worst, printed = max(strains()), re.search(r"worst strain: (\S+)", result.stdout)[1]
            assert worst <= limit + TOLERANCE and abs(worst - float(printed)) <= TOLERANCE, case
        else:
            found = re.search(r"is (\S+) mm off its length", result.stderr)
            assert float(found[1]) >= limit and files("show") == before, case

    # No show is refused because it was rehearsed.
    assert codes != [0, 1], case
    outcomes.update(codes)

assert min(outcomes[0], outcomes[1]) > 50, outcomes
