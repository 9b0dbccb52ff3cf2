#!/usr/bin/env python3
"""Runs shows of several kinds on real cores, where rehearsals overlap and some guesses are wrong.

Each has to give the same bytes as it does on one core. The program itself checks that every
rehearsal read the best plan so far, and panics if one didn't.
"""
import random
import re
from pathlib import Path

from common import RUNA, files, run

BAR = "bar height 500 travel -200 200 speed 400 step 0.1\n"
PENDULUM = BAR + "joint bob at 0 250 mass 10\nstring line to bob hook 0 length {} step 0.1\n"
TRAPEZE = BAR + """joint left at -50 400 mass 1
joint right at 50 400 mass 900
bone left right
string a to left hook -150 length 10 400 speed 500 step 0.1
string b to right hook 150 length 10 400 speed 500 step 0.1
"""

# Each show's figure, its number of poses, and how far they're shifted in millimeters. The whip and
# the trapeze are too violent for the director's quickest moves, and have the loosest limit on
# strain, so that it doesn't tame them. The schedule's guesses go by errors alone, so they're wrong
# whenever the strained trapeze has a revision dropped for its strain.
SHOWS = {
    "runa": (RUNA.read_text(), 15, 40),
    "pendulum": (PENDULUM.format("50 700 speed 400"), 80, 90),
    "whip": (PENDULUM.format("1 2000 speed 20000") + "strain 2000", 40, 1500),
    "trapeze": (TRAPEZE + "strain 2000", 30, 120),
    "strained": (TRAPEZE + "strain 40", 15, 30),
}


def perform(cores):
    return run("figure", "script", "-o", "show", "-n", 24, cores=cores).stdout, files("show")


for name, (figure, poses, far) in SHOWS.items():
    rng, tick, lines = random.Random(name), 0, []
    for _ in range(poses):
        tick += rng.randint(5, 70)
        lines.append(f"at {tick} strike rest shift {rng.randint(-far, far)} {rng.randint(0, far)}\n")
    Path("figure").write_text(figure)
    Path("script").write_text("".join(lines))

    alone = perform(1)
    verdicts = re.findall(r"(kept|dropped)$", alone[0], re.M)
    assert "kept" in verdicts[verdicts.index("dropped") :], (name, verdicts)
    assert name != "strained" or re.search(r"for strain .*\n.*kept", alone[0]), alone[0]
    for cores in 2, 3, 4, 8:
        assert perform(cores) == alone, (name, cores)
