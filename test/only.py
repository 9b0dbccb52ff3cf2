#!/usr/bin/env python3
"""Makes a dictionary's 200 clips with the built program, redoes some, and checks every file."""
from pathlib import Path

from common import RUNA, files, finish, run, start, write_dictionary

DICTIONARY = "load/clips.script", "-r", "load/words", "-o", "show"


def expect_refusal(figure):
    assert figure != RUNA.read_text()
    Path("changed").write_text(figure)
    assert run("changed", *DICTIONARY, "--only", "verb9", exit_codes=[2]).stdout == ""


# Each first plan has to get home, though winding the motors back leaves a knee folded in two of them.
write_dictionary("load")
assert run(RUNA, *DICTIONARY, "-n", 0).stdout.splitlines()[-1].startswith("clips: 200, ")
expected = files("show")

# A whole run of the first six says what they're to become.
Path("six").write_text(Path("load/clips.script").read_text().split("clip verb6\n")[0])
printed = run(RUNA, "six", "-r", "load/words", "-o", "whole", "-n", 8).stdout.splitlines()
whole = files("whole")
lines, listed = whole.pop("clips.csv").splitlines(True), expected["clips.csv"].splitlines(True)
assert all(new != old for new, old in zip(lines[1:], listed[1:])) and len(listed) == 201
expected |= whole | {"clips.csv": b"".join(lines + listed[7:])}

# They're all redone at once, and each on its own number of cores.
processes = [start(RUNA, *DICTIONARY, "-n", 8, "--only", f"verb{n}", cores=n + 1) for n in range(6)]
for n, process in enumerate(processes):
    assert finish(process).stdout.splitlines() == [printed[n], f"clips: 200, redone verb{n}"]
assert files("show") == expected

# A clip for a puppet that hangs elsewhere couldn't follow the others.
expect_refusal(RUNA.read_text().replace("bar height 560", "bar height 565"))

# Nor could the others be played on a slower bar, or a shorter one.
for limits in "-260 260 speed 50", "-20 20 speed 400":
    expect_refusal(RUNA.read_text().replace("-260 260 speed 400", limits))
assert files("show") == expected
