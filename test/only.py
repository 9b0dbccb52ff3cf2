#!/usr/bin/env python3
"""Redoes some of a dictionary's 200 clips with the built program, and checks every file."""
import os
import subprocess
import sys
from pathlib import Path

PROJECT = Path(__file__).resolve().parent.parent
FIGURE = PROJECT / "examples" / "runa.figure"


def start(script, out, *options, figure=FIGURE, cores=4):
    command = [os.environ["PROGRAM"], figure, script, "-r", "load/words", "-o", out, *options]
    environment = {**os.environ, "STET_CORES": str(cores)}
    return subprocess.Popen(command, stdout=subprocess.PIPE, stderr=subprocess.PIPE, text=True, env=environment)


def finish(run, exit_code=0):
    stdout, stderr = run.communicate()
    assert run.returncode == exit_code, (run.args, stderr)
    return stdout.splitlines()


def files(folder):
    return {str(file.relative_to(folder)): file.read_bytes() for file in Path(folder).rglob("*") if file.is_file()}


subprocess.run([sys.executable, PROJECT / "slow" / "dictionary.py", "load"], check=True)
finish(start("load/clips.script", "show", "-n", "0"))
expected = files("show")

# A whole run of the first six says what they're to become.
Path("six").write_text(Path("load/clips.script").read_text().split("clip verb6\n")[0])
printed = finish(start("six", "whole", "-n", "8"))
whole = files("whole")
lines, listed = whole.pop("clips.csv").splitlines(True), expected["clips.csv"].splitlines(True)
assert all(new != old for new, old in zip(lines[1:], listed[1:])) and len(listed) == 201
expected |= whole | {"clips.csv": b"".join(lines + listed[7:])}

# They're all redone at once, and each on its own number of cores.
runs = [start("load/clips.script", "show", "-n", "8", "--only", f"verb{n}", cores=n + 1) for n in range(6)]
for n, run in enumerate(runs):
    assert finish(run) == [printed[n], f"clips: 200, redone verb{n}"]
assert files("show") == expected

# A clip for a puppet that hangs elsewhere couldn't follow the others.
higher = FIGURE.read_text().replace("bar height 560", "bar height 565")
assert higher != FIGURE.read_text()
Path("higher").write_text(higher)
assert finish(start("load/clips.script", "show", "--only", "verb9", figure="higher"), 2) == []

# Nor could the others be played on a slower bar, or a shorter one.
for limits in "-260 260 speed 50", "-20 20 speed 400":
    Path("weaker").write_text(FIGURE.read_text().replace("-260 260 speed 400", limits))
    assert finish(start("load/clips.script", "show", "--only", "verb9", figure="weaker"), 2) == []
assert files("show") == expected
