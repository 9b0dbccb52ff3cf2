"""What the scripts beside this one share: running the program, and reading and writing its files."""
import csv
import os
import re
import subprocess
import sys
import wave
from decimal import Decimal
from pathlib import Path

PROJECT = Path(__file__).resolve().parent.parent
EXAMPLES = PROJECT / "examples"
RUNA = EXAMPLES / "runa.figure"
ROUNDING = 0.015  # of a distance, since frames.csv has hundredths of a millimeter


def start(*arguments, cores=None):
    """Starts the built program, on all cores unless `cores` is given."""
    environment = os.environ | ({"STET_CORES": str(cores)} if cores else {})
    command = [os.environ["PROGRAM"], *map(str, arguments)]
    return subprocess.Popen(command, stdout=subprocess.PIPE, stderr=subprocess.PIPE, text=True, env=environment)


def finish(process, exit_codes=(0,)):
    stdout, stderr = process.communicate()
    result = subprocess.CompletedProcess(process.args, process.returncode, stdout, stderr)
    assert result.returncode in exit_codes, result
    return result


def run(*arguments, cores=None, exit_codes=(0,)):
    return finish(start(*arguments, cores=cores), exit_codes)


def files(folder):
    """The bytes of every file in or below the folder, by its path from there."""
    return {str(file.relative_to(folder)): file.read_bytes() for file in Path(folder).rglob("*") if file.is_file()}


def table(path):
    with open(path, newline="") as file:
        return list(csv.DictReader(file))


def joints_in(frame):
    return [column[:-2] for column in frame if column.endswith("_x")]


def place(frame, joint):
    return float(frame[f"{joint}_x"]), float(frame[f"{joint}_y"])


def write_wav(path, sound, rate, sample_size=2):
    Path(path).parent.mkdir(exist_ok=True)
    with wave.open(path, "wb") as file:
        file.setparams((1, sample_size, rate, 0, "NONE", ""))
        file.writeframes(sound)


def read_wav(path):
    """Its rate, its number of frames and their bytes."""
    with wave.open(path) as file:
        return file.getframerate(), file.getnframes(), file.readframes(file.getnframes())


def write_dictionary(folder):
    """Two hundred short verbs, with their recordings. slow/dictionary.py says what's in the folder."""
    subprocess.run([sys.executable, PROJECT / "slow" / "dictionary.py", folder], check=True)


def motors_of(figure):
    """Each motor's least and greatest position, its speed and its step, by its name."""
    pattern = r"^(?:string +)?(\S+) .*(?:travel|length) (\S+) (\S+) speed (\S+) step (\S+)"
    return {name: list(map(Decimal, rating)) for name, *rating in re.findall(pattern, figure.read_text(), re.M)}


def drive(motors, winches):
    """Counts the steps as a driver would, and returns where each motor ends.

    Each has to keep within its speed and its range, and be where the table says that it is.
    """
    ends = {}
    for name, (low, high, speed, step) in motors.items():
        position = Decimal(winches[0][f"{name}_mm"])
        for row in winches:
            move = int(row[f"{name}_steps"]) * step
            position += move
            assert abs(move) * 100 <= speed and low <= position <= high, (name, row)
            assert position == Decimal(row[f"{name}_mm"]), (name, row)
        ends[name] = position
    return ends
