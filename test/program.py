"""Runs the built program, $PROGRAM, for the scripts, and handles the files that it reads and saves."""
import filecmp
import os
import subprocess
from pathlib import Path


def run(*arguments):
    command = [os.environ["PROGRAM"], *map(str, arguments)]
    return subprocess.run(command, capture_output=True, text=True)


def output_of(*arguments):
    result = run(*arguments)
    assert result.returncode == 0, result.stderr
    return result.stdout


def week_name(year, number):
    return f"{year:04}-W{number:02}"


def write_kept_book(path, year, kept):
    """`kept` maps the number of each week that's to be kept to the rest of its line."""
    Path(path).write_text("".join(f"{week_name(year, number)} {line}\n"
                                  for number, line in kept.items()))


def check_same_pictures(first, second, year, week_count):
    """Both folders have just a riddle and a key for each week, and they match byte for byte."""
    names = [f"{week_name(year, number)}-{side}.svg"
             for number in range(1, week_count + 1) for side in ("key", "riddle")]
    assert sorted(os.listdir(first)) == sorted(os.listdir(second)) == names
    assert filecmp.cmpfiles(first, second, names, shallow=False)[0] == names
