"""Runs the built program, $PROGRAM, and reads what it prints."""
import os
import re
import subprocess
from collections import namedtuple

from airline import HUB

FOLDER = "in"

# An option that has its default value is left off the command line.
Options = namedtuple("Options", "step max_wait max_detour max_moved min_gain", defaults=[5, 180, 50, None, 0])

# Each table is a list of rows, split into words. `connections` and `stages` are None unless they were asked for.
Report = namedtuple("Report", "schedule gains losses others connections stages moved flight_count before after")
Stage = namedtuple("Stage", "number before after gain moved_before moved moves gains losses")

SECTIONS = re.compile(
    r"Revised schedule\n(.*?)\n\n"
    r"City pairs that gain a connection\n(.*?)\n\n"
    r"City pairs that lose a connection\n(.*?)\n\n"
    r"Other city pairs whose passengers change\n(.*?)\n\n"
    r"(?:Connections in the revised schedule\n(.*?)\n\n)?"
    r"(?:Stages\n(.*?\n)\n)?"
    r"Flights moved: (\d+) of (\d+)\nConnecting passengers a day: (\d+) -> (\d+) \(\+?\d+\)\n", re.DOTALL)
STAGE = re.compile(
    r"Stage (\d+): passengers (\d+) -> (\d+) \(\+(\d+)\), flights moved (\d+) -> (\d+)\n"
    r"  Moves: (.+)\n  Gain a connection: (.+)\n  Lose a connection: (.+)\n")


def run_on_folder(options, *flags):
    """Plans whatever is in FOLDER now."""
    command = [os.environ["PROGRAM"], FOLDER, "--hub", HUB, *flags]
    for name, value in options._asdict().items():
        if value != Options._field_defaults[name]:
            command += ["--" + name.replace("_", "-"), str(value)]
    return subprocess.run(command, text=True, capture_output=True)


def run(airline, options=Options(), *flags):
    """Plans the airline, and lists its connections."""
    airline.write(FOLDER)
    return run_on_folder(options, "--connections", *flags)


def read_report(result, exit_code=0):
    assert result.returncode == exit_code, result.stderr
    sections = SECTIONS.fullmatch(result.stdout)
    assert sections, result.stdout
    *tables, stages, moved, flight_count, before, after = sections.groups()
    return Report(*map(read_table, tables), read_stages(stages), *map(int, (moved, flight_count, before, after)))


def read_table(text):
    """The first line is the headings, or "None"."""
    return text and [row.split() for row in text.split("\n")[1:]]


def read_stages(text):
    if text is None:
        return None
    stages = list(STAGE.finditer(text))
    assert text == ("".join(stage[0] for stage in stages) or "None\n"), text
    return [Stage(*map(int, stage.groups()[:6]), stage[7].split(", "), stage[8], stage[9]) for stage in stages]
