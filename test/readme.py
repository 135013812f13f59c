#!/usr/bin/env python3
"""Runs the commands under README.md's "Trying it" and "Load-time limits", as they're written."""
import os
import re
import shutil
import subprocess
import textwrap
from pathlib import Path

project = Path(__file__).resolve().parent.parent


def blocks_under(heading):
    section = (project / "README.md").read_text().split(f"## {heading}")[1].split("\n## ")[0]
    return map(textwrap.dedent, re.findall(r"^    .*\n(?:\n*    .*\n)*", section, re.MULTILINE))


def run(commands, folder):
    shell = ["sh", "-euc", commands]
    return subprocess.run(shell, cwd=folder, check=True, stdout=subprocess.PIPE, text=True).stdout


planning, report, building = blocks_under("Trying it")

# The program is already built, so a copy of it stands in for the first command.
first, planning = planning.split("\n", 1)
assert first == "stet build -o tmp/discplan", first
os.mkdir("tmp")
shutil.copy(os.environ["PROGRAM"], "tmp/discplan")
shutil.copytree(project / "example", "example")

printed = run(planning, ".")
assert printed == report, printed

# `build` prints the plan's report, `list` the plan's list, and `replay` the plan's time.
listing = run("../tmp/discplan plan sizes.txt levels/*.txt --disc 8M --list", "example")
verdict = "The directory is sound, and each asset's copies are the same.\n"
printed = run(building, "example")
assert printed.startswith(report + listing + verdict), printed
forest = next(line for line in report.splitlines() if "forest" in line).split()
replayed = [line.split() for line in printed.removeprefix(report + listing + verdict).splitlines()]
assert replayed[1:] == [forest, ["total", *forest[1:]]], printed

assert Path("tmp/sword.wav").read_bytes() == Path("tmp/assets/sounds/sword.wav").read_bytes()
sectors = int(re.search(r"take (\d+) of", report)[1])
assert os.path.getsize("tmp/game.vol") == sectors * 2048 <= 8 << 20

limiting, limited_report = blocks_under("Load-time limits")
printed = run(limiting, "example")
assert printed == limited_report, printed
