#!/usr/bin/env python3
"""Runs README.md's examples against the built relay."""
import re
import subprocess
import sys
from collections import defaultdict
from pathlib import Path

from relay import PORT, Client, run_checks

PROJECT = Path(__file__).resolve().parent.parent
README = (PROJECT / "README.md").read_text()


def the_toy_models():
    example = [sys.executable, PROJECT / "examples" / "breach.py", "127.0.0.1", str(PORT)]
    printed = subprocess.check_output(example, text=True, timeout=60)

    # The fields fill to the river's 3 m and no higher, and then drain toward the crest at 2 m.
    hours = [line.split()[-3:] for line in printed.splitlines() if line.startswith("at ")]
    for cell in zip(*hours):
        levels = [float(level) for level in cell]
        assert levels[0] == 0 and max(levels) == 3 and 2 <= levels[-1] < 2.2, printed
    assert len(hours) == 12 and printed.count("state=finished") == 2, printed
    assert printed.splitlines()[-2:] == re.findall(r"^    (flow .*)", README, re.MULTILINE), printed


def the_transcripts():
    terminals = defaultdict(Client)
    for name, direction, line in re.findall(r"^    (\w+)([<>]) +(.*)", README, re.MULTILINE):
        if direction == ">":
            terminals[name].send(line)
        else:
            assert terminals[name].read() == line.split(), line
    assert list(terminals) == ["river", "fields", "again"]


run_checks([the_toy_models, the_transcripts])
