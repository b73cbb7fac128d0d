#!/usr/bin/env python3
"""Runs the example models against the built relay."""
import subprocess
import sys
from pathlib import Path

from relay import PORT, running_relay

EXAMPLE = Path(__file__).resolve().parent.parent / "examples" / "breach.py"

with running_relay():
    example = [sys.executable, EXAMPLE, "127.0.0.1", str(PORT)]
    printed = subprocess.check_output(example, text=True, timeout=60)

# The fields fill to the river's 3 m and no higher, and then drain toward the crest at 2 m.
hours = [line.split()[-3:] for line in printed.splitlines() if line.startswith("at ")]
for cell in zip(*hours):
    levels = [float(level) for level in cell]
    assert levels[0] == 0 and max(levels) == 3 and 2 <= levels[-1] < 2.2, printed
assert len(hours) == 12 and printed.count("state=finished") == 2, printed
