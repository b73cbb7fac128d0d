#!/usr/bin/env python3
"""Runs the example models against the built relay."""
import os
import subprocess
import sys
from pathlib import Path

EXAMPLE = Path(__file__).resolve().parent.parent / "examples" / "breach.py"
PORT = os.environ["PORT"]

command = [os.environ["PROGRAM"], "--listen", f"127.0.0.1:{PORT}"]
with subprocess.Popen(command, stdout=subprocess.PIPE) as relay:
    try:
        assert relay.stdout.readline().startswith(b"listening")
        example = [sys.executable, EXAMPLE, "127.0.0.1", PORT]
        printed = subprocess.check_output(example, text=True, timeout=60)
    finally:
        relay.terminate()

# The fields fill to the river's 3 m and no higher, and then drain toward the crest at 2 m.
hours = [line.split()[-3:] for line in printed.splitlines() if line.startswith("at ")]
for cell in zip(*hours):
    levels = [float(level) for level in cell]
    assert levels[0] == 0 and max(levels) == 3 and 2 <= levels[-1] < 2.2, printed
assert len(hours) == 12 and printed.count("state=finished") == 2, printed
