#!/bin/sh
# Runs test/readers.py with models that read slowly for seven minutes. Run `stet build` first.
cd "$(dirname "$0")/.." || exit
PROGRAM=${PROGRAM:-tmp/main} PORT=${PORT:-9000} exec test/readers.py 420
