#!/usr/bin/env python3
"""Two toy models, coupled through a relay: a flood wave tops a dike, and the fields drain back.

Each works out what flows out of it from the levels on both sides. So the fields fill only until
they're level with the river.

Usage: breach.py HOST PORT
"""
import socket
import sys
import threading

HOUR = 3600  # seconds
DURATION = 12 * HOUR
CREST = 2  # the height of the dike where it has given way, in meters
FIELD_WIDTH = 500  # meters, away from the dike

# Liters a second over each meter of dike, for each meter of difference in level. A level can be a
# whole step old, so one step's flow has to be well short of what would even the levels out.
CONDUCTANCE = 200


class Relay:
    """All that a model needs to talk to the relay."""

    def __init__(self):
        self.file = socket.create_connection((sys.argv[1], int(sys.argv[2]))).makefile("rw")

    def ask(self, *words):
        self.file.write(" ".join(map(str, words)) + "\n")
        self.file.flush()
        reply = self.file.readline()
        if not reply or reply.startswith("error"):
            raise RuntimeError(reply or "the relay closed the connection")
        return reply.split()

    def gauge(self, step, levels):
        self.ask("gauge", step, *("dry" if level is None else f"{level:.3f}" for level in levels))

    def look(self, step):
        """Gives None for a cell with no water beside it."""
        words = self.ask("look", step)[3:]
        return [None if word in ("dry", "none") else float(word) for word in words]

    def take(self, step):
        return [int(liters) for liters in self.ask("take", step)[4:]]


def outflows(levels, beyond, lengths, seconds):
    """The liters that leave each cell, where it's higher than the crest and the water beyond."""
    heads = [max(0, (own or 0) - max(CREST, other or 0)) for own, other in zip(levels, beyond)]
    return [int(CONDUCTANCE * head * length * seconds) for head, length in zip(heads, lengths)]


def river(relay):
    relay.ask("join", "breach", "river", 45, "0-400", "400-800")
    steps = DURATION // 45
    for step in range(steps):
        # The river rises from 1 m to 3 m, stays there for six hours, and falls again.
        hours = step * 45 / HOUR
        levels = [1 + max(0, min(hours, 2, 10 - hours))] * 2
        relay.gauge(step, levels)
        beyond = relay.look(step)
        relay.ask("report", step, *outflows(levels, beyond, [400, 400], 45))
        relay.take(step)  # A real model would add this water to its channel.
    relay.ask("finish", steps)


def fields(relay):
    relay.ask("join", "breach", "fields", 600, "0-250", "250-650", "650-800")
    lengths, stored = [250, 400, 150], [0, 0, 0]
    steps = DURATION // 600
    for step in range(steps):
        # The ground is at 0 m.
        levels = [
            liters / 1000 / (length * FIELD_WIDTH) if liters else None
            for liters, length in zip(stored, lengths)
        ]
        relay.gauge(step, levels)
        beyond = relay.look(step)
        drained = outflows(levels, beyond, lengths, 600)
        relay.ask("report", step, *drained)
        stored = [now - out + new for now, out, new in zip(stored, drained, relay.take(step))]
        if step * 600 % HOUR == 0:
            shown = " ".join(f"{level or 0:.2f}" for level in levels)
            print(f"at {step * 600 // HOUR:2} h the river is at {beyond[0]:.2f} m, the fields at {shown}")
    relay.ask("finish", steps)


def main():
    river_relay, fields_relay = Relay(), Relay()
    thread = threading.Thread(target=river, args=[river_relay])
    thread.start()
    fields(fields_relay)
    thread.join()

    print(*fields_relay.ask("status", "breach"))
    for line in iter(fields_relay.file.readline, "end\n"):
        print(line, end="")


main()
