#!/usr/bin/env python3
"""Two toy models, coupled through a relay: a flood wave tops a dike, and the fields drain back.

Usage: breach.py HOST PORT
"""
import socket
import sys
import threading

DURATION = 3600  # seconds


class Relay:
    """All that a model needs to talk to the relay."""

    def __init__(self):
        self.file = socket.create_connection((sys.argv[1], int(sys.argv[2]))).makefile("rw")

    def ask(self, *words):
        self.file.write(" ".join(map(str, words)) + "\n")
        self.file.flush()
        reply = self.file.readline()
        if not reply or reply.startswith("error"):
            raise RuntimeError(reply or "the relay closed the connection")
        return reply.split()

    def take(self, step):
        return [int(liters) for liters in self.ask("take", step)[4:]]


def river(relay):
    relay.ask("join", "breach", "river", 45, "0-400", "400-800")
    steps = DURATION // 45
    for step in range(steps):
        crest = max(0, 20 - abs(step - 25))
        relay.ask("report", step, 1000 * crest, 370 * crest)
        relay.take(step)  # A real model would add this water to its channel.
    relay.ask("finish", steps)


def fields(relay):
    relay.ask("join", "breach", "fields", 600, "0-250", "250-650", "650-800")
    stored = [0, 0, 0]
    steps = DURATION // 600
    for step in range(steps):
        # A model reports before it takes, so this drains from what the fields had already.
        drained = [liters // 10 for liters in stored]
        relay.ask("report", step, *drained)
        stored = [now - out + new for now, out, new in zip(stored, drained, relay.take(step))]
        print(f"after {(step + 1) * 600:4} s the fields hold {stored} liters")
    relay.ask("finish", steps)


def main():
    river_relay, fields_relay = Relay(), Relay()
    thread = threading.Thread(target=river, args=[river_relay])
    thread.start()
    fields(fields_relay)
    thread.join()

    print(*fields_relay.ask("status", "breach"))
    for line in iter(fields_relay.file.readline, "end\n"):
        print(line, end="")


main()
