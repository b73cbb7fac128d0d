#!/usr/bin/env python3
"""Runs the built relay with models that are taken over while their old connections are open."""
import time
from concurrent.futures import ThreadPoolExecutor
from contextlib import suppress

from relay import MAX_CELLS, Client, join, run_checks, wait_until


def taking_over_from_a_dead_model():
    # Its close is stuck behind more reports than the relay reads ahead.
    river = join("dead", "river", 60, [f"{i}-{i + 1}" for i in range(MAX_CELLS)])
    fields = join("dead", "fields", 60, [f"0-{MAX_CELLS}"])
    river.send("take", 0)
    river.socket.settimeout(3)
    with suppress(TimeoutError):
        for step in range(1000):
            river.send("report", step, *[1000] * MAX_CELLS)
    river.close()

    river, start = Client(), time.monotonic()
    assert river.ask("resume", "dead", "river")[:2] == ["error", "in_use"]
    reply = river.ask("resume", "dead", "river", "force")
    assert reply == ["resumed", "report=0", "take=0"], reply
    assert time.monotonic() - start < 2
    assert fields.balance("dead", "river")["sent"] == 0
    fields.send("take", 0)
    river.wait_for_state("dead", "fields", "waiting_for_input")
    river.report(0, [1] * MAX_CELLS)
    assert fields.read() == ["input", "0", "0", "60", str(MAX_CELLS)]


def taking_over_from_a_busy_model():
    # On a real socket, the old connection is partway through its requests when it's replaced.
    def send_ahead(client, step):
        with suppress(ConnectionError):
            client.send("".join(f"report {later} 1\n" for later in range(step, step + 20_000)))
            while client.read():
                pass

    river, step = join("busy", "river", 0.001, ["0-1"]), 0
    fields = join("busy", "fields", 1_000_000, ["0-1"])
    with ThreadPoolExecutor(1) as pool:
        for _ in range(30):
            sending = pool.submit(send_ahead, river, step)
            wait_until("it's under way", lambda: fields.balance("busy", "river")["sent"] > step)
            river = Client()
            reply = river.ask("resume", "busy", "river", "force")
            sending.result()
            step = fields.balance("busy", "river")["sent"]
            assert reply == ["resumed", f"report={step}", "take=0"], reply
            assert fields.state("busy", "river") == "running"


def taking_over_from_a_model_that_only_asks():
    # A `status` or a `drop` needs no model, but the old connection's are dropped all the same.
    def ask_ahead(client):
        lines = []
        with suppress(ConnectionError):
            while line := client.read():
                lines.append(line)
        return lines

    river, fields = join("asks", "river", 1, ["0-1"]), join("asks", "fields", 1, ["0-1"])
    with ThreadPoolExecutor(1) as pool:
        for step in range(30):
            old, river = river, Client()
            replies = pool.submit(ask_ahead, old)
            old.send("status asks\n" * 2000 + "status asks")
            river.send(f"resume asks river force\nreport {step} 1")
            assert not any(f"sent={step + 1}" in line for line in replies.result(10))
            assert river.read()[0] == "resumed" and river.read() == ["reported", str(step)]
    assert fields.take(0) == [1]


run_checks([
    taking_over_from_a_dead_model,
    taking_over_from_a_busy_model,
    taking_over_from_a_model_that_only_asks,
])
