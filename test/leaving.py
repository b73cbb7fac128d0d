#!/usr/bin/env python3
"""Runs the built relay with models that leave while they're held back."""
from concurrent.futures import ThreadPoolExecutor
from itertools import product

from relay import Client, join, longest_cells, run_checks


def leave_while_held(need, steps_ahead, closes_both_sides):
    run = f"{need}-{steps_ahead}-{closes_both_sides}"
    cells = longest_cells(1000, 0)
    fields, onlooker = join(run, "fields", 1, cells), Client()
    river = None if need == "partner" else join(run, "river", 1, cells)
    reported = 1000 if need == "room" else 0
    for step in range(reported):
        fields.report(step, [0] * 1000)
    if need == "input":
        fields.send("take", 0)
    for step in range(reported, reported + 1 + steps_ahead):
        fields.send("report", step, *[1234567] * 1000)
    onlooker.wait_for_state(run, "fields", f"waiting_for_{need}")

    fields.leave(closes_both_sides)
    gone = "disconnected" if river else None  # A run with no partner is forgotten.
    onlooker.wait_for_state(run, "fields", gone)
    if river:
        river.report(0, [0] * 1000)
        assert onlooker.ask("resume", run, "fields") == ["resumed", f"report={reported}", "take=0"]
        assert onlooker.balance(run, "fields")["sent"] == 0


def leaving_with_reports_on_the_way():
    # A close arrives behind what was sent before it, which only a real socket shows.
    # 500 of these reports are just under 4 MiB.
    cases = list(product(["partner", "input", "room"], [0, 100, 500], [True, False]))
    with ThreadPoolExecutor(len(cases)) as pool:
        list(pool.map(lambda case: leave_while_held(*case), cases))


run_checks([leaving_with_reports_on_the_way])
