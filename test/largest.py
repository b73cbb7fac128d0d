#!/usr/bin/env python3
"""Runs the built relay at its largest sizes, and with many runs at once."""
import random
from concurrent.futures import ThreadPoolExecutor

from relay import MAX_CELLS, Client, join, longest_cells, run_checks


def most_cells_with_a_full_backlog():
    # Each of the river's cells overlaps two of the fields' equally, apart from its first.
    river = join("big", "river", 1, longest_cells(MAX_CELLS, 999_000_000))
    fields = join("big", "fields", 1, longest_cells(MAX_CELLS, 999_000_001))
    volume = 10**18 // MAX_CELLS // 50
    for step in range(50):
        river.report(step, [volume] * MAX_CELLS)
    assert river.ask("report", 50, *[1] * MAX_CELLS)[:2] == ["error", "limit"]
    river.send("report", 50, *[0] * MAX_CELLS)
    expected = [volume * 3 // 2] + [volume] * (MAX_CELLS - 2) + [volume // 2]
    for step in range(50):
        assert fields.take(step) == expected
    assert river.read() == ["reported", "50"]
    balance = fields.balance("big", "river")
    assert balance["sent"] == balance["delivered"] == 10**18 and balance["held"] == 0


def one_cell_beside_the_most():
    one = join("fan", "one", 1, [f"0-{2 * MAX_CELLS + 1}"])
    many = join("fan", "many", 1, longest_cells(MAX_CELLS, 0))
    for step in range(1000):
        one.report(step, [300])
    many.report(0, [3] * MAX_CELLS)
    assert one.take(0) == [3 * MAX_CELLS]
    assert many.take(0) == [0] * MAX_CELLS
    assert many.balance("fan", "one")["rounding"] == 300


def the_most_kept_inputs():
    for cells, kept in [(MAX_CELLS, 50), (5000, 1000)]:
        run, steps = f"kept{cells}", kept + 10
        river = join(run, "river", 1, [f"0-{2 * cells + 1}"])
        fields = join(run, "fields", 1, longest_cells(cells, 0))
        for step in range(steps):
            river.report(step, [cells * (10**9 + step)])
            fields.take(step)
        balance = river.balance(run, "river")
        fields.close()
        river.wait_for_state(run, "fields", "disconnected")

        fields = Client()
        assert fields.ask("resume", run, "fields") == ["resumed", "report=0", f"take={steps}"]
        assert " ".join(fields.ask("take", 9)) == "error limit the oldest step that's still kept is 10"
        for step in range(10, steps):
            assert fields.take(step) == [10**9 + step] * cells
        assert river.balance(run, "river") == balance


def the_most_replays():
    # Kept whole, these runs' reports would be more than this relay's memory.
    for cells, kept in [(MAX_CELLS, 50), (5000, 1000), (5001, 999)]:
        run, steps = f"replay{cells}", kept + 10
        river = join(run, "river", 1, longest_cells(cells, 0))
        fields = join(run, "fields", 1, [f"0-{2 * cells + 1}"])
        others = " 1000000000" * (cells - 2)
        for step in range(steps):
            river.report(step, [others, step, 0])
            assert fields.take(step) == [10**9 * (cells - 2) + step]
        balance = fields.balance(run, "river")

        river = Client()
        assert river.ask("resume", run, "river", "force") == ["resumed", f"report={steps}", "take=0"]
        refusal = river.ask("report", 9, others, 9, 0)
        assert " ".join(refusal) == "error limit the oldest step that can be replayed is 10"
        for step in reversed(range(10, steps)):
            river.gauge(step, ["-9999.999 " * cells])
            river.report(step, [others, step, 0])
        assert river.ask("report", 10, others, 0, 10)[:2] == ["error", "exists"]
        assert river.ask("report", 10, f"{10**18} " * cells)[:2] == ["error", "exists"]
        assert fields.balance(run, "river") == balance


def most_cells_with_the_most_levels():
    # Each of the fields' cells overlaps two of the river's equally, apart from its last.
    river = join("levels", "river", 1, longest_cells(MAX_CELLS, 999_000_000))
    fields = join("levels", "fields", 1, longest_cells(MAX_CELLS, 999_000_001))
    for step in range(100):
        river.gauge(step, [f"-{9900 + step}.999", f"-{9900 + step}.996"] * (MAX_CELLS // 2))
        river.report(step, [0] * MAX_CELLS)
        if step < 50:
            fields.take(step)
    for step in [99, 0]:
        assert fields.look(step) == [f"-{9900 + step}.997"] * (MAX_CELLS - 1) + [f"-{9900 + step}.996"]
    fields.take(50)
    assert " ".join(fields.ask("look", 0)) == "error limit the oldest step that's still kept is 1"


def levels_between_one_cell_and_the_most():
    # Kept on the larger model's cells, either's gauges would be more than this relay's memory.
    one = join("fan", "one", 1, [f"0-{2 * MAX_CELLS + 1}"])
    many = join("fan", "many", 1, longest_cells(MAX_CELLS, 0))
    zeros = " ".join(["0"] * MAX_CELLS)
    for step in range(200):
        one.gauge(step, [step])
        one.report(step, [0])
        many.gauge(step, [f"{step} dry " * (MAX_CELLS // 2)])
        many.report(step, [zeros])
        one.take(step)
    for step in [0, 199]:
        assert one.look(step) == [str(step)] and many.look(step) == [str(step)] * MAX_CELLS


def levels_that_nobody_looks_at():
    # All of these gauges would be more than this relay's memory, whichever step is the longer.
    cells, steps = longest_cells(500, 0), 12_000
    ones = " ".join(["1"] * len(cells))
    for run, fields_step in [("level", 1), ("long", steps)]:
        river, fields = join(run, "river", 1, cells), join(run, "fields", fields_step, cells)
        for step in range(steps):
            river.gauge(step, [ones])
            river.report(step, [ones])
            if fields_step == 1:
                assert fields.ask("take", step)[0] == "input"


def beyond_the_limits():
    client = Client()
    assert client.ask("join", "r", "m", 1, *longest_cells(MAX_CELLS + 1, 0))[:2] == ["error", "limit"]
    assert client.ask("report", 0, "1 " * 2_000_000)[:2] == ["error", "bad_request"]
    assert client.ask("report", 0, "1 " * 2_100_000)[:2] == ["error", "limit"]
    assert client.read() == []


def many_runs_at_once():
    runs, duration = 50, 2100

    def simulate(number):
        run, is_river = f"run{number // 2}", number % 2 == 0
        name, step, width = ("river", 7, 100) if is_river else ("fields", 30, 70)
        cells = [f"{start}-{start + width}" for start in range(0, 700, width)]
        client = join(run, name, step, cells)
        rng = random.Random(number)
        sent = received = 0
        for index in range(duration // step):
            liters = [rng.randrange(1000) for _ in cells]
            sent += sum(liters)
            # The fields' report covers the river's next steps, so only the river takes first.
            if is_river:
                received += sum(client.take(index))
            client.report(index, liters)
            if not is_river and index > 0:
                received += sum(client.take(index - 1))
        if not is_river:
            received += sum(client.take(duration // step - 1))
        return sent, received

    with ThreadPoolExecutor(2 * runs) as pool:
        totals = list(pool.map(simulate, range(2 * runs)))
    onlooker = Client()
    for number, (sent, _) in enumerate(totals):
        balance = onlooker.balance(f"run{number // 2}", "fields" if number % 2 else "river")
        received = totals[number ^ 1][1]
        assert balance["sent"] == sent and balance["delivered"] == received
        assert balance["held"] == balance["rounding"] == sent - received < 16


run_checks([
    most_cells_with_a_full_backlog,
    one_cell_beside_the_most,
    the_most_kept_inputs,
    beyond_the_limits,
    many_runs_at_once,
])
run_checks([the_most_replays], STET_MEMORY="96M")
run_checks([most_cells_with_the_most_levels])
run_checks([levels_between_one_cell_and_the_most], STET_MEMORY="128M")
run_checks([levels_that_nobody_looks_at], STET_MEMORY="48M")
