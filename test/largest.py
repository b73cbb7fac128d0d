#!/usr/bin/env python3
"""Runs the built relay at its largest sizes, and with many runs at once."""
import random
import time
from concurrent.futures import ThreadPoolExecutor
from contextlib import suppress
from itertools import product

from relay import MAX_CELLS, Client, join, longest_cells, run_checks, wait_until


def most_cells_with_a_full_backlog():
    # Each of the river's cells overlaps two of the fields' equally, apart from its first.
    river = join("big", "river", 1, longest_cells(MAX_CELLS, 999_000_000))
    fields = join("big", "fields", 1, longest_cells(MAX_CELLS, 999_000_001))
    volume = 10**18 // MAX_CELLS // 50
    for step in range(50):
        river.report(step, [volume] * MAX_CELLS)
    assert river.ask("report", 50, *[1] * MAX_CELLS)[:2] == ["error", "limit"]
    river.send("report", 50, *[0] * MAX_CELLS)
    expected = [volume * 3 // 2] + [volume] * (MAX_CELLS - 2) + [volume // 2]
    for step in range(50):
        assert fields.take(step) == expected
    assert river.read() == ["reported", "50"]
    balance = fields.balance("big", "river")
    assert balance["sent"] == balance["delivered"] == 10**18 and balance["held"] == 0


def one_cell_beside_the_most():
    one = join("fan", "one", 1, [f"0-{2 * MAX_CELLS + 1}"])
    many = join("fan", "many", 1, longest_cells(MAX_CELLS, 0))
    for step in range(1000):
        one.report(step, [300])
    many.report(0, [3] * MAX_CELLS)
    assert one.take(0) == [3 * MAX_CELLS]
    assert many.take(0) == [0] * MAX_CELLS
    assert many.balance("fan", "one")["rounding"] == 300


def the_most_kept_inputs():
    for cells, kept in [(MAX_CELLS, 50), (5000, 1000)]:
        run, steps = f"kept{cells}", kept + 10
        river = join(run, "river", 1, [f"0-{2 * cells + 1}"])
        fields = join(run, "fields", 1, longest_cells(cells, 0))
        for step in range(steps):
            river.report(step, [cells * (10**9 + step)])
            fields.take(step)
        balance = river.balance(run, "river")
        fields.close()
        river.wait_for_state(run, "fields", "disconnected")

        fields = Client()
        assert fields.ask("resume", run, "fields") == ["resumed", "report=0", f"take={steps}"]
        assert " ".join(fields.ask("take", 9)) == "error limit the oldest step that's still kept is 10"
        for step in range(10, steps):
            assert fields.take(step) == [10**9 + step] * cells
        assert river.balance(run, "river") == balance


def the_most_replays():
    # Kept whole, these runs' reports would be more than this relay's memory.
    for cells, kept in [(MAX_CELLS, 50), (5000, 1000), (5001, 999)]:
        run, steps = f"replay{cells}", kept + 10
        river = join(run, "river", 1, longest_cells(cells, 0))
        fields = join(run, "fields", 1, [f"0-{2 * cells + 1}"])
        others = " 1000000000" * (cells - 2)
        for step in range(steps):
            river.report(step, [others, step, 0])
            assert fields.take(step) == [10**9 * (cells - 2) + step]
        balance = fields.balance(run, "river")

        river = Client()
        assert river.ask("resume", run, "river", "force") == ["resumed", f"report={steps}", "take=0"]
        refusal = river.ask("report", 9, others, 9, 0)
        assert " ".join(refusal) == "error limit the oldest step that can be replayed is 10"
        for step in reversed(range(10, steps)):
            river.gauge(step, ["-9999.999 " * cells])
            river.report(step, [others, step, 0])
        assert river.ask("report", 10, others, 0, 10)[:2] == ["error", "exists"]
        assert river.ask("report", 10, f"{10**18} " * cells)[:2] == ["error", "exists"]
        assert fields.balance(run, "river") == balance


def most_cells_with_the_most_levels():
    # Each of the fields' cells overlaps two of the river's equally, apart from its last.
    river = join("levels", "river", 1, longest_cells(MAX_CELLS, 999_000_000))
    fields = join("levels", "fields", 1, longest_cells(MAX_CELLS, 999_000_001))
    for step in range(100):
        river.gauge(step, [f"-{9900 + step}.999", f"-{9900 + step}.996"] * (MAX_CELLS // 2))
        river.report(step, [0] * MAX_CELLS)
        if step < 50:
            fields.take(step)
    for step in [99, 0]:
        assert fields.look(step) == [f"-{9900 + step}.997"] * (MAX_CELLS - 1) + [f"-{9900 + step}.996"]
    fields.take(50)
    assert " ".join(fields.ask("look", 0)) == "error limit the oldest step that's still kept is 1"


def levels_between_one_cell_and_the_most():
    # Kept on the larger model's cells, either's gauges would be more than this relay's memory.
    one = join("fan", "one", 1, [f"0-{2 * MAX_CELLS + 1}"])
    many = join("fan", "many", 1, longest_cells(MAX_CELLS, 0))
    zeros = " ".join(["0"] * MAX_CELLS)
    for step in range(200):
        one.gauge(step, [step])
        one.report(step, [0])
        many.gauge(step, [f"{step} dry " * (MAX_CELLS // 2)])
        many.report(step, [zeros])
        one.take(step)
    for step in [0, 199]:
        assert one.look(step) == [str(step)] and many.look(step) == [str(step)] * MAX_CELLS


def levels_that_nobody_looks_at():
    # All of these gauges would be more than this relay's memory, whichever step is the longer.
    cells, steps = longest_cells(500, 0), 12_000
    ones = " ".join(["1"] * len(cells))
    for run, fields_step in [("level", 1), ("long", steps)]:
        river, fields = join(run, "river", 1, cells), join(run, "fields", fields_step, cells)
        for step in range(steps):
            river.gauge(step, [ones])
            river.report(step, [ones])
            if fields_step == 1:
                assert fields.ask("take", step)[0] == "input"


def beyond_the_limits():
    client = Client()
    assert client.ask("join", "r", "m", 1, *longest_cells(MAX_CELLS + 1, 0))[:2] == ["error", "limit"]
    assert client.ask("report", 0, "1 " * 2_000_000)[:2] == ["error", "bad_request"]
    assert client.ask("report", 0, "1 " * 2_100_000)[:2] == ["error", "limit"]
    assert client.read() == []


def leave_while_held(need, steps_ahead, closes_both_sides):
    run = f"{need}-{steps_ahead}-{closes_both_sides}"
    cells = longest_cells(1000, 0)
    fields, onlooker = join(run, "fields", 1, cells), Client()
    river = None if need == "partner" else join(run, "river", 1, cells)
    reported = 1000 if need == "room" else 0
    for step in range(reported):
        fields.report(step, [0] * 1000)
    if need == "input":
        fields.send("take", 0)
    for step in range(reported, reported + 1 + steps_ahead):
        fields.send("report", step, *[1234567] * 1000)
    onlooker.wait_for_state(run, "fields", f"waiting_for_{need}")

    fields.leave(closes_both_sides)
    gone = "disconnected" if river else None  # A run with no partner is forgotten.
    onlooker.wait_for_state(run, "fields", gone)
    if river:
        river.report(0, [0] * 1000)
        assert onlooker.ask("resume", run, "fields") == ["resumed", f"report={reported}", "take=0"]
        assert onlooker.balance(run, "fields")["sent"] == 0


def leaving_with_reports_on_the_way():
    # A close arrives behind what was sent before it, which only a real socket shows.
    # 500 of these reports are just under 4 MiB.
    cases = list(product(["partner", "input", "room"], [0, 100, 500], [True, False]))
    with ThreadPoolExecutor(len(cases)) as pool:
        list(pool.map(lambda case: leave_while_held(*case), cases))


def taking_over_from_a_dead_model():
    # Its close is stuck behind more reports than the relay reads ahead.
    river = join("dead", "river", 60, [f"{i}-{i + 1}" for i in range(MAX_CELLS)])
    fields = join("dead", "fields", 60, [f"0-{MAX_CELLS}"])
    river.send("take", 0)
    river.socket.settimeout(3)
    with suppress(TimeoutError):
        for step in range(1000):
            river.send("report", step, *[1000] * MAX_CELLS)
    river.close()

    river, start = Client(), time.monotonic()
    assert river.ask("resume", "dead", "river")[:2] == ["error", "in_use"]
    reply = river.ask("resume", "dead", "river", "force")
    assert reply == ["resumed", "report=0", "take=0"], reply
    assert time.monotonic() - start < 2
    assert fields.balance("dead", "river")["sent"] == 0
    fields.send("take", 0)
    river.wait_for_state("dead", "fields", "waiting_for_input")
    river.report(0, [1] * MAX_CELLS)
    assert fields.read() == ["input", "0", "0", "60", str(MAX_CELLS)]


def taking_over_from_a_busy_model():
    # On a real socket, the old connection is partway through its requests when it's replaced.
    def send_ahead(client, step):
        with suppress(ConnectionError):
            client.send("".join(f"report {later} 1\n" for later in range(step, step + 20_000)))
            while client.read():
                pass

    river, step = join("busy", "river", 0.001, ["0-1"]), 0
    fields = join("busy", "fields", 1_000_000, ["0-1"])
    with ThreadPoolExecutor(1) as pool:
        for _ in range(30):
            sending = pool.submit(send_ahead, river, step)
            wait_until("it's under way", lambda: fields.balance("busy", "river")["sent"] > step)
            river = Client()
            reply = river.ask("resume", "busy", "river", "force")
            sending.result()
            step = fields.balance("busy", "river")["sent"]
            assert reply == ["resumed", f"report={step}", "take=0"], reply
            assert fields.state("busy", "river") == "running"


def taking_over_from_a_model_that_only_asks():
    # A `status` or a `drop` needs no model, but the old connection's are dropped all the same.
    def ask_ahead(client):
        lines = []
        with suppress(ConnectionError):
            while line := client.read():
                lines.append(line)
        return lines

    river, fields = join("asks", "river", 1, ["0-1"]), join("asks", "fields", 1, ["0-1"])
    with ThreadPoolExecutor(1) as pool:
        for step in range(30):
            old, river = river, Client()
            replies = pool.submit(ask_ahead, old)
            old.send("status asks\n" * 2000 + "status asks")
            river.send(f"resume asks river force\nreport {step} 1")
            assert not any(f"sent={step + 1}" in line for line in replies.result(10))
            assert river.read()[0] == "resumed" and river.read() == ["reported", str(step)]
    assert fields.take(0) == [1]


def many_runs_at_once():
    runs, duration = 50, 2100

    def simulate(number):
        run, is_river = f"run{number // 2}", number % 2 == 0
        name, step, width = ("river", 7, 100) if is_river else ("fields", 30, 70)
        cells = [f"{start}-{start + width}" for start in range(0, 700, width)]
        client = join(run, name, step, cells)
        rng = random.Random(number)
        sent = received = 0
        for index in range(duration // step):
            liters = [rng.randrange(1000) for _ in cells]
            sent += sum(liters)
            # The fields' report covers the river's next steps, so only the river takes first.
            if is_river:
                received += sum(client.take(index))
            client.report(index, liters)
            if not is_river and index > 0:
                received += sum(client.take(index - 1))
        if not is_river:
            received += sum(client.take(duration // step - 1))
        return sent, received

    with ThreadPoolExecutor(2 * runs) as pool:
        totals = list(pool.map(simulate, range(2 * runs)))
    onlooker = Client()
    for number, (sent, _) in enumerate(totals):
        balance = onlooker.balance(f"run{number // 2}", "fields" if number % 2 else "river")
        received = totals[number ^ 1][1]
        assert balance["sent"] == sent and balance["delivered"] == received
        assert balance["held"] == balance["rounding"] == sent - received < 16


def more_sent_ahead_than_memory_holds():
    runs, steps = 30, 600
    cells = longest_cells(1000, 0)
    volumes = " 1234567" * 1000
    requests = ("take 0\n" + "".join(f"report {step}{volumes}\n" for step in range(steps))).encode()
    rivers = [join(f"run{run}", "river", 1, cells) for run in range(runs)]
    fields = [join(f"run{run}", "fields", steps, cells) for run in range(runs)]
    with ThreadPoolExecutor(runs) as pool:
        sends = [pool.submit(river.socket.sendall, requests) for river in rivers]
        time.sleep(6)  # The rivers are held back, and the relay reads ahead each second.
        for client in fields:
            client.report(0, [0] * 1000)
            assert client.take(0) == [1234567 * steps] * 1000
        for send in sends:
            send.result()


def more_kept_than_memory_holds(cells):
    # One long report gives many inputs, so only those take up memory. Each run could keep 40 MB.
    runs = [f"kept{number}" for number in range(4)]
    rivers = [join(run, "river", 2000, [f"0-{2 * cells + 1}"]) for run in runs]
    fields = [join(run, "fields", 1, longest_cells(cells, 0)) for run in runs]
    for river in rivers:
        river.report(0, [2000 * cells])
    for step, client in product(range(1000), fields):
        reply = client.ask("take", step)
        if reply[:1] != ["input"]:
            break
    assert " ".join(reply) == "error limit the relay is short of memory"

    # Dropping another run makes room.
    other = 1 if client is fields[0] else 0
    for name, leaver in [("river", rivers[other]), ("fields", fields[other])]:
        leaver.close()
        client.wait_for_state(runs[other], name, "disconnected")
    client.drop(runs[other])
    wait_until("there's room", lambda: client.ask("take", step)[4:] == ["1"] * cells)


def more_large_inputs_than_memory_holds():
    more_kept_than_memory_holds(MAX_CELLS)


def more_small_inputs_than_memory_holds():
    more_kept_than_memory_holds(5000)


def more_levels_than_memory_holds():
    runs, cells = [f"levels{number}" for number in range(3)], longest_cells(MAX_CELLS, 0)
    rivers = [join(run, "river", 1, cells) for run in runs]
    fields = [join(run, "fields", 1, cells) for run in runs]
    levels, zeros = "-9999.999 " * MAX_CELLS, "0 " * MAX_CELLS
    for step, river in product(range(50), rivers):
        reply = river.ask("gauge", step, levels)
        if reply[:1] == ["gauged"]:
            reply = river.ask("report", step, zeros)
        if reply[:1] != ["reported"]:
            break
    assert " ".join(reply) == "error limit the relay is short of memory"
    for client in fields:
        assert client.look(step - 1) == client.look(0) == ["-9999.999"] * MAX_CELLS

    # A replay needs no room.
    river = Client()
    assert river.ask("resume", runs[0], "river", "force")[0] == "resumed"
    river.gauge(0, [levels])
    river.report(0, [zeros])


def more_connections_than_fit():
    # Half of 32 MiB has room for 16 connections.
    models = [join(f"run{number // 2}", f"model{number}", 1, ["0-1"]) for number in range(16)]
    refusal = Client().ask("join", "late", "river", 1, "0-1")
    assert " ".join(refusal) == "error limit the relay has no room for this connection"
    for model in models:
        model.report(0, [5])
    assert [model.take(0) for model in models] == [[5]] * 16


run_checks([
    most_cells_with_a_full_backlog,
    one_cell_beside_the_most,
    the_most_kept_inputs,
    beyond_the_limits,
    many_runs_at_once,
])
run_checks([
    leaving_with_reports_on_the_way,
    taking_over_from_a_dead_model,
    taking_over_from_a_busy_model,
    taking_over_from_a_model_that_only_asks,
])
run_checks([the_most_replays], STET_MEMORY="96M")
run_checks([most_cells_with_the_most_levels])
run_checks([levels_between_one_cell_and_the_most], STET_MEMORY="128M")
run_checks([levels_that_nobody_looks_at], STET_MEMORY="48M")
run_checks([more_sent_ahead_than_memory_holds], STET_MEMORY="128M")
run_checks([more_large_inputs_than_memory_holds], STET_MEMORY="128M")
run_checks([more_small_inputs_than_memory_holds], STET_MEMORY="128M")
run_checks([more_levels_than_memory_holds], STET_MEMORY="128M")
run_checks([more_connections_than_fit], STET_MEMORY="32M")
