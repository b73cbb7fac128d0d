#!/usr/bin/env python3
"""Runs the built relay until its memory is full, and checks what it then answers and refuses."""
import random
import time
from concurrent.futures import ThreadPoolExecutor
from itertools import count, product

from relay import MAX_CELLS, Client, join, longest_cells, run_checks, wait_until

CELLS = " ".join(f"{cell}-{cell + 1}" for cell in range(MAX_CELLS))
SHORT = "error limit the relay is short of memory".split()
FIRST_INPUT = ["input", "0", "0", "60"] + ["4"] * MAX_CELLS


def short_but_for(run_name):
    return f"error limit the relay is short of memory, try: drop {run_name}".split()


class Run:
    def __init__(self, name):
        self.name, self.river, self.fields = name, Client(), Client()

    def close(self):
        self.river.close()
        self.fields.close()

    def has_left(self, onlooker):
        return all(onlooker.state(self.name, name) == "disconnected" for name in ["river", "fields"])


def fill(river_step=150, river_lines=("report 0 1000000",)):
    """Starts runs until the first refusal, and returns those before it and the one that got it."""
    runs = []
    for number in count():
        run = Run(f"r{number}")
        for client, line in [
            (run.river, f"join {run.name} river {river_step} 0-{MAX_CELLS}"),
            (run.fields, f"join {run.name} fields 60 {CELLS}"),
            *((run.river, line) for line in river_lines),
        ]:
            reply = client.ask(line)
            if reply[0] == "error":
                assert reply == SHORT, reply
                return runs, run
        runs.append(run)


def leave_and_drop(runs):
    for run in runs:
        run.close()
    onlooker, start = Client(), time.monotonic()
    wait_until("every model has left", lambda: all(run.has_left(onlooker) for run in runs))
    assert time.monotonic() - start < 3
    for run in runs:
        onlooker.drop(run.name)


def take_first_inputs(runs):
    """Returns the runs that were refused."""
    refused = []
    for run in runs:
        reply = run.fields.ask("take", 0)
        assert reply in [FIRST_INPUT, SHORT], reply[:20]
        assert run.fields.balance(run.name, "river")["delivered"] == (0 if reply == SHORT else 400_000)
        if reply == SHORT:
            refused.append(run)
    return refused


def first_takes():
    runs, _last = fill()
    refused = take_first_inputs(runs)
    assert runs[0] not in refused  # Takes go on for longer than reports.
    leave_and_drop(runs[:20])
    [run, *_] = [run for run in runs[20:] if run in refused]
    assert run.fields.ask("take", 0) == FIRST_INPUT


def leaving_after_first_takes():
    runs, last = fill()
    take_first_inputs(runs)
    run = runs[-1]
    run.fields.close()
    run.river.wait_for_state(run.name, "fields", "disconnected")
    run.fields = Client()
    assert run.fields.ask("resume", run.name, "fields")[0] == "resumed"
    assert run.fields.ask("take", 0) in [FIRST_INPUT, SHORT]
    last.close()
    leave_and_drop(runs)


def reports_are_refused_before_takes():
    runs, _last = fill()
    zeros = "0 " * MAX_CELLS
    for step in range(50):
        reply = runs[0].fields.ask("report", step, zeros)
        if reply[0] != "reported":
            break
    assert reply == SHORT
    assert runs[0].fields.ask("take", 0) == FIRST_INPUT


def the_run_to_drop():
    # A refused join gives its cells back, which may leave room for a report. Refused takes don't.
    runs, _last = fill()
    assert take_first_inputs(runs)
    river = runs[0].river
    assert river.ask("report 1 0") == SHORT
    for run in [runs[3], runs[1]]:
        run.close()
        wait_until(f"{run.name} has been left", lambda: run.has_left(river))
    assert river.ask("report 1 0") == short_but_for("r3")
    back = Client()
    assert back.ask("resume r3 river")[0] == "resumed"
    assert river.ask("report 1 0") == short_but_for("r1")


def takes_that_keep_no_more():
    # These can free the memory that reports took, so they're the last to be refused.
    river, fields = join("long", "river", 2000, ["0-1"]), join("long", "fields", 1, ["0-1"])
    river.report(0, [2000])
    for step in range(1000):
        fields.take(step)
    runs, _last = fill()
    assert take_first_inputs(runs)
    assert fields.take(1000) == [1]


def the_longest_join():
    runs, _last = fill()
    take_first_inputs(runs)
    late = Client()
    assert late.ask("join", "late", "river", 1, *longest_cells(MAX_CELLS, 999_000_000)) == SHORT
    assert late.state("late", "river") is None


def draw_request(rng, taken):
    """Returns a request of the fields, of any size, and how its answer begins."""
    width = rng.choice([1, 5, 10, 20, 40])
    return rng.choice([
        ("look 0", "levels 0 0 -9999.999"),
        (f"take {taken}", f"input {taken}"),
        ("report 0 " + f"{0:0{width}} " * MAX_CELLS, "reported 0"),
        ("gauge 0 " + f"{0:0{width}} " * MAX_CELLS, "gauged 0"),
        (f"join other river 1 {CELLS}", "error bad_request this connection already has a model"),
        ("status none" + " " * (width * MAX_CELLS), "error unknown"),
    ])


def ask_at_random(run):
    rng, taken, has_reported = random.Random(run.name), 0, False
    for _ in range(8):
        request, answer = draw_request(rng, taken)
        if has_reported and request.startswith(("report", "gauge")):
            continue
        reply = run.fields.ask(request)
        if reply != SHORT:
            assert " ".join(reply).startswith(answer), (request[:20], reply[:20])
            taken += reply[0] == "input"
            has_reported |= reply[0] == "reported"

    # Only what was answered has been carried out.
    assert run.fields.balance(run.name, "river")["delivered"] == taken * 10**17
    assert run.fields.listing("status", run.name)[1][2] == f"reported={60 * has_reported}"


def fill_with_large_replies():
    return fill(600, ["gauge 0 -9999.999", f"report 0 {10**18}"])


def any_requests_at_once():
    runs, _last = fill_with_large_replies()
    with ThreadPoolExecutor(len(runs)) as pool:
        list(pool.map(ask_at_random, runs))
    leave_and_drop(runs)


def replies_left_unread():
    # Each of these takes a megabyte until it's read, which is more in all than the relay has left.
    runs, _last = fill_with_large_replies()
    for run in runs:
        run.fields.send("look 0\n" * 7 + "look 0")
    time.sleep(3)
    leave_and_drop(runs[-1:])
    refusals = [SHORT, short_but_for(runs[-1].name)]  # It was there to drop for a moment.
    for run in runs[:-1]:
        for _ in range(8):
            reply = run.fields.read()
            assert reply in refusals or reply[3:] == ["-9999.999"] * MAX_CELLS, reply[:20]
    leave_and_drop(runs[:-1])


def leave_behind_reports(run, request, reports, closes_both_sides):
    # A close arrives behind what was sent before it, so the relay has to read ahead to see it.
    run.river.send(request + "".join(f"\nreport {step} 7" for step in range(1, reports + 1)))
    run.river.leave(closes_both_sides)
    run.fields.wait_for_state(run.name, "river", "disconnected")
    assert run.fields.balance(run.name, "river")["sent"] == 1_000_000


def one_leaving_while_held():
    runs, _last = fill()
    leave_behind_reports(runs[0], "take 0", 50_000, True)


def all_leaving_while_held():
    runs, _last = fill()

    def leave(run):
        rng = random.Random(run.name)
        request = rng.choice(["take 0", "look 0"])
        leave_behind_reports(run, request, rng.randrange(100_000), rng.choice([True, False]))

    with ThreadPoolExecutor(len(runs)) as pool:
        list(pool.map(leave, runs))
    leave_and_drop(runs)


def more_sent_ahead_than_memory_holds():
    runs, steps = 30, 600
    cells = longest_cells(1000, 0)
    volumes = " 1234567" * 1000
    requests = ("take 0\n" + "".join(f"report {step}{volumes}\n" for step in range(steps))).encode()
    rivers = [join(f"run{run}", "river", 1, cells) for run in range(runs)]
    fields = [join(f"run{run}", "fields", steps, cells) for run in range(runs)]
    with ThreadPoolExecutor(runs) as pool:
        sends = [pool.submit(river.socket.sendall, requests) for river in rivers]
        time.sleep(6)  # The rivers are held back, and the relay reads ahead each second.
        for client in fields:
            client.report(0, [0] * 1000)
            assert client.take(0) == [1234567 * steps] * 1000
        for send in sends:
            send.result()


def more_kept_than_memory_holds(cells):
    # One long report gives many inputs, so only those take up memory. Each run could keep 40 MB.
    runs = [f"kept{number}" for number in range(4)]
    rivers = [join(run, "river", 2000, [f"0-{2 * cells + 1}"]) for run in runs]
    fields = [join(run, "fields", 1, longest_cells(cells, 0)) for run in runs]
    for river in rivers:
        river.report(0, [2000 * cells])
    for step, client in product(range(1000), fields):
        reply = client.ask("take", step)
        if reply[:1] != ["input"]:
            break
    assert reply == SHORT

    # Dropping another run makes room.
    other = 1 if client is fields[0] else 0
    for name, leaver in [("river", rivers[other]), ("fields", fields[other])]:
        leaver.close()
        client.wait_for_state(runs[other], name, "disconnected")
    client.drop(runs[other])
    wait_until("there's room", lambda: client.ask("take", step)[4:] == ["1"] * cells)


def more_large_inputs_than_memory_holds():
    more_kept_than_memory_holds(MAX_CELLS)


def more_small_inputs_than_memory_holds():
    more_kept_than_memory_holds(5000)


def more_levels_than_memory_holds():
    runs, cells = [f"levels{number}" for number in range(3)], longest_cells(MAX_CELLS, 0)
    rivers = [join(run, "river", 1, cells) for run in runs]
    fields = [join(run, "fields", 1, cells) for run in runs]
    levels, zeros = "-9999.999 " * MAX_CELLS, "0 " * MAX_CELLS
    for step, river in product(range(50), rivers):
        reply = river.ask("gauge", step, levels)
        if reply[:1] == ["gauged"]:
            reply = river.ask("report", step, zeros)
        if reply[:1] != ["reported"]:
            break
    assert reply == SHORT
    for client in fields:
        assert client.look(step - 1) == client.look(0) == ["-9999.999"] * MAX_CELLS

    # A replay needs no room.
    river = Client()
    assert river.ask("resume", runs[0], "river", "force")[0] == "resumed"
    river.gauge(0, [levels])
    river.report(0, [zeros])


def more_connections_than_fit():
    # Half of 32 MiB has room for 16 connections.
    models = [join(f"run{number // 2}", f"model{number}", 1, ["0-1"]) for number in range(16)]
    refusal = Client().ask("join", "late", "river", 1, "0-1")
    assert " ".join(refusal) == "error limit the relay has no room for this connection"
    for model in models:
        model.report(0, [5])
    assert [model.take(0) for model in models] == [[5]] * 16


run_checks([first_takes], STET_MEMORY="256M")
run_checks([leaving_after_first_takes], STET_MEMORY="256M")
run_checks([leaving_after_first_takes], STET_MEMORY="512M")
for memory in ["128M", "256M", "512M"]:
    run_checks([the_run_to_drop], STET_MEMORY=memory)
run_checks([reports_are_refused_before_takes], STET_MEMORY="256M")
run_checks([takes_that_keep_no_more], STET_MEMORY="128M")
run_checks([the_longest_join], STET_MEMORY="256M")
run_checks([one_leaving_while_held], STET_MEMORY="256M")
run_checks([all_leaving_while_held], STET_MEMORY="256M")
for memory in ["32M", "64M", "256M"]:
    run_checks([any_requests_at_once], STET_MEMORY=memory)
    run_checks([replies_left_unread], STET_MEMORY=memory)
run_checks([more_sent_ahead_than_memory_holds], STET_MEMORY="128M")
run_checks([more_large_inputs_than_memory_holds], STET_MEMORY="128M")
run_checks([more_small_inputs_than_memory_holds], STET_MEMORY="128M")
run_checks([more_levels_than_memory_holds], STET_MEMORY="128M")
run_checks([more_connections_than_fit], STET_MEMORY="32M")
