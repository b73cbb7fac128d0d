#!/usr/bin/env python3
"""Runs the built relay with models that send far ahead, and read slowly or not at all.

The argument is how many seconds they read slowly for. slow/readers.sh passes seven minutes.
"""
import socket
import sys
import time
from concurrent.futures import ThreadPoolExecutor
from contextlib import suppress
from itertools import product
from pathlib import Path

from relay import PORT, Client, join, run_checks, wait_until

SLOW_SECONDS = int(sys.argv[1]) if sys.argv[1:] else 12
SOCKETS = Path("/proc/net/tcp")


def start_run(run, steps):
    river, fields = join(run, "river", steps, ["0-3"]), join(run, "fields", 1, ["0-1 1-2 2-3"])
    river.report(0, [3000 * steps])
    assert river.ask("finish", 1) == ["finished"]
    return river, fields


def input_for(step):
    return f"input {step} {step} {step + 1} 1000 1000 1000".split()


def takes(steps):
    return "\n".join(f"take {step}" for step in range(steps))


def reports_and_takes(steps):
    return "\n".join(f"report {step} 0 0 0\ntake {step}" for step in range(steps))


def relay_end(client):
    """Returns how many bytes wait at the relay's end, and whether the relay still has it open."""
    ports = [f"{PORT:04X}", f"{client.port:04X}"]
    for row in map(str.split, SOCKETS.read_text().splitlines()):
        if [row[1][-4:], row[2][-4:]] == ports:
            return int(row[4].split(":")[0], 16), row[9] != "0"
    return 0, False


def read_slowly(client, replies):
    deadline = time.monotonic() + SLOW_SECONDS
    for reply in replies:
        assert client.read() == reply
        if time.monotonic() < deadline:
            time.sleep(1)

            # Once a socket is closed, the system gives up on its bytes within minutes. Where it
            # shows that, there's no need to wait for it.
            if SOCKETS.exists():
                waiting, is_open = relay_end(client)
                assert is_open or not waiting, f"the relay closed with {waiting} bytes to send"


def taking_all_and_closing(steps):
    river, fields = start_run(f"closing{steps}", steps)
    fields.send(takes(steps))
    fields.socket.shutdown(socket.SHUT_WR)
    read_slowly(fields, map(input_for, range(steps)))
    assert fields.replies.read() == ""
    balance = Client().balance(f"closing{steps}", "river")
    assert (balance["sent"], balance["delivered"], balance["held"]) == (3000 * steps, 3000 * steps, 0)


def sending_over_4_mib_ahead():
    steps = 200_000
    river, fields = start_run("ahead", steps)
    fields.socket.settimeout(SLOW_SECONDS + 120)
    with ThreadPoolExecutor(1) as pool:
        sending = pool.submit(fields.send, reports_and_takes(steps))
        pairs = ([["reported", str(step)], input_for(step)] for step in range(steps))
        read_slowly(fields, (reply for pair in pairs for reply in pair))
        sending.result()
    assert fields.state("ahead", "fields") == "running"


def never_reading():
    steps = 200_000
    river, old = start_run("never", steps)
    old.socket.settimeout(3)
    with suppress(TimeoutError):
        old.send(reports_and_takes(steps))
    time.sleep(SLOW_SECONDS)
    assert river.state("never", "fields") == "running"

    fields, start = Client(), time.monotonic()
    resumed, _, take = fields.ask("resume", "never", "fields", "force")
    assert resumed == "resumed" and time.monotonic() - start < 2
    with suppress(ConnectionError):
        while old.socket.recv(1 << 20):
            pass

    taken = int(take.removeprefix("take="))
    balance = fields.balance("never", "river")
    assert 0 < taken < steps and balance["delivered"] == 3000 * taken
    assert fields.ask("take", taken - 1) == input_for(taken - 1)
    assert fields.balance("never", "river") == balance


# These inputs are more than a small buffer takes in, but the relay can write them all.
LAST_STEPS = 4000

# Each way in which a sound connection ends: what follows the takes, whether the model then closes
# its sending side, and how the relay's last line begins, if it has one.
ENDINGS = {
    "closing": ("", True, None),
    "closing_in_a_line": ("status", True, None),
    "closing_while_held": (f"take {LAST_STEPS}\n" + "report 0 7 7 7\n" * 50_000, True, None),
    "no_command": ("hello\n" + "report 0 7 7 7\n" * 50_000, False, "error bad_request"),
    "too_long": ("report 0" + " " * (5 << 20), False, "error limit"),
}


def end_with_inputs_unread(run, ending):
    rest, closes, _ = ENDINGS[ending]
    river, fields = join(run, "river", LAST_STEPS, ["0-3"]), Client(receive_buffer=30_000)
    assert fields.ask("join", run, "fields", 1, "0-1 1-2 2-3") == ["joined"]
    river.report(0, [3000 * LAST_STEPS])
    fields.send(takes(LAST_STEPS))
    fields.socket.sendall(rest.encode())
    if closes:
        fields.socket.shutdown(socket.SHUT_WR)
    river.wait_for_state(run, "fields", "disconnected")
    assert river.balance(run, "fields")["sent"] == 0
    return river, fields


def reading_after_the_end(ending, sequel):
    run = f"{ending}-{sequel}"
    river, fields = end_with_inputs_unread(run, ending)
    other = Client()
    if sequel == "resumed":
        assert other.ask("resume", run, "fields") == ["resumed", "report=0", f"take={LAST_STEPS}"]
    if sequel == "run_replaced":
        river.close()
        other.wait_for_state(run, "river", "disconnected")
        other.drop(run)
        namesakes = [join(run, name, 1, ["0-1"]) for name in ["river", "fields"]]
        assert other.ask("resume", run, "fields", "force") == ["resumed", "report=0", "take=0"]

    read_slowly(fields, map(input_for, range(LAST_STEPS)))
    if last_line := ENDINGS[ending][2]:
        assert fields.read()[:2] == last_line.split()
    assert fields.replies.read() == ""


def has_room_for(count):
    clients = [Client() for _ in range(count)]
    try:
        return all(client.ask("status", "none")[:2] == ["error", "unknown"] for client in clients)
    finally:
        for client in clients:
            client.close()


def giving_up_on_the_replies():
    # A connection keeps its place only while its replies can still be read. This relay has 16.
    for way in ["closes", "reads", "taken_over"]:
        runs = {ending: end_with_inputs_unread(f"{ending}-{way}", ending) for ending in ENDINGS}
        for ending, (river, fields) in runs.items():
            if way == "closes":
                fields.close()
            elif way == "reads":
                fields.replies.read()
            else:
                new = Client()
                assert new.ask("resume", f"{ending}-{way}", "fields", "force")[0] == "resumed"
                new.close()
            river.close()
        wait_until(f"there's room after each {way}", lambda: has_room_for(16))


def slow_readers():
    cases = [
        (taking_all_and_closing, 36_000),
        (taking_all_and_closing, 15_000),
        (sending_over_4_mib_ahead,),
        (never_reading,),
        *product([reading_after_the_end], ENDINGS, ["none", "resumed", "run_replaced"]),
    ]
    with ThreadPoolExecutor(len(cases)) as pool:
        for case in [pool.submit(*case) for case in cases]:
            case.result()


run_checks([slow_readers])
run_checks([giving_up_on_the_replies], STET_MEMORY="32M")
