"""What the scripts share: a client, and a way to start the built relay."""
import os
import socket
import subprocess
import time
from contextlib import contextmanager

PORT = int(os.environ["PORT"])
MAX_CELLS = 100_000


class Client:
    def __init__(self, receive_buffer=None):
        self.socket = socket.socket()
        self.socket.settimeout(120)
        if receive_buffer:
            self.socket.setsockopt(socket.SOL_SOCKET, socket.SO_RCVBUF, receive_buffer)
        self.socket.connect(("127.0.0.1", PORT))
        self.replies = self.socket.makefile()
        self.port = self.socket.getsockname()[1]

    def send(self, *words):
        self.socket.sendall((" ".join(map(str, words)) + "\n").encode())

    def read(self):
        return self.replies.readline().split()

    def ask(self, *words):
        self.send(*words)
        return self.read()

    def report(self, step, liters):
        assert self.ask("report", step, *liters) == ["reported", str(step)]

    def take(self, step):
        reply = self.ask("take", step)
        assert reply[:2] == ["input", str(step)], reply[:20]
        return [int(word) for word in reply[4:]]

    def gauge(self, step, levels):
        assert self.ask("gauge", step, *levels) == ["gauged", str(step)]

    def look(self, step):
        reply = self.ask("look", step)
        assert reply[:2] == ["levels", str(step)], reply[:20]
        return reply[3:]

    def close(self):
        self.replies.close()
        self.socket.close()

    def leave(self, closes_both_sides):
        if closes_both_sides:
            self.close()
        else:
            self.socket.shutdown(socket.SHUT_WR)

    def listing(self, command, run):
        """Returns the lines of a `status` or a `drop`, or None if there's no such run."""
        first = self.ask(command, run)
        if first[:2] == ["error", "unknown"]:
            return None
        assert first[0] == "model", first
        return [first, *iter(self.read, ["end"])]

    def drop(self, run):
        assert len(self.listing("drop", run)) == 4

    def state(self, run, name):
        """Returns None if there's no such run."""
        lines = self.listing("status", run)
        if lines is None:
            return None
        [line] = [line for line in lines if line[:2] == ["model", name]]
        return line[-1].removeprefix("state=")

    def wait_for_state(self, run, name, state):
        wait_until(f"{name} of {run} is {state}", lambda: self.state(run, name) == state)

    def balance(self, run, sender):
        [line] = [line for line in self.listing("status", run) if line[:2] == ["flow", sender]]
        return {key: int(value) for key, value in (word.split("=") for word in line[3:])}


def join(run, name, step, cells):
    client = Client()
    assert client.ask("join", run, name, step, *cells) == ["joined"]
    return client


def longest_cells(count, start):
    return [f"{start + 2 * i}.001-{start + 2 * i + 2}.001" for i in range(count)]


def wait_until(what, is_true):
    deadline = time.monotonic() + 15
    while not is_true():
        assert time.monotonic() < deadline, f"gave up waiting until {what}"
        time.sleep(0.05)


@contextmanager
def running_relay(**settings):
    """Starts the relay, and at the end checks that it stops cleanly within ten seconds."""
    command = [os.environ["PROGRAM"], "--listen", f"127.0.0.1:{PORT}"]
    with subprocess.Popen(command, stdout=subprocess.PIPE, env=os.environ | settings) as relay:
        try:
            assert relay.stdout.readline().startswith(b"listening")
            yield
            relay.terminate()
            assert relay.wait(10) == 0
        finally:
            relay.kill()


def run_checks(checks, **settings):
    with running_relay(**settings):
        for check in checks:
            start = time.monotonic()
            check()
            print(f"{check.__name__}: {time.monotonic() - start:.1f} s")
