"""Starts the built relay, and talks to it."""
import os
import socket
import subprocess
import time
from collections import Counter
from contextlib import contextmanager

PORT = int(os.environ["PORT"])


def write_people(roles):
    with open("people", "w") as people:
        for name, role in roles.items():
            people.write(f"{name} {role} {name}-0123456789abcdef\n")


class Client:
    def __init__(self, name):
        self.socket = socket.create_connection(("127.0.0.1", PORT), timeout=60)
        self.lines = self.socket.makefile("r")
        assert self.ask(f"HELLO {name}-0123456789abcdef")[-1].startswith(f"OK {name}")

    def read_until(self, *starts):
        lines = [self.lines.readline()]
        while not lines[-1].startswith(starts):
            assert lines[-1], f"the connection closed after {lines[-2:]}"
            lines.append(self.lines.readline())
        return [line.rstrip("\n") for line in lines]

    def ask(self, line):
        """Returns the lines that arrive, up to and including the reply."""
        self.socket.sendall(f"{line}\n".encode())
        lines = self.read_until("OK", "ERR")
        self.last_reply = lines[-1]
        return lines

    def do(self, line):
        reply = self.ask(line)[-1]
        assert reply.startswith("OK"), f"{line[:60]}: {reply}"

    def count_notices(self):
        """Reads the notices that are due, and counts them by kind."""
        return Counter(line.split()[1] for line in self.ask("DELEGATIONS nobody")[:-1])

    def drop(self):
        self.lines.close()
        self.socket.close()


@contextmanager
def relay(**settings):
    """The relay is killed at the end, so it gets no chance to save anything more."""
    flags = ["--listen", f"127.0.0.1:{PORT}", "--people", "people", "--zone", "America/New_York"]
    command = [os.environ["PROGRAM"], *flags]
    process = subprocess.Popen(command, stdout=subprocess.PIPE, env={**os.environ, **settings})
    try:
        assert process.stdout.readline().startswith(b"listening")
        yield
    finally:
        process.kill()
        process.wait()


@contextmanager
def timed(what):
    start = time.monotonic()
    yield
    print(f"{time.monotonic() - start:7.3f} s  {what}", flush=True)
