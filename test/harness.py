"""Runs the built broker, and plays its clients on ordinary sockets."""
import contextlib
import os
import pathlib
import re
import signal
import socket
import struct
import subprocess
import tempfile
import time
from concurrent.futures import ThreadPoolExecutor

SAMPLE = (pathlib.Path(__file__).resolve().parent.parent / "dictionaries/rover-1.dict").read_text()

# README.md's limits, in bytes.
MAX_RECORD = 8192
MAX_LINE = 1 << 20
MAX_BACKLOG = 4 << 20

# What's left of the largest record after its version.
MAX_BITS = 8 * (MAX_RECORD - 2)

# A client that's to fall behind has this, so that its lines wait in the broker and not its socket.
SMALL_BUFFER = 32 << 10


def memory_for(places):
    return f"{16 * places}M"


def counted(name_size):
    return f"version 1\nfield n u16\ngroup g n\nfield {'x' * name_size} u1\nend\n"


def channels(version, count, prefix="channel_"):
    return f"version {version}\n" + "".join(f"field {prefix}{i} u8\n" for i in range(count))


def versions(numbers):
    """README.md says how many of these fit: 35 at 256M, and 143 at 1G."""
    return [channels(number, 4000) for number in numbers]


def framed(version, packed):
    return struct.pack(">HH", 2 + len(packed), version) + packed


def pack(*fields):
    """Packs (value, width) pairs, and pads them to a whole byte."""
    bits = "".join(format(value % (1 << width), f"0{width}b") for value, width in fields)
    bits += "0" * (-len(bits) % 8)
    return int(bits, 2).to_bytes(len(bits) // 8, "big")


def parked(battery):
    """A record of the sample dictionary."""
    return framed(1, pack((0, 2), (battery, 12)))


def driving(battery, left, right):
    """A record of the sample dictionary, with the two wheels' currents."""
    return framed(1, pack((1, 2), (battery, 12), (left, 11), (right, 11)))


def counted_record(count):
    return framed(1, struct.pack(">H", count) + bytes((count + 7) // 8))


class Client:
    def __init__(self, port, buffer):
        self.socket = socket.socket()
        if buffer:
            self.socket.setsockopt(socket.SOL_SOCKET, socket.SO_RCVBUF, buffer)
        self.socket.settimeout(30)
        self.socket.connect(("127.0.0.1", port))
        self.lines = self.socket.makefile("rb")
        self.send, self.read = self.socket.sendall, self.lines.readline

    def ask(self, command):
        self.send(f"{command}\n".encode())
        return self.read()

    def subscribe(self, names, form="raw"):
        for start in range(0, len(names), 200):
            assert self.ask(f"SUB {form} {' '.join(names[start : start + 200])}") == b"OK\n"

    def close(self):
        self.lines.close()
        self.socket.close()


class Broker(contextlib.ExitStack):
    """A fresh broker, with its clients' sockets and threads. Port 0 stands for any free one."""

    def __init__(self, dictionaries, memory=None, port=0, folder=None):
        super().__init__()
        self.accepted_count = 0
        self.folder = pathlib.Path(folder or self.enter_context(tempfile.TemporaryDirectory()))
        self.add(dictionaries)
        self.threads = self.enter_context(ThreadPoolExecutor(8))
        address = f"127.0.0.1:{port}"
        self.process = self.enter_context(
            subprocess.Popen(
                [os.environ["PROGRAM"], "--listen", address, "--dictionaries", self.folder],
                stdout=subprocess.PIPE,
                stderr=self.enter_context(open(self.folder / "log", "wb")),
                env={**os.environ, **({"STET_MEMORY": memory} if memory else {})},
            )
        )
        self.push(lambda failure, *_: failure and print(self.log()))
        self.callback(self.process.kill)
        self.clients = self.enter_context(contextlib.ExitStack())
        self.first_line = self.process.stdout.readline()

    def add(self, dictionaries):
        for text in dictionaries:
            (self.folder / f"{re.match(r'version ([0-9]+)', text)[1]}.dict").write_text(text)

    def log(self):
        return (self.folder / "log").read_text()

    def port(self):
        assert self.first_line.startswith(b"listening on")
        return int(self.first_line.split(b":")[-1])

    def connect(self, *commands, buffer=None):
        """Returns a client whose commands have succeeded. `buffer` is for what it receives."""
        client = Client(self.port(), buffer)
        self.clients.callback(client.close)
        for command in commands:
            assert client.ask(command) == b"OK\n"
        return client

    def publish(self, rover, frames):
        """Expects each record to be accepted with the next number, and returns those numbers."""
        numbers = range(self.accepted_count + 1, self.accepted_count + len(frames) + 1)
        self.threads.submit(rover.send, b"".join(frames))
        for number in numbers:
            assert rover.read() == b"OK %d\n" % number
        self.accepted_count += len(frames)
        return numbers

    def reload(self):
        """Sends SIGHUP, and returns the log's line on the outcome."""
        earlier, deadline = self.log().count("reload: "), time.monotonic() + 60
        self.process.send_signal(signal.SIGHUP)
        while len(outcomes := re.findall("reload: .*\n", self.log())) == earlier:
            assert self.process.poll() is None, f"the broker exited with {self.process.poll()}"
            assert time.monotonic() < deadline
            time.sleep(0.02)
        return outcomes[-1].strip()

    def expect_no_start(self, exit_code, message):
        assert self.first_line == b"" and self.process.wait(20) == exit_code
        assert message in self.log()

    def terminate(self):
        self.terminated_at = time.monotonic()
        self.process.send_signal(signal.SIGTERM)

    def expect_exit(self, seconds=5):
        assert self.process.wait(self.terminated_at + seconds - time.monotonic()) == 0


def run_together(checks):
    """Runs (function, argument...) tuples side by side, for checks that mostly wait."""
    with ThreadPoolExecutor(len(checks)) as threads:
        failures = [threads.submit(*check).exception for check in checks]
    failed = [(check, failure()) for check, failure in zip(checks, failures) if failure()]
    for check, failure in failed:
        print(f"{check[0].__name__}{check[1:]}: {failure!r}")
    if failed:
        raise failed[0][1]
