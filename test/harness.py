"""Runs the built broker, and plays its clients on ordinary sockets."""
import contextlib
import os
import pathlib
import re
import signal
import socket
import struct
import subprocess
import tempfile
import time
from concurrent.futures import ThreadPoolExecutor

SAMPLE = (pathlib.Path(__file__).resolve().parent.parent / "dictionaries/rover-1.dict").read_text()


def counted(name_size):
    return f"version 1\nfield n u16\ngroup g n\nfield {'x' * name_size} u1\nend\n"


def channels(version, count, prefix="channel_"):
    return f"version {version}\n" + "".join(f"field {prefix}{i} u8\n" for i in range(count))


def framed(version, packed):
    return struct.pack(">HH", 2 + len(packed), version) + packed


def counted_record(count):
    return framed(1, struct.pack(">H", count) + bytes((count + 7) // 8))


class Client:
    def __init__(self, port):
        self.socket = socket.create_connection(("127.0.0.1", port), timeout=60)
        self.lines = self.socket.makefile("rb")
        self.send, self.read = self.socket.sendall, self.lines.readline

    def ask(self, command):
        self.send(f"{command}\n".encode())
        return self.read()

    def subscribe(self, names, form="raw"):
        for start in range(0, len(names), 200):
            assert self.ask(f"SUB {form} {' '.join(names[start : start + 200])}") == b"OK\n"

    def close(self):
        self.lines.close()
        self.socket.close()


class Broker(contextlib.ExitStack):
    """A fresh broker on a free port, with its clients' sockets and threads."""

    def __init__(self, dictionaries, memory=None):
        super().__init__()
        self.folder = pathlib.Path(self.enter_context(tempfile.TemporaryDirectory()))
        self.add(dictionaries)
        self.threads = self.enter_context(ThreadPoolExecutor(8))
        self.process = self.enter_context(
            subprocess.Popen(
                [os.environ["PROGRAM"], "--listen", "127.0.0.1:0", "--dictionaries", self.folder],
                stdout=subprocess.PIPE,
                stderr=self.enter_context(open(self.folder / "log", "wb")),
                env={**os.environ, **({"STET_MEMORY": memory} if memory else {})},
            )
        )
        self.push(lambda failure, *_: failure and print(self.log()))
        self.callback(self.process.kill)
        self.first_line = self.process.stdout.readline()

    def add(self, dictionaries):
        for text in dictionaries:
            (self.folder / f"{re.match(r'version ([0-9]+)', text)[1]}.dict").write_text(text)

    def log(self):
        return (self.folder / "log").read_text()

    def connect(self, *commands):
        assert self.first_line.startswith(b"listening on")
        client = Client(int(self.first_line.split(b":")[-1]))
        self.callback(client.close)
        for command in commands:
            assert client.ask(command) == b"OK\n"
        return client

    def publish(self, rover, frames, first=1):
        """Expects each record to be accepted, with numbers from `first` on."""
        self.threads.submit(rover.send, b"".join(frames))
        for number in range(first, first + len(frames)):
            assert rover.read() == b"OK %d\n" % number

    def reload(self):
        """Sends SIGHUP, and returns the log's line on the outcome."""
        earlier, deadline = self.log().count("reload: "), time.monotonic() + 60
        self.process.send_signal(signal.SIGHUP)
        while len(outcomes := re.findall("reload: .*\n", self.log())) == earlier:
            assert self.process.poll() is None, f"the broker exited with {self.process.poll()}"
            assert time.monotonic() < deadline
            time.sleep(0.02)
        return outcomes[-1].strip()

    def has_refused_to_start(self):
        return self.first_line == b"" and self.process.wait() == 2 and "too large" in self.log()

    def terminate(self):
        self.terminated_at = time.monotonic()
        self.process.send_signal(signal.SIGTERM)

    def expect_exit(self):
        assert self.process.wait(self.terminated_at + 5 - time.monotonic()) == 0


def run_together(checks):
    """Runs (function, argument...) tuples side by side, for checks that mostly wait."""
    with ThreadPoolExecutor(len(checks)) as threads:
        failures = [threads.submit(*check).exception for check in checks]
    failed = [(check, failure()) for check, failure in zip(checks, failures) if failure()]
    for check, failure in failed:
        print(f"{check[0].__name__}{check[1:]}: {failure!r}")
    if failed:
        raise failed[0][1]
