#!/usr/bin/env python3
"""Shuts the built broker down on real sockets, with lines waiting and with records on their way."""
import contextlib
import os
import pathlib
import socket
import subprocess
import threading
import time
from concurrent.futures import ThreadPoolExecutor

PORT = int(os.environ["PORT"])
SAMPLES = pathlib.Path(__file__).resolve().parent.parent / "dictionaries"
COMMAND = [os.environ["PROGRAM"], "--listen", f"127.0.0.1:{PORT}", "--dictionaries", SAMPLES]
SUBSCRIBE = "SUB cal battery wheel.current"
DRIVING = b"\x00\x07\x00\x01\x50\x03\x83\x06\x40"
VALUES = b"battery=12:V wheel[0].current=-1.25:A wheel[1].current=0.5:A"
GOODBYE = b"BYE shutting-down\n"


class Broker(contextlib.ExitStack):
    """A fresh broker, with its clients' sockets and threads."""

    def __init__(self):
        super().__init__()
        self.threads = self.enter_context(ThreadPoolExecutor(8))
        self.process = self.enter_context(subprocess.Popen(COMMAND, stdout=subprocess.PIPE))
        self.callback(self.process.kill)
        assert self.process.stdout.readline().startswith(b"listening on")

    def connect(self, command=None, receive_buffer=None):
        client = self.enter_context(socket.socket())
        if receive_buffer:
            client.setsockopt(socket.SOL_SOCKET, socket.SO_RCVBUF, receive_buffer)
        client.settimeout(30)
        client.connect(("127.0.0.1", PORT))
        if command:
            client.sendall(f"{command}\n".encode())
            assert client.recv(3) == b"OK\n"
        return client

    def publish(self, count):
        rover = self.connect("PUBLISH")
        self.threads.submit(rover.sendall, DRIVING * count)
        with rover.makefile("rb") as replies:
            for number in range(1, count + 1):
                assert replies.readline() == b"OK %d\n" % number

    def terminate(self):
        self.terminated_at = time.monotonic()
        self.process.terminate()

    def expect_exit_within(self, seconds):
        assert self.process.wait(self.terminated_at + seconds - time.monotonic()) == 0


def read_to_end(client):
    received = bytearray()
    with contextlib.suppress(ConnectionResetError):
        while piece := client.recv(1 << 20):
            received += piece
    return received


def lines_up_to(count):
    return b"".join(b"DATA %d v1 %s\n" % (n + 1, VALUES) for n in range(count))


def a_subscriber_that_is_behind_gets_every_line():
    with Broker() as broker:
        subscriber = broker.connect(SUBSCRIBE)
        broker.publish(50_000)
        broker.terminate()
        time.sleep(0.5)
        assert read_to_end(subscriber) == lines_up_to(50_000) + GOODBYE
        broker.expect_exit_within(5)


def two_rovers_are_stopped_in_the_middle_of_their_bursts():
    with Broker() as broker:
        subscriber = broker.connect(SUBSCRIBE)
        rovers = [broker.connect("PUBLISH"), broker.connect("PUBLISH")]
        terminated = threading.Event()

        def send_without_end(rover):
            # On a busy machine, this wait keeps the subscriber from falling 4 MiB behind.
            with contextlib.suppress(OSError):
                rover.sendall(DRIVING * 20_000)
                terminated.wait(30)
                while True:
                    rover.sendall(DRIVING * 1000)

        replies = [broker.threads.submit(read_to_end, rover) for rover in rovers]
        for rover in rovers:
            broker.threads.submit(send_without_end, rover)

        received = bytearray()
        while len(received) < 400_000:
            piece = subscriber.recv(1 << 20)
            assert piece
            received += piece

        broker.terminate()
        terminated.set()
        received += read_to_end(subscriber)
        broker.expect_exit_within(5)

        accepted = []
        for reply in replies:
            *own, last = reply.result().splitlines(keepends=True)
            assert last == GOODBYE
            accepted += map(bytes, own)

        assert set(accepted) == {b"OK %d\n" % (n + 1) for n in range(len(accepted))}
        assert received == lines_up_to(len(accepted)) + GOODBYE


def a_subscriber_that_never_reads_costs_the_others_nothing():
    with Broker() as broker:
        stalled = broker.connect(SUBSCRIBE, receive_buffer=4096)
        subscriber = broker.connect(SUBSCRIBE)
        broker.publish(50_000)
        everything = lines_up_to(50_000) + GOODBYE
        broker.terminate()
        time.sleep(0.5)
        assert read_to_end(subscriber) == everything
        broker.expect_exit_within(5)
        assert everything.startswith(read_to_end(stalled))


def quiet_clients_are_not_waited_for():
    with Broker() as broker:
        clients = [broker.connect(SUBSCRIBE), broker.connect("PUBLISH"), broker.connect()]
        broker.terminate()
        for client in clients:
            assert read_to_end(client) == GOODBYE
            client.close()

        broker.expect_exit_within(1)


a_subscriber_that_is_behind_gets_every_line()
two_rovers_are_stopped_in_the_middle_of_their_bursts()
a_subscriber_that_never_reads_costs_the_others_nothing()
quiet_clients_are_not_waited_for()
