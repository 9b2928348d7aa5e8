#!/usr/bin/env python3
"""Shuts the built broker down on real sockets, with lines waiting and with records on their way."""
import contextlib
import threading
import time

from harness import SAMPLE, Broker, driving

SUBSCRIBE = "SUB cal battery wheel.current"
DRIVING = driving(1024, -250, 100)
VALUES = b"battery=12:V wheel[0].current=-1.25:A wheel[1].current=0.5:A"
GOODBYE = b"BYE shutting-down\n"


def read_to_end(client):
    received = bytearray()
    with contextlib.suppress(ConnectionResetError):
        while piece := client.lines.read1(1 << 20):
            received += piece
    return received


def lines_up_to(count):
    return b"".join(b"DATA %d v1 %s\n" % (n + 1, VALUES) for n in range(count))


def a_subscriber_that_is_behind_gets_every_line():
    with Broker([SAMPLE]) as broker:
        subscriber = broker.connect(SUBSCRIBE)
        broker.publish(broker.connect("PUBLISH"), [DRIVING] * 50_000)
        broker.terminate()
        time.sleep(0.5)
        assert read_to_end(subscriber) == lines_up_to(50_000) + GOODBYE
        broker.expect_exit()


def two_rovers_are_stopped_in_the_middle_of_their_bursts():
    with Broker([SAMPLE]) as broker:
        subscriber = broker.connect(SUBSCRIBE)
        rovers = [broker.connect("PUBLISH"), broker.connect("PUBLISH")]
        terminated = threading.Event()

        def send_without_end(rover):
            # On a busy machine, this wait keeps the subscriber from falling 4 MiB behind.
            with contextlib.suppress(OSError):
                rover.send(DRIVING * 20_000)
                terminated.wait(30)
                while True:
                    rover.send(DRIVING * 1000)

        replies = [broker.threads.submit(read_to_end, rover) for rover in rovers]
        for rover in rovers:
            broker.threads.submit(send_without_end, rover)

        received = subscriber.lines.read(400_000)
        assert len(received) == 400_000
        broker.terminate()
        terminated.set()
        received += read_to_end(subscriber)
        broker.expect_exit()

        accepted = []
        for reply in replies:
            *own, last = reply.result().splitlines(keepends=True)
            assert last == GOODBYE
            accepted += map(bytes, own)

        assert set(accepted) == {b"OK %d\n" % (n + 1) for n in range(len(accepted))}
        assert received == lines_up_to(len(accepted)) + GOODBYE


def a_subscriber_that_never_reads_costs_the_others_nothing():
    with Broker([SAMPLE]) as broker:
        stalled = broker.connect(SUBSCRIBE, buffer=4096)
        subscriber = broker.connect(SUBSCRIBE)
        broker.publish(broker.connect("PUBLISH"), [DRIVING] * 50_000)
        everything = lines_up_to(50_000) + GOODBYE
        broker.terminate()
        time.sleep(0.5)
        assert read_to_end(subscriber) == everything
        broker.expect_exit()
        assert everything.startswith(read_to_end(stalled))


def the_broker_exits_as_soon_as_its_quiet_clients_have_closed():
    with Broker([SAMPLE]) as broker:
        clients = [broker.connect(SUBSCRIBE), broker.connect("PUBLISH"), broker.connect()]
        broker.terminate()
        for client in clients:
            assert read_to_end(client) == GOODBYE
            client.close()

        broker.expect_exit(seconds=1)


a_subscriber_that_is_behind_gets_every_line()
two_rovers_are_stopped_in_the_middle_of_their_bursts()
a_subscriber_that_never_reads_costs_the_others_nothing()
the_broker_exits_as_soon_as_its_quiet_clients_have_closed()
