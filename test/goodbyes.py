#!/usr/bin/env python3
"""Has the built broker end connections whose clients are behind, and go on sending."""
import contextlib
import socket
import time

from harness import MAX_BACKLOG, SAMPLE, Broker, counted, counted_record, parked, run_together

PARKED = parked(7)
GOODBYE = b"BYE shutting-down\n"


def battery_lines(count):
    return [b"DATA %d v1 battery=7\n" % (n + 1) for n in range(count)]


def send_late_in_a_shutdown(broker, client, sent):
    """Returns all the lines that the client then reads."""
    broker.terminate()
    time.sleep(2.5)
    client.send(sent)
    time.sleep(0.2)
    lines = list(client.lines)
    broker.expect_exit()
    return lines


def a_subscriber_sends_a_line_during_a_shutdown(line):
    with Broker([SAMPLE]) as broker:
        ann = broker.connect("SUB raw battery")
        broker.publish(broker.connect("PUBLISH"), [PARKED] * 8000)
        lines = send_late_in_a_shutdown(broker, ann, line)

        # The READ is only answered if the broker was still sending when it came.
        if line.strip() and len(lines) == 8002:
            assert lines.pop(8000) == b"OK 8000 v1 mode=0\n"
        assert lines == battery_lines(8000) + [GOODBYE]


def a_rover_sends_a_record_during_a_shutdown():
    with Broker([SAMPLE]) as broker:
        rover, ann = broker.connect("PUBLISH"), broker.connect()
        rover.send(PARKED * 20_000)
        deadline = time.monotonic() + 20
        while ann.ask("STATUS") != b"OK accepted=20000 rejected=0\n":
            assert time.monotonic() < deadline

        lines = send_late_in_a_shutdown(broker, rover, PARKED)
        assert lines == [b"OK %d\n" % (n + 1) for n in range(20_000)] + [GOODBYE]


def a_slow_subscriber_sends_commands_after_a_line_that_is_too_long():
    name = "x" * 20
    with Broker([counted(20)]) as broker:
        ann = broker.connect(f"SUB raw g.{name}")
        records = [counted_record(100)] * 80 + [counted_record(60_000)]
        broker.publish(broker.connect("PUBLISH"), records)
        items = "".join(f" g[{i}].{name}=0" for i in range(100))
        for number in range(1, 81):
            assert ann.read() == f"DATA {number} v1{items}\n".encode()
            time.sleep(0.1)
            if number % 30 == 0:
                ann.send(b"READ raw n\n")

        assert list(ann.lines) == [b"BYE data-too-long\n"]


# What a client may do for this many seconds before it reads.


def sends_one_late_command(client, seconds):
    time.sleep(seconds)
    client.send(b"STATUS\n")


def keeps_sending_commands(client, seconds):
    for _ in range(10):
        time.sleep(seconds / 10)
        client.send(b"STATUS\n")


def sends_many_blank_lines(client, seconds):
    time.sleep(seconds)
    client.send((b" " * 999 + b"\n") * 50)


def closes_its_sending_side(client, seconds):
    time.sleep(seconds)
    client.socket.shutdown(socket.SHUT_WR)


HABITS = [
    sends_one_late_command,
    keeps_sending_commands,
    sends_many_blank_lines,
    closes_its_sending_side,
]

NAME = "x" * 1000
ITEMS = "".join(f" g[{i}].{NAME}=0" for i in range(10))  # A line has 10 KB.
SENT_FOR = {"bad-command": b"HELLO\n", "too-long": b"x" * 9000, "timed-out": b"STAT"}
COUNT_FOR = {"data-too-long": 2000, "too-many-values": 5000}

# A client that's too slow still gets a whole backlog, the line that it stalled on, and at least one
# that the sockets had already taken.
LINES_BEFORE_TOO_SLOW = MAX_BACKLOG // len(f"DATA 100 v1{ITEMS}\n") + 1 + 2


def every_client_gets_its_lines_and_its_goodbye(word, line_count, seconds=2.5):
    with Broker([counted(len(NAME))], memory="256M") as broker:
        rover = broker.connect("PUBLISH")
        clients = [broker.connect(f"SUB raw g.{NAME}") for _ in HABITS]
        owed = [f"DATA {n + 1} v1{ITEMS}\n".encode() for n in range(line_count)]
        if word == "too-many-values":
            for client in clients:
                assert client.ask(f"WATCH raw g.{NAME}") == b"OK\n"
            owed[1:1] = [f"EVENT 1 v1{ITEMS}\n".encode()][:line_count]

        others = [broker.connect("PUBLISH") for _ in range(15 - len(clients))]
        last = [counted_record(COUNT_FOR[word])] if word in COUNT_FOR else []
        broker.publish(rover, [counted_record(10)] * line_count + last)
        for client in clients:
            client.send(SENT_FOR.get(word, b""))
        if word == "timed-out":
            time.sleep(61)
        if word == "shutting-down":
            broker.terminate()

        def follow(habit, client):
            habit(client, seconds)
            time.sleep(0.1)
            return [line for line in client.lines if not line.startswith(b"OK accepted=")]

        results = broker.threads.map(follow, HABITS, clients)

        # A newcomer to the full broker mustn't be given a place that still has lines to deliver.
        if word != "shutting-down":
            time.sleep(1)
            others += [broker.connect() for _ in clients]

        for *lines, goodbye in results:
            assert goodbye == f"BYE {word}\n".encode()
            count = max(len(lines), LINES_BEFORE_TOO_SLOW) if word == "too-slow" else len(owed)
            assert lines == owed[:count]


def a_shutdown_comes_after_another_goodbye():
    with Broker([SAMPLE]) as broker:
        ann = broker.connect("SUB raw battery")
        broker.publish(broker.connect("PUBLISH"), [PARKED] * 8000)
        ann.send(b"HELLO\n")
        time.sleep(0.5)
        lines = send_late_in_a_shutdown(broker, ann, b"STATUS\n")
        assert lines == battery_lines(8000) + [b"BYE bad-command\n"]


def a_run_of_commands_does_not_use_up_a_shutdown():
    with Broker([counted(500_000)]) as broker:
        ann = broker.connect()
        ann.send(b"FIELDS 1\n" * 1000)
        reply = ann.read()
        broker.terminate()
        while (line := ann.read()) == reply:
            time.sleep(0.02)
        assert line == GOODBYE


def a_client_that_is_turned_away_gets_its_goodbye():
    with Broker([SAMPLE], memory="32M") as broker:
        for _ in range(2):
            broker.connect("PUBLISH")

        def follow(habit):
            # A client that has no place isn't waited for, but its one line has already arrived.
            client = broker.connect()
            with contextlib.suppress(OSError):
                habit(client, 2.5)
            return list(client.lines)

        assert list(broker.threads.map(follow, HABITS)) == [[b"BYE full\n"]] * len(HABITS)


def clients_that_close_their_sending_side_get_their_lines_and_no_goodbye():
    with Broker([SAMPLE]) as broker:
        ann, rover = broker.connect("SUB raw battery"), broker.connect()
        rover.send(b"PUBLISH\n" + PARKED * 3 + PARKED[:3])
        rover.socket.shutdown(socket.SHUT_WR)
        assert list(rover.lines) == [b"OK\n", b"OK 1\n", b"OK 2\n", b"OK 3\n"]

        ann.send(b"STATUS\nVERS")
        ann.socket.shutdown(socket.SHUT_WR)
        assert list(ann.lines) == battery_lines(3) + [b"OK accepted=3 rejected=0\n"]


if __name__ == "__main__":
    # The lines are all with the client's system, or some are with the broker's, or in the outbox.
    for line_count in [1, 18, 200]:
        words = ["bad-command", "too-long", "data-too-long", "too-many-values", "shutting-down"]
        run_together([(every_client_gets_its_lines_and_its_goodbye, w, line_count) for w in words])

    run_together(
        [
            (a_subscriber_sends_a_line_during_a_shutdown, b"READ raw mode\n"),
            (a_subscriber_sends_a_line_during_a_shutdown, b"\n"),
            (a_rover_sends_a_record_during_a_shutdown,),
            (a_slow_subscriber_sends_commands_after_a_line_that_is_too_long,),
            (every_client_gets_its_lines_and_its_goodbye, "too-slow", 1000),
            (a_shutdown_comes_after_another_goodbye,),
            (a_run_of_commands_does_not_use_up_a_shutdown,),
            (a_client_that_is_turned_away_gets_its_goodbye,),
            (clients_that_close_their_sending_side_get_their_lines_and_no_goodbye,),
        ]
    )
