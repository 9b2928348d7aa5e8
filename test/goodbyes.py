#!/usr/bin/env python3
"""Has the built broker end connections whose clients are behind, and go on sending."""
import time

from harness import SAMPLE, Broker, counted, counted_record, framed, run_together

PARKED = framed(1, b"\x00\x1c")  # The battery is 7.
GOODBYE = b"BYE shutting-down\n"


def battery_lines(count):
    return [b"DATA %d v1 battery=7\n" % (n + 1) for n in range(count)]


def send_late_in_a_shutdown(broker, client, sent):
    """Returns all the lines that the client then reads."""
    broker.terminate()
    time.sleep(2.5)
    client.send(sent)
    time.sleep(0.2)
    lines = list(client.lines)
    broker.expect_exit()
    return lines


def a_subscriber_sends_a_line_during_a_shutdown(line):
    with Broker([SAMPLE]) as broker:
        ann = broker.connect("SUB raw battery")
        broker.publish(broker.connect("PUBLISH"), [PARKED] * 8000)
        lines = send_late_in_a_shutdown(broker, ann, line)

        # The READ is only answered if the broker was still sending when it came.
        if line.strip() and len(lines) == 8002:
            assert lines.pop(8000) == b"OK 8000 v1 mode=0\n"
        assert lines == battery_lines(8000) + [GOODBYE]


def a_rover_sends_a_record_during_a_shutdown():
    with Broker([SAMPLE]) as broker:
        rover, ann = broker.connect("PUBLISH"), broker.connect()
        rover.send(PARKED * 20_000)
        deadline = time.monotonic() + 20
        while ann.ask("STATUS") != b"OK accepted=20000 rejected=0\n":
            assert time.monotonic() < deadline

        lines = send_late_in_a_shutdown(broker, rover, PARKED)
        assert lines == [b"OK %d\n" % (n + 1) for n in range(20_000)] + [GOODBYE]


def a_slow_subscriber_sends_commands_after_a_line_that_is_too_long():
    name = "x" * 20
    with Broker([counted(20)]) as broker:
        ann = broker.connect(f"SUB raw g.{name}")
        records = [counted_record(100)] * 80 + [counted_record(60_000)]
        broker.publish(broker.connect("PUBLISH"), records)
        items = "".join(f" g[{i}].{name}=0" for i in range(100))
        for number in range(1, 81):
            assert ann.read() == f"DATA {number} v1{items}\n".encode()
            time.sleep(0.1)
            if number % 30 == 0:
                ann.send(b"READ raw n\n")

        assert list(ann.lines) == [b"BYE data-too-long\n"]


if __name__ == "__main__":
    run_together(
        [
            (a_subscriber_sends_a_line_during_a_shutdown, b"READ raw mode\n"),
            (a_subscriber_sends_a_line_during_a_shutdown, b"\n"),
            (a_rover_sends_a_record_during_a_shutdown,),
            (a_slow_subscriber_sends_commands_after_a_line_that_is_too_long,),
        ]
    )
