#!/usr/bin/env python3
"""Runs the built broker with as many dictionaries as it has to take, and subscribers to them."""
from harness import MAX_BITS, Broker, framed, versions

CHANNELS = [f"channel_{i}" for i in range(4000)]
ITEMS = "".join(f" {name}=0" for name in CHANNELS)


def subscribers(broker, count):
    clients = [broker.connect() for _ in range(count)]
    for client in clients:
        client.subscribe(CHANNELS)
    return clients


def a_hundred_versions_are_too_large_at_256m():
    with Broker(versions(range(1, 101)), "256M") as broker:
        broker.expect_no_start(2, "too large")


def subscribers_keep_up_with_a_hundred_versions_at_1g():
    with Broker(versions(range(1, 101)), "1G") as broker:
        rover, clients = broker.connect("PUBLISH"), subscribers(broker, 14)
        for number, version in enumerate([*range(1, 101), 1], 1):
            if number == 101:
                assert broker.reload() == "reload: done"
            broker.publish(rover, [framed(version, bytes(4000))])
            for client in clients:
                assert client.read() == f"DATA {number} v{version}{ITEMS}\n".encode()


def subscribers_stall_on_thirty_versions():
    with Broker(versions(range(1, 31)), "256M") as broker:
        rover, clients = broker.connect("PUBLISH"), subscribers(broker, 15)
        broker.publish(rover, [framed(1 + n % 30, bytes(4000)) for n in range(300)])
        broker.add(versions(range(31, 331)))
        assert "too large" in broker.reload()
        broker.publish(rover, [framed(1, bytes(4000))])

        clients[0].close()
        while (reply := broker.connect().ask("VERSIONS")) == b"BYE full\n":
            pass
        assert reply.split() == [b"OK"] + [b"%d" % number for number in range(1, 31)]


def clients_stall_on_the_fields_of_a_nested_dictionary(group):
    fields = "".join(f"field channel_{i} u1\n" for i in range(MAX_BITS))
    nested = "version 1\n" + f"group {group} 1\n" * 32 + fields + "end\n" * 32
    with Broker([nested], "256M") as broker:
        rover, clients = broker.connect("PUBLISH"), [broker.connect() for _ in range(15)]
        for client in clients:
            client.send(b"FIELDS 1\n")
            assert client.lines.read(2) == b"OK"

        broker.publish(rover, [framed(1, bytes(MAX_BITS // 8))] * 3)
        listed = "".join(f" {(group + '.') * 32}channel_{i}:u1" for i in range(MAX_BITS))
        assert clients[0].read() == f"{listed}\n".encode()


a_hundred_versions_are_too_large_at_256m()
subscribers_keep_up_with_a_hundred_versions_at_1g()
subscribers_stall_on_thirty_versions()
for group in ["g", "g" * 10]:
    clients_stall_on_the_fields_of_a_nested_dictionary(group)
