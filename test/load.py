#!/usr/bin/env python3
"""Runs the built server on real sockets, with the most observers and the largest datagrams that it
allows."""
import os
import random
import select
import signal
import time

from coap import CHANGED, CON, CONTENT, CREATED, DELETED, FORBIDDEN, GET, NON, PUT, RST
from coap import Client, Received, encode, running_server

HOSTS, OBSERVERS_PER_HOST = 50, 1000


def check_quiet_period(cutter, door):
    assert cutter.write("temp", b"20") == CREATED
    start = time.monotonic()
    assert door.ask(GET, "temp", ["st=2", "pmin=1"], b"d").payload == b"20"
    assert cutter.write("temp", b"22.5") == CHANGED
    notice = door.receive(20)
    assert notice.payload == b"22.5" and time.monotonic() - start >= 1
    door.socket.send(encode(RST, 0, notice.id))


def check_write_during_burst(server, cutter, door):
    """A request waits for one notice and not for all, and nobody misses what it writes."""
    assert cutter.write("jobs", b"0") == CREATED
    for token in range(20):
        assert door.ask(GET, "jobs", [], bytes([token])).has_observe
    assert cutter.write("jobs", b"1") == CHANGED
    for _ in range(20):
        door.acknowledge(door.receive(20))
    assert door.ask(GET, "jobs", []).payload == b"1"  # The answers have all been read by now.

    # The server is paused, so that both writes are waiting when it reads the first.
    server.send_signal(signal.SIGSTOP)
    os.waitpid(server.pid, os.WUNTRACED)
    options = cutter.options("jobs", [cutter.key])
    for message_id, value in [(60_000, b"2"), (60_001, b"3")]:
        cutter.socket.send(encode(NON, PUT, message_id, b"", options, value))
    server.send_signal(signal.SIGCONT)

    notices = [door.receive(20) for _ in range(21)]
    assert [notice.payload for notice in notices] == [b"2"] + [b"3"] * 20
    assert len({notice.token for notice in notices[1:]}) == 20
    for notice in notices[1:]:
        door.socket.send(encode(RST, 0, notice.id))


def send_junk(stranger):
    rng = random.Random(1)
    for n in range(20_000):
        size = rng.choice([0, 1, 8, 40, 2044, 60_000])
        body = rng.randbytes(size) if n % 2 else bytes(size)  # Zeros are empty options.
        stranger.socket.send(encode(n % 4, rng.choice([0, GET, PUT]), n) + body)


def check_full_roster(cutter, latecomer):
    reading = "r" * 255
    clients = [Client(10 + n) for n in range(HOSTS)]
    query = ["st=100", "lt=-5", "gt=25"]
    for token in range(OBSERVERS_PER_HOST):
        for client in clients:
            assert client.ask(GET, reading, query, token.to_bytes(8, "big")).has_observe
    refused = latecomer.ask(GET, reading, [], b"late")
    assert refused.code == CONTENT and not refused.has_observe
    assert cutter.write(reading, b"v" * 256) == CREATED
    ids = check_change_of_state(clients, b"v" * 256, {})

    # The second of these is far less than the step, but crosses a limit.
    for number in [b"25", b"25.000001".ljust(256, b"0")]:
        assert cutter.write(reading, number) == CHANGED
        ids = check_change_of_state(clients, number, ids)
    assert cutter.write(reading, b"v" * 256) == CHANGED
    ids = check_change_of_state(clients, b"v" * 256, ids)

    assert cutter.write(reading, b"v" * 256, ttl=1) == CHANGED
    ids = check_change_of_state(clients, b"offline", ids)
    assert cutter.write(reading, b"x" * 256, ttl=86400) == CHANGED
    ids = check_change_of_state(clients, b"x" * 256, ids)

    # The machine has three readings so far, and signs off with all that it may have.
    others = [str(n).rjust(255, "r") for n in range(997)]
    for other in others:
        assert cutter.write(other, b"y" * 256, ttl=86400) == CREATED
    assert cutter.write("extra", b"y") == FORBIDDEN
    assert cutter.sign_off() == DELETED
    check_change_of_state(clients, b"offline", ids)
    assert all(latecomer.ask(GET, other, []).payload == b"offline" for other in others)
    assert latecomer.ask(GET, "jobs", []).payload == b"3"


def check_change_of_state(clients, value, earlier_ids):
    # The burst overflows the clients' buffers, so it takes retries to reach everyone.
    start = time.monotonic()
    by_socket = {client.socket: client for client in clients}
    notice_ids = {}
    while len(notice_ids) < HOSTS * OBSERVERS_PER_HOST:
        assert time.monotonic() - start < 90, f"only {len(notice_ids)} were notified"
        for ready in select.select(by_socket, [], [], 1)[0]:
            notice = Received(ready.recv(2048))
            by_socket[ready].acknowledge(notice)
            if earlier_ids.get((ready, notice.token)) == notice.id:
                continue  # It's a retry of the change before, whose answer was lost.
            assert notice.payload == value and notice.kind == CON
            assert notice_ids.setdefault((ready, notice.token), notice.id) == notice.id, "doubled"
    print(f"{len(notice_ids)} observers were notified in {time.monotonic() - start:.1f} s")
    return notice_ids


with running_server() as server:
    cutter = Client(2)
    check_quiet_period(cutter, Client(3))
    check_write_during_burst(server, cutter, Client(3))
    send_junk(Client(4))
    check_full_roster(cutter, Client(5))
