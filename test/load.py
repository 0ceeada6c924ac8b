#!/usr/bin/env python3
"""Runs the built server on real sockets, with the most observers and the largest datagrams that it
allows."""
import os
import random
import signal
import time

from coap import CHANGED, CON, CONTENT, CREATED, DELETED, FORBIDDEN, GET, NON, PUT, RST
from coap import Client, encode, running_server
from crowd import Crowd


def check_quiet_period(cutter, door):
    assert cutter.write("temp", b"20") == CREATED
    start = time.monotonic()
    assert door.observe("temp", b"d", ["st=2", "pmin=1"]).payload == b"20"
    assert cutter.write("temp", b"22.5") == CHANGED
    notice = door.receive(20)
    assert notice.payload == b"22.5" and time.monotonic() - start >= 1
    door.socket.send(encode(RST, 0, notice.id))


def check_write_during_burst(server, cutter, door):
    """A request waits for one notice and not for all, and nobody misses what it writes."""
    assert cutter.write("jobs", b"0") == CREATED
    for token in range(20):
        assert door.observe("jobs", bytes([token])).has_observe
    assert cutter.write("jobs", b"1") == CHANGED
    for _ in range(20):
        door.acknowledge(door.receive(20))
    assert door.read("jobs") == b"1"  # The answers have all been read by now.

    # The server is paused, so that both writes are waiting when it reads the first.
    server.send_signal(signal.SIGSTOP)
    os.waitpid(server.pid, os.WUNTRACED)
    options = cutter.options("jobs", [cutter.key])
    for message_id, value in [(60_000, b"2"), (60_001, b"3")]:
        cutter.socket.send(encode(NON, PUT, message_id, b"", options, value))
    server.send_signal(signal.SIGCONT)

    notices = [door.receive(20) for _ in range(21)]
    assert [notice.payload for notice in notices] == [b"2"] + [b"3"] * 20
    assert len({notice.token for notice in notices[1:]}) == 20
    for notice in notices[1:]:
        door.socket.send(encode(RST, 0, notice.id))


def check_junk(cutter, stranger):
    assert cutter.write("state", b"idle") == CREATED
    rng = random.Random(1)
    for n in range(20_000):
        size = rng.choice([0, 1, 8, 40, 2044, 60_000])
        body = rng.randbytes(size) if n % 2 else bytes(size)  # Zeros are empty options.
        stranger.socket.send(encode(n % 4, rng.choice([0, GET, PUT]), n) + body)
    assert cutter.read("state") == b"idle"


def check_full_roster(cutter, latecomer):
    """This fills every place for an observer, and every place for a reading of `cutter`'s machine,
    so they all have to be free."""
    reading = "r" * 255
    crowd = Crowd(50, cutter.machine, reading, lambda _: ["st=100", "lt=-5", "gt=25"])
    refused = latecomer.observe(reading, b"late")
    assert refused.code == CONTENT and not refused.has_observe
    assert cutter.write(reading, b"v" * 256) == CREATED
    ids = check_change_of_state(crowd, b"v" * 256, {})

    # The second of these is far less than the step, but crosses a limit.
    for number in [b"25", b"25.000001".ljust(256, b"0")]:
        assert cutter.write(reading, number) == CHANGED
        ids = check_change_of_state(crowd, number, ids)
    assert cutter.write(reading, b"v" * 256) == CHANGED
    ids = check_change_of_state(crowd, b"v" * 256, ids)

    assert cutter.write(reading, b"v" * 256, ttl=1) == CHANGED
    ids = check_change_of_state(crowd, b"offline", ids)
    assert cutter.write(reading, b"x" * 256, ttl=86400) == CHANGED
    ids = check_change_of_state(crowd, b"x" * 256, ids)

    # The machine signs off with all 1,000 readings that it may have. One of them has no lifetime.
    assert cutter.write("hours", b"412") == CREATED
    others = [str(n).rjust(255, "r") for n in range(998)]
    for other in others:
        assert cutter.write(other, b"y" * 256, ttl=86400) == CREATED
    assert cutter.write("extra", b"y") == FORBIDDEN
    assert cutter.sign_off() == DELETED
    check_change_of_state(crowd, b"offline", ids)
    assert all(latecomer.read(other) == b"offline" for other in others)
    assert latecomer.read("hours") == b"412"


def check_change_of_state(crowd, value, earlier_ids):
    """Returns the id of each observer's notice. `earlier_ids` has those of the change before."""
    # The burst overflows the clients' buffers, so it takes retries to reach everyone.
    start = time.monotonic()
    notice_ids = {}
    while len(notice_ids) < len(crowd.observers):
        assert time.monotonic() - start < 90, f"only {len(notice_ids)} were notified"
        for observer, notice in crowd.answered_notices(1):
            if earlier_ids.get(observer) == notice.id:
                continue  # It's a retry of the change before, whose answer was lost.
            assert notice.payload == value and notice.kind == CON
            assert notice_ids.setdefault(observer, notice.id) == notice.id, "doubled"
    print(f"{len(notice_ids)} observers were notified in {time.monotonic() - start:.1f} s")
    return notice_ids


with running_server() as server:
    red = Client(2)
    check_quiet_period(red, Client(3))
    check_write_during_burst(server, red, Client(3))
    check_junk(red, Client(4))

    # The same server is used, to show that the resets above gave their observers' places back.
    check_full_roster(Client(2, "blue"), Client(5, "blue"))
