#!/usr/bin/env python3
"""Times a door's notices while another machine writes fast to a reading that a crowd observes."""
import contextlib
import multiprocessing
import random
import time

from coap import CHANGED, CREATED, NON, PUT, Client, encode, running_server
from crowd import Crowd

LONGEST_WAIT = 10
processes = multiprocessing.get_context("fork")


def in_turn(*values):
    return lambda n: values[n % len(values)]


def time_until(moment):
    return max(0, moment - time.monotonic())


def write_at_pace(cutter, value_at, pace, count, start):
    options = cutter.options("temp", [cutter.key])
    for n in range(1, count + 1):
        time.sleep(time_until(start + (n - 1) / pace))
        cutter.socket.send(encode(NON, PUT, n % 65_536, n.to_bytes(4, "big"), options, value_at(n)))


def follow(crowd, first, last, has_stopped, patience):
    """Answers every check, until the writes have stopped and every observer has the last value."""
    shown = dict.fromkeys(crowd.observers, first)
    give_up_at = float("inf")
    while time.monotonic() < give_up_at:
        heard = crowd.answered_notices(1.5)
        shown.update((observer, notice.payload) for observer, notice in heard)
        if not heard and has_stopped.is_set() and set(shown.values()) == {last}:
            return
        if give_up_at == float("inf") and has_stopped.is_set():
            give_up_at = time.monotonic() + patience
    raise AssertionError("some observers never got the last value")


@contextlib.contextmanager
def in_background(work, *args):
    process = processes.Process(target=work, args=args, daemon=True)
    process.start()
    try:
        yield process
    finally:
        process.kill()


@contextlib.contextmanager
def following(crowd, first, last, settle):
    """Has the crowd answer its checks during the block. With `settle`, all of it has to have the
    last value within that many seconds of the block's end."""
    has_stopped = processes.Event()
    with in_background(follow, crowd, first, last, has_stopped, settle) as follower:
        yield
        if settle:
            has_stopped.set()
            follower.join()
            assert follower.exitcode == 0


class Door:
    """An observer of blue's state, and the machine that writes it."""

    def __init__(self):
        self.cutter, self.display = Client(3, "blue"), Client(4, "blue")
        assert self.cutter.write("state", b"idle") == CREATED
        assert self.display.observe("state", b"d").has_observe

    def delay_of(self, state):
        start = time.monotonic()
        assert self.cutter.write("state", state) == CHANGED
        while notice := self.display.receive(LONGEST_WAIT):
            self.display.acknowledge(notice)
            if notice.payload == state:
                break
        return time.monotonic() - start

    def delays_during(self, process, start):
        """Times a new state every 2 s from `start`, until the process has finished."""
        delays = []
        time.sleep(time_until(start))
        while process.is_alive():
            delays.append(self.delay_of(b"job %d" % len(delays)))
            process.join(time_until(start + 2 * len(delays)))
        assert process.exitcode == 0
        return delays


@contextlib.contextmanager
def crowded_server(query_of, first, hosts):
    """Starts a server on which red's temp is `first`, and yields red's cutter and a crowd that
    observes it. Observer `n` has the query `query_of(n)`, with spaces between its parameters."""
    with running_server():
        cutter = Client(2)
        assert cutter.write("temp", first) == CREATED
        crowd = Crowd(hosts, "red", "temp", lambda n: query_of(n).split())
        crowd.enlarge_buffers()
        yield cutter, crowd


def longest_delay(query_of, value_at, seconds, hosts=49, pace=100, settle=None):
    """How long a door waits while red writes `value_at(n)` to a crowd, `pace` times a second."""
    # An odd count leaves a value that goes back and forth different from how it began.
    count = seconds * pace + 1
    with crowded_server(query_of, value_at(0), hosts) as (cutter, crowd):
        door = Door()
        with following(crowd, value_at(0), value_at(count), settle):
            start = time.monotonic() + 0.1
            with in_background(write_at_pace, cutter, value_at, pace, count, start) as writer:
                # Blue writes just after red, when the whole crowd may be ahead of the door.
                return max(door.delays_during(writer, start + 0.005))


HOVERING, TWO_STATES = in_turn(b"24.9", b"25.1"), in_turn(b"idle", b"cutting")
CHANGING_BACK = [("st=2 gt=25 pmin=60", HOVERING), ("st=2 gt=25", HOVERING), ("", TWO_STATES)]


def drawn(seed):
    """Values that go round in any order, and a crowd in which no two ask for the same."""
    rng = random.Random(seed)
    values = [b"9", b"20", b"24.9", b"25.1", b"40", b"idle", b"x" * 256]
    cycle = rng.sample(values, rng.randint(2, 5))

    def query_of(_):
        ranges = {"st": (0, 20), "lt": (5, 21), "gt": (21, 30), "pmin": (0, 90), "pmax": (90, 900)}
        names = rng.sample(list(ranges), rng.randint(1, len(ranges)))
        return " ".join(f"{name}={rng.uniform(*ranges[name]):.3f}" for name in names)

    return query_of, in_turn(*cycle)


def check(title, delay):
    print(f"{title}: the door waited up to {delay:.3f} s", flush=True)
    assert delay < 0.5


if __name__ == "__main__":
    check("Drawn", longest_delay(*drawn(0), seconds=5))
    for query, value_at in CHANGING_BACK:
        check(query or "No conditions", longest_delay(lambda _: query, value_at, seconds=5))
